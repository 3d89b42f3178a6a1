part of pencils

spec fn is_plain_point(field: Field, p: Coordinates) -> Bool { is_a(field, :point, p) and p.z == 1 }

// The point's key is that of the whole curve.
spec fn is_typical(
  m: Modulus,
  first: Reading,
  second: Reading,
  curve: Coordinates,
  point: Pair,
) -> Bool {
  is_pair(m.field, point)
    and first != :bearing(point)
    and second != :bearing(point)
    and every key: u32 {
      not is_key(m, first, second, point, key) or is_curve_key(m, first, second, curve, key)
    }
}

// The key is a multiple of the cosine of twice the angle of v.
spec fn is_cosine(field: Field, key: Int, factor: Int, v: Vector) -> Bool {
  field.is_zero(key * (v.x * v.x + v.y * v.y) - factor * (v.x * v.x - v.y * v.y))
}

proof fn parallels_share_cosine(field: Field, key: Int, factor: Int, u: Vector, v: Vector) {
  require is_cosine(field, key, factor, u), definitions.are_parallel(field, u, v)
  require not field.is_zero(u.x * u.x + u.y * u.y)
  claim is_cosine(field, key, factor, v)

  for_u = key * (u.x * u.x + u.y * u.y) - factor * (u.x * u.x - u.y * u.y)
  for_v = key * (v.x * v.x + v.y * v.y) - factor * (v.x * v.x - v.y * v.y)
  field.combination(
    v.x * v.x + v.y * v.y,
    for_u,
    2 * factor * (u.x * v.y + u.y * v.x),
    u.x * v.y - u.y * v.x,
  )
  field.scaling(
    (v.x * v.x + v.y * v.y) * for_u
      + 2 * factor * (u.x * v.y + u.y * v.x) * (u.x * v.y - u.y * v.x),
    u.x * u.x + u.y * u.y,
    for_v,
  )
}

proof fn line_agrees(
  m: Modulus,
  pole: Pair,
  line: Coordinates,
  sample: Pair,
  key: Int,
  point: Pair,
) {
  require is_pair(m.field, pole),
    is_pair(m.field, sample),
    sample != pole,
    is_a(m.field, :line, line)
  require is_incident(m.field, point_at(pole), line), is_incident(m.field, point_at(sample), line)
  require is_key(m, :constant(pair(1, 0)), :bearing(pole), sample, key)
  claim agrees_at(m, :constant(pair(1, 0)), :bearing(pole), line, key, point)

  if is_incident(m.field, point_at(point), line) {
    readings.only_pole_has_no_distance(m.field, pole, sample)
    definitions.two_right_angles(
      m.field,
      from_pole(pole, sample),
      from_pole(pole, point),
      definitions.across(line),
    )
    parallels_share_cosine(
      m.field,
      key,
      m.scale() * m.one,
      from_pole(pole, sample),
      from_pole(pole, point),
    )
  }
}

proof fn typical_of_line(m: Modulus, pole: Pair, line: Coordinates, sample: Pair) {
  require is_pair(m.field, pole),
    is_pair(m.field, sample),
    is_a(m.field, :line, line),
    is_incident(m.field, point_at(pole), line)
  require m.field.is_zero(x_of(sample) - x_of(pole) - line.y),
    m.field.is_zero(y_of(sample) - y_of(pole) + line.x)

  spec first = Reading.constant(pair(1, 0))
  claim is_typical(m, first, :bearing(pole), line, sample)

  prove every key: u32 {
    if is_key(m, first, :bearing(pole), sample, key) {
      is_curve_key(m, first, :bearing(pole), line, key)
    }
  } by {
    prove every point: Pair { agrees_at(m, first, :bearing(pole), line, key, point) } by {
      line_agrees(m, pole, line, sample, key, point)
    }
  }
}

// Its angle is the one at which the point sees PQ.
spec fn view(p: Pair, q: Pair, point: Pair) -> Vector {
  (u, v) = (from_pole(p, point), from_pole(q, point))
  Vector { x: u.x * v.x + u.y * v.y, y: u.x * v.y - u.y * v.x }
}

proof fn circle_key(m: Modulus, p: Pair, q: Pair, point: Pair, key: Int) {
  spec seen = view(p, q, point)
  claim seen.x * seen.x + seen.y * seen.y
    == Reading.bearing(p).denominator(point) * Reading.bearing(q).denominator(point)
  claim is_key(m, :bearing(p), :bearing(q), point, key)
    == (0 <= key < m.prime and is_cosine(m.field, key, m.scale() * m.one * m.one, seen))
}

// Angles in the same arc are equal.
proof fn inscribed_angles(field: Field, p: Pair, q: Pair, circle: Coordinates, a: Pair, b: Pair) {
  require circle.w == 1,
    is_incident(field, point_at(p), circle),
    is_incident(field, point_at(q), circle)
  require is_incident(field, point_at(a), circle), is_incident(field, point_at(b), circle)
  claim definitions.are_parallel(field, view(p, q, a), view(p, q, b))

  normal = Vector { x: circle.x + x_of(p) + x_of(q), y: circle.y + y_of(p) + y_of(q) }
  (chord, u, v) = (from_pole(p, q), from_pole(p, a), from_pole(p, b))
  prove definitions.are_perpendicular(field, normal, chord)
  prove field.is_zero(view(p, q, a).x + normal.x * u.x + normal.y * u.y)
  prove field.is_zero(view(p, q, b).x + normal.x * v.x + normal.y * v.y)
  views_are_parallel(field, normal, chord, u, v, view(p, q, a), view(p, q, b))
}

proof fn views_are_parallel(
  field: Field,
  normal: Vector,
  chord: Vector,
  u: Vector,
  v: Vector,
  from_u: Vector,
  from_v: Vector,
) {
  require definitions.are_perpendicular(field, normal, chord)
  require field.is_zero(from_u.x + normal.x * u.x + normal.y * u.y),
    from_u.y == chord.x * u.y - chord.y * u.x
  require field.is_zero(from_v.x + normal.x * v.x + normal.y * v.y),
    from_v.y == chord.x * v.y - chord.y * v.x
  claim definitions.are_parallel(field, from_u, from_v)
}

spec fn are_three_on(field: Field, p: Pair, q: Pair, sample: Pair, circle: Coordinates) -> Bool {
  is_pair(field, p)
    and is_pair(field, q)
    and is_pair(field, sample)
    and p != q
    and sample != p
    and sample != q
    and circle.w == 1
    and is_incident(field, point_at(p), circle)
    and is_incident(field, point_at(q), circle)
    and is_incident(field, point_at(sample), circle)
}

proof fn circle_agrees(
  m: Modulus,
  p: Pair,
  q: Pair,
  circle: Coordinates,
  sample: Pair,
  key: Int,
  point: Pair,
) {
  require are_three_on(m.field, p, q, sample, circle),
    is_key(m, :bearing(p), :bearing(q), sample, key)
  claim agrees_at(m, :bearing(p), :bearing(q), circle, key, point)

  if is_incident(m.field, point_at(point), circle) {
    circle_key(m, p, q, sample, key)
    readings.only_pole_has_no_distance(m.field, p, sample)
    m.field.product(Reading.bearing(p).denominator(sample), Reading.bearing(q).denominator(sample))
    inscribed_angles(m.field, p, q, circle, sample, point)
    parallels_share_cosine(
      m.field,
      key,
      m.scale() * m.one * m.one,
      view(p, q, sample),
      view(p, q, point),
    )
  }
}

proof fn typical_of_circle(m: Modulus, p: Pair, q: Pair, circle: Coordinates, opposite: Pair) {
  require is_pair(m.field, p),
    is_pair(m.field, q),
    is_pair(m.field, opposite),
    p != q,
    opposite != q
  require is_a(m.field, :circle, circle),
    circle.w == 1,
    is_incident(m.field, point_at(p), circle),
    is_incident(m.field, point_at(q), circle)
  require m.field.is_zero(x_of(opposite) + x_of(p) + circle.x),
    m.field.is_zero(y_of(opposite) + y_of(p) + circle.y)
  claim is_typical(m, :bearing(p), :bearing(q), circle, opposite)

  definitions.center_is_off(m.field, circle, point_at(p))
  prove opposite != p
  prove are_three_on(m.field, p, q, opposite, circle)
  prove every key: u32 {
    if is_key(m, :bearing(p), :bearing(q), opposite, key) {
      is_curve_key(m, :bearing(p), :bearing(q), circle, key)
    }
  } by {
    prove every point: Pair { agrees_at(m, :bearing(p), :bearing(q), circle, key, point) } by {
      circle_agrees(m, p, q, circle, opposite, key, point)
    }
  }
}

spec fn is_reading_of(reading: Reading, curve: Coordinates) -> Bool {
  (curve.w == 0 and reading == :constant(pair(curve.x, curve.y)))
    or (curve.w == 1 and reading == :shifted(pair(curve.x, curve.y)))
}

proof fn constant_agrees(m: Modulus, second: Reading, curve: Coordinates, key: Int, point: Pair) {
  require is_reading_of(second, curve), key == m.fold(-curve.z)
  claim agrees_at(m, :shifted(0), second, curve, key, point)

  (u, v) = (Reading.shifted(0).numerator(m, point), second.numerator(m, point))
  prove u.x * v.x + u.y * v.y + curve.z == equation_at(curve, point_at(point))
}

proof fn constant_is_key(m: Modulus, second: Reading, curve: Coordinates, key: Int) {
  require is_reading_of(second, curve), key == m.fold(-curve.z)
  claim is_curve_key(m, :shifted(0), second, curve, key)

  prove every point: Pair { agrees_at(m, :shifted(0), second, curve, key, point) } by {
    constant_agrees(m, second, curve, key, point)
  }
}

// The bond is of the curve's kind. Whether the curve goes through its points is still to be seen.
spec fn has_bond(scene: Scene, id: Id, shared: Bond) -> Bool {
  kind = scene.shapes.get(id)?.kind() else return false
  match shared {
    :lines_through(p) => kind is :line and scene.is_point(p)
    :circles_through(p, q) => kind is :circle and scene.is_point(p) and scene.is_point(q)
    :parallel_lines(normal) => kind is :line and normal == pair_at(scene, id)
    :concentric_circles(linear) => kind is :circle and linear == pair_at(scene, id)
  }
}

proof fn bond_is_true(scene: Scene, id: Id, shared: Bond) {
  require scene.is_well_formed(), scene.is_curve(id), bond(scene, id) == shared
  claim has_bond(scene, id, shared)
}

spec fn group(groups: Groups, key: Bond?) -> [Id] {
  if groups.get(key) is some(curves) { curves } else { [] }
}

// Each curve in the range is in the group for its bond, once.
spec fn are_groups(groups: Groups, scene: Scene, from: Int, to: Int) -> Bool {
  every key: Bond? {
    every id: Id {
      group(groups, key).count_of(id)
        == Int(from <= id < to and scene.is_curve(id) and bond(scene, id) == key)
    }
  }
}

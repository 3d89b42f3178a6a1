part of geometry

// The code calls these with any inputs, so each claim has its conditions in an `if`.

spec fn are_points(field: Field, p: Point, q: Point) -> Bool {
  is_a(field, :point, p.at()) and is_a(field, :point, q.at())
}

spec fn distance_squared(p: Point, q: Point) -> Int {
  (p.x - q.x) * (p.x - q.x) + (p.y - q.y) * (p.y - q.y)
}

proof fn mirrors(field: Field, p: Point, line: Line, middle: Point, image: Point) {
  claim if is_incident(field, middle.at(), line.at())
      and are_parallel(field, across(line.at()), between(p.at(), middle.at()))
      and is_midpoint(field, middle.at(), p.at(), image.at()) {
    is_mirror(field, line.at(), p.at(), image.at())
  }
}

proof fn reflects_onto(field: Field, p: Point, axis: Line, image: Point, curve: Coordinates) {
  claim if is_mirror(field, axis.at(), p.at(), image.at())
      and is_incident(field, p.at(), curve)
      and is_axis_of(field, axis.at(), curve)
      and not is_incident(field, p.at(), axis.at()) {
    is_incident(field, image.at(), curve) and not coincide(field, p.at(), image.at())
  } by {
    shift = if axis.b == 1 { p.y - image.y } else { p.x - image.x }
    field.product(2, definitions.equation_at(axis.at(), p.at()))
    prove not coincide(field, p.at(), image.at())
    definitions.shifts_onto(field, image.at(), p.at(), curve, axis.at(), 1, shift)
  }
}

proof fn axis_of_line(
  field: Field,
  p: Point,
  line: Line,
  circle: Circle,
  middle: Point,
  axis: Line,
) {
  claim if is_a(field, :line, line.at())
      and is_a(field, :line, axis.at())
      and is_center(field, middle.at(), circle.at())
      and is_incident(field, middle.at(), axis.at())
      and are_perpendicular(field, across(axis.at()), across(line.at())) {
    is_axis_of(field, axis.at(), line.at())
      and is_axis_of(field, axis.at(), circle.at())
      and is_incident(field, p.at(), axis.at())
        == are_parallel(field, across_at(line.at(), p.at()), across_at(circle.at(), p.at()))
  } by {
    radius = across_at(circle.at(), p.at())
    definitions.one_right_angle(field, across(line.at()), radius, across(axis.at()))
    field.scaling(
      radius.x * axis.a + radius.y * axis.b,
      2,
      definitions.equation_at(axis.at(), p.at()),
    )
  }
}

pub proof fn on_line_through(field: Field, line: Line, p: Point, q: Point, r: Point) {
  claim if is_incident(field, p.at(), line.at())
      and is_incident(field, q.at(), line.at())
      and not coincide(field, p.at(), q.at()) {
    is_incident(field, r.at(), line.at()) == are_collinear(field, p.at(), q.at(), r.at())
  } by {
    definitions.one_right_angle(
      field,
      between(p.at(), q.at()),
      between(p.at(), r.at()),
      across(line.at()),
    )
  }
}

proof fn circles_touch(
  field: Field,
  p: Point,
  first: Circle,
  second: Circle,
  here: Point,
  there: Point,
) {
  spec (u, v) = (across_at(first.at(), p.at()), across_at(second.at(), p.at()))
  claim if is_center(field, here.at(), first.at()) and is_center(field, there.at(), second.at()) {
    are_parallel(field, u, v) == are_collinear(field, here.at(), there.at(), p.at())
      and (are_parallel(field, u, v) or not coincide(field, here.at(), there.at()))
  } by {
    (along, out) = (between(here.at(), there.at()), between(here.at(), p.at()))
    field.scaling(u.x * v.y - u.y * v.x, 4, along.x * out.y - along.y * out.x)
  }
}

proof fn axis_of_circles(
  field: Field,
  p: Point,
  first: Circle,
  second: Circle,
  here: Point,
  there: Point,
  axis: Line,
) {
  claim if is_center(field, here.at(), first.at())
      and is_center(field, there.at(), second.at())
      and is_incident(field, here.at(), axis.at())
      and is_incident(field, there.at(), axis.at())
      and not coincide(field, here.at(), there.at()) {
    is_axis_of(field, axis.at(), first.at())
      and is_axis_of(field, axis.at(), second.at())
      and is_incident(field, p.at(), axis.at())
        == are_collinear(field, here.at(), there.at(), p.at())
  } by {
    on_line_through(field, axis, here, there, p)
  }
}

proof fn weights_bisect(
  field: Field,
  made: Point,
  p: Point,
  q: Point,
  r: Point,
  a: Int,
  b: Int,
  c: Int,
  scale: Int,
) {
  require field.is_zero(b * b - distance_squared(r, p)),
    field.is_zero(c * c - distance_squared(p, q))
  require field.is_zero(scale * (a + b + c) - 1)
  require field.is_zero(made.x - scale * (a * p.x + b * q.x + c * r.x))
  require field.is_zero(made.y - scale * (a * p.y + b * q.y + c * r.y))
  claim bisects_angle(field, made.at(), p.at(), q.at(), r.at())

  (u, v, to) = (between(p.at(), q.at()), between(p.at(), r.at()), between(p.at(), made.at()))
  sides_balance(field, u, v, to, b, c, scale)
}

proof fn sides_balance(
  field: Field,
  u: definitions.Vector,
  v: definitions.Vector,
  to: definitions.Vector,
  b: Int,
  c: Int,
  scale: Int,
) {
  require field.is_zero(b * b - v.x * v.x - v.y * v.y), field.is_zero(c * c - u.x * u.x - u.y * u.y)
  require field.is_zero(to.x - scale * (b * u.x + c * v.x)),
    field.is_zero(to.y - scale * (b * u.y + c * v.y))

  spec (from_u, from_v) = (u.x * to.y - u.y * to.x, v.x * to.y - v.y * to.x)
  claim field.is_zero(
    from_u * from_u * (v.x * v.x + v.y * v.y) - from_v * from_v * (u.x * u.x + u.y * u.y)
  )

  squares_balance(
    field,
    from_u,
    from_v,
    u.x * u.x + u.y * u.y,
    v.x * v.x + v.y * v.y,
    b,
    c,
    scale * (u.x * v.y - u.y * v.x),
  )
}

proof fn squares_balance(
  field: Field,
  from_u: Int,
  from_v: Int,
  u: Int,
  v: Int,
  b: Int,
  c: Int,
  area: Int,
) {
  require field.is_zero(v - b * b),
    field.is_zero(u - c * c),
    field.is_zero(from_u - c * area),
    field.is_zero(from_v + b * area)
  claim field.is_zero(from_u * from_u * v - from_v * from_v * u)
}

proof fn bisectors_cross(field: Field, p: Point, q: Point, r: Point, first: Line, second: Line) {
  spec (u, v) = (between(p.at(), q.at()), between(p.at(), r.at()))
  claim if are_parallel(field, across(first.at()), u)
      and are_parallel(field, across(second.at()), v)
      and not coincide(field, p.at(), q.at())
      and not coincide(field, p.at(), r.at()) {
    are_parallel(field, across(first.at()), across(second.at()))
      == are_collinear(field, p.at(), q.at(), r.at())
  } by {
    definitions.parallels(field, across(first.at()), u, across(second.at()))
    definitions.parallels(field, across(second.at()), v, u)
  }
}

proof fn is_equidistant(field: Field, p: Point, q: Point, bisector: Line, middle: Point) {
  claim if is_mirror(field, bisector.at(), p.at(), q.at())
      and is_incident(field, middle.at(), bisector.at())
      and not coincide(field, p.at(), q.at()) {
    field.is_zero(distance_squared(middle, p) - distance_squared(middle, q)) and middle != p
  } by {
    beyond = definitions.Vector { x: p.x + q.x - 2 * middle.x, y: p.y + q.y - 2 * middle.y }
    turned = definitions.Vector { x: -beyond.y, y: beyond.x }
    definitions.parallels(field, across(bisector.at()), between(p.at(), q.at()), turned)
    prove are_parallel(field, across(bisector.at()), turned)
    along = between(p.at(), q.at())
    field.scaling(
      distance_squared(middle, p) - distance_squared(middle, q),
      -1,
      along.x * turned.y - along.y * turned.x,
    )
    field.squares(q.x - p.x, q.y - p.y)
  }
}

proof fn is_as_far(field: Field, circle: Circle, middle: Point, p: Point, q: Point) {
  claim if is_center(field, middle.at(), circle.at())
      and is_incident(field, p.at(), circle.at())
      and field.is_zero(distance_squared(middle, p) - distance_squared(middle, q)) {
    is_incident(field, q.at(), circle.at())
  }
}

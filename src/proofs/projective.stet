part of projective

pub spec fn are_reduced(m: Modulus, a: Coordinates, b: Coordinates) -> Bool {
  is_reduced(m.field, a) and is_reduced(m.field, b)
}

pub spec fn is_folded(m: Modulus, a: Coordinates, x: Int, y: Int, z: Int, w: Int) -> Bool {
  is_reduced(m.field, a)
    and m.field.is_zero(a.x - m.scale() * x)
    and m.field.is_zero(a.y - m.scale() * y)
    and m.field.is_zero(a.z - m.scale() * z)
    and m.field.is_zero(a.w - m.scale() * w)
}

// The formula is sound unless the step is degenerate, and then it makes the right thing.
spec fn is_right(
  m: Modulus,
  construction: Construction,
  a: Coordinates,
  b: Coordinates,
  c: Coordinates,
  made: Made,
) -> Bool {
  if made.is_sound {
    is_result(m.field, construction, a, b, c, made.shape)
  } else {
    is_degenerate(m.field, construction, a, b, c)
  }
}

proof fn joins(m: Modulus, p: Coordinates, q: Coordinates) {
  require is_a(m.field, :point, p), is_a(m.field, :point, q)

  spec line = cross(m, p, q)
  claim is_a(m.field, :line, line) != coincide(m.field, p, q)
  claim m.field.is_zero(linear_part(line, p)) and m.field.is_zero(linear_part(line, q))
  claim are_perpendicular(m.field, between(p, q), across(line))
  claim if coincide(m.field, p, q) { line == Coordinates {} }

  m.field.scaling(-line.x, m.scale(), between(p, q).y)
  m.field.scaling(line.y, m.scale(), between(p, q).x)
  if coincide(m.field, p, q) { m.field.scaling(0, p.z, line.z) }
}

proof fn averages(m: Modulus, p: Coordinates, p_weight: Int, q: Coordinates, q_weight: Int) {
  require is_a(m.field, :point, p), is_a(m.field, :point, q)
  require (p_weight == 1 and q_weight == 1) or (p_weight == -1 and q_weight == 2)

  spec made = average(m, p, p_weight, q, q_weight)
  claim is_a(m.field, :point, made)

  m.field.product_of_four(m.scale(), p_weight + q_weight, p.z, q.z)
  prove not m.field.is_zero(p_weight + q_weight)
  m.field.scaling(made.z, m.scale() * (p_weight + q_weight) * p.z * q.z, 1)
}

spec fn stretch_of(m: Modulus, line: Coordinates) -> Int {
  m.scale() * m.scale() * (line.x * line.x + line.y * line.y)
}

spec fn shift_of(m: Modulus, p: Coordinates, line: Coordinates, times: Int) -> Int {
  m.scale() * m.scale() * times * linear_part(line, p)
}

proof fn approach_shifts(m: Modulus, p: Coordinates, line: Coordinates, times: Int) {
  require are_reduced(m, p, line), 1 <= times <= 2

  spec moved = approach(m, p, line, times)
  claim is_reduced(m.field, moved) and moved.w == 0
  claim is_shifted(m.field, moved, p, line, times, stretch_of(m, line), shift_of(m, p, line, times))
}

proof fn shifts_across(
  field: Field,
  moved: Coordinates,
  p: Coordinates,
  line: Coordinates,
  times: Int,
  stretch: Int,
  shift: Int,
) {
  require is_shifted(field, moved, p, line, times, stretch, shift)
  claim are_parallel(field, across(line), between(p, moved))
  claim if times == 1 { field.is_zero(linear_part(line, moved)) }
  claim if times == 2 { is_mirror(field, line, p, moved) }
}

proof fn shifts_apart(
  field: Field,
  moved: Coordinates,
  p: Coordinates,
  line: Coordinates,
  times: Int,
  stretch: Int,
  shift: Int,
) {
  require is_shifted(field, moved, p, line, times, stretch, shift),
    is_a(field, :point, p),
    is_a(field, :line, line)
  claim coincide(field, p, moved) == field.is_zero(shift)

  prove field.is_zero(between(p, moved).x + shift * p.z * line.x)

  field.product(shift, p.z)
  if not field.is_zero(shift) {
    field.scaling(between(p, moved).x, -shift * p.z, line.x)
    field.scaling(between(p, moved).y, -shift * p.z, line.y)
  }
}

proof fn approaches(m: Modulus, p: Coordinates, line: Coordinates, times: Int) {
  require is_a(m.field, :point, p), is_a(m.field, :line, line), 1 <= times <= 2

  spec moved = approach(m, p, line, times)
  claim is_a(m.field, :point, moved) and are_parallel(m.field, across(line), between(p, moved))
  claim coincide(m.field, p, moved) == m.field.is_zero(linear_part(line, p))
  claim if times == 1 {
    m.field.is_zero(linear_part(line, moved))
  } else {
    is_mirror(m.field, line, p, moved)
  }

  approach_shifts(m, p, line, times)
  shifts_across(m.field, moved, p, line, times, stretch_of(m, line), shift_of(m, p, line, times))
  shifts_apart(m.field, moved, p, line, times, stretch_of(m, line), shift_of(m, p, line, times))
  m.field.squares(line.x, line.y)
  m.field.product_of_three(m.scale(), m.scale(), line.x * line.x + line.y * line.y)
  m.field.scaling(moved.z, stretch_of(m, line), p.z)
  m.field.product_of_four(m.scale(), m.scale(), times, linear_part(line, p))
}

proof fn erects(m: Modulus, p: Coordinates, line: Coordinates) {
  require is_a(m.field, :point, p), is_a(m.field, :line, line)

  spec upright = perpendicular(m, p, line)
  claim is_a(m.field, :line, upright) and m.field.is_zero(linear_part(upright, p))
  claim are_perpendicular(m.field, across(upright), across(line))

  m.field.product(m.scale(), p.z)
  m.field.scaling(-upright.x, m.scale() * p.z, line.y)
  m.field.scaling(upright.y, m.scale() * p.z, line.x)
}

proof fn centers(m: Modulus, circle: Coordinates) {
  require is_a(m.field, :circle, circle)
  claim is_a(m.field, :point, center(m, circle))
}

// A curve is its own reflection in an axis that crosses it at right angles.
proof fn reflects_onto(m: Modulus, p: Coordinates, curve: Coordinates, axis: Coordinates) {
  require are_reduced(m, p, axis), is_incident(m.field, p, curve), is_axis_of(m.field, axis, curve)
  claim is_incident(m.field, approach(m, p, axis, 2), curve)

  approach_shifts(m, p, axis, 2)
  definitions.shifts_onto(
    m.field,
    approach(m, p, axis, 2),
    p,
    curve,
    axis,
    stretch_of(m, axis),
    shift_of(m, p, axis, 2),
  )
}

proof fn seconds(
  m: Modulus,
  p: Coordinates,
  first: Coordinates,
  other: Coordinates,
  axis: Coordinates,
) {
  require is_a(m.field, :point, p),
    are_reduced(m, first, other),
    is_a(m.field, :line, axis) or axis == Coordinates {}
  require is_axis_of(m.field, axis, first), is_axis_of(m.field, axis, other)
  require m.field.is_zero(linear_part(axis, p))
    == are_parallel(m.field, across_at(first, p), across_at(other, p))
  claim is_right(m, :second_on_circle, p, first, other, second(m, p, first, other, axis))

  if is_incident(m.field, p, first) and is_incident(m.field, p, other) and axis != Coordinates {} {
    approaches(m, p, axis, 2)
    reflects_onto(m, p, first, axis)
    reflects_onto(m, p, other, axis)
  }
}

proof fn diameters(m: Modulus, p: Coordinates, q: Coordinates) {
  require is_a(m.field, :point, p), is_a(m.field, :point, q)

  spec made = on_diameter(m, p, q)
  claim made.w != 0 and is_incident(m.field, p, made) and is_incident(m.field, q, made)

  m.field.product_of_three(m.scale(), p.z, q.z)
}

proof fn blends(
  m: Modulus,
  a: Residue,
  first: Coordinates,
  b: Residue,
  second: Coordinates,
  p: Coordinates,
) {
  require are_reduced(m, first, second)
  claim m.field.is_zero(
    equation_at(blend(m, a, first, b, second), p)
      - m.scale() * (a * equation_at(first, p) - b * equation_at(second, p))
  )
}

proof fn midpoint_is_right(m: Modulus, a: Coordinates, b: Coordinates, c: Coordinates) {
  require are_inputs_for(m.field, :midpoint, a, b, c)
  claim is_right(m, :midpoint, a, b, c, construct(:midpoint, m, a, b, c))

  averages(m, a, 1, b, 1)
}

proof fn reflect_in_point_is_right(m: Modulus, a: Coordinates, b: Coordinates, c: Coordinates) {
  require are_inputs_for(m.field, :reflect_in_point, a, b, c)
  claim is_right(m, :reflect_in_point, a, b, c, construct(:reflect_in_point, m, a, b, c))

  averages(m, a, -1, b, 2)
}

proof fn reflect_in_line_is_right(m: Modulus, a: Coordinates, b: Coordinates, c: Coordinates) {
  require are_inputs_for(m.field, :reflect_in_line, a, b, c)
  claim is_right(m, :reflect_in_line, a, b, c, construct(:reflect_in_line, m, a, b, c))

  approaches(m, a, b, 2)
  definitions.on_line(m.field, a, b)
}

proof fn foot_is_right(m: Modulus, a: Coordinates, b: Coordinates, c: Coordinates) {
  require are_inputs_for(m.field, :foot, a, b, c)
  claim is_right(m, :foot, a, b, c, construct(:foot, m, a, b, c))

  approaches(m, a, b, 1)
  definitions.on_line(m.field, a, b)
}

proof fn intersect_is_right(m: Modulus, a: Coordinates, b: Coordinates, c: Coordinates) {
  require are_inputs_for(m.field, :intersect, a, b, c)
  claim is_right(m, :intersect, a, b, c, construct(:intersect, m, a, b, c))

  m.field.scaling(cross(m, a, b).z, m.scale(), a.x * b.y - a.y * b.x)
}

proof fn axis_of_line(m: Modulus, p: Coordinates, line: Coordinates, circle: Coordinates) {
  require are_inputs_for(m.field, :second_on_line, p, line, circle)

  spec axis = perpendicular(m, center(m, circle), line)
  claim is_a(m.field, :line, axis)
    and is_axis_of(m.field, axis, line)
    and is_axis_of(m.field, axis, circle)
  claim m.field.is_zero(linear_part(axis, p))
    == are_parallel(m.field, across_at(line, p), across_at(circle, p))

  centers(m, circle)
  erects(m, center(m, circle), line)
  (u, v) = (across_at(line, p), across_at(circle, p))
  m.field.scaling(u.x * v.y - u.y * v.x, p.z, line.x * v.y - line.y * v.x)
  m.field.scaling(-linear_part(axis, p), m.scale(), line.x * v.y - line.y * v.x)
}

proof fn second_on_line_is_right(m: Modulus, a: Coordinates, b: Coordinates, c: Coordinates) {
  require are_inputs_for(m.field, :second_on_line, a, b, c)
  claim is_right(m, :second_on_line, a, b, c, construct(:second_on_line, m, a, b, c))

  axis_of_line(m, a, b, c)
  seconds(m, a, b, c, perpendicular(m, center(m, c), b))
}

proof fn second_on_circle_is_right(m: Modulus, a: Coordinates, b: Coordinates, c: Coordinates) {
  require are_inputs_for(m.field, :second_on_circle, a, b, c)
  claim is_right(m, :second_on_circle, a, b, c, construct(:second_on_circle, m, a, b, c))

  axis = cross(m, center(m, b), center(m, c))
  centers(m, b)
  centers(m, c)
  joins(m, center(m, b), center(m, c))
  if is_a(m.field, :line, axis) { approaches(m, a, axis, 2) }
  (u, v) = (across_at(b, a), across_at(c, a))
  m.field.product(a.z, linear_part(axis, a))
  m.field.scaling(a.z * linear_part(axis, a), m.scale(), u.x * v.y - u.y * v.x)
  if is_incident(m.field, a, b) and is_incident(m.field, a, c) {
    reflects_onto(m, a, b, axis)
    reflects_onto(m, a, c, axis)
  }
}

proof fn center_is_right(m: Modulus, a: Coordinates, b: Coordinates, c: Coordinates) {
  require are_inputs_for(m.field, :center, a, b, c)
  claim is_right(m, :center, a, b, c, construct(:center, m, a, b, c))

  centers(m, a)
}

proof fn line_is_right(m: Modulus, a: Coordinates, b: Coordinates, c: Coordinates) {
  require are_inputs_for(m.field, :line, a, b, c)
  claim is_right(m, :line, a, b, c, construct(:line, m, a, b, c))

  joins(m, a, b)
}

proof fn parallel_is_right(m: Modulus, a: Coordinates, b: Coordinates, c: Coordinates) {
  require are_inputs_for(m.field, :parallel, a, b, c)
  claim is_right(m, :parallel, a, b, c, construct(:parallel, m, a, b, c))

  line = parallel_line(m, a, b)
  definitions.on_line(m.field, a, b)
  m.field.product(m.scale(), a.z)
  m.field.scaling(line.x, m.scale() * a.z, b.x)
  m.field.scaling(line.y, m.scale() * a.z, b.y)
}

proof fn perpendicular_is_right(m: Modulus, a: Coordinates, b: Coordinates, c: Coordinates) {
  require are_inputs_for(m.field, :perpendicular, a, b, c)
  claim is_right(m, :perpendicular, a, b, c, construct(:perpendicular, m, a, b, c))

  erects(m, a, b)
}

proof fn halfway(m: Modulus, p: Coordinates, q: Coordinates, line: Coordinates) {
  require are_reduced(m, p, q), m.field.is_zero(linear_part(line, average(m, p, 1, q, 1)))

  spec sides = linear_part(line, p) * q.z + linear_part(line, q) * p.z
  claim m.field.is_zero(sides)
}

proof fn perpendicular_bisector_is_right(
  m: Modulus,
  a: Coordinates,
  b: Coordinates,
  c: Coordinates,
) {
  require are_inputs_for(m.field, :perpendicular_bisector, a, b, c)
  claim is_right(
    m,
    :perpendicular_bisector,
    a,
    b,
    c,
    construct(:perpendicular_bisector, m, a, b, c),
  )

  (middle, line) = (average(m, a, 1, b, 1), cross(m, a, b))
  averages(m, a, 1, b, 1)
  joins(m, a, b)
  if not coincide(m.field, a, b) {
    made = perpendicular(m, middle, line)
    erects(m, middle, line)
    halfway(m, a, b, made)
    definitions.two_right_angles(m.field, across(made), between(a, b), across(line))
  }
}

proof fn radii(m: Modulus, p: Coordinates, circle: Coordinates) {
  require is_a(m.field, :point, p), is_a(m.field, :circle, circle), is_incident(m.field, p, circle)

  spec radius = cross(m, p, center(m, circle))
  claim is_a(m.field, :line, radius)
    and are_perpendicular(m.field, across_at(circle, p), across(radius))

  centers(m, circle)
  joins(m, p, center(m, circle))
  definitions.center_is_off(m.field, circle, p)
  m.field.scaling(between(p, center(m, circle)).x, 1, across_at(circle, p).x)
  m.field.scaling(between(p, center(m, circle)).y, 1, across_at(circle, p).y)
}

proof fn tangent_is_right(m: Modulus, a: Coordinates, b: Coordinates, c: Coordinates) {
  require are_inputs_for(m.field, :tangent, a, b, c)
  claim is_right(m, :tangent, a, b, c, construct(:tangent, m, a, b, c))

  if is_incident(m.field, a, b) {
    radius = cross(m, a, center(m, b))
    made = perpendicular(m, a, radius)
    radii(m, a, b)
    erects(m, a, radius)
    definitions.on_line(m.field, a, made)
    definitions.two_right_angles(m.field, across(made), across_at(b, a), across(radius))
  }
}

proof fn folds_power(m: Modulus, curve: Coordinates, p: Coordinates) {
  require are_reduced(m, curve, p)

  spec folded = m.fold(power(m, curve, p))
  claim m.field.is_zero(folded - m.scale() * m.scale() * equation_at(curve, p))
  claim m.field.is_zero(folded) == is_incident(m.field, p, curve)

  m.field.scaling(folded, m.scale() * m.scale(), equation_at(curve, p))
}

proof fn blends_onto(m: Modulus, first: Coordinates, second: Coordinates, p: Coordinates) {
  require are_reduced(m, first, second), is_reduced(m.field, p)

  spec (a, b) = (m.fold(power(m, second, p)), m.fold(power(m, first, p)))
  claim is_incident(m.field, p, blend(m, a, first, b, second))

  folds_power(m, first, p)
  folds_power(m, second, p)
  blends(m, a, first, b, second, p)
  m.field.cross_cancels(
    equation_at(blend(m, a, first, b, second), p),
    m.scale(),
    a,
    equation_at(first, p),
    b,
    equation_at(second, p),
    m.scale() * m.scale(),
  )
}

proof fn blend_is_round(
  m: Modulus,
  a: Residue,
  circle: Coordinates,
  b: Residue,
  line: Coordinates,
) {
  require are_reduced(m, circle, line), circle.w != 0, line.w == 0
  claim (blend(m, a, circle, b, line).w == 0) == m.field.is_zero(a)

  m.field.product(m.scale(), circle.w)
  m.field.scaling(blend(m, a, circle, b, line).w, m.scale() * circle.w, a)
}

proof fn lines_up(m: Modulus, p: Coordinates, q: Coordinates, r: Coordinates) {
  require is_a(m.field, :point, p), is_reduced(m.field, q)
  claim m.field.is_zero(linear_part(cross(m, p, q), r)) == are_collinear(m.field, p, q, r)

  (u, v) = (between(p, q), between(p, r))
  m.field.product(p.z, linear_part(cross(m, p, q), r))
  m.field.scaling(p.z * linear_part(cross(m, p, q), r), m.scale(), u.x * v.y - u.y * v.x)
}

proof fn circle_is_right(m: Modulus, a: Coordinates, b: Coordinates, c: Coordinates) {
  require are_inputs_for(m.field, :circle, a, b, c)
  claim is_right(m, :circle, a, b, c, construct(:circle, m, a, b, c))

  through = circle(m, a, b, c)
  (line, smallest) = (cross(m, a, b), on_diameter(m, a, b))
  (on_line, on_smallest) = (m.fold(power(m, line, c)), m.fold(power(m, smallest, c)))
  prove through == blend(m, on_line, smallest, on_smallest, line)
  joins(m, a, b)
  diameters(m, a, b)
  definitions.on_line(m.field, b, line)
  definitions.on_line(m.field, c, line)
  blends(m, on_line, smallest, on_smallest, line, a)
  blends(m, on_line, smallest, on_smallest, line, b)
  blends_onto(m, smallest, line, c)
  lines_up(m, a, b, c)
  folds_power(m, line, c)
  blend_is_round(m, on_line, smallest, on_smallest, line)
  if through.w != 0 { definitions.has_size(m.field, through, a, b) }
}

proof fn halves_diameter(m: Modulus, p: Coordinates, q: Coordinates, middle: Coordinates) {
  require are_reduced(m, p, q), is_midpoint(m.field, middle, p, q)
  claim is_center(m.field, middle, on_diameter(m, p, q))
}

proof fn circle_around_is_right(m: Modulus, a: Coordinates, b: Coordinates, c: Coordinates) {
  require are_inputs_for(m.field, :circle_around, a, b, c)
  claim is_right(m, :circle_around, a, b, c, construct(:circle_around, m, a, b, c))

  opposite = average(m, b, -1, a, 2)
  averages(m, b, -1, a, 2)
  diameters(m, b, opposite)
  halves_diameter(m, b, opposite, a)
  m.field.scaling(between(b, a).x, -1, between(a, b).x)
  m.field.scaling(between(b, a).y, -1, between(a, b).y)
  if not coincide(m.field, a, b) {
    definitions.has_size(m.field, on_diameter(m, b, opposite), b, a)
  }
}

proof fn circle_on_diameter_is_right(m: Modulus, a: Coordinates, b: Coordinates, c: Coordinates) {
  require are_inputs_for(m.field, :circle_on_diameter, a, b, c)
  claim is_right(m, :circle_on_diameter, a, b, c, construct(:circle_on_diameter, m, a, b, c))

  m.field.product_of_three(m.scale(), a.z, b.z)
  if not coincide(m.field, a, b) { definitions.has_size(m.field, on_diameter(m, a, b), a, b) }
}

proof fn any_on_line_is_right(m: Modulus, a: Coordinates, b: Coordinates, c: Coordinates) {
  require is_a(m.field, :line, a), is_a(m.field, :point, c)

  spec made = construct(:any_on_line, m, a, b, c)
  claim if made.is_sound { is_result(m.field, :any_on_line, a, b, c, made.shape) }
}

proof fn any_on_circle_is_right(m: Modulus, a: Coordinates, b: Coordinates, c: Coordinates) {
  require is_a(m.field, :circle, a),
    is_a(m.field, :point, b),
    is_a(m.field, :point, c),
    is_incident(m.field, b, a)

  spec made = construct(:any_on_circle, m, a, b, c)
  claim if made.is_sound { is_result(m.field, :any_on_circle, a, b, c, made.shape) }

  reflects_onto(m, b, a, cross(m, center(m, a), c))
}

proof fn any_collinear_is_right(m: Modulus, a: Coordinates, b: Coordinates, c: Coordinates) {
  require is_a(m.field, :point, a), is_a(m.field, :point, b), is_a(m.field, :point, c)

  spec made = construct(:any_collinear, m, a, b, c)
  claim if made.is_sound { is_result(m.field, :any_collinear, a, b, c, made.shape) }

  joins(m, a, b)
  lines_up(m, a, b, made.shape)
  prove m.field.is_zero(linear_part(cross(m, a, b), made.shape)) by { meets(m, cross(m, a, b), c) }
}

proof fn meets(m: Modulus, line: Coordinates, other: Coordinates) {
  require are_reduced(m, line, other)
  claim m.field.is_zero(linear_part(line, cross(m, line, other)))
}

proof fn each_is_right(
  construction: Construction,
  m: Modulus,
  a: Coordinates,
  b: Coordinates,
  c: Coordinates,
) {
  require are_operands_for(m.field, construction, a, b, c)

  spec made = construct(construction, m, a, b, c)
  claim if made.is_sound { is_result(m.field, construction, a, b, c, made.shape) }
  claim if not construction.makes_choice() and construction is not :incenter {
    is_right(m, construction, a, b, c, made)
  }

  if construction is :any_on_line { any_on_line_is_right(m, a, b, c) }
  if construction is :any_on_circle { any_on_circle_is_right(m, a, b, c) }
  if construction is :any_collinear { any_collinear_is_right(m, a, b, c) }
  if construction is :midpoint { midpoint_is_right(m, a, b, c) }
  if construction is :reflect_in_point { reflect_in_point_is_right(m, a, b, c) }
  if construction is :reflect_in_line { reflect_in_line_is_right(m, a, b, c) }
  if construction is :foot { foot_is_right(m, a, b, c) }
  if construction is :intersect { intersect_is_right(m, a, b, c) }
  if construction is :second_on_line { second_on_line_is_right(m, a, b, c) }
  if construction is :second_on_circle { second_on_circle_is_right(m, a, b, c) }
  if construction is :center { center_is_right(m, a, b, c) }
  if construction is :line { line_is_right(m, a, b, c) }
  if construction is :parallel { parallel_is_right(m, a, b, c) }
  if construction is :perpendicular { perpendicular_is_right(m, a, b, c) }
  if construction is :perpendicular_bisector { perpendicular_bisector_is_right(m, a, b, c) }
  if construction is :tangent { tangent_is_right(m, a, b, c) }
  if construction is :circle { circle_is_right(m, a, b, c) }
  if construction is :circle_around { circle_around_is_right(m, a, b, c) }
  if construction is :circle_on_diameter { circle_on_diameter_is_right(m, a, b, c) }
}

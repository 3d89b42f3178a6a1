part of definitions

pub proof fn on_line(field: Field, p: Coordinates, line: Coordinates) {
  require is_a(field, :point, p), line.w == 0
  claim is_incident(field, p, line) == field.is_zero(linear_part(line, p))

  field.product(p.z, linear_part(line, p))
}

// A circle's center is on it only if it has no size.
pub proof fn center_is_off(field: Field, circle: Coordinates, p: Coordinates) {
  require is_a(field, :point, p), is_incident(field, p, circle)

  spec size = circle.x * circle.x + circle.y * circle.y - 4 * circle.w * circle.z
  claim is_center(field, p, circle) == field.is_zero(size)

  radius = across_at(circle, p)
  field.squares(radius.x, radius.y)
  field.product(p.z, p.z)
  field.scaling(radius.x * radius.x + radius.y * radius.y, p.z * p.z, size)
}

pub proof fn has_size(field: Field, circle: Coordinates, p: Coordinates, other: Coordinates) {
  require is_reduced(field, circle),
    circle.w != 0,
    is_a(field, :point, p),
    is_a(field, :point, other)
  require is_incident(field, p, circle), not coincide(field, p, other)
  require is_incident(field, other, circle) or is_center(field, other, circle)
  claim is_a(field, :circle, circle)

  center_is_off(field, circle, p)
  if is_center(field, p, circle) and is_center(field, other, circle) {
    field.scaling(0, 2 * circle.w, between(p, other).x)
    field.scaling(0, 2 * circle.w, between(p, other).y)
  }
}

pub proof fn same_equation(
  field: Field,
  curve: Coordinates,
  p: Coordinates,
  x: Int,
  y: Int,
  z: Int,
) {
  require field.is_zero(p.x - x), field.is_zero(p.y - y), field.is_zero(p.z - z)
  require field.is_zero(curve.w * (x * x + y * y) + z * (curve.x * x + curve.y * y + curve.z * z))
  claim is_incident(field, p, curve)
}

pub proof fn two_right_angles(field: Field, u: Vector, v: Vector, both: Vector) {
  require are_perpendicular(field, u, both),
    are_perpendicular(field, v, both),
    not is_null(field, both)
  claim are_parallel(field, u, v)

  factor = if field.is_zero(both.x) { both.y } else { both.x }
  field.scaling(0, factor, u.x * v.y - u.y * v.x)
}

// `moved` is p, scaled by `stretch` and shifted across the line by so many times its distance.
pub spec fn is_shifted(
  field: Field,
  moved: Coordinates,
  p: Coordinates,
  line: Coordinates,
  times: Int,
  stretch: Int,
  shift: Int,
) -> Bool {
  field.is_zero(moved.x - stretch * p.x + shift * line.x)
    and field.is_zero(moved.y - stretch * p.y + shift * line.y)
    and field.is_zero(moved.z - stretch * p.z)
    and field.is_zero(
      shift * (line.x * line.x + line.y * line.y) - times * stretch * linear_part(line, p)
    )
}

pub spec fn is_axis_of(field: Field, axis: Coordinates, curve: Coordinates) -> Bool {
  field.is_zero(curve.x * axis.x + curve.y * axis.y - 2 * curve.w * axis.z)
}

pub proof fn shifts_onto(
  field: Field,
  moved: Coordinates,
  p: Coordinates,
  curve: Coordinates,
  axis: Coordinates,
  stretch: Int,
  shift: Int,
) {
  require is_shifted(field, moved, p, axis, 2, stretch, shift)
  require is_incident(field, p, curve), is_axis_of(field, axis, curve)
  claim is_incident(field, moved, curve)

  (x, y, z) = (stretch * p.x - shift * axis.x, stretch * p.y - shift * axis.y, stretch * p.z)
  value = curve.w * (x * x + y * y) + z * (curve.x * x + curve.y * y + curve.z * z)
  excess = shift * (axis.x * axis.x + axis.y * axis.y) - 2 * stretch * linear_part(axis, p)
  prove value
    == stretch * stretch * equation_at(curve, p)
      - shift * stretch * p.z * (curve.x * axis.x + curve.y * axis.y - 2 * curve.w * axis.z)
      + shift * curve.w * excess
  same_equation(field, curve, moved, x, y, z)
}

pub proof fn one_right_angle(field: Field, u: Vector, v: Vector, normal: Vector) {
  require are_perpendicular(field, u, normal), not is_null(field, u), not is_null(field, normal)
  claim are_parallel(field, u, v) == are_perpendicular(field, v, normal)

  if are_parallel(field, u, v) {
    two_right_angles(field, Vector { x: -v.y, y: v.x }, normal, u)
  }
}

pub proof fn parallels(field: Field, u: Vector, like_u: Vector, v: Vector) {
  require are_parallel(field, u, like_u), not is_null(field, u), not is_null(field, like_u)
  claim are_parallel(field, u, v) == are_parallel(field, like_u, v)
  claim are_parallel(field, v, u) == are_parallel(field, v, like_u)

  one_right_angle(field, u, v, Vector { x: like_u.y, y: -like_u.x })
}

pub proof fn spare_inputs_are_ignored(
  field: Field,
  construction: Construction,
  a: Coordinates,
  b: Coordinates,
  c: Coordinates,
  other_b: Coordinates,
  other_c: Coordinates,
  made: Coordinates,
) {
  require is_result(field, construction, a, b, c, made)
  require construction.inputs.size < 2 or other_b == b, construction.inputs.size < 3 or other_c == c
  claim is_result(field, construction, a, other_b, other_c, made)
}

pub spec fn is_multiple(field: Field, scaled: Coordinates, factor: Int, a: Coordinates) -> Bool {
  is_reduced(field, scaled)
    and not field.is_zero(factor)
    and field.is_zero(scaled.x - factor * a.x)
    and field.is_zero(scaled.y - factor * a.y)
    and field.is_zero(scaled.z - factor * a.z)
    and field.is_zero(scaled.w - factor * a.w)
}

proof fn multiple_is_a(field: Field, scaled: Coordinates, factor: Int, a: Coordinates, kind: Kind) {
  require is_multiple(field, scaled, factor, a), is_a(field, kind, a)
  claim is_a(field, kind, scaled)

  field.scaling(scaled.x, factor, a.x)
  field.scaling(scaled.y, factor, a.y)
  field.scaling(scaled.z, factor, a.z)
  field.scaling(scaled.w, factor, a.w)
  field.product(factor, factor)
  field.scaling(
    scaled.x * scaled.x + scaled.y * scaled.y - 4 * scaled.w * scaled.z,
    factor * factor,
    a.x * a.x + a.y * a.y - 4 * a.w * a.z,
  )
}

proof fn multiple_meets(
  field: Field,
  scaled: Coordinates,
  factor: Int,
  a: Coordinates,
  other: Coordinates,
) {
  require is_multiple(field, scaled, factor, a)
  claim if is_incident(field, a, other) { is_incident(field, scaled, other) }
  claim if is_incident(field, other, a) { is_incident(field, other, scaled) }
  claim coincide(field, other, a) == coincide(field, other, scaled)

  field.scaling(between(other, scaled).x, factor, between(other, a).x)
  field.scaling(between(other, scaled).y, factor, between(other, a).y)
}

proof fn multiple_fits(
  field: Field,
  construction: Construction,
  a: Coordinates,
  b: Coordinates,
  c: Coordinates,
  made: Coordinates,
  factor: Int,
  scaled: Coordinates,
) {
  require not construction.makes_choice(), construction is not :incenter
  require is_multiple(field, scaled, factor, made), fits(field, construction, a, b, c, made)
  claim fits(field, construction, a, b, c, scaled)

  multiple_meets(field, scaled, factor, made, a)
  multiple_meets(field, scaled, factor, made, b)
  multiple_meets(field, scaled, factor, made, c)
}

pub proof fn multiple_is_result(
  field: Field,
  construction: Construction,
  a: Coordinates,
  b: Coordinates,
  c: Coordinates,
  made: Coordinates,
  factor: Int,
  scaled: Coordinates,
) {
  require not construction.makes_choice(), construction is not :incenter
  require is_multiple(field, scaled, factor, made), is_result(field, construction, a, b, c, made)
  claim is_result(field, construction, a, b, c, scaled)

  multiple_is_a(field, scaled, factor, made, construction.output)
  multiple_fits(field, construction, a, b, c, made, factor, scaled)
}

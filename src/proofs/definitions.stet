part of definitions

pub proof fn on_line(field: Field, p: Coordinates, line: Coordinates) {
  require is_a(field, :point, p), line.w == 0
  claim is_incident(field, p, line) == field.is_zero(linear_part(line, p))

  field.product(p.z, linear_part(line, p))
}

// A circle's center is on it only if it has no size.
pub proof fn center_is_off(field: Field, circle: Coordinates, p: Coordinates) {
  require is_a(field, :point, p), is_incident(field, p, circle)

  spec size = circle.x * circle.x + circle.y * circle.y - 4 * circle.w * circle.z
  claim is_center(field, p, circle) == field.is_zero(size)

  radius = across_at(circle, p)
  field.squares(radius.x, radius.y)
  field.product(p.z, p.z)
  field.scaling(radius.x * radius.x + radius.y * radius.y, p.z * p.z, size)
}

pub proof fn has_size(field: Field, circle: Coordinates, p: Coordinates, other: Coordinates) {
  require is_reduced(field, circle),
    circle.w != 0,
    is_a(field, :point, p),
    is_a(field, :point, other)
  require is_incident(field, p, circle), not coincide(field, p, other)
  require is_incident(field, other, circle) or is_center(field, other, circle)
  claim is_a(field, :circle, circle)

  center_is_off(field, circle, p)
  if is_incident(field, other, circle) { center_is_off(field, circle, other) }
  if is_center(field, p, circle) and is_center(field, other, circle) {
    field.product(2, circle.w)
    field.scaling(0, 2 * circle.w, between(p, other).x)
    field.scaling(0, 2 * circle.w, between(p, other).y)
  }
}

pub proof fn same_equation(
  field: Field,
  curve: Coordinates,
  p: Coordinates,
  x: Int,
  y: Int,
  z: Int,
) {
  require field.is_zero(p.x - x), field.is_zero(p.y - y), field.is_zero(p.z - z)
  require field.is_zero(curve.w * (x * x + y * y) + z * (curve.x * x + curve.y * y + curve.z * z))
  claim is_incident(field, p, curve)
}

pub proof fn two_right_angles(field: Field, u: Vector, v: Vector, both: Vector) {
  require are_perpendicular(field, u, both),
    are_perpendicular(field, v, both),
    not is_null(field, both)
  claim are_parallel(field, u, v)

  factor = if field.is_zero(both.x) { both.y } else { both.x }
  field.scaling(0, factor, u.x * v.y - u.y * v.x)
}

// `moved` is p, scaled by `stretch` and shifted across the line by so many times its distance.
pub spec fn is_shifted(
  field: Field,
  moved: Coordinates,
  p: Coordinates,
  line: Coordinates,
  times: Int,
  stretch: Int,
  shift: Int,
) -> Bool {
  field.is_zero(moved.x - stretch * p.x + shift * line.x)
    and field.is_zero(moved.y - stretch * p.y + shift * line.y)
    and field.is_zero(moved.z - stretch * p.z)
    and field.is_zero(
      shift * (line.x * line.x + line.y * line.y) - times * stretch * linear_part(line, p)
    )
}

pub spec fn is_axis_of(field: Field, axis: Coordinates, curve: Coordinates) -> Bool {
  field.is_zero(curve.x * axis.x + curve.y * axis.y - 2 * curve.w * axis.z)
}

pub proof fn shifts_onto(
  field: Field,
  moved: Coordinates,
  p: Coordinates,
  curve: Coordinates,
  axis: Coordinates,
  stretch: Int,
  shift: Int,
) {
  require is_shifted(field, moved, p, axis, 2, stretch, shift)
  require is_incident(field, p, curve), is_axis_of(field, axis, curve)
  claim is_incident(field, moved, curve)

  (x, y, z) = (stretch * p.x - shift * axis.x, stretch * p.y - shift * axis.y, stretch * p.z)
  value = curve.w * (x * x + y * y) + z * (curve.x * x + curve.y * y + curve.z * z)
  excess = shift * (axis.x * axis.x + axis.y * axis.y) - 2 * stretch * linear_part(axis, p)
  prove value
    == stretch * stretch * equation_at(curve, p)
      - shift * stretch * p.z * (curve.x * axis.x + curve.y * axis.y - 2 * curve.w * axis.z)
      + shift * curve.w * excess
  field.combination(
    stretch * stretch,
    equation_at(curve, p),
    -shift * stretch * p.z,
    curve.x * axis.x + curve.y * axis.y - 2 * curve.w * axis.z,
  )
  field.combination(1, value - shift * curve.w * excess, shift * curve.w, excess)
  same_equation(field, curve, moved, x, y, z)
}

pub proof fn one_right_angle(field: Field, u: Vector, v: Vector, normal: Vector) {
  require are_perpendicular(field, u, normal), not is_null(field, u), not is_null(field, normal)
  claim are_parallel(field, u, v) == are_perpendicular(field, v, normal)

  if are_perpendicular(field, v, normal) { two_right_angles(field, u, v, normal) }
  if are_parallel(field, u, v) {
    two_right_angles(field, Vector { x: -v.y, y: v.x }, normal, u)
  }
}

pub proof fn parallels(field: Field, u: Vector, like_u: Vector, v: Vector) {
  require are_parallel(field, u, like_u), not is_null(field, u), not is_null(field, like_u)
  claim are_parallel(field, u, v) == are_parallel(field, like_u, v)
  claim are_parallel(field, v, u) == are_parallel(field, v, like_u)

  one_right_angle(field, u, v, Vector { x: like_u.y, y: -like_u.x })
}

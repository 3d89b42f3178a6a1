part of definitions

pub proof fn on_line(field: Field, p: Coordinates, line: Coordinates) {
  require is_a(field, :point, p), line.w == 0
  claim is_incident(field, p, line) == field.is_zero(linear_part(line, p))

  field.product(p.z, linear_part(line, p))
}

// A circle's center is on it only if it has no size.
pub proof fn center_is_off(field: Field, circle: Coordinates, p: Coordinates) {
  require is_a(field, :point, p), is_incident(field, p, circle)

  spec size = circle.x * circle.x + circle.y * circle.y - 4 * circle.w * circle.z
  claim is_center(field, p, circle) == field.is_zero(size)

  radius = across_at(circle, p)
  field.squares(radius.x, radius.y)
  field.product(p.z, p.z)
  field.scaling(radius.x * radius.x + radius.y * radius.y, p.z * p.z, size)
}

pub proof fn has_size(field: Field, circle: Coordinates, p: Coordinates, other: Coordinates) {
  require is_reduced(field, circle),
    circle.w != 0,
    is_a(field, :point, p),
    is_a(field, :point, other)
  require is_incident(field, p, circle), not coincide(field, p, other)
  require is_incident(field, other, circle) or is_center(field, other, circle)
  claim is_a(field, :circle, circle)

  center_is_off(field, circle, p)
  if is_incident(field, other, circle) { center_is_off(field, circle, other) }
  if is_center(field, p, circle) and is_center(field, other, circle) {
    field.product(2, circle.w)
    field.scaling(0, 2 * circle.w, between(p, other).x)
    field.scaling(0, 2 * circle.w, between(p, other).y)
  }
}

pub proof fn same_equation(
  field: Field,
  curve: Coordinates,
  p: Coordinates,
  x: Int,
  y: Int,
  z: Int,
) {
  require field.is_zero(p.x - x), field.is_zero(p.y - y), field.is_zero(p.z - z)
  require field.is_zero(curve.w * (x * x + y * y) + z * (curve.x * x + curve.y * y + curve.z * z))
  claim is_incident(field, p, curve)
}

pub proof fn two_right_angles(field: Field, u: Vector, v: Vector, both: Vector) {
  require are_perpendicular(field, u, both),
    are_perpendicular(field, v, both),
    not is_null(field, both)
  claim are_parallel(field, u, v)

  factor = if field.is_zero(both.x) { both.y } else { both.x }
  field.scaling(0, factor, u.x * v.y - u.y * v.x)
}

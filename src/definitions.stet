// What each construction means, and when it's degenerate, as a textbook would say it.
//
// This is only for claims. It says how a result is related to its inputs, and not how to work it
// out, so it shares no formula with ./geometry or ./projective.
import ./field { Field }
import ./projective { Coordinates }
import ./steps { Construction, Kind, Step }

part proofs/definitions

// A direction, whose length means nothing.
pub spec data Vector { x: Int, y: Int }

pub spec fn between(p: Coordinates, q: Coordinates) -> Vector {
  Vector { x: q.x * p.z - p.x * q.z, y: q.y * p.z - p.y * q.z }
}

pub spec fn across(line: Coordinates) -> Vector { Vector { x: line.x, y: line.y } }

// For a circle, that's from its center to p.
pub spec fn across_at(curve: Coordinates, p: Coordinates) -> Vector {
  Vector { x: 2 * curve.w * p.x + curve.x * p.z, y: 2 * curve.w * p.y + curve.y * p.z }
}

pub spec fn is_null(field: Field, v: Vector) -> Bool { field.is_zero(v.x) and field.is_zero(v.y) }

pub spec fn are_parallel(field: Field, u: Vector, v: Vector) -> Bool {
  field.is_zero(u.x * v.y - u.y * v.x)
}

pub spec fn are_perpendicular(field: Field, u: Vector, v: Vector) -> Bool {
  field.is_zero(u.x * v.x + u.y * v.y)
}

pub spec fn is_reduced(field: Field, a: Coordinates) -> Bool {
  a.x < field.prime and a.y < field.prime and a.z < field.prime and a.w < field.prime
}

// Points and lines aren't at infinity, and circles aren't flat or of no size.
pub spec fn is_a(field: Field, kind: Kind, a: Coordinates) -> Bool {
  is_reduced(field, a) and match kind {
    :point => a.w == 0 and a.z != 0
    :line => a.w == 0 and (a.x != 0 or a.y != 0)
    :circle => a.w != 0 and not field.is_zero(a.x * a.x + a.y * a.y - 4 * a.w * a.z)
  }
}

pub spec fn linear_part(curve: Coordinates, p: Coordinates) -> Int {
  curve.x * p.x + curve.y * p.y + curve.z * p.z
}

pub spec fn equation_at(curve: Coordinates, p: Coordinates) -> Int {
  curve.w * (p.x * p.x + p.y * p.y) + p.z * linear_part(curve, p)
}

pub spec fn is_incident(field: Field, p: Coordinates, curve: Coordinates) -> Bool {
  field.is_zero(equation_at(curve, p))
}

pub spec fn coincide(field: Field, p: Coordinates, q: Coordinates) -> Bool {
  is_null(field, between(p, q))
}

pub spec fn are_collinear(field: Field, p: Coordinates, q: Coordinates, r: Coordinates) -> Bool {
  are_parallel(field, between(p, q), between(p, r))
}

pub spec fn is_midpoint(field: Field, middle: Coordinates, p: Coordinates, q: Coordinates) -> Bool {
  (there, back) = (between(p, middle), between(q, middle))
  field.is_zero(there.x * q.z + back.x * p.z) and field.is_zero(there.y * q.z + back.y * p.z)
}

// The points are as far from the line on opposite sides, and straight across from each other.
pub spec fn is_mirror(field: Field, line: Coordinates, p: Coordinates, q: Coordinates) -> Bool {
  field.is_zero(linear_part(line, p) * q.z + linear_part(line, q) * p.z)
    and are_parallel(field, across(line), between(p, q))
}

pub spec fn is_center(field: Field, p: Coordinates, circle: Coordinates) -> Bool {
  is_null(field, across_at(circle, p))
}

// The point is as far from the line AB as from AC.
pub spec fn bisects_angle(
  field: Field,
  p: Coordinates,
  a: Coordinates,
  b: Coordinates,
  c: Coordinates,
) -> Bool {
  (u, v, to_p) = (between(a, b), between(a, c), between(a, p))
  (from_u, from_v) = (u.x * to_p.y - u.y * to_p.x, v.x * to_p.y - v.y * to_p.x)
  field.is_zero(
    from_u * from_u * (v.x * v.x + v.y * v.y) - from_v * from_v * (u.x * u.x + u.y * u.y)
  )
}

// a, b and c are the inputs, as far as it has any.
pub spec fn is_degenerate(
  field: Field,
  construction: Construction,
  a: Coordinates,
  b: Coordinates,
  c: Coordinates,
) -> Bool {
  match construction {
    :any_point | :any_on_line | :any_on_circle | :center | :perpendicular => false
    :any_collinear | :midpoint | :reflect_in_point | :line | :perpendicular_bisector
      | :circle_around | :circle_on_diameter => coincide(field, a, b)
    :reflect_in_line | :foot | :parallel => is_incident(field, a, b)
    :intersect => are_parallel(field, across(a), across(b))
    :tangent => not is_incident(field, a, b)
    :circle | :incenter => are_collinear(field, a, b, c)
    :second_on_line | :second_on_circle => not is_incident(field, a, b)
      or not is_incident(field, a, c)
      or are_parallel(field, across_at(b, a), across_at(c, a))
  }
}

// An incenter may be an excenter, since a length has no sign here.
pub spec fn fits(
  field: Field,
  construction: Construction,
  a: Coordinates,
  b: Coordinates,
  c: Coordinates,
  made: Coordinates,
) -> Bool {
  match construction {
    :any_point => true
    :any_on_line | :any_on_circle => is_incident(field, made, a)
    :any_collinear => are_collinear(field, a, b, made)
    :incenter => bisects_angle(field, made, a, b, c) and bisects_angle(field, made, b, c, a)
    :midpoint => is_midpoint(field, made, a, b)
    :reflect_in_point => is_midpoint(field, b, a, made)
    :reflect_in_line => is_mirror(field, b, a, made)
    :foot => is_incident(field, made, b) and are_parallel(field, across(b), between(a, made))
    :intersect => is_incident(field, made, a) and is_incident(field, made, b)
    :second_on_line | :second_on_circle =>
      is_incident(field, made, b) and is_incident(field, made, c) and not coincide(field, a, made)
    :center => is_center(field, made, a)
    :line => is_incident(field, a, made) and is_incident(field, b, made)
    :parallel => is_incident(field, a, made) and are_parallel(field, across(made), across(b))
    :perpendicular =>
      is_incident(field, a, made) and are_perpendicular(field, across(made), across(b))
    :perpendicular_bisector => is_mirror(field, made, a, b)
    :tangent => is_incident(field, a, made) and are_parallel(field, across(made), across_at(b, a))
    :circle =>
      is_incident(field, a, made) and is_incident(field, b, made) and is_incident(field, c, made)
    :circle_around => is_center(field, a, made) and is_incident(field, b, made)
    :circle_on_diameter => is_incident(field, a, made)
      and is_incident(field, b, made)
      and are_parallel(field, across_at(made, a), between(a, b))
  }
}

pub spec fn are_inputs_for(
  field: Field,
  construction: Construction,
  a: Coordinates,
  b: Coordinates,
  c: Coordinates,
) -> Bool {
  kinds = construction.inputs
  (kinds.size < 1 or is_a(field, kinds[0], a))
    and (kinds.size < 2 or is_a(field, kinds[1], b))
    and (kinds.size < 3 or is_a(field, kinds[2], c))
}

// The construction isn't degenerate, and this is what it makes.
pub spec fn is_result(
  field: Field,
  construction: Construction,
  a: Coordinates,
  b: Coordinates,
  c: Coordinates,
  made: Coordinates,
) -> Bool {
  opaque

  claim if result { is_a(field, construction.output, made) }

  not is_degenerate(field, construction, a, b, c)
    and is_a(field, construction.output, made)
    and fits(field, construction, a, b, c, made)
}

// If the inputs are of the right kinds, the outcome is none just when the step is degenerate.
pub spec fn is_outcome(
  field: Field,
  construction: Construction,
  inputs: [Coordinates],
  outcome: Coordinates?,
) -> Bool {
  a = inputs.get(0) else Coordinates {}
  b = inputs.get(1) else a
  c = inputs.get(2) else a
  if not are_inputs_for(field, construction, a, b, c) { return true }
  made = outcome else return is_degenerate(field, construction, a, b, c)
  is_result(field, construction, a, b, c, made)
}

// The figure's object is what its step makes from earlier ones, and that step isn't degenerate.
pub spec fn is_drawn(field: Field, step: Step, figure: [Coordinates], id: Int) -> Bool {
  if id < 0 or id >= figure.size or not step.is_before(id) { return false }
  if step.construction is :any_point { return is_a(field, :point, figure[id]) }
  [a, b, c] = step.slots
  is_result(field, step.construction, figure[a], figure[b], figure[c], figure[id])
}

pub spec fn is_drawing(field: Field, steps: [Step], figure: [Coordinates]) -> Bool {
  figure.size == steps.size and every id in 0..steps.size { is_drawn(field, steps[id], figure, id) }
}

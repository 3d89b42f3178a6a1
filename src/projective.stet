// The constructions of ./geometry in homogeneous coordinates, where they need no inverses.
//
// Nothing here branches on a number, so the same text also runs in the lanes of a vector.
import random { Rng }
import ./definitions {
  across, across_at, are_collinear, are_inputs_for, are_parallel, is_shifted, is_axis_of,
  are_perpendicular, is_midpoint, between, coincide, equation_at, is_a, is_center, is_degenerate,
  is_incident, is_mirror, is_reduced, is_result, linear_part,
}
import ./field { Field, Residue }
import ./modulus { Modulus }
import ./steps { Construction, Shape, Step }

part proofs/projective

// The point (x / z, y / z), or the curve of those (X, Y) where w(X² + Y²) + xX + yY + z = 0. Only a
// circle has a w that isn't zero. Multiplying all four by one number changes nothing, so the
// constant that `fold` brings in does no harm.
pub data Coordinates { x: Residue = 0, y: Residue = 0, z: Residue = 0, w: Residue = 0 }

pub fn Coordinates.of(shape: Shape) -> Coordinates {
  match shape {
    :point(p) => Coordinates { x: p.x, y: p.y, z: 1 }
    :line(l) => Coordinates { x: l.a, y: l.b, z: l.c }
    :circle(k) => Coordinates { x: k.a, y: k.b, z: k.c, w: 1 }
  }
}

pub fn random_point(field: Field, edit rng: Rng) -> Coordinates {
  Coordinates { x: field.random_residue(edit rng), y: field.random_residue(edit rng), z: 1 }
}

// Leaves out w.
pub inline fn dot(a: Coordinates, b: Coordinates) -> Int { a.x * b.x + a.y * b.y + a.z * b.z }

// Returns the line through two points, or the point on two lines.
pub inline fn cross(m: Modulus, a: Coordinates, b: Coordinates) -> Coordinates {
  claim if are_reduced(m, a, b) {
    is_folded(m, result, a.y * b.z - a.z * b.y, a.z * b.x - a.x * b.z, a.x * b.y - a.y * b.x, 0)
  }

  Coordinates {
    x: m.fold(a.y * b.z - a.z * b.y),
    y: m.fold(a.z * b.x - a.x * b.z),
    z: m.fold(a.x * b.y - a.y * b.x),
  }
}

// Returns the value of a curve's equation at a point, still to be folded.
pub inline fn power(m: Modulus, curve: Coordinates, p: Coordinates) -> Int {
  claim if are_reduced(m, curve, p) {
    0 <= result < m.prime << 31 and m.field.is_zero(result - m.scale() * equation_at(curve, p))
  }

  curve.w * m.fold(p.x * p.x + p.y * p.y) + p.z * m.fold(dot(curve, p))
}

pub inline fn is_on(m: Modulus, p: Coordinates, curve: Coordinates) -> Bool {
  claim if are_reduced(m, curve, p) { result == is_incident(m.field, p, curve) }

  value = power(m, curve, p)

  // The factor that folding brings in isn't zero, so it can't make or hide a hit.
  proof if are_reduced(m, curve, p) { m.field.scaling(value, m.scale(), equation_at(curve, p)) }
  m.divides(value)
}

// Returns the weighted average of two points.
pub inline fn average(
  m: Modulus,
  p: Coordinates,
  p_weight: Int,
  q: Coordinates,
  q_weight: Int,
) -> Coordinates {
  claim if are_reduced(m, p, q) and -1 <= p_weight <= 1 and 1 <= q_weight <= 2 {
    is_folded(
      m,
      result,
      p_weight * p.x * q.z + q_weight * q.x * p.z,
      p_weight * p.y * q.z + q_weight * q.y * p.z,
      (p_weight + q_weight) * p.z * q.z,
      0,
    )
  }

  Coordinates {
    x: m.fold(p_weight * (p.x * q.z) + q_weight * (q.x * p.z)),
    y: m.fold(p_weight * (p.y * q.z) + q_weight * (q.y * p.z)),
    z: m.fold((p_weight + q_weight) * (p.z * q.z)),
  }
}

// Moves a point straight toward a line, by so many times its distance from it.
pub inline fn approach(m: Modulus, p: Coordinates, line: Coordinates, times: Int) -> Coordinates {
  spec exact_norm = m.scale() * (line.x * line.x + line.y * line.y)
  spec shift = m.scale() * times * linear_part(line, p)
  claim if are_reduced(m, p, line) and 1 <= times <= 2 {
    is_folded(
      m,
      result,
      exact_norm * p.x - shift * line.x,
      exact_norm * p.y - shift * line.y,
      exact_norm * p.z,
      0,
    )
  }

  norm = m.fold(line.x * line.x + line.y * line.y)
  value = m.fold(dot(line, p))
  Coordinates {
    x: m.fold(norm * p.x - times * (value * line.x)),
    y: m.fold(norm * p.y - times * (value * line.y)),
    z: m.fold(norm * p.z),
  }
}

// Returns the point at infinity where a line's perpendiculars meet.
pub inline fn normal(line: Coordinates) -> Coordinates { Coordinates { x: line.x, y: line.y } }

pub inline fn perpendicular(m: Modulus, p: Coordinates, line: Coordinates) -> Coordinates {
  cross(m, p, normal(line))
}

pub inline fn parallel_line(m: Modulus, p: Coordinates, line: Coordinates) -> Coordinates {
  claim if are_reduced(m, p, line) {
    is_folded(m, result, line.x * p.z, line.y * p.z, -line.x * p.x - line.y * p.y, 0)
  }

  Coordinates {
    x: m.fold(line.x * p.z),
    y: m.fold(line.y * p.z),
    z: m.fold(-(line.x * p.x) - line.y * p.y),
  }
}

pub inline fn center(m: Modulus, circle: Coordinates) -> Coordinates {
  claim result.x == circle.x and result.y == circle.y and result.w == 0
  claim if is_reduced(m.field, circle) {
    result.z < m.prime and m.field.is_zero(result.z + 2 * circle.w)
  }

  Coordinates { x: circle.x, y: circle.y, z: m.fold(-2 * (circle.w * m.one)) }
}

pub inline fn on_diameter(m: Modulus, p: Coordinates, q: Coordinates) -> Coordinates {
  claim if are_reduced(m, p, q) {
    is_folded(
      m,
      result,
      -p.x * q.z - q.x * p.z,
      -p.y * q.z - q.y * p.z,
      p.x * q.x + p.y * q.y,
      p.z * q.z,
    )
  }

  Coordinates {
    x: m.fold(-(p.x * q.z) - q.x * p.z),
    y: m.fold(-(p.y * q.z) - q.y * p.z),
    z: m.fold(p.x * q.x + p.y * q.y),
    w: m.fold(p.z * q.z),
  }
}

// Returns a * first - b * second.
pub inline fn blend(
  m: Modulus,
  a: Residue,
  first: Coordinates,
  b: Residue,
  second: Coordinates,
) -> Coordinates {
  claim if are_reduced(m, first, second) {
    is_folded(
      m,
      result,
      a * first.x - b * second.x,
      a * first.y - b * second.y,
      a * first.z - b * second.z,
      a * first.w - b * second.w,
    )
  }

  Coordinates {
    x: m.fold(a * first.x - b * second.x),
    y: m.fold(a * first.y - b * second.y),
    z: m.fold(a * first.z - b * second.z),
    w: m.fold(a * first.w - b * second.w),
  }
}

// Every circle through p and q is a blend of their line and the circle on their diameter.
inline fn circle(m: Modulus, p: Coordinates, q: Coordinates, r: Coordinates) -> Coordinates {
  line = cross(m, p, q)
  smallest = on_diameter(m, p, q)
  blend(m, m.fold(power(m, line, r)), smallest, m.fold(power(m, smallest, r)), line)
}

inline fn are_apart(m: Modulus, p: Coordinates, q: Coordinates) -> Bool {
  claim if are_reduced(m, p, q) { result != coincide(m.field, p, q) }

  (not m.divides(p.x * q.z - q.x * p.z)) | (not m.divides(p.y * q.z - q.y * p.z))
}

inline fn is_off(m: Modulus, p: Coordinates, line: Coordinates) -> Bool {
  claim if are_reduced(m, p, line) { result != m.field.is_zero(linear_part(line, p)) }

  not m.divides(dot(line, p))
}

// The shape means nothing unless it's sound, which is to say that the step isn't degenerate.
pub data Made { shape: Coordinates, is_sound: Bool }

inline fn made(shape: Coordinates, is_sound: Bool) -> Made { Made { shape, is_sound } }

inline fn finite(p: Coordinates) -> Made { made(p, p.z != 0) }

// Two curves through p also meet at its reflection in the axis that they share.
inline fn second(
  m: Modulus,
  p: Coordinates,
  first: Coordinates,
  other: Coordinates,
  axis: Coordinates,
) -> Made {
  made(approach(m, p, axis, 2), is_on(m, p, first) & is_on(m, p, other) & is_off(m, p, axis))
}

// Returns where a step's formula finds its operands. A free choice expects a random point at its
// own id. However a circle was made, its last input is on it.
pub inline fn operands(step: Step, id: Size, steps: [Step]) -> (Size, Size, Size) {
  [first, second, third] = step.slots
  if not step.construction.makes_choice() { return (first, second, third) }
  if step.construction is not :any_on_circle { return (first, second, id) }
  (first, steps[first].slots[if steps[first].construction is :circle { 2 } else { 1 }], id)
}

pub fn construct(
  construction: Construction,
  m: Modulus,
  a: Coordinates,
  b: Coordinates,
  c: Coordinates,
) -> Made {
  claim never panics
  claim if construction is :any_point { result == Made { shape: c, is_sound: true } }

  with_formula(construction, formula => formula(m, a, b, c))
}

pub spec fn are_operands_for(
  field: Field,
  construction: Construction,
  a: Coordinates,
  b: Coordinates,
  c: Coordinates,
) -> Bool {
  are_inputs_for(field, construction, a, b, c)
    and (not construction.makes_choice() or is_a(field, :point, c))
    and (construction is not :any_on_circle
      or (is_a(field, :point, b) and is_incident(field, b, a)))
}

// Each formula makes what ./definitions says, and is never sound for a degenerate step. One that
// makes no choice is sound for every other step.
pub proof fn formulas_are_right(
  construction: Construction,
  m: Modulus,
  a: Coordinates,
  b: Coordinates,
  c: Coordinates,
) {
  require are_operands_for(m.field, construction, a, b, c)

  spec made = construct(construction, m, a, b, c)
  claim if made.is_sound { is_result(m.field, construction, a, b, c, made.shape) }
  claim if not construction.makes_choice() and construction is not :incenter {
    made.is_sound != is_degenerate(m.field, construction, a, b, c)
  }

  each_is_right(construction, m, a, b, c)
}

// Calls `apply` with a construction's formula, so that a loop over lanes has no `match` inside it.
//
// A formula takes the step's inputs. One that makes a free choice takes a random point as its
// third, and `any_on_circle` takes a point of the circle as its second. An incenter needs
// square roots, so it has no formula, and is never sound.
pub inline fn with_formula<R>(
  construction: Construction,
  apply: fn(fn(Modulus, Coordinates, Coordinates, Coordinates) -> Made) -> R,
) -> R {
  match construction {
    :any_point => apply((_, _, _, chance) => made(chance, true))
    :any_on_line => apply((m, l, _, chance) => finite(cross(m, l, chance)))
    :any_on_circle =>
      apply((m, k, p, chance) => finite(approach(m, p, cross(m, center(m, k), chance), 2)))
    :any_collinear => apply((m, p, q, chance) => finite(cross(m, cross(m, p, q), chance)))
    :incenter => apply((_, p, _, _) => made(p, false))
    :midpoint => apply((m, p, q, _) => made(average(m, p, 1, q, 1), are_apart(m, p, q)))
    :reflect_in_point => apply((m, p, q, _) => made(average(m, p, -1, q, 2), are_apart(m, p, q)))
    :reflect_in_line => apply((m, p, l, _) => made(approach(m, p, l, 2), is_off(m, p, l)))
    :foot => apply((m, p, l, _) => made(approach(m, p, l, 1), is_off(m, p, l)))
    :intersect => apply((m, l, other, _) => finite(cross(m, l, other)))
    :second_on_line => apply((m, p, l, k) => second(m, p, l, k, perpendicular(m, center(m, k), l)))
    :second_on_circle =>
      apply((m, p, j, k) => second(m, p, j, k, cross(m, center(m, j), center(m, k))))
    :center => apply((m, k, _, _) => made(center(m, k), true))
    :line => apply((m, p, q, _) => {
      line = cross(m, p, q)
      made(line, (line.x | line.y) != 0)
    })
    :parallel => apply((m, p, l, _) => made(parallel_line(m, p, l), is_off(m, p, l)))
    :perpendicular => apply((m, p, l, _) => made(perpendicular(m, p, l), true))
    :perpendicular_bisector => apply((m, p, q, _) => {
      made(perpendicular(m, average(m, p, 1, q, 1), cross(m, p, q)), are_apart(m, p, q))
    })
    :tangent =>
      apply((m, p, k, _) => made(perpendicular(m, p, cross(m, p, center(m, k))), is_on(m, p, k)))
    :circle => apply((m, p, q, r) => {
      through = circle(m, p, q, r)
      made(through, through.w != 0)
    })
    :circle_around => apply((m, middle, p, _) => {
      made(on_diameter(m, p, average(m, p, -1, middle, 2)), are_apart(m, middle, p))
    })
    :circle_on_diameter => apply((m, p, q, _) => made(on_diameter(m, p, q), are_apart(m, p, q)))
  }
}

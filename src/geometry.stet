// Points, lines and circles modulo a prime. Each has just one representation, so `==` says whether
// two are the same. A construction that can be degenerate returns none when it is.
import random { Rng }
import ./definitions {
  across, across_at, are_collinear, are_parallel, are_perpendicular, between, bisects_angle,
  coincide, is_a, is_axis_of, is_center, is_incident, is_midpoint, is_mirror, is_outcome,
}
import ./field { Field, Residue }
import ./projective { Coordinates }

part proofs/geometry

pub data Point { x: Residue, y: Residue }

// The points where ax + by + c = 0. b is 1, except that a vertical line has a = 1 and b = 0.
pub data Line { a: Residue, b: Residue, c: Residue } where b == 1 or (a == 1 and b == 0)

// The points where x² + y² + ax + by + c = 0.
pub data Circle { a: Residue, b: Residue, c: Residue }

// Each in the terms of ./definitions.
pub spec fn Point.at(self) -> Coordinates { Coordinates { x: @x, y: @y, z: 1 } }
pub spec fn Line.at(self) -> Coordinates { Coordinates { x: @a, y: @b, z: @c } }
pub spec fn Circle.at(self) -> Coordinates { Coordinates { x: @a, y: @b, z: @c, w: 1 } }

pub fn is_on_line(field: Field, p: Point, line: Line) -> Bool {
  claim result == is_incident(field, p.at(), line.at())

  line_value(field, line, p) == 0
}

pub fn is_on_circle(field: Field, p: Point, circle: Circle) -> Bool {
  claim result == is_incident(field, p.at(), circle.at())

  field.reduce(p.x * p.x + p.y * p.y + circle.a * p.x + circle.b * p.y + circle.c) == 0
}

fn line_value(field: Field, line: Line, p: Point) -> Residue {
  field.reduce(line.a * p.x + line.b * p.y + line.c)
}

fn point_at(field: Field, x: Int, y: Int) -> Point {
  Point { x: field.reduce(x), y: field.reduce(y) }
}

fn squared_distance(field: Field, p: Point, q: Point) -> Residue {
  field.reduce((p.x - q.x) * (p.x - q.x) + (p.y - q.y) * (p.y - q.y))
}

// Points

pub fn random_point(field: Field, edit rng: Rng) -> Point {
  claim is_a(field, :point, result.at())

  Point { x: field.random_residue(edit rng), y: field.random_residue(edit rng) }
}

pub fn random_point_on_line(field: Field, line: Line, edit rng: Rng) -> Point {
  claim is_outcome(field, :any_on_line, [line.at()], result.at())

  t = field.random_residue(edit rng)
  if line.b == 0 { point_at(field, -line.c, t) } else { point_at(field, t, -line.a * t - line.c) }
}

pub fn random_point_on_circle(field: Field, circle: Circle, edit rng: Rng) -> Point {
  claim is_outcome(field, :any_on_circle, [circle.at()], result.at())

  middle = center(field, circle)
  squared_radius = middle.x * middle.x + middle.y * middle.y - circle.c

  // About half of all vertical lines meet the circle.
  loop {
    dx = field.random_residue(edit rng)
    dy = field.square_root(squared_radius - dx * dx) else continue
    return point_at(
      field,
      middle.x + dx,
      if rng.chance(0.5) { middle.y + dy } else { middle.y - dy },
    )
  }
}

pub fn midpoint(field: Field, p: Point, q: Point) -> Point? {
  claim is_outcome(field, :midpoint, [p.at(), q.at()], result?.at())

  if p == q { return none }
  Point { x: field.half(p.x + q.x), y: field.half(p.y + q.y) }
}

pub fn reflect_in_point(field: Field, p: Point, mirror: Point) -> Point? {
  claim is_outcome(field, :reflect_in_point, [p.at(), mirror.at()], result?.at())

  if p == mirror { return none }
  point_at(field, 2 * mirror.x - p.x, 2 * mirror.y - p.y)
}

pub fn foot(field: Field, p: Point, line: Line) -> Point? {
  claim is_outcome(field, :foot, [p.at(), line.at()], result?.at())

  if is_on_line(field, p, line) { return none }
  proof field.squares(line.a, line.b)
  scale = try field.inverse(line.a * line.a + line.b * line.b)
  t = field.reduce(line_value(field, line, p) * scale)
  point_at(field, p.x - t * line.a, p.y - t * line.b)
}

pub fn reflect_in_line(field: Field, p: Point, mirror: Line) -> Point? {
  claim is_outcome(field, :reflect_in_line, [p.at(), mirror.at()], result?.at())

  middle = try foot(field, p, mirror)
  image = reflect_in_point(field, p, middle)
  proof if image is some(made) { mirrors(field, p, mirror, middle, made) }
  image
}

pub fn intersect(field: Field, l: Line, m: Line) -> Point? {
  claim is_outcome(field, :intersect, [l.at(), m.at()], result?.at())

  scale = try field.inverse(l.a * m.b - l.b * m.a)
  x = field.reduce(l.b * m.c - l.c * m.b)
  y = field.reduce(l.c * m.a - l.a * m.c)
  point_at(field, x * scale, y * scale)
}

pub fn center(field: Field, circle: Circle) -> Point {
  claim is_outcome(field, :center, [circle.at()], result.at())

  Point { x: field.half(-circle.a), y: field.half(-circle.b) }
}

// Returns the other point where a line and a circle through p meet. Knowing one of the two is what
// lets us find the other with no square root, and with no doubt about which one is meant.
pub fn second_on_line(field: Field, p: Point, line: Line, circle: Circle) -> Point? {
  claim is_outcome(field, :second_on_line, [p.at(), line.at(), circle.at()], result?.at())

  if not is_on_line(field, p, line) or not is_on_circle(field, p, circle) { return none }
  axis = try perpendicular(field, center(field, circle), line)
  proof axis_of_line(field, p, line, circle, center(field, circle), axis)
  other = try reflect_in_line(field, p, axis)
  proof reflects_onto(field, p, axis, other, line.at())
  proof reflects_onto(field, p, axis, other, circle.at())
  other
}

// Returns the other point where two circles through p meet.
pub fn second_on_circle(field: Field, p: Point, first: Circle, second: Circle) -> Point? {
  claim is_outcome(field, :second_on_circle, [p.at(), first.at(), second.at()], result?.at())

  if not is_on_circle(field, p, first) or not is_on_circle(field, p, second) { return none }
  (here, there) = (center(field, first), center(field, second))
  proof circles_touch(field, p, first, second, here, there)
  axis = try line_through(field, here, there)
  proof axis_of_circles(field, p, first, second, here, there, axis)
  other = try reflect_in_line(field, p, axis)
  proof reflects_onto(field, p, axis, other, first.at())
  proof reflects_onto(field, p, axis, other, second.at())
  other
}

// Also returns none if the length of a side doesn't exist modulo the prime, which is so for 7 of 8
// triangles. A length has no sign here, so the result may be an excenter. But for a triangle of
// free points, an identity that holds for one of those four centers holds for all of them.
pub fn incenter(field: Field, p: Point, q: Point, r: Point) -> Point? {
  claim if result is some(made) {
    is_outcome(field, :incenter, [p.at(), q.at(), r.at()], made.at())
  }

  a = try field.square_root(squared_distance(field, q, r))
  b = try field.square_root(squared_distance(field, r, p))
  c = try field.square_root(squared_distance(field, p, q))
  base = try line_through(field, p, q)
  if is_on_line(field, r, base) { return none }
  proof on_line_through(field, base, p, q, r)
  scale = try field.inverse(a + b + c)
  x = field.reduce(a * p.x + b * q.x + c * r.x)
  y = field.reduce(a * p.y + b * q.y + c * r.y)
  made = point_at(field, x * scale, y * scale)
  proof weights_bisect(field, made, p, q, r, a, b, c, scale)
  proof weights_bisect(field, made, q, r, p, b, c, a, scale)
  made
}

// Lines

// Returns the line through p that's perpendicular to the direction (dx, dy), if that isn't zero.
fn line_across(field: Field, p: Point, dx: Int, dy: Int) -> Line? {
  claim (result is none) == (field.is_zero(dx) and field.is_zero(dy))
  claim if result is some(line) {
    is_a(field, :line, line.at())
      and is_incident(field, p.at(), line.at())
      and field.is_zero(line.a * dy - line.b * dx)
  }

  if field.inverse(dy) is some(scale) {
    a = field.reduce(dx * scale)
    return Line { a, b: 1, c: field.reduce(-a * p.x - p.y) }
  }

  if field.reduce(dx) == 0 { return none }
  Line { a: 1, b: 0, c: field.reduce(-p.x) }
}

pub fn line_through(field: Field, p: Point, q: Point) -> Line? {
  claim is_outcome(field, :line, [p.at(), q.at()], result?.at())

  line_across(field, p, p.y - q.y, q.x - p.x)
}

pub fn parallel(field: Field, p: Point, line: Line) -> Line? {
  claim is_outcome(field, :parallel, [p.at(), line.at()], result?.at())

  if is_on_line(field, p, line) { return none }
  Line { ..line, c: field.reduce(-line.a * p.x - line.b * p.y) }
}

pub fn perpendicular(field: Field, p: Point, line: Line) -> Line? {
  claim is_outcome(field, :perpendicular, [p.at(), line.at()], result?.at())

  line_across(field, p, line.b, -line.a)
}

pub fn perpendicular_bisector(field: Field, p: Point, q: Point) -> Line? {
  claim is_outcome(field, :perpendicular_bisector, [p.at(), q.at()], result?.at())

  line_across(field, try midpoint(field, p, q), p.x - q.x, p.y - q.y)
}

// Returns the tangent at p, which has to be on the circle.
pub fn tangent(field: Field, p: Point, circle: Circle) -> Line? {
  claim is_outcome(field, :tangent, [p.at(), circle.at()], result?.at())

  if not is_on_circle(field, p, circle) { return none }
  middle = center(field, circle)
  line_across(field, p, p.x - middle.x, p.y - middle.y)
}

// Circles

pub fn circle_around(field: Field, middle: Point, p: Point) -> Circle? {
  claim is_outcome(field, :circle_around, [middle.at(), p.at()], result?.at())

  if middle == p { return none }
  a = field.reduce(-2 * middle.x)
  b = field.reduce(-2 * middle.y)
  made = Circle { a, b, c: field.reduce(-p.x * p.x - p.y * p.y - a * p.x - b * p.y) }
  proof if are_points(field, p, middle) {
    definitions.has_size(field, made.at(), p.at(), middle.at())
  }

  made
}

pub fn circle_on_diameter(field: Field, p: Point, q: Point) -> Circle? {
  claim is_outcome(field, :circle_on_diameter, [p.at(), q.at()], result?.at())

  circle_around(field, try midpoint(field, p, q), p)
}

pub fn circle_through(field: Field, p: Point, q: Point, r: Point) -> Circle? {
  claim is_outcome(field, :circle, [p.at(), q.at(), r.at()], result?.at())

  first = try perpendicular_bisector(field, p, q)
  second = try perpendicular_bisector(field, p, r)
  proof bisectors_cross(field, p, q, r, first, second)
  middle = try intersect(field, first, second)
  proof is_equidistant(field, p, q, first, middle)
  proof is_equidistant(field, p, r, second, middle)
  made = try circle_around(field, middle, p)
  proof is_as_far(field, made, middle, p, q)
  proof is_as_far(field, made, middle, p, r)
  made
}

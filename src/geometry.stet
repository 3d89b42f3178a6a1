// Points, lines and circles modulo a prime. Each has just one representation, so `==` says whether
// two are the same. A construction that can be degenerate returns none when it is.
import random { Rng }
import ./field { Field, Residue }

pub data Point { x: Residue, y: Residue }

// The points where ax + by + c = 0. b is 1, except that a vertical line has a = 1 and b = 0.
pub data Line { a: Residue, b: Residue, c: Residue } where b == 1 or (a == 1 and b == 0)

// The points where x² + y² + ax + by + c = 0.
pub data Circle { a: Residue, b: Residue, c: Residue }

pub fn is_on_line(field: Field, p: Point, line: Line) -> Bool { line_value(field, line, p) == 0 }

pub fn is_on_circle(field: Field, p: Point, circle: Circle) -> Bool {
  field.reduce(p.x * p.x + p.y * p.y + circle.a * p.x + circle.b * p.y + circle.c) == 0
}

fn line_value(field: Field, line: Line, p: Point) -> Residue {
  field.reduce(line.a * p.x + line.b * p.y + line.c)
}

fn point_at(field: Field, x: Int, y: Int) -> Point {
  Point { x: field.reduce(x), y: field.reduce(y) }
}

fn squared_distance(field: Field, p: Point, q: Point) -> Residue {
  field.reduce((p.x - q.x) * (p.x - q.x) + (p.y - q.y) * (p.y - q.y))
}

// Points

pub fn random_point(field: Field, edit rng: Rng) -> Point {
  Point { x: field.random_residue(edit rng), y: field.random_residue(edit rng) }
}

pub fn random_point_on_line(field: Field, line: Line, edit rng: Rng) -> Point {
  t = field.random_residue(edit rng)
  if line.b == 0 { point_at(field, -line.c, t) } else { point_at(field, t, -line.a * t - line.c) }
}

pub fn random_point_on_circle(field: Field, circle: Circle, edit rng: Rng) -> Point {
  middle = center(field, circle)
  squared_radius = middle.x * middle.x + middle.y * middle.y - circle.c

  // About half of all vertical lines meet the circle.
  loop {
    dx = field.random_residue(edit rng)
    dy = field.square_root(squared_radius - dx * dx) else continue
    return point_at(
      field,
      middle.x + dx,
      if rng.chance(0.5) { middle.y + dy } else { middle.y - dy },
    )
  }
}

pub fn midpoint(field: Field, p: Point, q: Point) -> Point? {
  if p == q { return none }
  Point { x: field.half(p.x + q.x), y: field.half(p.y + q.y) }
}

pub fn reflect_in_point(field: Field, p: Point, mirror: Point) -> Point? {
  if p == mirror { return none }
  point_at(field, 2 * mirror.x - p.x, 2 * mirror.y - p.y)
}

pub fn foot(field: Field, p: Point, line: Line) -> Point? {
  if is_on_line(field, p, line) { return none }
  scale = try field.inverse(line.a * line.a + line.b * line.b)
  t = field.reduce(line_value(field, line, p) * scale)
  point_at(field, p.x - t * line.a, p.y - t * line.b)
}

pub fn reflect_in_line(field: Field, p: Point, mirror: Line) -> Point? {
  reflect_in_point(field, p, try foot(field, p, mirror))
}

pub fn intersect(field: Field, l: Line, m: Line) -> Point? {
  scale = try field.inverse(l.a * m.b - l.b * m.a)
  x = field.reduce(l.b * m.c - l.c * m.b)
  y = field.reduce(l.c * m.a - l.a * m.c)
  point_at(field, x * scale, y * scale)
}

pub fn center(field: Field, circle: Circle) -> Point {
  Point { x: field.half(-circle.a), y: field.half(-circle.b) }
}

// Returns the other point where a line and a circle through p meet. Knowing one of the two is what
// lets us find the other with no square root, and with no doubt about which one is meant.
pub fn second_on_line(field: Field, p: Point, line: Line, circle: Circle) -> Point? {
  if not is_on_line(field, p, line) or not is_on_circle(field, p, circle) { return none }
  reflect_in_line(field, p, try perpendicular(field, center(field, circle), line))
}

// Returns the other point where two circles through p meet.
pub fn second_on_circle(field: Field, p: Point, first: Circle, second: Circle) -> Point? {
  if not is_on_circle(field, p, first) or not is_on_circle(field, p, second) { return none }
  reflect_in_line(field, p, try line_through(field, center(field, first), center(field, second)))
}

// Also returns none if the length of a side doesn't exist modulo the prime, which is so for 7 of 8
// triangles. A length has no sign here, so the result may be an excenter. But for a triangle of
// free points, an identity that holds for one of those four centers holds for all of them.
pub fn incenter(field: Field, p: Point, q: Point, r: Point) -> Point? {
  a = try field.square_root(squared_distance(field, q, r))
  b = try field.square_root(squared_distance(field, r, p))
  c = try field.square_root(squared_distance(field, p, q))
  if is_on_line(field, r, try line_through(field, p, q)) { return none }
  scale = try field.inverse(a + b + c)
  x = field.reduce(a * p.x + b * q.x + c * r.x)
  y = field.reduce(a * p.y + b * q.y + c * r.y)
  point_at(field, x * scale, y * scale)
}

// Lines

// Returns the line through p that's perpendicular to the direction (dx, dy), if that isn't zero.
fn line_across(field: Field, p: Point, dx: Int, dy: Int) -> Line? {
  if field.inverse(dy) is some(scale) {
    a = field.reduce(dx * scale)
    return Line { a, b: 1, c: field.reduce(-a * p.x - p.y) }
  }

  if field.reduce(dx) == 0 { return none }
  Line { a: 1, b: 0, c: field.reduce(-p.x) }
}

pub fn line_through(field: Field, p: Point, q: Point) -> Line? {
  line_across(field, p, p.y - q.y, q.x - p.x)
}

pub fn parallel(field: Field, p: Point, line: Line) -> Line? {
  if is_on_line(field, p, line) { return none }
  Line { ..line, c: field.reduce(-line.a * p.x - line.b * p.y) }
}

pub fn perpendicular(field: Field, p: Point, line: Line) -> Line? {
  line_across(field, p, line.b, -line.a)
}

pub fn perpendicular_bisector(field: Field, p: Point, q: Point) -> Line? {
  line_across(field, try midpoint(field, p, q), p.x - q.x, p.y - q.y)
}

// Returns the tangent at p, which has to be on the circle.
pub fn tangent(field: Field, p: Point, circle: Circle) -> Line? {
  if not is_on_circle(field, p, circle) { return none }
  middle = center(field, circle)
  line_across(field, p, p.x - middle.x, p.y - middle.y)
}

// Circles

pub fn circle_around(field: Field, middle: Point, p: Point) -> Circle? {
  if middle == p { return none }
  a = field.reduce(-2 * middle.x)
  b = field.reduce(-2 * middle.y)
  Circle { a, b, c: field.reduce(-p.x * p.x - p.y * p.y - a * p.x - b * p.y) }
}

pub fn circle_on_diameter(field: Field, p: Point, q: Point) -> Circle? {
  circle_around(field, try midpoint(field, p, q), p)
}

pub fn circle_through(field: Field, p: Point, q: Point, r: Point) -> Circle? {
  first = try perpendicular_bisector(field, p, q)
  second = try perpendicular_bisector(field, p, r)
  circle_around(field, try intersect(field, first, second), p)
}

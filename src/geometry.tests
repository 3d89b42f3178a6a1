import random

const plane = Field.of(1_073_741_783) else panic("it's a prime")

fn at(x: Int, y: Int) -> Point { point_at(plane, x, y) }
fn join(p: Point, q: Point) -> Line { line_through(plane, p, q) else panic("they differ") }
fn around(p: Point, q: Point) -> Circle { circle_around(plane, p, q) else panic("they differ") }

test "points agree with ones worked out on squared paper" {
  diagonal = join(at(0, 1), at(3, 4))
  expect midpoint(plane, at(1, 2), at(5, -8)) == at(3, -3)
  expect reflect_in_point(plane, at(1, 2), at(3, -3)) == at(5, -8)
  expect foot(plane, at(5, 0), diagonal) == at(2, 3)
  expect reflect_in_line(plane, at(5, 0), diagonal) == at(-1, 6)
  expect intersect(plane, diagonal, join(at(7, 0), at(7, 1))) == at(7, 8)

  circle = around(at(1, 1), at(4, 5))
  expect center(plane, circle) == at(1, 1)
  expect second_on_line(plane, at(4, 5), diagonal, circle) == at(-3, -2)
  expect second_on_circle(plane, at(4, 5), circle, around(at(9, 1), at(4, 5))) == at(4, -3)

  // These are the incenter and the three excenters.
  expect incenter(plane, at(0, 0), at(4, 0), at(0, 3)) is some(found)
    and [at(1, 1), at(6, 6), at(-2, 2), at(3, -3)].has(found)
}

test "lines and circles agree with ones worked out on squared paper" {
  slope = join(at(0, 0), at(2, 1))
  expect parallel(plane, at(0, 5), slope) == join(at(2, 6), at(4, 7))
  expect perpendicular(plane, at(0, 5), slope) == join(at(1, 3), at(2, 1))
  expect perpendicular_bisector(plane, at(0, 0), at(4, 0)) == join(at(2, 9), at(2, 1))

  circle = around(at(1, 1), at(4, 5))
  expect tangent(plane, at(4, 5), circle) == join(at(0, 8), at(8, 2))
  expect circle_on_diameter(plane, at(6, 1), at(-4, 1)) == circle
  expect circle_through(plane, at(6, 1), at(1, 6), at(-2, -3)) == circle
  expect is_on_circle(plane, at(5, -2), circle) and not is_on_circle(plane, at(5, 5), circle)
}

test "degenerate constructions give nothing" {
  (p, q, r) = (at(1, 2), at(3, 3), at(7, 5))
  line = join(p, q)
  expect line_through(plane, p, p) is none and midpoint(plane, p, p) is none
  expect reflect_in_point(plane, p, p) is none and perpendicular_bisector(plane, p, p) is none
  expect foot(plane, r, line) is none and reflect_in_line(plane, r, line) is none
  expect parallel(plane, r, line) is none
  expect intersect(plane, line, line) is none
  expect intersect(plane, line, join(at(0, 0), at(2, 1))) is none
  expect circle_around(plane, p, p) is none and circle_on_diameter(plane, p, p) is none
  expect circle_through(plane, p, q, r) is none and circle_through(plane, p, q, q) is none
  expect incenter(plane, at(0, 0), at(3, 4), at(9, 12)) is none
}

test "a tangent or a second intersection needs a point on the curves, and a real crossing" {
  p = at(5, 0)
  circle = around(at(0, 0), p)
  expect tangent(plane, at(9, 9), circle) is none
  expect second_on_line(plane, p, join(p, at(5, 1)), circle) is none
  expect second_on_line(plane, p, join(at(0, 5), at(3, 4)), circle) is none
  expect second_on_line(plane, at(9, 9), join(p, at(9, 9)), circle) is none
  expect second_on_circle(plane, p, circle, circle) is none
  expect second_on_circle(plane, p, circle, around(at(7, 0), p)) is none
  expect second_on_circle(plane, p, circle, around(at(7, 1), at(0, 5))) is none
  expect second_on_circle(plane, p, around(at(7, 1), at(0, 5)), circle) is none
}

test "curves pass through their points, on random figures" (seed: u64) {
  var rng = random.new(seed)
  field = Field.random(edit rng)
  p = random_point(field, edit rng)
  q = random_point(field, edit rng)
  r = random_point(field, edit rng)
  line = line_through(field, p, q) else panic("random points differ")
  circle = circle_through(field, p, q, r) else panic("random points aren't collinear")

  expect [p, q, random_point_on_line(field, line, edit rng)].all(x => is_on_line(field, x, line))
  on_circle = random_point_on_circle(field, circle, edit rng)
  expect [p, q, r, on_circle].all(x => is_on_circle(field, x, circle))
  expect not is_on_line(field, r, line)
  expect second_on_line(field, p, line, circle) == q
}

test "a random point on a vertical line is on it" {
  var rng = random.new(1)
  expect random_point_on_line(plane, join(at(7, 0), at(7, 1)), edit rng).x == 7
}

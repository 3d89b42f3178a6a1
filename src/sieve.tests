import random { Rng }
import ./geometry { Circle, Line }

fn points_on_lines(field: Field, points: [Point], lines: [Line]) -> List<LocalHit> {
  points_on(field, points, lines.map(line => Coordinates.of(:line(line))))
}

fn as_curves(circles: [Circle]) -> List<Coordinates> {
  circles.map(k => Coordinates.of(:circle(k)))
}

fn points_on_circles(field: Field, points: [Point], circles: [Circle]) -> List<LocalHit> {
  points_on(field, points, as_curves(circles))
}

// The plain versions share no code with the search, not even its exact test.
fn plain_points_on_lines(prime: Int, points: [Point], lines: [Line]) -> List<LocalHit> {
  var hits = List<LocalHit>()
  for curve, l in lines {
    for point, p in points {
      if (l.a * p.x + l.b * p.y + l.c) % prime == 0 { hits.push(LocalHit { curve, point }) }
    }
  }

  hits
}

fn plain_points_on_circles(prime: Int, points: [Point], circles: [Circle]) -> List<LocalHit> {
  var hits = List<LocalHit>()
  for curve, k in circles {
    for point, p in points {
      value = p.x * p.x + p.y * p.y + k.a * p.x + k.b * p.y + k.c
      if value % prime == 0 { hits.push(LocalHit { curve, point }) }
    }
  }

  hits
}

// Half of these have limbs at their extremes, where the sieve's estimate is furthest out.
fn awkward_residue(field: Field, edit rng: Rng) -> Residue {
  match rng.below(6) {
    0 => rng.below(3)
    1 => field.prime - 1 - rng.below(3)
    2 => (field.prime >> 15 << 15) - 1 - (rng.below(99) << 15)
    else => rng.below(field.prime)
  }
}

// Each curve goes through one of the points, or misses it by the least possible amount.
fn expect_same_as_plain(seed: u64, point_count: Size, curve_count: Size) {
  var rng = random.new(seed)
  field = Field.random(edit rng)
  points = List.filled_by(point_count, _ => Point {
    x: awkward_residue(field, edit rng),
    y: awkward_residue(field, edit rng),
  })

  var lines = List<Line>(), circles = List<Circle>()
  for _ in 0..curve_count {
    p = rng.choice(points) else Point { x: 0, y: 0 }
    a = awkward_residue(field, edit rng)
    b = awkward_residue(field, edit rng)
    miss = if rng.chance(0.75) { 0 } else { rng.between(-1, 1) }
    lines.push(
      if rng.chance(0.1) {
        Line { a: 1, b: 0, c: field.reduce(miss - p.x) }
      } else {
        Line { a, b: 1, c: field.reduce(miss - a * p.x - p.y) }
      }
    )

    circles.push(Circle { a, b, c: field.reduce(miss - (p.x + a) * p.x - (p.y + b) * p.y) })
  }

  expect points_on_lines(field, points, lines) == plain_points_on_lines(field.prime, points, lines)
  expect points_on_circles(field, points, circles)
    == plain_points_on_circles(field.prime, points, circles)

  pole = points.first() else return
  through = circles.map(k => {
    Circle { ..k, c: field.reduce(-(pole.x + k.a) * pole.x - (pole.y + k.b) * pole.y) }
  })
    + points
      .filter_map(p => geometry.circle_on_diameter(field, pole, p))
      .first_items(curve_count)
      .list()

  expect points_on_circles_through(field, pole, points, as_curves(through))
    == plain_points_on_circles(field.prime, points, through)
}

test "the search matches a plain one" (seed: u64, points: u8, curves: u8) {
  expect_same_as_plain(seed, points, curves)
}

test "the search matches a plain one at the edges of a block, a tile and a batch" {
  expect_same_as_plain(1, each(0, 1, 63, 64, 65), each(0, 1, 257))
}

test "the search matches a plain one over several tiles and batches" {
  expect_same_as_plain(2, 2 * lanes * blocks_per_tile + 1, curves_per_batch + 1)
}

test "the sieve loses none of many hits" {
  for seed in 0..20 { expect_same_as_plain(u64(seed), 16, 2000) }
}

test "a spare lane isn't mistaken for a point at the origin" {
  field = Field.of(1_073_741_783) else panic("it's a prime")
  points = [Point { x: 5, y: 5 }]
  expect points_on_lines(field, points, [Line { a: 3, b: 1, c: 0 }]).is_empty()
  expect points_on_circles(field, points, [Circle { a: 3, b: 1, c: 0 }]).is_empty()
}

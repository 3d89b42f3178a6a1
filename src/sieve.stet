// Tests every point against lines or circles that have nothing in common.
//
// A point is on a circle if n = (x² + y²) + ax + by + c is a multiple of the prime, which is to say
// that n / prime has no fractional part. A sieve estimates that fractional part in 16-bit lanes,
// where wrapping drops the whole part for free. The estimate is never too high, and is less than
// `slack` too low, so the sieve can't lose a hit. It lets through about one other pair in 8,000,
// and the exact test has the last word on each.
import masks
import parallel
import ./field { Field, Residue }
import ./geometry { Circle, Line, Point, is_on_circle, is_on_line }
import ./modulus { Modulus }

// These are positions in the lists that were searched.
pub data Hit { curve: Size, point: Size }

const lanes = 64
const blocks_per_tile = 32  // A tile stays in the L1 cache while a batch of curves passes over it.
const curves_per_batch = 256

// In units of 2^-16, each of four products loses under 1.5, and each of two fractions under 1.
const slack: u16 = 8

// A coordinate is split into two limbs, so that a limb times a 32-bit fraction is accurate enough.
const limb_bits = 15

data Limbs { low: [u16; lanes] = [0; lanes], high: [u16; lanes] = [0; lanes] }

// What the sieve needs to know about `lanes` points.
data Block {
  x: Limbs = Limbs {},
  y: Limbs = Limbs {},
  y_fraction: [u16; lanes] = [0; lanes],
  squares_fraction: [u16; lanes] = [0; lanes],  // of x² + y²
}

// The first 32 bits of the fractional part of a number divided by the prime.
data Fraction { upper: u16, lower: u16 }

// A coefficient, as the fractions that a coordinate's two limbs are multiplied by.
data Factor { for_low: Fraction, for_high: Fraction }

// A curve's equation, as the sieve needs it.
data Equation { a: Factor, b: Factor, c: u16 }

fn fraction(field: Field, number: Int) -> Fraction {
  bits = (field.reduce(number) << 32) / field.prime
  Fraction { upper: u16(bits >> 16), lower: u16.wrap(bits) }
}

fn factor(field: Field, coefficient: Residue) -> Factor {
  Factor {
    for_low: fraction(field, coefficient),
    for_high: fraction(field, coefficient << limb_bits),
  }
}

fn equation(field: Field, a: Residue, b: Residue, c: Residue) -> Equation {
  // Adding slack - 1 moves a hit's estimate from just below zero into 0..slack.
  Equation { a: factor(field, a), b: factor(field, b), c: fraction(field, c).upper +% (slack - 1) }
}

fn Limbs.set(edit self, lane: Int, coordinate: Residue) {
  @low[lane] = u16(coordinate % (1 << limb_bits))
  @high[lane] = u16(coordinate >> limb_bits)
}

fn pack(field: Field, points: [Point]) -> List<Block> {
  parallel.filled_by(points.size.ceil_div(lanes), index => {
    var block = Block {}
    for lane, p in points.chunk_up_to(index, lanes) {
      block.x.set(lane, p.x)
      block.y.set(lane, p.y)
      block.y_fraction[lane] = fraction(field, p.y).upper
      block.squares_fraction[lane] = fraction(field, p.x * p.x + p.y * p.y).upper
    }

    block
  })
}

inline fn Fraction.times(self, limb: u16) -> u16 {
  limb *% @upper +% u16((u32(limb) * u32(@lower)) >> 16)
}

inline fn Factor.times(self, limbs: Limbs, lane: Int) -> u16 {
  @for_low.times(limbs.low[lane]) +% @for_high.times(limbs.high[lane])
}

// Adds the position in the tile of each point whose estimate is near enough to zero.
inline fn sieve(tile: [Block], edit suspects: List<Size>, estimate: fn(Block, Int) -> u16) {
  for index, block in tile {
    var estimates = [u16(0); lanes]
    for lane in 0..lanes { estimates[lane] = estimate(block, lane) }

    var mask = masks.bitmask_x64(lane => estimates[lane] < slack)
    while mask != 0 {
      suspects.push(index * lanes + masks.first_set_bit(mask))
      mask = masks.clear_first_set_bit(mask)
    }
  }
}

// The line can't be vertical. Then its b is 1, which saves half of the multiplications.
simd fn sieve_line(tile: [Block], line: Equation, edit suspects: List<Size>) {
  Equation { a, c, .. } = line
  sieve(tile, edit suspects, (block, lane) => {
    a.times(block.x, lane) +% block.y_fraction[lane] +% c
  })
}

simd fn sieve_circle(tile: [Block], circle: Equation, edit suspects: List<Size>) {
  Equation { a, b, c } = circle
  sieve(tile, edit suspects, (block, lane) => {
    block.squares_fraction[lane] +% a.times(block.x, lane) +% b.times(block.y, lane) +% c
  })
}

// Runs each curve over each tile, on all cores, and keeps the suspects that are hits.
fn search(
  blocks: [Block],
  curve_count: Size,
  add_suspects: pure fn([Block], Size, edit List<Size>),
  is_hit: pure fn(Hit) -> Bool,
) -> List<Hit> {
  batches = parallel.filled_by(curve_count.ceil_div(curves_per_batch), batch => {
    first_curve = batch * curves_per_batch
    var hits = List<Hit>(), suspects = List<Size>()
    for first_block in 0..blocks.size by blocks_per_tile {
      tile = blocks[first_block..].first_items(blocks_per_tile)
      for curve in first_curve..min(first_curve + curves_per_batch, curve_count) {
        suspects.clear()
        add_suspects(tile, curve, edit suspects)
        for suspect in suspects {
          hit = Hit { curve, point: first_block * lanes + suspect }
          if is_hit(hit) { hits.push(hit) }
        }
      }
    }

    hits.sort_by(hit => hit.curve)
    hits
  })

  batches.join([])
}

// Returns every point on every line, ordered by line and then by point.
pub fn points_on_lines(field: Field, points: [Point], lines: [Line]) -> List<Hit> {
  if lines.is_empty() { return [] }
  equations = parallel.map(lines, line => equation(field, line.a, line.b, line.c))
  search(
    pack(field, points),
    lines.size,
    (tile, curve, edit suspects) => {
      if lines[curve].b == 1 {
        sieve_line(tile, equations[curve], edit suspects)
      } else {
        // Only one random line in a billion is vertical, so those skip the sieve.
        for position in 0..tile.size * lanes { suspects.push(position) }
      }
    },
    // The last block's spare lanes have no point.
    hit => points.get(hit.point) is some(p) and is_on_line(field, p, lines[hit.curve]),
  )
}

// Returns every point on every circle, ordered by circle and then by point.
pub fn points_on_circles(field: Field, points: [Point], circles: [Circle]) -> List<Hit> {
  if circles.is_empty() { return [] }
  equations = parallel.map(circles, circle => equation(field, circle.a, circle.b, circle.c))
  search(
    pack(field, points),
    circles.size,
    (tile, curve, edit suspects) => sieve_circle(tile, equations[curve], edit suspects),
    hit => points.get(hit.point) is some(p) and is_on_circle(field, p, circles[hit.curve]),
  )
}

// The same, but twice as fast, for circles that all pass through one point.
//
// Measured from there, a circle is x² + y² + ax + by = 0. Divided by y, that's the equation of a
// line, for the point (x / y, (x² + y²) / y).
pub fn points_on_circles_through(
  field: Field,
  pole: Point,
  points: [Point],
  circles: [Circle],
) -> List<Hit> {
  require circles.all(circle => is_on_circle(field, pole, circle))

  var images = copy points
  images.parallel_chunks(1024, (_, edit some_points) => project(field, pole, edit some_points))
  lines = circles.map(circle => {
    Line { a: field.reduce(circle.a + 2 * pole.x), b: 1, c: field.reduce(circle.b + 2 * pole.y) }
  })

  // A point that's level with the pole has no image, so it's tested directly.
  var hits = points_on_lines(field, images, lines)
  hits.retain(hit => points[hit.point].y != pole.y)
  for point, p in points {
    if p.y != pole.y { continue }
    for curve, circle in circles {
      if is_on_circle(field, p, circle) { hits.push(Hit { curve, point }) }
    }
  }

  hits.sort_by(hit => (hit.curve, hit.point))
  hits
}

// One inverse, of the product of the divisors, gives those of them all.
fn project(field: Field, pole: Point, edit points: [Point]) {
  m = Modulus(field)
  var earlier = List<Residue>(), product = m.one
  for edit p in points {
    p = Point { x: m.subtract(p.x, pole.x), y: max(m.subtract(p.y, pole.y), 1) }
    earlier.push(product)
    product = m.fold(product * p.y)
  }

  one_squared = field.reduce(m.one * m.one)
  var inverse = field.reduce(m.one * (field.inverse(product) else panic("no divisor is zero")))
  for i, edit p in reverse points {
    scale = m.fold(inverse * earlier[i])
    inverse = m.fold(inverse * p.y)
    squares = m.fold(m.fold(p.x * p.x + p.y * p.y) * one_squared)
    p = Point { x: m.fold(p.x * scale), y: m.fold(squares * scale) }
  }
}

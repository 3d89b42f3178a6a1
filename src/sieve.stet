// Tests every point against lines or circles that have nothing in common.
//
// A point is on a circle if n = (x² + y²) + ax + by + c is a multiple of the prime, which is to say
// that n / prime has no fractional part. A sieve estimates that fractional part in 16-bit lanes,
// where wrapping drops the whole part for free. The estimate is never too high, and is less than
// `slack` too low, so the sieve can't lose a hit. It lets through about one other pair in 8,000,
// and the exact test has the last word on each.
import masks
import parallel
import ./definitions { is_a, is_incident }
import ./field { Field, Residue }
import ./geometry { Point }
import ./inverses { invert_all }
import ./modulus { Modulus }
import ./projective { Coordinates }

part proofs/sieve

// A point and a curve, by their positions in the lists that were searched and not by their ids.
pub data LocalHit { curve: Size, point: Size }

const lanes = 64
const blocks_per_tile = 32  // A tile stays in the L1 cache while a batch of curves passes over it.
const points_per_tile = blocks_per_tile * lanes
const curves_per_batch = 256

// In units of 2^-16, each of four products loses under 1.5, and each of two fractions under 1.
const slack: u16 = 8

// A coordinate is split into two limbs, so that a limb times a 32-bit fraction is accurate enough.
const limb_bits = 15

data Limbs { low: [u16; lanes] = [0; lanes], high: [u16; lanes] = [0; lanes] }

// What the sieve needs to know about `lanes` points.
data Block {
  x: Limbs = Limbs {},
  y: Limbs = Limbs {},
  y_fraction: [u16; lanes] = [0; lanes],
  squares_fraction: [u16; lanes] = [0; lanes],  // of x² + y²
}

// The first 32 bits of the fractional part of a number divided by the prime.
data Fraction { upper: u16, lower: u16 }

// A coefficient, as the fractions that a coordinate's two limbs are multiplied by.
data Factor { for_low: Fraction, for_high: Fraction }

// A curve's equation, as the sieve needs it.
data Equation { a: Factor, b: Factor, c: u16 }

fn fraction(field: Field, number: Int) -> Fraction {
  claim result.upper * 65_536 + result.lower == exact_fraction(field, number)

  bits = (field.reduce(number) << 32) / field.prime
  Fraction { upper: u16(bits >> 16), lower: u16.wrap(bits) }
}

fn factor(field: Field, coefficient: Residue) -> Factor {
  Factor {
    for_low: fraction(field, coefficient),
    for_high: fraction(field, coefficient << limb_bits),
  }
}

fn equation(field: Field, a: Residue, b: Residue, c: Residue) -> Equation {
  // Adding slack - 1 moves a hit's estimate from just below zero into 0..slack.
  Equation { a: factor(field, a), b: factor(field, b), c: fraction(field, c).upper +% (slack - 1) }
}

fn Limbs.set(edit self, lane: Int, coordinate: Residue) {
  @low[lane] = u16(coordinate % (1 << limb_bits))
  @high[lane] = u16(coordinate >> limb_bits)
}

fn Block.of(field: Field, points: [Point]) -> Block {
  claim points.size <= lanes
    and every lane in 0..points.size { holds(field, result, lane, points[lane]) }

  var block = Block {}
  for lane, p in points {
    block.x.set(lane, p.x)
    block.y.set(lane, p.y)
    block.y_fraction[lane] = fraction(field, p.y).upper
    block.squares_fraction[lane] = fraction(field, p.x * p.x + p.y * p.y).upper
  }

  block
}

fn pack(field: Field, points: [Point]) -> List<Block> {
  claim are_packed(field, result, points)

  parallel.filled_by(
    points.size.ceil_div(lanes),
    index => Block.of(field, points.chunk_up_to(index, lanes)),
  )
}

inline fn Fraction.times(self, limb: u16) -> u16 {
  claim result == limb * (@upper * 65_536 + @lower) / 65_536 % 65_536

  limb *% @upper +% u16((u32(limb) * u32(@lower)) >> 16)
}

inline fn Factor.times(self, limbs: Limbs, lane: Int) -> u16 {
  @for_low.times(limbs.low[lane]) +% @for_high.times(limbs.high[lane])
}

// The line can't be vertical. Then its b is 1, which saves half of the multiplications.
inline fn line_estimate(line: Equation, block: Block, lane: Int) -> u16 {
  line.a.times(block.x, lane) +% block.y_fraction[lane] +% line.c
}

inline fn circle_estimate(circle: Equation, block: Block, lane: Int) -> u16 {
  block.squares_fraction[lane]
    +% circle.a.times(block.x, lane)
    +% circle.b.times(block.y, lane)
    +% circle.c
}

// Lists the position in the tile of each point whose estimate is near enough to zero.
inline fn sieve(tile: [Block], edit suspects: List<Size>, estimate: fn(Block, Int) -> u16) {
  claim are_increasing(suspects, tile.size * lanes)
  claim every index in 0..tile.size {
    every lane in 0..lanes {
      estimate(tile[index], lane) >= slack or suspects.has(index * lanes + lane)
    }
  }

  suspects.clear()
  for index, block in tile {
    invariant every done in 0..index {
      every lane in 0..lanes {
        estimate(tile[done], lane) >= slack or suspects.has(done * lanes + lane)
      }
    }

    var estimates = [u16(0); lanes]
    for lane in 0..lanes { estimates[lane] = estimate(block, lane) }

    var mask = masks.bitmask_x64(lane => estimates[lane] < slack)
    spec earlier = suspects
    spec var from = 0
    while mask != 0 {
      invariant 0 <= from <= lanes
        and are_increasing(suspects, index * lanes + from)
        and earlier.is_prefix_of(suspects)
      invariant every lane in 0..lanes {
        has_bit(mask, lane) == (lane >= from and estimates[lane] < slack)
      }

      invariant every lane in 0..from {
        estimates[lane] >= slack or suspects.has(index * lanes + lane)
      }

      suspects.push(index * lanes + masks.first_set_bit(mask))
      spec from = masks.first_set_bit(mask) + 1
      mask = masks.clear_first_set_bit(mask)
    }

    prove every lane in 0..lanes { estimates[lane] == estimate(tile[index], lane) }

    // A point is only let go if its estimate is too far from zero.
    prove every lane in 0..lanes {
      estimate(tile[index], lane) >= slack or suspects.has(index * lanes + lane)
    }
  }
}

// Lists the positions in the tile of some points, in order. They include all that are on the curve.
simd fn find_suspects(
  tile: [Block],
  curve: Coordinates,
  equation: Equation,
  edit suspects: List<Size>,
) {
  claim are_increasing(suspects, tile.size * lanes)
  claim every index in 0..tile.size {
    every lane in 0..lanes {
      not is_suspect(curve, equation, tile[index], lane) or suspects.has(index * lanes + lane)
    }
  }

  if curve.w == 1 {
    sieve(tile, edit suspects, (block, lane) => circle_estimate(equation, block, lane))
  } else if curve.w == 0 and curve.y == 1 {
    sieve(tile, edit suspects, (block, lane) => line_estimate(equation, block, lane))
  } else {
    // Only one random line in a billion is vertical, so those skip the sieve.
    suspects = List.filled_by(tile.size * lanes, position => position)
    prove every position in 0..tile.size * lanes {
      suspects[position] == position and suspects.has(position)
    }
  }
}

// Adds the suspects that are hits. The last block's spare lanes have no point.
inline fn confirm(
  field: Field,
  points: [Point],
  curves: [Coordinates],
  curve: Size,
  first: Size,
  suspects: [Size],
  edit hits: List<LocalHit>,
) {
  proved require every j in 0..suspects.size {
    every i in 0..j { suspects[i] < suspects[j] }
  }

  claim every hit: LocalHit {
    hits.count_of(hit)
      == (old hits).count_of(hit) + Int(
        hit.curve == curve
          and hit.point >= first
          and suspects.has(hit.point - first)
          and is_hit(field, points, curves, hit)
      )
  }

  for at, suspect in suspects {
    invariant every hit: LocalHit {
      hits.count_of(hit)
        == (old hits).count_of(hit) + Int(
          hit.curve == curve
            and hit.point >= first
            and suspects[..at].has(hit.point - first)
            and is_hit(field, points, curves, hit)
        )
    }

    p = points.get(first + suspect) else continue
    k = curves[curve]
    if field.reduce(k.w * field.reduce(p.x * p.x + p.y * p.y) + k.x * p.x + k.y * p.y + k.z) == 0 {
      hits.push(LocalHit { curve, point: first + suspect })
    }
  }
}

// Runs a batch of the curves over each tile.
fn search_batch(
  field: Field,
  points: [Point],
  blocks: [Block],
  curves: [Coordinates],
  batch: Size,
) -> List<LocalHit> {
  proved require are_packed(field, blocks, points)
  claim every hit: LocalHit {
    result.count_of(hit)
      == Int(hit.curve / curves_per_batch == batch and is_hit(field, points, curves, hit))
  }

  first_curve = batch * curves_per_batch
  equations = curves.chunk_up_to(batch, curves_per_batch)
    .map(curve => equation(field, curve.x, curve.y, curve.z))
  var hits = List<LocalHit>(), suspects = List<Size>()
  for number in 0..blocks.size.ceil_div(blocks_per_tile) {
    spec start = number * points_per_tile

    tile = blocks.chunk_up_to(number, blocks_per_tile)
    for i, each in equations {
      invariant every hit: LocalHit {
        end = start + if hit.curve < first_curve + i { points_per_tile } else { 0 }
        hits.count_of(hit) == Int(
          hit.curve / curves_per_batch == batch
            and hit.point < end
            and is_hit(field, points, curves, hit)
        )
      }

      find_suspects(tile, curves[first_curve + i], each, edit suspects)
      proof hits_are_suspects(field, points, blocks, number, curves[first_curve + i], suspects)
      confirm(field, points, curves, first_curve + i, number * points_per_tile, suspects, edit hits)
    }
  }

  hits.sort_by_int(hit => hit.curve)
  hits
}

pub spec fn is_hit(field: Field, points: [Point], curves: [Coordinates], hit: LocalHit) -> Bool {
  hit.point < points.size
    and hit.curve < curves.size
    and is_incident(field, points[hit.point].at(), curves[hit.curve])
}

// They have each point that's on each curve, once, and nothing else.
pub spec fn are_the_hits(
  hits: [LocalHit],
  field: Field,
  points: [Point],
  curves: [Coordinates],
) -> Bool {
  every hit: LocalHit {
    hits.count_of(hit) == Int(is_hit(field, points, curves, hit))
  }
}

// Returns every point on every line or circle, ordered by curve and then by point.
pub fn points_on(field: Field, points: [Point], curves: [Coordinates]) -> List<LocalHit> {
  claim are_the_hits(result, field, points, curves)

  if curves.is_empty() { return [] }
  blocks = pack(field, points)
  batches = parallel.filled_by(curves.size.ceil_div(curves_per_batch), batch => {
    search_batch(field, points, blocks, curves, batch)
  })

  var hits = List<LocalHit>()
  for batch, found in batches {
    invariant every hit: LocalHit {
      hits.count_of(hit)
        == Int(hit.curve / curves_per_batch < batch and is_hit(field, points, curves, hit))
    }

    hits.extend(found)
  }

  hits
}

// The same, but twice as fast, for circles that all pass through one point.
//
// Measured from there, a circle is x² + y² + ax + by = 0. Divided by y, that's the equation of a
// line, for the point (x / y, (x² + y²) / y).
pub fn points_on_circles_through(
  field: Field,
  pole: Point,
  points: [Point],
  circles: [Coordinates],
) -> List<LocalHit> {
  spec can_project = is_a(field, :point, pole.at())
    and (every p in points { is_a(field, :point, p.at()) })
    and every circle in circles { circle.w == 1 and is_incident(field, pole.at(), circle) }

  claim if can_project { are_the_hits(result, field, points, circles) }

  var images = copy points
  images.parallel_chunks(1024, (first, edit some_points) => {
    invariant images.size == points.size and every i in 0..points.size {
      if i < first { is_image(field, pole, points[i], images[i]) } else { images[i] == points[i] }
    }

    project(field, pole, edit some_points)
  })

  lines = circles.map(circle => line_for(field, pole, circle))
  prove every hit: LocalHit {
    if can_project
        and hit.point < points.size
        and hit.curve < circles.size
        and points[hit.point].y != pole.y {
      is_hit(field, images, lines, hit) == is_hit(field, points, circles, hit)
    }
  } by {
    image_is_on_line(field, pole, points[hit.point], images[hit.point], circles[hit.curve])
  }

  // A point that's level with the pole has no image, so it's tested directly.
  var hits = points_on(field, images, lines)
  hits.retain(hit => points.get(hit.point)?.y != pole.y)
  for point, p in points {
    invariant not can_project or every hit: LocalHit {
      hits.count_of(hit) == Int(
        is_hit(field, points, circles, hit) and (hit.point < point or points[hit.point].y != pole.y)
      )
    }

    if p.y != pole.y { continue }
    for curve in 0..circles.size {
      invariant not can_project or every hit: LocalHit {
        is_done = hit.point < point or (hit.point == point and hit.curve < curve)
        hits.count_of(hit)
          == Int(is_hit(field, points, circles, hit) and (is_done or points[hit.point].y != pole.y))
      }

      confirm(field, points, circles, curve, point, [0], edit hits)
    }
  }

  hits.sort_by(hit => (hit.curve, hit.point))
  hits
}

fn line_for(field: Field, pole: Point, circle: Coordinates) -> Coordinates {
  Coordinates {
    x: field.reduce(circle.x + 2 * pole.x),
    y: 1,
    z: field.reduce(circle.y + 2 * pole.y),
  }
}

fn project(field: Field, pole: Point, edit points: [Point]) {
  claim every i in 0..points.size { is_image(field, pole, (old points)[i], points[i]) }

  m = Modulus(field)
  for at, edit p in points {
    invariant every i in 0..at { is_offset(field, pole, (old points)[i], points[i]) }

    p = Point { x: m.subtract(p.x, pole.x), y: max(m.subtract(p.y, pole.y), 1) }
  }

  var scales = List<Residue>.filled(points.size, 0)
  invert_all(field, m, m.one, edit scales, i => points[i].y)
  one_squared = field.reduce(m.one * m.one)
  spec offsets = points
  for at, edit p in points {
    invariant every i in at..points.size { points[i] == offsets[i] }

    proof divides_offset(m, pole, (old points)[at], p, scales[at], one_squared)
    p = divided(m, p, scales[at], one_squared)
  }
}

inline fn divided(m: Modulus, p: Point, scale: Residue, one_squared: Residue) -> Point {
  squares = m.fold(m.fold(p.x * p.x + p.y * p.y) * one_squared)
  Point { x: m.fold(p.x * scale), y: m.fold(squares * scale) }
}

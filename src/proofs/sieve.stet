part of sieve

spec fn exact_fraction(field: Field, number: Int) -> Int {
  opaque

  claim 0 <= result < 1 << 32

  number.floor_mod(field.prime) * (1 << 32) / field.prime
}

spec fn has_limbs(limbs: Limbs, lane: Int, coordinate: Int) -> Bool {
  0 <= lane < lanes
    and limbs.low[lane] == coordinate % (1 << limb_bits)
    and limbs.high[lane] == coordinate / (1 << limb_bits)
}

spec fn holds(field: Field, block: Block, lane: Int, p: Point) -> Bool {
  has_limbs(block.x, lane, p.x)
    and has_limbs(block.y, lane, p.y)
    and block.y_fraction[lane] == exact_fraction(field, p.y) / 65_536
    and block.squares_fraction[lane] == exact_fraction(field, p.x * p.x + p.y * p.y) / 65_536
}

spec fn are_packed(field: Field, blocks: [Block], points: [Point]) -> Bool {
  blocks.size == points.size.ceil_div(lanes)
    and every i in 0..points.size { holds(field, blocks[i / lanes], i % lanes, points[i]) }
}

spec fn are_increasing(positions: [Size], limit: Int) -> Bool {
  every j in 0..positions.size {
    positions[j] < limit and every i in 0..j { positions[i] < positions[j] }
  }
}

spec fn is_suspect(curve: Coordinates, equation: Equation, block: Block, lane: Int) -> Bool {
  require 0 <= lane < lanes

  if curve.w == 1 { return circle_estimate(equation, block, lane) < slack }
  curve.w != 0 or curve.y != 1 or line_estimate(equation, block, lane) < slack
}

// The estimate is of number / prime, in units of 2^-16. It's not too high, and it's too low by less
// than so many half units.
spec fn is_estimate(field: Field, estimate: Int, number: Int, halves: Int) -> Bool {
  0 <= 2 * (number * 65_536 - estimate * field.prime) < halves * field.prime
}

proof fn fraction_is_close(field: Field, number: Int) {
  claim is_estimate(field, exact_fraction(field, number) / 65_536, number.floor_mod(field.prime), 2)

  bits = exact_fraction(field, number)
  prove bits / 65_536 * 65_536 * field.prime <= bits * field.prime
}

spec fn exact_times(field: Field, number: Int, limb: Int) -> Int {
  limb * exact_fraction(field, number) / 65_536
}

proof fn product_is_close(field: Field, number: Int, limb: Int) {
  require 0 <= limb < 1 << limb_bits
  claim is_estimate(
    field,
    exact_times(field, number, limb),
    limb * number.floor_mod(field.prime),
    3,
  )

  bits = exact_fraction(field, number)
  lost = number.floor_mod(field.prime) * (1 << 32) - bits * field.prime
  prove 0 <= lost < field.prime
  dropped = limb * bits % 65_536
  prove 0 <= limb * lost <= 32_767 * field.prime
  prove 0 <= dropped * field.prime <= 65_535 * field.prime
}

// A coefficient times a coordinate: the estimate before it wraps, and the number that it's of.
spec fn term_estimate(field: Field, coefficient: Int, coordinate: Int) -> Int {
  exact_times(field, coefficient, coordinate % 32_768)
    + exact_times(field, coefficient * 32_768, coordinate / 32_768)
}

spec fn term(field: Field, coefficient: Int, coordinate: Int) -> Int {
  coordinate % 32_768 * coefficient.floor_mod(field.prime)
    + coordinate / 32_768 * (coefficient * 32_768).floor_mod(field.prime)
}

proof fn term_is_close(
  field: Field,
  coefficient: Residue,
  coordinate: Residue,
  limbs: Limbs,
  lane: Int,
) {
  require has_limbs(limbs, lane, coordinate)

  spec estimate = term_estimate(field, coefficient, coordinate)
  claim is_estimate(field, estimate, term(field, coefficient, coordinate), 6)
  claim field.is_zero(term(field, coefficient, coordinate) - coefficient * coordinate)
  claim (factor(field, coefficient).times(limbs, lane) - estimate) % 65_536 == 0

  product_is_close(field, coefficient, coordinate % 32_768)
  product_is_close(field, coefficient * 32_768, coordinate / 32_768)
}

// The sum of four terms' estimates, if they add up to a multiple of the prime.
proof fn sum_is_near_zero(field: Field, estimate: Int, number: Int, wrapped: u16) {
  require is_estimate(field, estimate, number, 2 * slack), field.is_zero(number)
  require (wrapped - estimate - (slack - 1)) % 65_536 == 0
  claim wrapped < slack

  whole = number / field.prime
  prove 0 <= (whole * 65_536 - estimate) * field.prime < slack * field.prime
}

proof fn line_hit_is_suspect(field: Field, p: Point, line: Coordinates, block: Block, lane: Int) {
  require holds(field, block, lane, p), is_incident(field, p.at(), line), line.w == 0, line.y == 1

  spec wrapped = line_estimate(equation(field, line.x, line.y, line.z), block, lane)
  claim wrapped < slack

  term_is_close(field, line.x, p.x, block.x, lane)
  fraction_is_close(field, p.y)
  fraction_is_close(field, line.z)
  sum_is_near_zero(
    field,
    term_estimate(field, line.x, p.x)
      + exact_fraction(field, p.y) / 65_536
      + exact_fraction(field, line.z) / 65_536,
    term(field, line.x, p.x) + p.y.floor_mod(field.prime) + line.z.floor_mod(field.prime),
    wrapped,
  )
}

proof fn terms_add_up(
  field: Field,
  p: Point,
  circle: Coordinates,
  for_x: Int,
  for_y: Int,
  squares: Int,
) {
  require is_incident(field, p.at(), circle),
    circle.w == 1,
    field.is_zero(squares - p.x * p.x - p.y * p.y)
  require field.is_zero(for_x - circle.x * p.x), field.is_zero(for_y - circle.y * p.y)
  claim field.is_zero(for_x + for_y + squares + circle.z.floor_mod(field.prime))
}

proof fn circle_hit_is_suspect(
  field: Field,
  p: Point,
  circle: Coordinates,
  block: Block,
  lane: Int,
) {
  require holds(field, block, lane, p), is_incident(field, p.at(), circle), circle.w == 1

  spec wrapped = circle_estimate(equation(field, circle.x, circle.y, circle.z), block, lane)
  claim wrapped < slack

  squares = p.x * p.x + p.y * p.y
  term_is_close(field, circle.x, p.x, block.x, lane)
  term_is_close(field, circle.y, p.y, block.y, lane)
  fraction_is_close(field, squares)
  fraction_is_close(field, circle.z)
  terms_add_up(
    field,
    p,
    circle,
    term(field, circle.x, p.x),
    term(field, circle.y, p.y),
    squares.floor_mod(field.prime),
  )
  sum_is_near_zero(
    field,
    term_estimate(field, circle.x, p.x)
      + term_estimate(field, circle.y, p.y)
      + exact_fraction(field, squares) / 65_536
      + exact_fraction(field, circle.z) / 65_536,
    term(field, circle.x, p.x)
      + term(field, circle.y, p.y)
      + squares.floor_mod(field.prime)
      + circle.z.floor_mod(field.prime),
    wrapped,
  )
}

proof fn hits_are_suspects(
  field: Field,
  points: [Point],
  blocks: [Block],
  number: Size,
  curve: Coordinates,
  suspects: [Size],
) {
  spec first = number * blocks_per_tile

  require are_packed(field, blocks, points), first < blocks.size

  spec tile = blocks[first..min(first + blocks_per_tile, blocks.size)]

  require every index in 0..tile.size {
    every lane in 0..lanes {
      not is_suspect(curve, equation(field, curve.x, curve.y, curve.z), tile[index], lane)
        or suspects.has(index * lanes + lane)
    }
  }

  claim every i in first * lanes..min(first * lanes + points_per_tile, points.size) {
    not is_incident(field, points[i].at(), curve) or suspects.has(i - first * lanes)
  } by {
    prove tile[i / lanes - first] == blocks[i / lanes]
    if curve.w == 1 {
      circle_hit_is_suspect(field, points[i], curve, blocks[i / lanes], i % lanes)
    }

    if curve.w == 0 and curve.y == 1 {
      line_hit_is_suspect(field, points[i], curve, blocks[i / lanes], i % lanes)
    }
  }
}

// A point that's level with the pole has no image, and any will do.
spec fn has_image(field: Field, pole: Point, p: Point) -> Bool {
  is_a(field, :point, pole.at()) and is_a(field, :point, p.at()) and p.y != pole.y
}

spec fn is_offset(field: Field, pole: Point, p: Point, offset: Point) -> Bool {
  not has_image(field, pole, p)
    or (field.is_zero(offset.x - p.x + pole.x) and field.is_zero(offset.y - p.y + pole.y))
}

spec fn is_image(field: Field, pole: Point, p: Point, image: Point) -> Bool {
  opaque

  (dx, dy) = (p.x - pole.x, p.y - pole.y)
  not has_image(field, pole, p)
    or (field.is_zero(image.x * dy - dx) and field.is_zero(image.y * dy - dx * dx - dy * dy))
}

proof fn divides_offset(
  m: Modulus,
  pole: Point,
  p: Point,
  offset: Point,
  scale: Residue,
  one_squared: Residue,
) {
  require is_offset(m.field, pole, p, offset),
    m.field.is_zero(scale * offset.y - m.one),
    m.field.is_zero(one_squared - m.one * m.one)
  claim is_image(m.field, pole, p, divided(m, offset, scale, one_squared))

  norm = offset.x * offset.x + offset.y * offset.y
  squares = m.fold(m.fold(norm) * one_squared)
  m.unfolds(norm, m.fold(norm), one_squared)
  prove m.field.is_zero(m.fold(squares * scale) * offset.y - squares)
  image_of_offset(m.field, pole, p, offset, divided(m, offset, scale, one_squared), squares)
}

proof fn image_of_offset(
  field: Field,
  pole: Point,
  p: Point,
  offset: Point,
  image: Point,
  squares: Int,
) {
  require is_offset(field, pole, p, offset),
    field.is_zero(squares - offset.x * offset.x - offset.y * offset.y)
  require field.is_zero(image.x * offset.y - offset.x), field.is_zero(image.y * offset.y - squares)
  claim is_image(field, pole, p, image)
}

proof fn image_is_on_line(field: Field, pole: Point, p: Point, image: Point, circle: Coordinates) {
  require has_image(field, pole, p),
    is_image(field, pole, p, image),
    circle.w == 1,
    is_incident(field, pole.at(), circle)
  claim is_incident(field, image.at(), line_for(field, pole, circle))
    == is_incident(field, p.at(), circle)

  field.scaling(
    definitions.equation_at(circle, p.at()),
    p.y - pole.y,
    definitions.equation_at(line_for(field, pole, circle), image.at()),
  )
}

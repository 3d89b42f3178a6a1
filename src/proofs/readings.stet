part of readings

// Any pair will do for the pole.
spec fn is_read(m: Modulus, reading: Reading, point: Pair, vector: Pair) -> Bool {
  opaque

  (over, under) = (reading.numerator(m, point), reading.denominator(point))
  reading == :bearing(point)
    or (is_pair(m.field, vector)
      and m.field.is_zero(x_of(vector) * under - over.x)
      and m.field.is_zero(y_of(vector) * under - over.y))
}

pub spec fn are_read(m: Modulus, reading: Reading, points: [Block], vectors: [Block]) -> Bool {
  vectors.size == points.size and every i in 0..points.size {
    every k in 0..block_size { is_read(m, reading, points[i][k], vectors[i][k]) }
  }
}

spec fn are_inverses(m: Modulus, a: Int, b: Int) -> Bool { m.field.is_zero(a * b - m.one * m.one) }

spec fn is_saved(
  m: Modulus,
  to_origin: (Residue, Residue),
  point: Pair,
  saved: Pair,
  after: Int,
) -> Bool {
  opaque

  x_of(saved) == max(folded_norm(m, to_origin, point), 1)
    and is_link(m, y_of(saved), x_of(saved), after)
}

spec fn is_unwound(
  m: Modulus,
  to_origin: (Residue, Residue),
  point: Pair,
  saved: Pair,
  inverse: Residue,
  vector: Pair,
  next: Residue,
) -> Bool {
  opaque

  vector == bearing(m, to_origin, point, m.fold(inverse * y_of(saved)))
    and next == m.fold(inverse * x_of(saved))
}

spec fn is_way_back(field: Field, pole: Pair, to_origin: (Residue, Residue)) -> Bool {
  is_pair(field, pole)
    and to_origin.0 < field.prime
    and to_origin.1 < field.prime
    and field.is_zero(x_of(pole) + to_origin.0)
    and field.is_zero(y_of(pole) + to_origin.1)
}

pub proof fn only_pole_has_no_distance(field: Field, pole: Pair, point: Pair) {
  require is_pair(field, pole), is_pair(field, point)
  claim field.is_zero(Reading.bearing(pole).denominator(point)) == (point == pole)

  field.squares(from_pole(pole, point).x, from_pole(pole, point).y)
}

proof fn folds_norm(m: Modulus, pole: Pair, to_origin: (Residue, Residue), point: Pair) {
  require is_way_back(m.field, pole, to_origin), is_pair(m.field, point)

  spec norm = folded_norm(m, to_origin, point)
  claim m.field.is_zero(norm - m.scale() * Reading.bearing(pole).denominator(point))
  claim (norm == 0) == (point == pole)

  only_pole_has_no_distance(m.field, pole, point)
  m.field.scaling(norm, m.scale(), Reading.bearing(pole).denominator(point))
}

proof fn pole_has_no_norm(m: Modulus, pole: Pair, to_origin: (Residue, Residue)) {
  require is_way_back(m.field, pole, to_origin)
  claim folded_norm(m, to_origin, pole) == 0

  folds_norm(m, pole, to_origin, pole)
}

proof fn divides_by_norm(
  m: Modulus,
  number: Int,
  exact: Int,
  scale: Residue,
  norm: Int,
  distance: Int,
) {
  require -(m.prime << 32) <= number < 1 << 63, m.field.is_zero(number - exact)
  require are_inverses(m, scale, norm), m.field.is_zero(norm - m.scale() * distance)

  spec quotient = m.fold(m.fold(number) * scale)
  claim quotient < m.prime and m.field.is_zero(quotient * distance - m.one * exact)
}

proof fn bearing_is_read(
  m: Modulus,
  pole: Pair,
  to_origin: (Residue, Residue),
  point: Pair,
  scale: Residue,
) {
  require is_way_back(m.field, pole, to_origin), is_pair(m.field, point)
  require are_inverses(m, scale, folded_norm(m, to_origin, point))
  claim is_read(m, :bearing(pole), point, bearing(m, to_origin, point, scale))

  (dx, dy) = (x_of(point) + to_origin.0, y_of(point) + to_origin.1)
  Vector { x, y } = from_pole(pole, point)
  norm = folded_norm(m, to_origin, point)
  divides_by_norm(m, dx * dx - dy * dy, x * x - y * y, scale, norm, x * x + y * y)
  divides_by_norm(m, 2 * (dx * dy), 2 * x * y, scale, norm, x * x + y * y)
}

proof fn unwinding_reads(
  m: Modulus,
  pole: Pair,
  to_origin: (Residue, Residue),
  point: Pair,
  saved: Pair,
  after: Int,
  inverse: Residue,
  vector: Pair,
  next: Residue,
) {
  require is_way_back(m.field, pole, to_origin), is_pair(m.field, point)
  require is_saved(m, to_origin, point, saved, after), are_inverses(m, inverse, after)
  require is_unwound(m, to_origin, point, saved, inverse, vector, next)
  claim is_read(m, :bearing(pole), point, vector) and are_inverses(m, next, y_of(saved))

  m.unwinds(inverse, y_of(saved), x_of(saved), after, m.one * m.one)
  folds_norm(m, pole, to_origin, point)
  if point != pole {
    bearing_is_read(m, pole, to_origin, point, m.fold(inverse * y_of(saved)))
  }
}

pub spec fn are_keys_from(m: Modulus, first: [Block], second: [Block], keys: [Keys]) -> Bool {
  second.size == first.size and keys.size == first.size and every i in 0..first.size {
    every k in 0..block_size { keys[i][k] == key_of(m, first[i][k], second[i][k]) }
  }
}

proof fn key_is_product(m: Modulus, a: Pair, b: Pair) {
  require is_pair(m.field, a), is_pair(m.field, b)
  claim key_of(m, a, b) == m.fold(x_of(a) * x_of(b) + y_of(a) * y_of(b))
}

proof fn key_is_right(m: Modulus, first: Reading, second: Reading, point: Pair, a: Pair, b: Pair) {
  require is_read(m, first, point, a),
    is_read(m, second, point, b),
    first != :bearing(point),
    second != :bearing(point)
  claim is_key(m, first, second, point, key_of(m, a, b))

  key_is_product(m, a, b)
}

pub spec fn are_keys(
  m: Modulus,
  first: Reading,
  second: Reading,
  points: [Block],
  keys: [Keys],
) -> Bool {
  keys.size == points.size and every i in 0..points.size * block_size {
    point = item(points, i)
    first == :bearing(point)
      or second == :bearing(point)
      or is_key(m, first, second, point, item(keys, i))
  }
}

pub proof fn keys_are_right(
  m: Modulus,
  first: Reading,
  second: Reading,
  points: [Block],
  firsts: [Block],
  seconds: [Block],
  keys: [Keys],
) {
  require are_read(m, first, points, firsts),
    are_read(m, second, points, seconds),
    are_keys_from(m, firsts, seconds, keys)
  claim are_keys(m, first, second, points, keys)

  prove every i in 0..points.size * block_size {
    point = item(points, i)
    first == :bearing(point)
      or second == :bearing(point)
      or is_key(m, first, second, point, item(keys, i))
  } by {
    key_is_right(m, first, second, item(points, i), item(firsts, i), item(seconds, i))
  }
}

pub proof fn all_are_pairs(field: Field, points: [Block]) {
  require every i in 0..points.size * block_size { is_pair(field, item(points, i)) }
  claim are_pairs(field, points)

  prove every i in 0..points.size {
    every k in 0..block_size { is_pair(field, points[i][k]) }
  } by {
    prove is_pair(field, item(points, i * block_size + k))
  }
}

// A point has just one key.
pub proof fn keys_agree(
  m: Modulus,
  first: Reading,
  second: Reading,
  point: Pair,
  key: Int,
  other: Int,
) {
  require first.is_valid(m.field), second.is_valid(m.field), is_pair(m.field, point)
  require first != :bearing(point), second != :bearing(point)
  require is_key(m, first, second, point, key), is_key(m, first, second, point, other)
  claim key == other

  if first is :bearing(pole) { only_pole_has_no_distance(m.field, pole, point) }
  if second is :bearing(pole) { only_pole_has_no_distance(m.field, pole, point) }
  m.field.product(first.denominator(point), second.denominator(point))
  m.field.scaling(0, first.denominator(point) * second.denominator(point), key - other)
}

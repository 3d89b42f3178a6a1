// Works out vectors and keys for many points at once, for ./pencils.
import ./definitions { Vector }
import ./field { Field, Residue, residue_limit }
import ./inverses { invert_all, is_link }
import ./modulus { Modulus, narrow }

part proofs/readings

// Two residues in one word, with y above x. It's a point, or a vector that belongs to one.
pub type Pair = u64

pub inline fn pair(x: Residue, y: Residue) -> Pair {
  claim x_of(result) == x and y_of(result) == y and result == x + (y << 32)

  u64(x) | (u64(y) << 32)
}

pub inline fn x_of(both: Pair) -> Residue { narrow(Int(both & (residue_limit - 1))) }
pub inline fn y_of(both: Pair) -> Residue { narrow(Int((both >> 32) & (residue_limit - 1))) }

pub spec fn is_pair(field: Field, both: Pair) -> Bool {
  x_of(both) < field.prime and y_of(both) < field.prime and both == x_of(both) + (y_of(both) << 32)
}

// That's four vectors, which keeps the multipliers busy while each waits for its last product.
pub const block_size = 32
pub type Block = [Pair; block_size]
pub type Keys = [u32; block_size]

pub spec fn item<T: Exact>(blocks: [[T; block_size]], i: Int) -> T {
  require 0 <= i < blocks.size * block_size

  blocks[i / block_size][i % block_size]
}

// The last block's spare lanes are zero.
pub fn blocks_of(count: Size, pair_at: fn(Int) -> Pair) -> List<Block> {
  claim result.size == count.ceil_div(block_size)
  claim every i in 0..result.size * block_size {
    item(result, i) == if i < count { pair_at(i) } else { 0 }
  }

  var blocks = List<Block>.filled(count.ceil_div(block_size), [0; block_size])
  for i in 0..count {
    invariant every j in 0..blocks.size * block_size {
      item(blocks, j) == if j < i { pair_at(j) } else { 0 }
    }

    blocks[i / block_size][i % block_size] = pair_at(i)
  }

  blocks
}

// A way to get a vector from a point X.
pub type Reading =
  | constant(Pair)
  | shifted(Pair)  // X plus this vector
  | bearing(Pair)  // the unit vector at twice the angle of the line from this pole to X

// A reading's vector is its numerator divided by its denominator.
pub spec fn Reading.numerator(self, m: Modulus, point: Pair) -> Vector {
  match self {
    :constant(vector) => Vector { x: x_of(vector), y: y_of(vector) }
    :shifted(vector) => Vector { x: x_of(point) + x_of(vector), y: y_of(point) + y_of(vector) }
    :bearing(pole) => {
      Vector { x, y } = from_pole(pole, point)
      Vector { x: m.one * (x * x - y * y), y: m.one * 2 * x * y }
    }
  }
}

pub spec fn Reading.denominator(self, point: Pair) -> Int {
  :bearing(pole) = self else return 1
  Vector { x, y } = from_pole(pole, point)
  x * x + y * y
}

pub spec fn from_pole(pole: Pair, point: Pair) -> Vector {
  Vector { x: x_of(point) - x_of(pole), y: y_of(point) - y_of(pole) }
}

pub spec fn Reading.is_valid(self, field: Field) -> Bool {
  match self {
    :constant(both) | :shifted(both) | :bearing(both) => is_pair(field, both)
  }
}

// This is the key of a point that's neither reading's pole.
pub spec fn is_key(m: Modulus, first: Reading, second: Reading, point: Pair, key: Int) -> Bool {
  opaque

  (u, v) = (first.numerator(m, point), second.numerator(m, point))
  divisor = first.denominator(point) * second.denominator(point)
  0 <= key < m.prime and m.field.is_zero(key * divisor - m.scale() * (u.x * v.x + u.y * v.y))
}

pub spec fn are_pairs(field: Field, points: [Block]) -> Bool {
  every i in 0..points.size {
    every k in 0..block_size { is_pair(field, points[i][k]) }
  }
}

// A reading of many points.
pub data Vectors {
  blocks: List<Block> = [],
  poles: List<Size> = [],  // the positions of any points that have no bearing
}

pub spec fn Vectors.are_of(self, m: Modulus, reading: Reading, points: [Block]) -> Bool {
  are_read(m, reading, points, @blocks) and every i: Size {
    @poles.count_of(i) == Int(i < points.size * block_size and reading == :bearing(item(points, i)))
  }
}

pub fn Vectors.read(edit self, field: Field, m: Modulus, reading: Reading, points: [Block]) {
  proved require m.field == field and reading.is_valid(field) and are_pairs(field, points)
  claim @are_of(m, reading, points)

  @blocks.grow_to(points.size, [0; block_size])
  @blocks.truncate(points.size)
  @poles.clear()
  match reading {
    :constant(vector) => @blocks.fill([vector; block_size])
    :shifted(vector) => shift(m, vector, points, edit @blocks)
    :bearing(pole) => {
      if not read_bearings(field, m, pole, points, edit @blocks) { return }
      for at in 0..points.size * block_size {
        invariant every i: Size {
          @poles.count_of(i) == Int(i < at and item(points, i) == pole)
        }

        if points[at / block_size][at % block_size] == pole { @poles.push(at) }
      }
    }
  }
}

inline fn shifted(m: Modulus, vector: Pair, point: Pair) -> Pair {
  claim is_read(m, :shifted(vector), point, result)

  x = m.fold((x_of(point) + x_of(vector)) * m.one)
  pair(x, m.fold((y_of(point) + y_of(vector)) * m.one))
}

simd fn shift(m: Modulus, vector: Pair, points: [Block], edit out: [Block]) {
  require out.size == points.size
  claim are_read(m, :shifted(vector), points, out)

  for i, block in points {
    for k in 0..block_size { out[i][k] = shifted(m, vector, block[k]) }
  }
}

type Lanes = [Residue; block_size]

// Isn't reduced, so a product of two of these counts as four of those that `fold` can take.
inline fn offset(a: Residue, b: Residue) -> Int {
  claim result == a + b

  (a + b) & 0xffff_ffff
}

// `to_origin` is what has to be added to the pole to make zero.
inline fn folded_norm(m: Modulus, to_origin: (Residue, Residue), point: Pair) -> Residue {
  (dx, dy) = (offset(x_of(point), to_origin.0), offset(y_of(point), to_origin.1))
  m.fold(dx * dx + dy * dy)
}

// `scale` is the inverse of the point's folded norm.
inline fn bearing(m: Modulus, to_origin: (Residue, Residue), point: Pair, scale: Residue) -> Pair {
  (dx, dy) = (offset(x_of(point), to_origin.0), offset(y_of(point), to_origin.1))
  cosine = m.fold(m.fold(dx * dx - dy * dy) * scale)
  pair(cosine, m.fold(m.fold(2 * (dx * dy)) * scale))
}

// Multiplies each lane's divisor into its product. Returns the divisors, and the products before.
inline fn wind(
  m: Modulus,
  to_origin: (Residue, Residue),
  block: Block,
  edit products: Lanes,
  edit has_pole: [Int; block_size],
) -> Block {
  claim every k in 0..block_size {
    y_of(result[k]) == (old products)[k]
      and is_saved(m, to_origin, block[k], result[k], products[k])
      and has_pole[k]
        == if folded_norm(m, to_origin, block[k]) == 0 { 1 } else { (old has_pole)[k] }
  }

  var saved: Block = [0; block_size]
  for k in 0..block_size {
    invariant every left in k..block_size {
      products[left] == (old products)[left] and has_pole[left] == (old has_pole)[left]
    }

    norm = folded_norm(m, to_origin, block[k])
    has_pole[k] = if norm == 0 { 1 } else { has_pole[k] }
    divisor = narrow(max(norm, 1))
    saved[k] = pair(divisor, products[k])
    products[k] = m.fold(narrow(products[k]) * divisor)
  }

  saved
}

// Takes each lane's divisor out of its inverse again, and returns the bearings.
inline fn unwind(
  m: Modulus,
  to_origin: (Residue, Residue),
  block: Block,
  saved: Block,
  edit inverses: Lanes,
) -> Block {
  claim every k in 0..block_size {
    is_unwound(m, to_origin, block[k], saved[k], (old inverses)[k], result[k], inverses[k])
  }

  var bearings: Block = [0; block_size]
  for k in 0..block_size {
    scale = m.fold(narrow(inverses[k]) * y_of(saved[k]))
    inverses[k] = m.fold(narrow(inverses[k]) * x_of(saved[k]))
    bearings[k] = bearing(m, to_origin, block[k], scale)
    prove is_unwound(m, to_origin, block[k], saved[k], (old inverses)[k], bearings[k], inverses[k])
  }

  bearings
}

// Says whether any of the points is the pole. Each of the others is divided by its squared
// distance, so each lane multiplies those together, and then works back from the inverse of their
// product. That repeats `invert_all` for speed: its one chain of products can't use vectors, so it
// only gets the lanes' products.
simd fn read_bearings(
  field: Field,
  m: Modulus,
  pole: Pair,
  points: [Block],
  edit out: [Block],
) -> Bool {
  require out.size == points.size
  proved require m.field == field and is_pair(field, pole) and are_pairs(field, points)
  claim are_read(m, :bearing(pole), points, out)
  claim result or every i in 0..points.size {
    every k in 0..block_size { points[i][k] != pole }
  }

  to_origin = (field.reduce(-x_of(pole)), field.reduce(-y_of(pole)))
  proof pole_has_no_norm(m, pole, to_origin)
  var products: Lanes = [m.one; block_size], has_pole = [0; block_size]
  for i, block in points {
    invariant every done in 0..i {
      every k in 0..block_size {
        after = if done + 1 == i { products[k] } else { y_of(out[done + 1][k]) }
        is_saved(m, to_origin, points[done][k], out[done][k], after)
          and (points[done][k] != pole or has_pole[k] == 1)
      }
    }

    out[i] = wind(m, to_origin, block, edit products, edit has_pole)
  }

  var inverses: Lanes = [0; block_size]
  invert_all(field, m, field.reduce(m.one * m.one), edit inverses, k => products[k])
  spec saved = out
  for i, block in reverse points {
    invariant every k in 0..block_size {
      are_inverses(m, inverses[k], if i == points.size { products[k] } else { y_of(saved[i][k]) })
    }

    invariant every left in 0..i { out[left] == saved[left] }

    spec before = inverses
    out[i] = unwind(m, to_origin, block, copy out[i], edit inverses)
    prove every k in 0..block_size {
      is_read(m, :bearing(pole), block[k], out[i][k])
        and are_inverses(m, inverses[k], y_of(saved[i][k]))
    } by {
      after = if i + 1 == points.size { products[k] } else { y_of(saved[i + 1][k]) }
      unwinding_reads(
        m,
        pole,
        to_origin,
        block[k],
        saved[i][k],
        after,
        before[k],
        out[i][k],
        inverses[k],
      )
    }
  }

  has_pole.has(1)
}

inline fn key_of(m: Modulus, a: Pair, b: Pair) -> u32 {
  u32(m.fold(Int.wrap((a & 0xffff_ffff) * (b & 0xffff_ffff) +% (a >> 32) * (b >> 32))))
}

// A point's key is the dot product of its two vectors.
pub simd fn find_keys(m: Modulus, first: [Block], second: [Block], edit out: [Keys]) {
  require second.size == first.size, out.size == first.size
  claim are_keys_from(m, first, second, out)

  for i in 0..first.size {
    invariant every done in 0..i {
      every k in 0..block_size { out[done][k] == key_of(m, first[done][k], second[done][k]) }
    }

    var keys: Keys = [0; block_size]
    for k in 0..block_size { keys[k] = key_of(m, first[i][k], second[i][k]) }
    out[i] = keys
  }
}

// Works out vectors and keys for many points at once, for ./pencils.
import ./field { Field, Residue, residue_limit }
import ./modulus { Modulus, narrow }

// Two residues in one word, with y above x. It's a point, or a vector that belongs to one.
pub type Pair = u64

pub inline fn pair(x: Residue, y: Residue) -> Pair { u64(x) | (u64(y) << 32) }
inline fn x_of(both: Pair) -> Residue { narrow(Int(both & (residue_limit - 1))) }
inline fn y_of(both: Pair) -> Residue { narrow(Int((both >> 32) & (residue_limit - 1))) }

// That's four vectors, which keeps the multipliers busy while each waits for its last product.
pub const block_size = 32
pub type Block = [Pair; block_size]
pub type Keys = [u32; block_size]

// The last block's spare lanes are zero.
pub fn blocks_of(count: Size, pair_at: fn(Int) -> Pair) -> List<Block> {
  var blocks = List<Block>.filled(count.ceil_div(block_size), [0; block_size])
  for i in 0..count { blocks[i / block_size][i % block_size] = pair_at(i) }
  blocks
}

// A way to get a vector from a point X.
pub type Reading =
  | constant(Pair)
  | shifted(Pair)  // X plus this vector
  | bearing(Pair)  // the unit vector at twice the angle of the line from this pole to X

// A reading of many points.
pub data Vectors {
  blocks: List<Block> = [],
  poles: List<Size> = [],  // the positions of any points that have no bearing
}

pub fn Vectors.read(edit self, field: Field, m: Modulus, reading: Reading, points: [Block]) {
  @blocks.grow_to(points.size, [0; block_size])
  @blocks.truncate(points.size)
  @poles.clear()
  match reading {
    :constant(vector) => @blocks.fill([vector; block_size])
    :shifted(vector) => shift(m, vector, points, edit @blocks)
    :bearing(pole) => {
      if not read_bearings(field, m, pole, points, edit @blocks) { return }
      for i, block in points {
        for k, point in block {
          if point == pole { @poles.push(i * block_size + k) }
        }
      }
    }
  }
}

simd fn shift(m: Modulus, vector: Pair, points: [Block], edit out: [Block]) {
  require out.size == points.size

  for i, block in points {
    for k in 0..block_size {
      x = m.fold((x_of(block[k]) + x_of(vector)) * m.one)
      out[i][k] = pair(x, m.fold((y_of(block[k]) + y_of(vector)) * m.one))
    }
  }
}

// Takes one inverse, of the product of them all. None can be zero.
fn inverted(field: Field, m: Modulus, numbers: [Residue; block_size]) -> [Residue; block_size] {
  var inverses: [Residue; block_size] = [0; block_size], product = m.one
  for k, number in numbers {
    inverses[k] = product
    product = m.fold(product * number)
  }

  plain_inverse = field.inverse(product) else panic("none is zero")
  var inverse = field.reduce(field.reduce(m.one * m.one) * plain_inverse)
  for k, number in reverse numbers {
    inverses[k] = m.fold(inverses[k] * inverse)
    inverse = m.fold(inverse * number)
  }

  inverses
}

// Isn't reduced, so a product of two of these counts as four of those that `fold` can take.
inline fn offset(a: Residue, b: Residue) -> Int { (a + b) & 0xffff_ffff }

// Says whether any of the points is the pole. Each of the others is divided by its squared
// distance, so each lane multiplies those together, and then works back from the inverse of their
// product.
simd fn read_bearings(
  field: Field,
  m: Modulus,
  pole: Pair,
  points: [Block],
  edit out: [Block],
) -> Bool {
  require out.size == points.size

  (to_x, to_y) = (field.reduce(-x_of(pole)), field.reduce(-y_of(pole)))
  var products = [m.one; block_size], has_pole = [0; block_size]
  for i, block in points {
    var saved: Block = [0; block_size]
    for k in 0..block_size {
      (dx, dy) = (offset(x_of(block[k]), to_x), offset(y_of(block[k]), to_y))
      norm = m.fold(dx * dx + dy * dy)
      has_pole[k] = if norm == 0 { 1 } else { has_pole[k] }
      divisor = narrow(max(norm, 1))
      saved[k] = pair(divisor, products[k])
      products[k] = m.fold(narrow(products[k]) * divisor)
    }

    out[i] = saved
  }

  var inverses = inverted(field, m, products)
  for i, block in reverse points {
    saved = copy out[i]
    var bearings: Block = [0; block_size]
    for k in 0..block_size {
      (dx, dy) = (offset(x_of(block[k]), to_x), offset(y_of(block[k]), to_y))
      scale = m.fold(narrow(inverses[k]) * y_of(saved[k]))
      inverses[k] = m.fold(narrow(inverses[k]) * x_of(saved[k]))
      cosine = m.fold(m.fold(dx * dx - dy * dy) * scale)
      bearings[k] = pair(cosine, m.fold(m.fold(2 * (dx * dy)) * scale))
    }

    out[i] = bearings
  }

  has_pole.has(1)
}

// A point's key is the dot product of its two vectors.
pub simd fn find_keys(m: Modulus, first: [Block], second: [Block], edit out: [Keys]) {
  require second.size == first.size, out.size == first.size

  for i in 0..first.size {
    var keys: Keys = [0; block_size]
    for k in 0..block_size {
      (a, b) = (first[i][k], second[i][k])
      keys[k] =
        u32(m.fold(Int.wrap((a & 0xffff_ffff) * (b & 0xffff_ffff) +% (a >> 32) * (b >> 32))))
    }

    out[i] = keys
  }
}

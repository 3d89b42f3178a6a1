// Multiplies modulo a prime with no division, by Plantard's form of Montgomery's method.
//
// `fold` reduces a sum of products, but also multiplies it by a constant, which is -2^-64. If each
// product is folded once, that's the same field under other labels, in which 1 is called `one`.
import ./field { Field, Residue }

pub data Modulus {
  prime: Residue,
  inverse: u64,  // of the prime, modulo 2^64
  one: Residue,
}

pub fn Modulus.new(field: Field) -> Modulus {
  // Each round of Newton's method doubles the number of bits that are right, starting from three.
  prime = u64(field.prime)
  var inverse = prime
  for _ in 0..5 { inverse *%= 2 -% prime *% inverse }

  two_to_32 = field.reduce(1 << 32)
  Modulus { prime: field.prime, inverse, one: field.reduce(-two_to_32 * two_to_32) }
}

// The sum can add up to eight products of two residues, and subtract up to four.
pub inline fn Modulus.fold(self, sum: Int) -> Residue {
  // This is the multiple of the prime whose low 64 bits are the sum's. We want its high bits, and
  // adding 2^33 keeps them from coming out one too low.
  multiple = u64.wrap(sum) *% @inverse +% (1 << 33)
  narrow(Int((multiple >> 32) * (u64(@prime) & 0xffff_ffff)) >> 32)
}

// Says whether the prime divides a sum that adds and subtracts up to four products each.
pub inline fn Modulus.divides(self, sum: Int) -> Bool {
  // If it does, this product is the quotient, which is small.
  u64.wrap(sum) *% @inverse +% (1 << 32) < (1 << 33)
}

pub inline fn Modulus.add(self, a: Residue, b: Residue) -> Residue {
  sum = u64(a + b)
  Int(min(sum, sum -% u64(@prime)))
}

pub inline fn Modulus.subtract(self, a: Residue, b: Residue) -> Residue {
  if a < b { a - b + @prime } else { a - b }
}

// Changes nothing. But it takes exactly this mask to show the vectorizer that it can use a 32-bit
// multiplication, which is three times as fast as a 64-bit one.
pub inline fn narrow(residue: Residue) -> Residue { residue & 0xffff_ffff }

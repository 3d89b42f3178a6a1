// Multiplies modulo a prime with no division, by Plantard's form of Montgomery's method.
//
// `fold` reduces a sum of products, but also multiplies it by a constant, which is -2^-64. If each
// product is folded once, that's the same field under other labels, in which 1 is called `one`.
import ./field { Field, Residue }

part proofs/modulus

pub type Modulus {
  pub readonly prime: Residue,
  pub readonly inverse: u64,  // of the prime, modulo 2^64
  pub readonly one: Residue,
  pub readonly field: ProofOnly<Field>,
}
  claim are_parts_of(@field, @prime, @inverse, @one)

// The constant that `fold` multiplies by.
pub spec fn Modulus.scale(self) -> Int {
  opaque

  claim @field.is_zero(result * @one - 1)
    and not @field.is_zero(result)
    and not @field.is_zero(@one)

  high = @prime * @inverse / (1 << 64)
  prove high * @one - 1 == high * (@one + (1 << 64)) - @prime * @inverse
  prove @field.is_zero(high * @one - 1)
  proof @field.product(high, @one)
  high
}

pub inline fn Modulus.of_parts(
  field: ProofOnly<Field>,
  prime: Residue,
  inverse: u64,
  one: Residue,
) -> Modulus {
  proved require are_parts_of(field, prime, inverse, one)

  Modulus { prime, inverse, one, field }
}

pub fn Modulus.new(field: Field) -> Modulus {
  claim result.field == field

  // Each round of Newton's method doubles the number of bits that are right, starting from three.
  prime = u64(field.prime)
  var inverse = prime
  for round in 0..5 {
    invariant (prime * inverse - 1) % right_modulo(round) == 0

    proof newton(prime, inverse, round)
    inverse *%= 2 -% prime *% inverse
  }

  two_to_32 = field.reduce(1 << 32)
  Modulus.of_parts(proof_only(field), field.prime, inverse, field.reduce(-two_to_32 * two_to_32))
}

// The sum can add up to eight products of two residues, and subtract up to four.
pub inline fn Modulus.fold(self, sum: Int) -> Residue {
  claim if sum >= -(@prime << 32) { result < @prime and @field.is_zero(result - @scale() * sum) }

  // This is the multiple of the prime whose low 64 bits are the sum's. We want its high bits, and
  // adding 2^33 keeps them from coming out one too low.
  multiple = u64.wrap(sum) *% @inverse +% (1 << 33)
  proof if sum >= -(@prime << 32) { @folds(sum, multiple) }
  narrow(Int((multiple >> 32) * (u64(@prime) & 0xffff_ffff)) >> 32)
}

// Says whether the prime divides a sum that adds and subtracts up to four products each.
pub inline fn Modulus.divides(self, sum: Int) -> Bool {
  claim if -(@prime << 32) <= sum < @prime << 32 { result == @field.is_zero(sum) }

  // If it does, this product is the quotient, which is small.
  shifted = u64.wrap(sum) *% @inverse +% (1 << 32)
  proof if -(@prime << 32) <= sum < @prime << 32 { @finds_quotient(sum, shifted) }
  shifted < (1 << 33)
}

pub inline fn Modulus.add(self, a: Residue, b: Residue) -> Residue {
  claim if a < @prime and b < @prime { result < @prime and @field.is_zero(result - a - b) }

  sum = u64(a + b)
  Int(min(sum, sum -% u64(@prime)))
}

pub inline fn Modulus.subtract(self, a: Residue, b: Residue) -> Residue {
  claim if a < @prime and b < @prime { result < @prime and @field.is_zero(result - a + b) }

  if a < b { a - b + @prime } else { a - b }
}

// Changes nothing. But it takes exactly this mask to show the vectorizer that it can use a 32-bit
// multiplication, which is three times as fast as a 64-bit one.
pub inline fn narrow(residue: Residue) -> Residue {
  claim result == residue

  residue & 0xffff_ffff
}

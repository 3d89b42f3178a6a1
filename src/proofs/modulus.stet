part of modulus

pub spec fn are_parts_of(field: Field, prime: Int, inverse: Int, one: Int) -> Bool {
  prime == field.prime
    and prime * inverse % (1 << 64) == 1
    and one < prime
    and field.is_zero(one + (1 << 64))
}

spec fn right_modulo(round: Int) -> Int {
  match round {
    0 => 1 << 3
    1 => 1 << 6
    2 => 1 << 12
    3 => 1 << 24
    4 => 1 << 48
    else => 1 << 64
  }
}

proof fn newton(prime: u64, inverse: u64, round: Int) {
  require 0 <= round < 5, (prime * inverse - 1) % right_modulo(round) == 0

  spec next = inverse *% (2 -% prime *% inverse)
  claim (prime * next - 1) % right_modulo(round + 1) == 0

  error = prime * inverse - 1

  // Newton's step squares the error.
  prove (prime * next - 1 + error * error) % (1 << 64) == 0
  square_has_twice_the_zeros(error, prime * next - 1, round)
}

proof fn square_has_twice_the_zeros(error: Int, next_error: Int, round: Int) {
  require 0 <= round < 5,
    error % right_modulo(round) == 0,
    (next_error + error * error) % (1 << 64) == 0
  claim next_error % right_modulo(round + 1) == 0
}

proof fn Modulus.folds(self, sum: Int, multiple: u64) {
  require -(@prime << 32) <= sum < 1 << 63
  require (multiple - (1 << 33) - sum * @inverse) % (1 << 64) == 0

  spec folded = multiple / (1 << 32) * @prime / (1 << 32)
  claim folded < @prime and @field.is_zero(folded - @scale() * sum)

  low = multiple % (1 << 32)
  high = ((multiple - (1 << 33)) * @prime - sum) / (1 << 64)
  excess = sum + ((1 << 33) - low) * @prime
  prove multiple / (1 << 32) * @prime * (1 << 32) == high * (1 << 64) + excess
  prove folded == high

  // The excess differs from the sum by a multiple of the prime.
  prove @field.is_zero(high * @one - sum)
}

proof fn Modulus.finds_quotient(self, sum: Int, shifted: u64) {
  require -(@prime << 32) <= sum < @prime << 32
  require (shifted - (1 << 32) - sum * @inverse) % (1 << 64) == 0
  claim (shifted < 1 << 33) == @field.is_zero(sum)

  quotient = shifted - (1 << 32)
  if shifted < 1 << 33 {
    prove (quotient * @prime - sum) % (1 << 64) == 0

    // Both are too small to differ by 2^64.
    prove quotient * @prime == sum
  } else if @field.is_zero(sum) {
    exact = sum / @prime
    prove sum == exact * @prime and -(1 << 32) <= exact < 1 << 32
    prove (quotient - exact) % (1 << 64) == 0
  }
}

// To invert many numbers, we fold them into a product one at a time, invert that, and work back.
// This is one step back, where `ratio` is the product times its inverse.
pub proof fn Modulus.unwinds(
  self,
  inverse: Residue,
  before: Residue,
  number: Residue,
  after: Int,
  ratio: Int,
) {
  require @field.is_zero(after - @scale() * before * number),
    @field.is_zero(inverse * after - ratio)
  claim @field.is_zero(@fold(inverse * before) * number - ratio)
  claim @field.is_zero(@fold(inverse * number) * before - ratio)
}

pub proof fn Modulus.unfolds(self, number: Int, folded: Residue, one_squared: Residue) {
  require @field.is_zero(folded - @scale() * number), @field.is_zero(one_squared - @one * @one)
  claim @field.is_zero(@fold(folded * one_squared) - number)
}

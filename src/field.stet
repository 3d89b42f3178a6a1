// Arithmetic modulo a prime, which stands in for the real numbers with no rounding.
import random { Rng }

part proofs/field

// Residues have 30 bits, so a formula can add up to eight products before it reduces them.
pub const residue_limit = 1 << 30

pub type Residue = Int where 0 <= it < residue_limit

// Modulo a prime of the form 4k + 3, x² + y² is zero only if x and y are. So, as in the real plane,
// distinct points are a nonzero distance apart, and no line is perpendicular to itself.
pub type Prime = Int where residue_limit / 2 < it < residue_limit and it % 4 == 3

pub type Field { pub readonly prime: Prime }
  claim has_no_divisor(@prime, @prime)

// The prime divides the number.
pub spec fn Field.is_zero(self, number: Int) -> Bool { number % @prime == 0 }

// Returns none unless the number is a prime of the right size and form.
pub fn Field.of(number: Int) -> Field? {
  prime = try Prime.of(number)
  for divisor in 3..=prime.isqrt() by 2 {
    if prime % divisor == 0 { return none }
    proof odd_has_no_even_divisor(prime, divisor + 1)
  }

  proof small_divisors_are_enough(prime, prime.isqrt())
  Field { prime }
}

pub fn Field.random(edit rng: Rng) -> Field {
  loop {
    if Field.of(rng.between(residue_limit / 2, residue_limit) | 3) is some(field) { return field }
  }
}

pub fn Field.random_residue(self, edit rng: Rng) -> Residue { rng.below(@prime) }

pub fn Field.reduce(self, number: Int) -> Residue {
  claim result < @prime and @is_zero(result - number)

  number.floor_mod(@prime)
}

// Returns none for a multiple of the prime. That's how a degenerate construction shows itself.
pub fn Field.inverse(self, number: Int) -> Residue? {
  claim (result is none) == @is_zero(number)
  claim if result is some(inverse) { inverse < @prime and @is_zero(inverse * number - 1) }

  // This is Euclid's algorithm. Each remainder is its factor times the number.
  var remainder = u32(@prime), next_remainder = u32(@reduce(number))
  var factor = 0, next_factor = 1
  spec var shares = (1, 0)
  while next_remainder != 0 {
    invariant next_remainder < remainder <= @prime
    invariant @is_zero(factor * number - remainder)
      and @is_zero(next_factor * number - next_remainder)
    invariant @is_zero(number) or remainder < @prime or next_remainder != 0
    invariant @prime == shares.0 * remainder + shares.1 * next_remainder

    quotient = Int(remainder / next_remainder)
    (remainder, next_remainder) = (next_remainder, remainder % next_remainder)
    (factor, next_factor) = (next_factor, factor - quotient * next_factor)
    spec shares = (shares.0 * quotient + shares.1, shares.0)
  }

  proof @product(factor, number)
  if remainder == 1 { @reduce(factor) } else { none }
}

pub fn Field.half(self, number: Int) -> Residue {
  claim result < @prime and @is_zero(2 * result - number)

  residue = @reduce(number)
  if residue % 2 == 0 { residue / 2 } else { (residue + @prime) / 2 }
}

// Returns none for the half of all residues that aren't squares.
pub fn Field.square_root(self, number: Int) -> Residue? {
  claim if result is some(root) { @is_zero(root * root - number) }

  var root: Residue = 1, power = @reduce(number), exponent = (@prime + 1) / 4
  while exponent > 0 {
    if exponent % 2 == 1 { root = @reduce(root * power) }
    power = @reduce(power * power)
    exponent /= 2
  }

  if @reduce(root * root) == @reduce(number) { root } else { none }
}

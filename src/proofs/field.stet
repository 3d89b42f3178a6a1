part of field

spec fn has_no_divisor(number: Int, below: Int) -> Bool {
  opaque

  every divisor in 2..below { number % divisor != 0 }
}

proof fn odd_has_no_even_divisor(number: Int, divisor: Int) {
  require number % 2 == 1, divisor > 0, divisor % 2 == 0
  claim number % divisor != 0
}

proof fn small_divisors_are_enough(number: Int, root: Int) {
  require root > 0, 0 < number < (root + 1) * (root + 1), has_no_divisor(number, root + 1)
  claim has_no_divisor(number, number)

  prove every divisor in 2..number { number % divisor != 0 } by {
    other = number / divisor
    prove number % other == 0
  }
}

// A product is only zero if one of its factors is.
pub proof fn Field.product(self, a: Int, b: Int) {
  claim @is_zero(a * b) == (@is_zero(a) or @is_zero(b))

  if @is_zero(a * b) and not @is_zero(a) { @cancel(a.floor_mod(@prime), b) }
}

proof fn Field.cancel(self, a: Int, b: Int) {
  require 0 < a < @prime, @is_zero(a * b)
  claim @is_zero(b)
  decreases a

  if a > 1 {
    // As in Euclid's algorithm, the remainder is a smaller factor that gives zero too.
    prove (@prime % a) * b == @prime * b - (@prime / a) * (a * b)
    @cancel(@prime % a, b)
  }
}

// If 4k + 3 divided x² + 1, then so would a smaller number of that form.
proof fn minus_one_is_no_square(modulus: Int, x: Int) {
  require modulus > 0, modulus % 4 == 3
  claim (x * x + 1) % modulus != 0
  decreases modulus

  if (x * x + 1) % modulus == 0 {
    reduced = x.floor_mod(modulus)
    even = if reduced % 2 == 0 { reduced } else { modulus - reduced }
    prove 0 <= even < modulus and (even * even + 1) % modulus == 0
    smaller = (even * even + 1) / modulus

    // It would be a square modulo a smaller number of the form 4k + 3 too, and so on for ever.
    prove 0 < smaller < modulus and smaller % 4 == 3
    minus_one_is_no_square(smaller, even)
  }
}

spec fn Field.reciprocal(self, number: Int) -> Int {
  opaque

  require 0 < number < @prime
  claim @is_zero(result * number - 1)
  decreases number

  if number == 1 { return 1 }
  prove @prime % number != 0
  -(@prime / number) * @reciprocal(@prime % number)
}

// Only the zero vector has a length of zero.
pub proof fn Field.squares(self, x: Int, y: Int) {
  claim @is_zero(x * x + y * y) == (@is_zero(x) and @is_zero(y))

  @product(x, x)
  if not @is_zero(y) {
    minus_one_is_no_square(@prime, x * @reciprocal(y.floor_mod(@prime)))
  }
}

pub proof fn Field.product_of_three(self, a: Int, b: Int, c: Int) {
  claim @is_zero(a * b * c) == (@is_zero(a) or @is_zero(b) or @is_zero(c))

  @product(a * b, c)
}

pub proof fn Field.product_of_four(self, a: Int, b: Int, c: Int, d: Int) {
  claim @is_zero(a * b * c * d) == (@is_zero(a) or @is_zero(b) or @is_zero(c) or @is_zero(d))

  @product_of_three(a, b, c)
  @product(a * b * c, d)
}

// If one number is a nonzero multiple of another, then both are zero or neither is.
pub proof fn Field.scaling(self, multiple: Int, factor: Int, number: Int) {
  require not @is_zero(factor), @is_zero(multiple - factor * number)
  claim @is_zero(multiple) == @is_zero(number)

  @product(factor, number)
}

pub proof fn Field.combination(self, a: Int, zero: Int, b: Int, other_zero: Int) {
  require @is_zero(zero), @is_zero(other_zero)
  claim @is_zero(a * zero + b * other_zero)
}

pub proof fn Field.cross_cancels(
  self,
  total: Int,
  factor: Int,
  a: Int,
  x: Int,
  b: Int,
  y: Int,
  ratio: Int,
) {
  require @is_zero(total - factor * (a * x - b * y)),
    @is_zero(a - ratio * y),
    @is_zero(b - ratio * x)
  claim @is_zero(total)
}

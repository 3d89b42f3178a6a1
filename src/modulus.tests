import random

// Residues at the ends of their range give the largest and smallest sums.
fn any_product(field: Field, edit rng: random.Rng) -> Int {
  if rng.chance(0.5) { return (field.prime - 1) * (field.prime - 1 - rng.below(2)) }
  field.random_residue(edit rng) * field.random_residue(edit rng)
}

test "folding, dividing and adding agree with plain remainders" (seed: u64) {
  var rng = random.new(seed)
  largest = Field.of(1_073_741_783) else panic("it's a prime")
  for field in [largest, Field.random(edit rng)] {
    modulus = Modulus(field)
    for count in -4..=8 {
      var sum = 0
      for _ in 0..count.abs() { sum += count.sign() * any_product(field, edit rng) }
      expect modulus.fold(sum) < field.prime
      expect field.reduce(modulus.fold(sum) * modulus.one) == field.reduce(sum)
      if count > 4 { continue }

      multiple = sum - sum % field.prime
      for miss in -1..=1 { expect modulus.divides(multiple + miss) == (miss == 0) }
    }

    for a in [0, 1, field.prime - 1, field.random_residue(edit rng)] {
      for b in [0, 1, field.prime - 1] {
        expect modulus.add(a, b) == field.reduce(a + b)
        expect modulus.subtract(a, b) == field.reduce(a - b)
      }
    }
  }
}

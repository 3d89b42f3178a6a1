import random

test "a field needs a 30-bit prime of the form 4k + 3" {
  expect Field.of(1_073_741_783) is not none
  expect Field.of(1_073_741_789) is none  // This prime has the form 4k + 1.
  expect Field.of(32_749 * 32_719) is none
  expect Field.of(7) is none
}

test "every residue but zero has an inverse" (seed: u64, number: Int) {
  var rng = random.new(seed)
  field = Field.random(edit rng)
  residue = field.reduce(number)
  if field.inverse(number) is some(inverse) {
    expect residue * inverse % field.prime == 1
  } else {
    expect residue == 0
  }

  expect field.inverse(-field.prime) is none
}

test "two halves make a whole" (seed: u64, number: Int) {
  var rng = random.new(seed)
  field = Field.random(edit rng)
  expect field.reduce(2 * field.half(number)) == field.reduce(number)
}

test "a square has a root, and its negative has none" (seed: u64) {
  var rng = random.new(seed)
  field = Field.random(edit rng)
  number = 1 + rng.below(field.prime - 1)
  expect field.square_root(number * number) is some(root)
    and (root == number or root == field.prime - number)

  expect field.square_root(-number * number) is none
}

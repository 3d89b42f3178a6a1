import random

test "each inverse is what a plain one gives" (seed: u64, count: u8) {
  var rng = random.new(seed)
  field = Field.random(edit rng)
  ratio = field.random_residue(edit rng)
  numbers = List<Residue>.filled_by(count, _ => 1 + rng.below(field.prime - 1))
  var inverses = List<Residue>.filled(count, 0)
  invert_all(field, Modulus(field), ratio, edit inverses, i => numbers[i])
  expect inverses == numbers.map(number => field.reduce(ratio * (field.inverse(number) else 0)))
}

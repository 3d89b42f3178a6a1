// Inverts many numbers at the cost of one inverse, and three products for each.
import ./field { Field, Residue }
import ./modulus { Modulus }

// Folding `number` into the product `before` gives `after`.
pub spec fn is_link(m: Modulus, before: Int, number: Int, after: Int) -> Bool {
  m.field.is_zero(after - m.scale() * before * number)
}

// Sets each of `inverses` to `ratio` divided by the number at its position, which can't be zero.
// It folds the numbers into one product, inverts that, and works back.
pub inline fn invert_all(
  field: Field,
  m: Modulus,
  ratio: Residue,
  edit inverses: [Residue],
  number_at: pure fn(Int) -> Residue,
) {
  proved require m.field == field
  claim every i in 0..inverses.size { field.is_zero(inverses[i] * number_at(i) - ratio) }

  var product = m.one
  for at in 0..inverses.size {
    invariant every i in 0..at {
      is_link(m, inverses[i], number_at(i), if i + 1 == at { product } else { inverses[i + 1] })
    }

    inverses[at] = product
    product = m.fold(product * number_at(at))
  }

  var inverse = field.reduce(ratio * (field.inverse(product) else panic("no number is zero")))
  spec before = inverses
  for at in reverse 0..inverses.size {
    // `inverse` is the ratio divided by the product of the numbers that are left.
    invariant field.is_zero(
      inverse * (if at == before.size { product } else { before[at] }) - ratio
    )
    invariant every i in 0..at { inverses[i] == before[i] }
    invariant every i in at..before.size { field.is_zero(inverses[i] * number_at(i) - ratio) }

    spec after = if at + 1 == before.size { product } else { before[at + 1] }
    proof m.unwinds(inverse, before[at], number_at(at), after, ratio)
    inverses[at] = m.fold(inverse * inverses[at])
    inverse = m.fold(inverse * number_at(at))
  }
}

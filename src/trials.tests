import ./samples { medians, stated }

fn trial(seed: u64) -> Trial {
  var rng = random.new(seed)
  Trial.random(edit rng)
}

test "a theorem passes, and a falsehood doesn't" (seed: u64) {
  expect trial(seed).passes(stated(medians, "G", "c"))
  expect not trial(seed).passes(stated(medians, "F", "a"))
}

test "a theorem about the incenter passes, whichever of the four centers is drawn" (seed: u64) {
  // The center of the circle BIC is on the circumcircle.
  text = "points A B C\nI = incenter A B C\nk = circle A B C\nj = circle B I C\nM = center j"
  expect trial(seed).passes(stated(text, "M", "k"))
}

test "a degenerate figure doesn't pass" (seed: u64) {
  expect not trial(seed).passes(stated("points A B\nM = midpoint A B\nk = circle A M B", "A", "k"))
}

test "what's only true modulo one prime fails a trial with another" {
  // X0 is 1,073,741,783 times as far from A as B is, so modulo that prime it's A.
  prime = 1_073_741_783
  var text = "points A B C\nl = line A C\nminus = reflect B A\n", previous = "B"
  for bit in reverse 0..29 {
    text.add("X{bit} = reflect {if (prime >> bit) % 2 == 1 { "minus" } else { "A" }} {previous}\n")
    previous = "X{bit}"
  }

  conjecture = stated(text, "X0", "l")
  expect Trial { field: Field.of(prime) else panic("it's a prime"), seed: 1 }.passes(conjecture)
  expect not trial(1).passes(conjecture)
}

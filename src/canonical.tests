import random
import ./samples { medians, stated }

const nine_point_circle = """
  points A B C
  D = midpoint B C
  E = midpoint C A
  F = midpoint A B
  k = circle D E F
  a = line B C
  H = foot A a
  """

// Lists the inputs that can be swapped in a random order, which reorders the steps too.
fn shuffled(conjecture: Conjecture, seed: u64) -> Conjecture {
  var rng = random.new(seed)
  reordered = conjecture.steps.map(step => {
    with_sorted_inputs(step, List.filled_by(conjecture.steps.size, _ => rng.next()))
  })

  Conjecture.extract(reordered, conjecture.point, conjecture.curve, id => id)
}

test "labels and order make no difference, even in a symmetric conjecture" (seed: u64) {
  for conjecture in [stated(medians, "G", "c"), stated(nine_point_circle, "H", "k")] {
    expect canonical_form(shuffled(conjecture, seed)) == canonical_form(conjecture)
  }

  expect canonical_form(stated("{medians}\nJ = intersect c a", "J", "b"))
    == canonical_form(stated(medians, "G", "c"))
}

test "inputs that can't be swapped keep conjectures apart" {
  text =
    "points A B C\nP = reflect A B\nQ = reflect B A\nk = circle_around A C\nj = circle_around C A"
  forms = [("P", "k"), ("Q", "k"), ("P", "j"), ("Q", "j")].map(((point, curve)) => {
    canonical_form(stated(text, point, curve))
  })

  expect Set.of(forms).size == 4
}

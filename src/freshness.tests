import random
import ./conjecture { Conjecture }
import ./plain_problems { plain_is_same_problem }
import ./samples { any_survivors, medians, stated }
import ./shelf { Page }

fn shelf_of(conjectures: [Conjecture]) -> Shelf {
  var page = Page(0), shelf = Shelf()
  for conjecture in conjectures {
    page.add(conjecture, List.filled(conjecture.steps.size, 0), 0, 0)
  }

  shelf.add_pages([page])
  shelf
}

// The first two share their collinear points, and the last two their concurrent lines.
fn chain() -> [Conjecture; 3] {
  text = "{medians}\nd = perpendicular B a\nX = intersect a d\nv = line X F\nY = intersect c d"
  [stated(text, "C", "v"), stated(text, "X", "c"), stated(text, "Y", "a")]
}

test "a survivor restates an earlier one even if that's left out, but not through a later one" {
  [x, y, z] = chain()
  expect sift(shelf_of([x, y, z])) == [:fresh, :restated, :restated]
  expect sift(shelf_of([x, z, y])) == [:fresh, :fresh, :restated]
  expect sift(shelf_of([])) == []
}

test "generated figures get the plain version's verdicts" (seed: u64) {
  var rng = random.new(seed)
  survivors = any_survivors(edit rng)
  for position, verdict in sift(shelf_of(survivors)) {
    survivor = survivors[position]
    is_restated = survivors[..position].any(other => plain_is_same_problem(survivor, other))
    expect verdict == if is_restated { :restated } else { :fresh }
  }
}

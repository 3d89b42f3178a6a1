import random
import ./conjecture { Conjecture }
import ./plain_problems { plain_is_same_problem }
import ./samples { any_survivors, medians, stated }
import ./shelf { Page }

fn shelf_of(conjectures: [Conjecture]) -> Shelf {
  var page = Page(0), shelf = Shelf()
  for conjecture in conjectures { page.add(conjecture) }
  shelf.add_pages([page])
  shelf
}

// The first two share their collinear points, and the last two their concurrent lines.
fn chain() -> [Conjecture; 3] {
  text = "{medians}\nd = perpendicular B a\nX = intersect a d\nv = line X F\nY = intersect c d"
  [stated(text, "C", "v"), stated(text, "X", "c"), stated(text, "Y", "a")]
}

test "a survivor restates an earlier one even if that's left out, but not through a later one" {
  [x, y, z] = chain()
  expect sift(shelf_of([x, y, z]), Shelf()) == [:fresh, :restated, :restated]
  expect sift(shelf_of([x, z, y]), Shelf()) == [:fresh, :fresh, :restated]
  expect sift(shelf_of([]), Shelf()) == []
}

test "a survivor that's known isn't counted as restated, and doesn't make others known" {
  [x, y, z] = chain()
  expect sift(shelf_of([x, y, z]), shelf_of([x])) == [:known, :known, :restated]
  expect sift(shelf_of([x, y, z]), shelf_of([z, z])) == [:fresh, :known, :known]
  expect sift(shelf_of([z, y, x]), shelf_of([x])) == [:fresh, :known, :known]
}

test "generated figures get the plain version's verdicts" (seed: u64) {
  var rng = random.new(seed)
  survivors = any_survivors(edit rng)
  known = any_survivors(edit rng) + rng.sample(survivors, survivors.size / 4)
  for position, verdict in sift(shelf_of(survivors), shelf_of(known)) {
    survivor = survivors[position]
    is_known = known.any(other => plain_is_same_problem(survivor, other))
    is_restated = survivors[..position].any(other => plain_is_same_problem(survivor, other))
    expect verdict == if is_known { :known } else if is_restated { :restated } else { :fresh }
  }
}

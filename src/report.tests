import random
import ./plain_generalizing { extract }
import ./plain_report { plain_conjecture_text }
import ./samples { any_figure, stated }
import ./steps { Step }

fn conjecture_text(number: Size, conjecture: Conjecture, given: [Text], trial_count: Int) -> Text {
  var printout = Printout()
  printout.add(number, conjecture, Phrasebook(given, conjecture.steps.size, trial_count))
  printout.bytes().utf8_lossy().trim_prefix("\n")
}

test "keeps the coach's names, and makes up others that don't clash with any" {
  conjecture = stated(
    """
      points A B P1 m1
      k = circle A B P1
      O = center k
      l = perpendicular_bisector A B
      """,
    "O",
    "l",
  )

  expect conjecture_text(7, conjecture, ["A", "B", "P1", "m1"], 1) == """
    Conjecture 7 (unproved): 3 steps, passed 1 fresh trial
      Take any points A, B, P1.
      Let k1 be the circle through A, B and P1.
      Let P2 be the center of k1.
      Let m2 be the perpendicular bisector of A and B.
      Then P2 lies on m2.

    """
}

test "each phrase mentions each of its construction's inputs" {
  construction = each(Construction.all)
  ids: List<u32> = [0, 1, 2]
  steps =
    List.filled(3, Step(:any_point, [])) + [Step(construction, ids[..construction.inputs.size])]
  conjecture = Conjecture { steps, origins: [0, 1, 2, none], point: 3, curve: 3 }
  text = conjecture_text(1, conjecture, ["X", "Y", "Z"], 1).cut_text("points X, Y, Z").1 else ""
  expect not text.contains("$")
  for position, name in ["X", "Y", "Z"] {
    expect text.count(name) == Int(position < construction.inputs.size)
  }
}

test "words generated conjectures as the plain version does, even with long names" (seed: u64) {
  var rng = random.new(seed)
  described = any_figure(edit rng)
  trial_count = 1 + rng.below(3)
  book = Phrasebook(described.names, described.steps.size, trial_count)
  var printout = Printout(), expected = List<Text>()
  for number in [1, 9, 10, 1_000_000_000_000] + List.filled_by(20, i => 95 + i) {
    point = u32(rng.below(described.steps.size))
    curve = u32(rng.below(described.steps.size))
    var conjecture = extract(described.steps, point, curve, id => id)
    for edit origin in conjecture.origins {
      if rng.chance(0.5) { origin = none }
    }

    printout.add(number, conjecture, book)
    expected.push(plain_conjecture_text(number, conjecture, described.names, trial_count))
  }

  expect printout.bytes().utf8() == expected.join("\n")
}

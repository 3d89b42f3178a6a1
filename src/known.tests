import random
import ./plain_generalizing { extract }
import ./plain_report { plain_conjecture_text }
import ./samples { any_scene, every_hit, every_pair }

// It takes five lines, and only holds if X is the midpoint of A and B.
fn with_x(definition: Str) -> Text {
  """
    Take any points A, B, C.
    Let unneeded be the line through C and C.
    Let X be {definition}.
    Let m be the perpendicular bisector of A and B.
    Then X lies on m.

    """
}

const right = with_x("the midpoint of A and B")
const slip = with_x("the midpoint of A and C")

fn count_in(text: Str, seed: u64) -> Size {
  var rng = random.new(seed), whole: List<u8>? = copy text.bytes
  trials = List.filled_by(1 + rng.below(20), _ => Trial.random(edit rng))
  read_known_file(0, trials, () => whole.take()).entries.size
}

test "true conjectures are kept, even repeats, or none at all" (seed: u64) {
  count = each(0, 1, 3)
  expect count_in(right.repeat(count), seed) == count
}

test "a false or degenerate conjecture is a mistake at its first line" (seed: u64) {
  expect count_in(right + slip, seed) fails Mistake { line_number: 6, problem: :untrue }
  flat = with_x(each("the midpoint of A and A", "the incenter of A, B and A"))
  expect count_in(right + flat, seed) fails Mistake { line_number: 6, problem: :degenerate }
}

test "the first mistake is the one that's reported" {
  (first, problem) = each(
    (slip, Problem.untrue),
    ("Oops.\n", :not_understood),
    ("Take any points A.\n", :unfinished),
  )
  text = right + first + each("", slip, slip + "Oops.\n", "Take any points A.\n")
  expect count_in(text, 1) fails Mistake { line_number: 6, problem }
}

test "a file reads the same with any line ending" {
  ending = each("\n", "\r", "\r\n")
  expect count_in((right + right).replace("\n", ending), 1) == 2
  expect count_in((right + slip).replace("\n", ending), 1) fails Mistake {
    line_number: 6,
    problem: :untrue,
  }
}

// Says whether one name is in another's `Let` line, going by the words alone.
fn is_in_definition(text: Str, input: Str, name: Str) -> Bool {
  text.lines().any(line => {
    line.strip_prefix("  Let {name} be ") is some(words)
      and words.split_in(ascii_set(" ,.")).has(input)
  })
}

test "any `Then` line is accepted just if it's true and repeats no `Let` line" (seed: u64) {
  var rng = random.new(seed)
  scene = any_scene(0, edit rng)
  hits = every_hit(scene)
  names = List.filled_by(scene.steps.size, id => "x{id}")
  for (point, curve) in every_pair(scene.steps) {
    conjecture = extract(scene.steps, point, curve, id => id)
    text = plain_conjecture_text(1, conjecture, names, 8)
    if not hits.has((point, curve)) {
      expect count_in(text, seed) fails Mistake { line_number: 2, problem: :untrue }
    } else if is_in_definition(text, names[point], names[curve])
        or is_in_definition(text, names[curve], names[point]) {
      expect count_in(text, seed) fails Mistake { line_number: 2, problem: :repeats_a_step }
    } else {
      expect count_in(text, seed) == 1
    }
  }
}

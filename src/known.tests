import random
import ./plain_generalizing { extract }
import ./plain_report { plain_conjecture_text }
import ./samples { any_scene, every_hit, every_pair }
import ./transcript { WordingError }

// It takes five lines, and only holds if X is the midpoint of A and B.
fn with_x(definition: Str) -> Text {
  """
    Take any points A, B, C.
    Let unneeded be the line through C and C.
    Let X be {definition}.
    Let m be the perpendicular bisector of A and B.
    Then X lies on m.

    """
}

const right = with_x("the midpoint of A and B")
const slip = with_x("the midpoint of A and C")

fn count_in(text: Str, seed: u64) -> Size {
  var rng = random.new(seed), whole: List<u8>? = copy text.bytes
  trials = List.filled_by(1 + rng.below(20), _ => Trial.random(edit rng))
  read_known_file(0, trials, () => whole.take()).entries.size
}

fn mistake_in(text: Str, seed: u64) -> Mistake? {
  _ = count_in(text, seed) catch mistake { return mistake }
  none
}

test "true conjectures are kept, even repeats, or none at all" (seed: u64) {
  count = each(0, 1, 3)
  expect count_in(right.repeat(count), seed) == count
}

test "a false or degenerate conjecture is a mistake at its first line" (seed: u64) {
  expect mistake_in(right + slip, seed) == Refusal.untrue.at(6)
  flat = with_x(each("the midpoint of A and A", "the incenter of A, B and A"))
  expect mistake_in(right + flat, seed) == Refusal.degenerate.at(6)
}

test "the first mistake is the one that's reported" {
  (first, mistake) = each(
    (slip, Refusal.untrue.at(6)),
    ("Oops.\n", WordingError.not_understood.at(6)),
    ("Take any points A.\n", WordingError.unfinished.at(6)),
  )
  text = right + first + each("", slip, slip + "Oops.\n", "Take any points A.\n")
  expect mistake_in(text, 1) == mistake
}

test "a file reads the same with any line ending" {
  ending = each("\n", "\r", "\r\n")
  expect count_in((right + right).replace("\n", ending), 1) == 2
  expect mistake_in((right + slip).replace("\n", ending), 1) == Refusal.untrue.at(6)
}

// Says whether one name is in another's `Let` line, going by the words alone.
fn is_in_definition(text: Str, input: Str, name: Str) -> Bool {
  text.lines().any(line => {
    line.strip_prefix("  Let {name} be ") is some(words)
      and words.split_in(ascii_set(" ,.")).has(input)
  })
}

test "any `Then` line is accepted just if it's true and repeats no `Let` line" (seed: u64) {
  var rng = random.new(seed)
  scene = any_scene(0, edit rng)
  hits = every_hit(scene)
  names = List.filled_by(scene.steps.size, id => "x{id}")
  for (point, curve) in every_pair(scene.steps) {
    conjecture = extract(scene.steps, point, curve, id => id)
    text = plain_conjecture_text(1, conjecture, names, 8)
    if not hits.has((point, curve)) {
      expect mistake_in(text, seed) == Refusal.untrue.at(2)
    } else if is_in_definition(text, names[point], names[curve])
        or is_in_definition(text, names[curve], names[point]) {
      expect mistake_in(text, seed) == Refusal.repeats_a_step.at(2)
    } else {
      expect count_in(text, seed) == 1
    }
  }
}

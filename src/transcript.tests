import random
import ./plain_generalizing { extract }
import ./plain_report { plain_conjecture_text }
import ./samples { any_figure, every_pair, stated }

fn parse(text: Str) -> List<Conjecture> {
  var transcript = Transcript(), found = List<Conjecture>()
  for index, line in text.lines() {
    if transcript.read_line(index + 1, line) is some(conjecture) { found.push(conjecture) }
  }

  transcript.check_finished()
  found
}

const awkward_names = "the line through and to in be lies on point Let Then Conjecture Ω' x_1"

test "a printed conjecture is read back, even if its names are words" (seed: u64) {
  var rng = random.new(seed)
  steps = any_figure(edit rng).steps
  var names = awkward_names.words().map(name => copy name) + List.filled_by(steps.size, i => "P{i}")
  rng.shuffle(edit names)
  for (point, curve) in every_pair(steps) {
    text = plain_conjecture_text(1, extract(steps, point, curve, id => id), names, 8)
    unnamed = extract(steps, point, curve, _ => none)
    expect parse(text + text) == [unnamed, unnamed]
  }
}

test "headings, comments, blank lines and steps that aren't needed are ignored" {
  found = parse("""
    # Typed by hand.
    Take any points Z, A, B.

    Let N be the midpoint of Z and Z.
    \t Let M be the midpoint of A and B.   # the middle
    Conjecture of mine  # Take any points you like.
    Let m be the perpendicular bisector of A and B.
    Then M lies on m.
    """)

  wanted = stated("points A B\nM = midpoint A B\nm = perpendicular_bisector A B", "M", "m")
  expect found == [Conjecture { ..wanted, origins: List.filled(4, none) }]
  expect parse(each("", "Conjecture 1\n\n# nothing")) == []
}

fn mistake_in(lines: Str) -> Mistake? {
  start = "Take any points A, B, C.\nLet l be the line through A and B.\nLet M be any point on l."
  _ = parse("{start}\n{lines}") catch mistake { return mistake }
  none
}

fn on_line(number: Int, error: WordingError) -> Mistake { error.at(number) }

const incenter = "Let I be the incenter of A, B and C.\n"

test mistake_in {
  "Then A lies on l."                       => none
  "Then A lies on l"                        => on_line(4, :not_understood)
  "Then A is on l."                         => on_line(4, :not_understood)
  "Let N be any point."                     => on_line(4, :not_understood)
  "Let N be the midpoint of A."             => on_line(4, :not_understood)
  "Let N be the midpoint of A and B and C." => on_line(4, :not_understood)
  "Conjecture 2: Take any points D."        => on_line(4, :joined_to_heading)
  "Then A lies on l.\nThen B lies on l."    => on_line(5, :out_of_place)
  "Then A lies on l.\n{incenter}"           => on_line(5, :out_of_place)
  ""                                        => on_line(1, :unfinished)
  "Take any points D."                      => on_line(1, :unfinished)
}

fn complaint(lines: Str) -> Text {
  Mistake { line_number, message } = mistake_in(lines) else return "accepted"
  "{line_number}: {message}"
}

test complaint {
  "Let A be any point on l."                                 => "4: A is already defined"
  "Then A lies on l.\nTake any points A, A."                 => "5: A is already defined"
  "Let N be the midpoint of A and N."                        => "4: N isn't defined above this line"
  "Then A lies on l.\nTake any points A.\nThen A lies on l." => "6: l isn't defined above this line"
  "Let N be the reflection of C in the point l."             => "4: one of these objects is of the wrong kind"
  "Then A lies on B."                                        => "4: one of these objects is of the wrong kind"
  "Then l lies on l."                                        => "4: one of these objects is of the wrong kind"
}

test "names follow a figure's rules" {
  expect complaint(each("Let 1 be any point on l.", "Then A lies on l.\nTake any points A B."))
    .contains("isn't a name")
}

test "each conjecture can have one incenter, of free points" {
  rule = "a conjecture can have one incenter, of three points from its `Take` line"
  expect complaint("Let I be the incenter of A, M and C.") == "4: {rule}"
  expect complaint("{incenter}Let J be the incenter of B, C and A.") == "5: {rule}"
  again =
    "Take any points A, B, C.\n{incenter}Let l be the line through A and I.\nThen I lies on l."
  expect complaint("{incenter}Then A lies on l.\n{again}") == "accepted"
}

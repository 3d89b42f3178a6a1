// Reads conjectures back from the words that ./report gives them.
import ./conjecture { Conjecture }
import ./extractor { Extractor }
import ./figure { FigureError }
import ./lines { Mistake }
import ./report { phrase }
import ./steps { Construction, Step }

pub type WordingError =
  | not_utf8
  | not_understood
  | joined_to_heading
  | out_of_place
  | wrong_kind
  | as_in_figure(FigureError)
  | unfinished

pub fn WordingError.message(self) -> Text {
  match self {
    :not_utf8 => "the line isn't UTF-8 text"
    :not_understood => "expected a `Take any points`, `Let` or `Then` line, worded as it's printed"
    :joined_to_heading => "`Take any points` has to begin a new line"
    :out_of_place => "a conjecture has to begin with `Take any points`"
    :wrong_kind | :as_in_figure(:wrong_inputs(_)) => "one of these objects is of the wrong kind"
    :as_in_figure(:misplaced_incenter) =>
      "a conjecture can have one incenter, of three points from its `Take` line"
    :as_in_figure(error) => error.message()
    :unfinished => "this conjecture has no `Then` line"
  }
}

pub fn WordingError.at(self, line_number: Int) -> Mistake {
  Mistake { line_number, message: @message() }
}

// The words before, between and after a definition's inputs, and the constructions that use them.
data Pattern { words: List<Text>, choices: List<Construction> }

fn Pattern.of(construction: Construction) -> Pattern {
  parts = phrase(construction).split('$').list()
  Pattern {
    words: List.filled_by(parts.size, i => copy parts[i][min(i, 1)..]),
    choices: Construction.all.filter(other => phrase(other) == phrase(construction)),
  }
}

// Free points are only printed in the `Take` line.
const patterns: List<Pattern> =
  Construction.all.filter(each => each is not :any_point).map(each => Pattern.of(each))

const after_name = ascii_set(" ,")

// Returns the names of the inputs, if the text fits the pattern.
fn Pattern.inputs_in(self, text: Str) -> List<Str>? {
  var rest = try text.strip_prefix(@words[0]), names = List<Str>()
  for words in @words[1..] {
    end = rest.find_in(after_name) else rest.size
    names.push(rest[..end])
    rest = try rest[end..].strip_prefix(words)
  }

  if rest.is_empty() { names } else { none }
}

type Sentence = points(Str) | definition(Str, Str) | conclusion(Str, Str)

fn Sentence.of(line: Str) -> Sentence? {
  text = try line.strip_suffix(".")
  if text.strip_prefix("Take any points ") is some(names) { return :points(names) }
  if text.strip_prefix("Let ") is some(rest) {
    (name, words) = rest.cut_text(" be ")
    return :definition(name, try words)
  }

  (point, curve) = (try text.strip_prefix("Then ")).cut_text(" lies on ")
  :conclusion(point, try curve)
}

pub type Transcript {
  pub readonly take_line: Int = 0,  // where the latest conjecture began
  is_open: Bool = false,            // until that one's `Then` line
  objects: figure.Reader = figure.Reader(),
  extractor: Extractor = Extractor(),
}

pub fn Transcript.new() -> Transcript { Transcript {} }

pub fn Transcript.check_finished(self) {
  if @is_open { fail WordingError.unfinished.at(@take_line) }
}

fn Transcript.begin(edit self, line_number: Int, names: Str) {
  @check_finished()
  (@take_line, @is_open) = (line_number, true)
  @objects = figure.Reader()
  for name in names.split_text(", ") { @objects.add(name, Step(:any_point, [])) }
}

fn Transcript.define(edit self, name: Str, words: Str) {
  for pattern in patterns {
    inputs = pattern.inputs_in(words) else continue
    @objects.define(name, pattern.choices, inputs)
    return
  }

  fail WordingError.not_understood
}

fn Transcript.conclude(edit self, point_name: Str, curve_name: Str) -> Conjecture {
  claim if succeeds { result.has_just_its_steps() }

  (point_id, curve_id) = (@objects.id_of(point_name), @objects.id_of(curve_name))
  given = @objects.figure.steps[..]
  if given[point_id].kind() is not :point or given[curve_id].kind() is :point {
    fail WordingError.wrong_kind
  }

  @is_open = false
  (point, curve) = @extractor.pick_both(given, point_id, curve_id)
  steps = @extractor.steps
  Conjecture { steps, origins: List.filled(steps.size, none), point, curve }
}

fn Transcript.interpret(edit self, line_number: Int, line: [u8]) -> Conjecture? {
  claim if succeeds and result is some(conjecture) { conjecture.has_just_its_steps() }

  whole = line.utf8() else fail WordingError.not_utf8
  text = whole.cut('#').0.trim()
  if text.is_empty() { return none }
  if text.starts_with("Conjecture") {
    if text.contains("Take any points") { fail WordingError.joined_to_heading }
    return none
  }

  sentence = Sentence.of(text) else fail WordingError.not_understood
  if not @is_open and sentence is not :points(_) { fail WordingError.out_of_place }
  match sentence {
    :points(names) => @begin(line_number, names)
    :definition(name, words) => @define(name, words)
    :conclusion(point, curve) => return @conclude(point, curve)
  }

  none
}

// Reads a line, and returns the conjecture that it finishes, if any.
pub fn Transcript.read_line(edit self, line_number: Int, line: [u8]) -> Conjecture? {
  claim if succeeds and result is some(conjecture) { conjecture.has_just_its_steps() }

  @interpret(line_number, line) catch e {
    fail match e {
      WordingError(error) => error.at(line_number)
      FigureError(error) => WordingError.as_in_figure(error).at(line_number)
      Mistake(earlier) => earlier
    }
  }
}

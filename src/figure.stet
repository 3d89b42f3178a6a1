// Reads a coach's description of a starting figure and of the constructions to try on it.
import unicode
import ./family { can_be_searched }
import ./lines { Mistake, each_line_of }
import ./steps { Construction, Id, Kind, Step }

pub data Figure {
  steps: List<Step> = [],
  names: List<Text> = [],  // one for each step
  allowed: List<Construction> = [],
}

pub type FigureError =
  | not_understood
  | bad_name(Text)
  | name_reused(Text)
  | unknown_name(Text)
  | unknown_construction(Text)
  | wrong_inputs(Text)
  | only_for_start(Text)
  | misplaced_incenter

pub fn FigureError.message(self) -> Text {
  match self {
    :not_understood =>
      "expected `points NAME...`, `NAME = CONSTRUCTION INPUT...` or `allow CONSTRUCTION...`"
    :bad_name(name) =>
      "`{name}` isn't a name: start with a letter, and go on with letters, digits, _ or '"
    :name_reused(name) => "{name} is already defined"
    :unknown_name(name) => "{name} isn't defined above this line"
    :unknown_construction(word) => {
      var words = Construction.all.map(construction => construction.word)
      words.dedup()
      "`{word}` isn't a construction: choose from {words.join(", ")}"
    }
    :wrong_inputs(word) => "expected {called(word).map(each => usage(each)).join(" or ")}"
    :only_for_start(word) => "`{word}` can only be used in the starting figure"
    :misplaced_incenter => "a figure can have one incenter, of three points from `points`"
  }
}

fn usage(construction: Construction) -> Text {
  var text = "`{construction.word}"
  for kind in construction.inputs { text.add(" {kind.name.upper_ascii()}") }
  text + "`"
}

fn called(word: Str) -> List<Construction> {
  Construction.all.filter(construction => construction.word == word)
}

fn is_name(word: Str) -> Bool {
  chars = word.char_list()
  chars.first() is some(first)
    and unicode.is_letter(first)
    and chars.all(c => unicode.is_letter(c) or c.is_digit() or c is '_' | '\'')
}

// Keeps the rules for names, kinds and incenters, in a figure or a known conjecture.
pub type Reader { pub readonly figure: Figure = Figure {}, ids: Map<Text, Id> = Map() }

pub fn Reader.new() -> Reader { Reader {} }

pub fn Reader.id_of(self, name: Str) -> Id {
  @ids.get(name) else fail FigureError.unknown_name(name)
}

pub fn Reader.add(edit self, name: Str, step: Step) {
  if not is_name(name) { fail FigureError.bad_name(name) }
  if @ids.has(name) { fail FigureError.name_reused(name) }
  @ids[name] = u32(@figure.steps.size)
  @figure.steps.push(step)
  @figure.names.push(name)
}

// Uses whichever of the constructions takes inputs of those kinds.
pub fn Reader.define(edit self, name: Str, choices: [Construction], input_names: [Str]) {
  require not choices.is_empty()

  var inputs = List<Id>(), kinds = List<Kind>()
  for input_name in input_names {
    input = @id_of(input_name)
    inputs.push(input)
    kinds.push(@figure.steps[input].kind())
  }

  construction = choices.first_where(choice => choice.inputs == kinds)
    else fail FigureError.wrong_inputs(choices[0].word)

  // Modulo a prime, an incenter can't be told from an excenter, which only does no harm if the
  // vertices are free. A second one would make a figure that has both much harder to draw.
  if construction is :incenter {
    are_free = inputs.all(input => @figure.steps[input].construction is :any_point)
    is_first = not @figure.steps.any(step => step.construction is :incenter)
    if not are_free or not is_first { fail FigureError.misplaced_incenter }
  }

  @add(name, Step(construction, inputs))
}

fn Reader.allow(edit self, word: Str) {
  choices = called(word)
  if choices.is_empty() { fail FigureError.unknown_construction(word) }
  for construction in choices {
    if not can_be_searched(construction) { fail FigureError.only_for_start(word) }
    @figure.allowed.push_unique(construction)
  }
}

fn Reader.read_line(edit self, line: Str) {
  (code, _) = line.cut('#')
  (left, right) = code.cut('=')
  if right is some(definition) {
    words = definition.words().list()
    word = words.first() else fail FigureError.not_understood
    choices = called(word)
    if choices.is_empty() { fail FigureError.unknown_construction(word) }
    @define(left.trim(), choices, words[1..])
    return
  }

  words = code.words().list()
  match words {
    [] => {}
    ["points", _, ..] => for name in words[1..] { @add(name, Step(:any_point, [])) }
    ["allow", _, ..] => for word in words[1..] { @allow(word) }
    else => fail FigureError.not_understood
  }
}

pub fn parse(text: Str) -> Figure {
  var reader = Reader {}

  // A figure may begin with two byte-order marks.
  each_line_of(text.trim_prefix("\u{feff}"), (line_number, line) => {
    reader.read_line(line) catch error { fail Mistake { line_number, message: error.message() } }
  })

  reader.figure
}

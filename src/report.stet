// Words a conjecture for students.
//
// A deep search prints millions of lines, so they're put together from ready-made pieces. A piece
// is copied as a block of a fixed size, and the next one overwrites the excess.
import ./buffers { array_of }
import ./conjecture { Conjecture }
import ./steps { Construction, Kind, Step }

part proofs/report

// $1, $2 and $3 stand for the inputs.
pub table phrase(construction: Construction) -> Str {
  :any_point              => "any point"
  :any_on_line            => "any point on $1"
  :any_on_circle          => "any point on $1"
  :any_collinear          => "any point on the line through $1 and $2"
  :incenter               => "the incenter of $1, $2 and $3"
  :midpoint               => "the midpoint of $1 and $2"
  :reflect_in_point       => "the reflection of $1 in the point $2"
  :reflect_in_line        => "the reflection of $1 in the line $2"
  :foot                   => "the foot of the perpendicular from $1 to $2"
  :intersect              => "the intersection of $1 and $2"
  :second_on_line         => "the point other than $1 where $2 meets $3"
  :second_on_circle       => "the point other than $1 where $2 meets $3"
  :center                 => "the center of $1"
  :line                   => "the line through $1 and $2"
  :parallel               => "the line through $1 parallel to $2"
  :perpendicular          => "the line through $1 perpendicular to $2"
  :perpendicular_bisector => "the perpendicular bisector of $1 and $2"
  :tangent                => "the tangent at $1 to $2"
  :circle                 => "the circle through $1, $2 and $3"
  :circle_around          => "the circle centered at $1 through $2"
  :circle_on_diameter     => "the circle whose diameter joins $1 and $2"
}

pub table name_prefix(kind: Kind) -> Str {
  :point  => "P"
  :line   => "m"
  :circle => "k"
}

// Fixed words, padded to a block.
data Piece<n> { bytes: [u8; n], size: u8 } where size <= n

fn piece<n>(text: Str) -> Piece<n> {
  var bytes: [u8; n] = [0; n]
  bytes[..text.size].copy_from(text.bytes)
  Piece { bytes, size: u8(text.size) }
}

// What comes after each name in a definition. Those after inputs that it doesn't have are empty.
data Template { after_name: Piece<64>, after_inputs: [Piece<32>; 3], input_count: Size }

fn Template.of(construction: Construction) -> Template {
  parts = " be {phrase(construction)}.\n".split('$').list()
  Template {
    after_name: piece(parts[0]),
    after_inputs: array_of(i => piece(if i + 1 < parts.size { parts[i + 1][1..] } else { "" })),
    input_count: parts.size - 1,
  }
}

const templates: [Template; Construction.all.size] =
  array_of(index => Template.of(Construction.all[index]))

// More than the fixed words and numbers of any line, with the excess of its last block.
const room_for_words = 256
const name_block = 16

// A name's place in a phrasebook's spellings, and among all of its names in alphabetical order.
data Name { start: Size, size: Size, rank: Size }

// All the names and words that a run can need.
pub type Phrasebook {
  spellings: List<u8>,
  given: List<Name>,
  made_up: List<List<Name>>,  // one for each Kind
  longest_name: Size,
  trials: Text,
}

// It can word conjectures that have up to `most_objects` objects.
pub fn Phrasebook.new(given_names: [Text], most_objects: Size, trial_count: Int) -> Phrasebook {
  // Objects of the starting figure keep the coach's names. Others get ones that the coach hasn't
  // used.
  taken = Set.of(given_names)
  var texts = copy given_names
  for kind in Kind.all {
    var number = 0
    for _ in 0..most_objects {
      number += 1
      while taken.has("{name_prefix(kind)}{number}") { number += 1 }
      texts.push("{name_prefix(kind)}{number}")
    }
  }

  var spellings = List<u8>(), names = List<Name>()
  for text in texts {
    names.push(Name { start: spellings.size, size: text.size, rank: 0 })
    spellings.extend(text)
  }

  spellings.grow_by(name_block, 0)
  for rank, index in texts.sorted_indexes((a, b) => a < b) { names[index].rank = rank }
  Phrasebook {
    spellings,
    given: copy names[..given_names.size],
    made_up: List.filled_by(
      Kind.all.size,
      kind => copy names[given_names.size..].chunk(kind, most_objects),
    ),
    longest_name: names.max_by(name => name.size)?.size else 0,
    trials: ", passed {trial_count.with_noun("fresh trial", "fresh trials")}\n  Take any points ",
  }
}

inline fn put(edit out: [u8], edit at: Size, text: Str) {
  claim at <= out.size and out[..at] == (old out)[..old at] + text

  out[at..at + text.size].copy_from(text.bytes)
  at += text.size
}

inline fn put_piece<n>(edit out: [u8], edit at: Size, words: Piece<n>) {
  claim at <= out.size and out[..at] == (old out)[..old at] + words.bytes[..words.size]

  out[at..at + n].copy_from(words.bytes)
  at += words.size
}

inline fn put_name(edit out: [u8], edit at: Size, spellings: [u8], start: Size, size: Size) {
  claim at <= out.size and out[..at] == (old out)[..old at] + spelled(spellings, start, size)

  if size <= name_block {
    out[at..at + name_block].copy_from(spellings[start..start + name_block])
  } else {
    out[at..at + size].copy_from(spellings[start..start + size])
  }

  at += size
}

inline fn put_number(edit out: [u8], edit at: Size, number: Size) {
  claim at <= out.size and out[..at] == (old out)[..old at] + decimal(number)

  end = at + u64(max(number, 1)).ilog10() + 1
  var rest = number
  for position in reverse at..end {
    invariant position == end or end <= out.size
    invariant position == at or has_digits(rest, position - at)
    invariant (if position == at { [] } else { decimal(rest) })
        + spelled(out, position, end - position)
      == decimal(number)

    out[position] = '0' + u8(rest % 10)
    rest /= 10
  }

  at = end
}

// Collects the text of conjectures. It keeps its buffers when it's cleared.
pub type Printout {
  buffer: List<u8> = [],
  size: Size = 0,
  names: List<Name> = [],
  free_points: List<Name> = [],
}
  claim @size <= @buffer.size

pub fn Printout.new() -> Printout { Printout {} }
pub fn Printout.bytes(self) -> [u8] { @buffer[..@size] }
pub fn Printout.clear(edit self) { @size = 0 }

fn Printout.choose_names(edit self, conjecture: Conjecture, book: Phrasebook) {
  claim @names == book.names_for(conjecture)
  claim @free_points == free_names(conjecture.steps, @names).sorted_by(name => name.rank)
  claim @free_points.size == conjecture.steps.size - conjecture.step_count()

  @names.clear()
  @free_points.clear()
  var counts = [0; 3]
  for id, step in conjecture.steps {
    invariant @names == book.names_for(conjecture)[..id]
    invariant every kind in Kind.all {
      counts[Int(kind)] == book.made_up_before(conjecture, kind, id)
    }

    invariant @free_points == free_names(conjecture.steps[..id], book.names_for(conjecture))
    invariant @free_points.size
      == id - conjecture.steps[..id].count(each => each.construction is not :any_point)

    if conjecture.origins[id] is some(in_scene) and in_scene < book.given.size {
      @names.push(book.given[in_scene])
    } else {
      kind = Int(step.kind())
      @names.push(book.made_up[kind][counts[kind]])
      counts[kind] += 1
    }

    if step.construction is :any_point { @free_points.push(@names[id]) }
  }

  spec unsorted = @free_points
  @free_points.sort_by(name => name.rank)
  prove unsorted == free_names(conjecture.steps, @names)
  proof stable_sorts_agree(
    @free_points,
    unsorted.sorted_by(name => name.rank),
    unsorted,
    (a, b) => a.rank < b.rank,
  )
}

// Any conjecture but number 1 follows a blank line.
pub spec fn wording(number: Int, conjecture: Conjecture, book: Phrasebook) -> [u8] {
  opaque

  names = book.names_for(conjecture)
  heading(number, conjecture.step_count(), book)
    + with_commas(free_names(conjecture.steps, names).sorted_by(name => name.rank), book)
    + ".\n"
    + definitions(conjecture.steps, names, book)
    + conclusion(conjecture, names, book)
}

spec fn heading(number: Int, step_count: Int, book: Phrasebook) -> [u8] {
  gap = if number > 1 { "\n" } else { "" }
  noun = if step_count == 1 { "step" } else { "steps" }
  "{gap}Conjecture {number} (unproved): {step_count} {noun}".bytes + book.trials
}

spec fn conclusion(conjecture: Conjecture, names: [Name], book: Phrasebook) -> [u8] {
  "  Then ".bytes
    + book.spell(names, conjecture.point)
    + " lies on "
    + book.spell(names, conjecture.curve)
    + ".\n"
}

inline fn put_heading(
  edit out: [u8],
  edit at: Size,
  number: Size,
  step_count: Size,
  book: Phrasebook,
) {
  claim at <= out.size and out[..at] == (old out)[..old at] + heading(number, step_count, book)

  if number > 1 { put(edit out, edit at, "\n") }
  put(edit out, edit at, "Conjecture ")
  put_number(edit out, edit at, number)
  put(edit out, edit at, " (unproved): ")
  put_number(edit out, edit at, step_count)
  if step_count == 1 { put(edit out, edit at, " step") } else { put(edit out, edit at, " steps") }
  put(edit out, edit at, book.trials)
}

inline fn put_definition(
  edit out: [u8],
  edit at: Size,
  step: Step,
  id: Size,
  names: [Name],
  book: Phrasebook,
) {
  claim at <= out.size and out[..at] == (old out)[..old at] + definition(step, id, names, book)

  template = templates[Int(step.construction)]
  put(edit out, edit at, "  Let ")
  put_name(edit out, edit at, book.spellings, names[id].start, names[id].size)
  put_piece(edit out, edit at, template.after_name)
  spec start = out[..at]

  // A spare slot adds nothing, which is quicker than a branch on the number of inputs.
  for slot in 0..3 {
    invariant at <= out.size
    invariant out[..at]
      == start + range_list(0, slot).flat_map(done => mention(step, done, names, book))

    input = names[step.slots[slot]]
    put_name(
      edit out,
      edit at,
      book.spellings,
      input.start,
      input.size * Int(slot < template.input_count),
    )
    put_piece(edit out, edit at, template.after_inputs[slot])
  }
}

pub fn Printout.add(edit self, number: Size, conjecture: Conjecture, book: Phrasebook) {
  claim @bytes() == (old self).bytes() + wording(number, conjecture, book)

  @choose_names(conjecture, book)
  room = (conjecture.steps.size + 3) * (room_for_words + 4 * book.longest_name)
  @buffer.grow_to(@size + room, 0)
  edit out = @buffer[..]
  spellings = book.spellings[..]
  names = @names[..]
  var at = @size

  put_heading(edit out, edit at, number, conjecture.steps.size - @free_points.size, book)
  spec before_points = out[..at]
  for index, name in @free_points {
    invariant at <= out.size
      and out[..at] == before_points + with_commas(@free_points[..index], book)

    if index > 0 { put(edit out, edit at, ", ") }
    put_name(edit out, edit at, spellings, name.start, name.size)
  }

  put(edit out, edit at, ".\n")
  spec before_steps = out[..at]
  for id, step in conjecture.steps {
    invariant at <= out.size
      and out[..at] == before_steps + definitions(conjecture.steps[..id], names, book)

    if step.construction is not :any_point {
      put_definition(edit out, edit at, step, id, names, book)
    }
  }

  (point, curve) = (names[conjecture.point], names[conjecture.curve])
  put(edit out, edit at, "  Then ")
  put_name(edit out, edit at, spellings, point.start, point.size)
  put(edit out, edit at, " lies on ")
  put_name(edit out, edit at, spellings, curve.start, curve.size)
  put(edit out, edit at, ".\n")
  @size = at
}

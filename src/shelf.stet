// Stores many conjectures, at about four bytes for each step.
//
// A conjecture is a run of rows: a heading, one for each step, and one for each object that has a
// name from the coach. A row is a tag and three numbers, which nearly always fit in one word.
import ./buffers { resized }
import ./canonical { Swaps }
import ./conjecture { Conjecture }
import ./steps { Construction, Id, Step }

part proofs/shelf

// This word comes before a row that takes four. It's no row itself, since no tag is 255.
const wide: u32 = 0xffff_ffff

inline fn add_row(edit words: List<u32>, tag: u8, numbers: [u32; 3]) {
  proved require tag != 255
  claim (old words).is_prefix_of(words)
  claim words.size == old words.size + width(Row { tag, numbers })
  claim has_row(words, old words.size, Row { tag, numbers })

  [a, b, c] = numbers
  if (a | b | c) < 256 {
    words.push(u32(tag) | (a << 8) | (b << 16) | (c << 24))
  } else {
    words.extend([wide, u32(tag), a, b, c])
  }
}

inline fn append_row(
  edit words: List<u32>,
  edit rows: ProofOnly<List<Row>>,
  tag: u8,
  numbers: [u32; 3],
) {
  proved require tag != 255 and ends_with_rows(words, rows)
  claim (old words).is_prefix_of(words)
    and words.size == old words.size + width(Row { tag, numbers })
  claim rows == old rows + [Row { tag, numbers }] and ends_with_rows(words, rows)

  add_row(edit words, tag, numbers)
  rows = proof_only(rows + [Row { tag, numbers }])
}

inline fn next_row(words: [u32], edit at: Size) -> (u8, u32, u32, u32) {
  claim (result.0, [result.1, result.2, result.3]) == row_at(words, old at)
  claim at == old at + if words[old at] == wide { 5 } else { 1 }

  word = words[at]
  at += 1
  if word != wide {
    return (u8.wrap(word), (word >> 8) & 255, (word >> 16) & 255, word >> 24)
  }

  at += 4
  (u8(words[at - 4]), words[at - 3], words[at - 2], words[at - 1])
}

// Where a conjecture is, and what it's sorted and looked up by. Proofs also see what was packed
// there, which is just what unpacking gives back.
pub type Entry {
  page: u32,
  start: u32,
  pub readonly hash: u32,  // zero unless it came from `add_hashed`
  pub readonly step_count: u32,
  pub readonly size: u32,  // how many objects it has, which includes its free points
  pub readonly conjecture: ProofOnly<Conjecture>,
  pub readonly swaps: ProofOnly<List<Swaps>>,
  rows: ProofOnly<List<Row>>,
}
  claim @step_count == @conjecture.step_count() and @size == @conjecture.steps.size
  claim are_rows_of(@rows, @conjecture, @swaps)

// Conjectures that one core has packed, in a block that never has to be copied.
pub type Page { number: u32, words: List<u32> = [], pub readonly entries: List<Entry> = [] }
  claim every entry in @entries { entry.page == @number and is_in(@words, entry) }

pub fn Page.new(number: Size) -> Page { Page { number: u32(number) } }

// A conjecture, with only the origins that are below `named`.
pub spec fn with_names(conjecture: Conjecture, named: Size) -> Conjecture {
  origins = conjecture.origins.map(origin => if is_named(origin, named) { origin } else { none })
  Conjecture { ..conjecture, origins }
}

inline fn is_named(origin: Id?, named: Size) -> Bool { origin is some(id) and id < named }

inline fn pack(
  edit words: List<u32>,
  conjecture: Conjecture,
  swaps: [Swaps],
  named: Size,
) -> ProofOnly<List<Row>> {
  proved require conjecture.origins.size == conjecture.steps.size
  proved require swaps.size == conjecture.steps.size
  claim (old words).is_prefix_of(words) and has_rows(words, old words.size, result)
  claim are_rows_of(result, with_names(conjecture, named), swaps)

  var rows: ProofOnly<List<Row>> = proof_only([])
  spec start = words.size
  name_count = u32(conjecture.origins.count(origin => is_named(origin, named)))
  append_row(edit words, edit rows, 0, [conjecture.point, conjecture.curve, name_count])
  spec heading = rows[0]
  for id, step in conjecture.steps {
    invariant (old words).is_prefix_of(words)
      and ends_with_rows(words, rows)
      and words.size == start + rows.sum(row => width(row))
    invariant rows.size == 1 + id and rows[0] == heading
    invariant every done in 0..id {
      is_row_of(rows[1 + done], conjecture.steps[done], swaps[done])
    }

    append_row(edit words, edit rows, u8(Int(step.construction) * 8 + swaps[id]), step.slots)
  }

  spec before_names = rows
  for id, origin in conjecture.origins {
    invariant (old words).is_prefix_of(words)
      and ends_with_rows(words, rows)
      and words.size == start + rows.sum(row => width(row))
    invariant rows.size
      == before_names.size + conjecture.origins[..id].count(each => is_named(each, named))

    if origin is some(in_scene) and in_scene < named {
      append_row(edit words, edit rows, 0, [u32(id), in_scene, 0])
    }
  }

  rows
}

// Adds a conjecture with the coach's names, and with the swaps and the hash that a shortlist finds
// its repeats by.
pub fn Page.add_hashed(edit self, conjecture: Conjecture, swaps: [Swaps], hash: u32, named: Size) {
  proved require conjecture.origins.size == conjecture.steps.size
  proved require swaps.size == conjecture.steps.size
  claim @entries.size == old @entries.size + 1 and (old @entries).is_prefix_of(@entries)
  claim @entries[@entries.size - 1].conjecture == with_names(conjecture, named)
  claim @entries[@entries.size - 1].swaps == swaps

  start = u32(@words.size)
  rows = pack(edit @words, conjecture, swaps, named)

  @entries.push(Entry {
    page: @number,
    start,
    hash,
    step_count: u32(conjecture.step_count()),
    size: u32(conjecture.steps.size),
    conjecture: proof_only(with_names(conjecture, named)),
    swaps: proof_only(swaps),
    rows,
  })
}

// Adds just a conjecture's steps and conclusion. Its entry swaps nothing, and has no hash.
pub fn Page.add(edit self, conjecture: Conjecture) {
  proved require conjecture.origins.size == conjecture.steps.size
  claim @entries.size == old @entries.size + 1 and (old @entries).is_prefix_of(@entries)
  claim @entries[@entries.size - 1].conjecture == with_names(conjecture, 0)

  @add_hashed(conjecture, swaps: List.filled(conjecture.steps.size, 0), hash: 0, named: 0)
}

// Copying the words leaves no spare room, and frees a block that the next page can use.
pub fn Page.trim(edit self) { @words = copy @words[..] }

// A conjecture as it comes off the shelf. One can be used again and again.
pub data Unpacked { conjecture: Conjecture = Conjecture {}, swaps: List<Swaps> = [] }

fn Unpacked.fill(edit self, words: [u32], entry: Entry) {
  proved require is_in(words, entry)
  claim @conjecture == entry.conjecture and @swaps == entry.swaps

  var at: Size = entry.start
  (_, point, curve, name_count) = next_row(words, edit at)
  (@conjecture.point, @conjecture.curve) = (point, curve)
  edit steps = resized(edit @conjecture.steps, entry.size, Step(:any_point, []))
  edit swaps = resized(edit @swaps, entry.size, 0)
  for id in 0..entry.size {
    invariant at == row_start(entry.start, entry.rows, 1 + id)
    invariant every done in 0..id {
      steps[done] == entry.conjecture.steps[done] and swaps[done] == entry.swaps[done]
    }

    prove has_row(words, at, entry.rows[1 + id])
    (tag, a, b, c) = next_row(words, edit at)
    steps[id] = Step.of_slots(Construction.all[tag / 8], [a, b, c])
    swaps[id] = tag % 8
  }

  @conjecture.origins.clear()
  @conjecture.origins.grow_to(entry.size, none)
  spec first_name = 1 + entry.size
  for name in 0..name_count {
    invariant at == row_start(entry.start, entry.rows, first_name + name)
    invariant every id in 0..entry.size {
      @conjecture.origins[id] is none or @conjecture.origins[id] == entry.conjecture.origins[id]
    }

    invariant every done in first_name..first_name + name {
      @conjecture.origins[entry.rows[done].numbers[0]] is not none
    }

    prove has_row(words, at, entry.rows[first_name + name])
    (_, id, in_scene, _) = next_row(words, edit at)
    @conjecture.origins[id] = in_scene
  }
}

pub fn Page.unpack(self, index: Size, edit into: Unpacked) {
  claim into.conjecture == @entries[index].conjecture and into.swaps == @entries[index].swaps

  into.fill(@words, @entries[index])
}

// Its conjectures are those of `entries`, in that order. Its pages may have others too.
pub type Shelf { pages: List<List<u32>> = [], pub readonly entries: List<Entry> = [] }
  claim every entry in @entries {
    entry.page < @pages.size and is_in(@pages[entry.page], entry)
  }

pub fn Shelf.new() -> Shelf { Shelf {} }

// The pages have to be numbered on from the shelf's last.
pub fn Shelf.add_pages(edit self, take pages: List<Page>) {
  claim @entries == old @entries + pages.flat_map(page => page.entries)

  for page in take pages {
    if page.number != @pages.size { panic("the pages are in order") }
    Page { words, entries, .. } = take page
    @pages.push(words)
    @entries.extend(entries)
  }
}

// Decides which of the last conjectures stay, with one verdict for each.
pub fn Shelf.keep_last(edit self, stays: [Bool]) {
  require stays.size <= @entries.size
  spec start = old @entries.size - stays.size
  claim start <= @entries.size and @entries[..start] == (old @entries)[..start]
  claim every at in start..@entries.size {
    any i in 0..stays.size { stays[i] and (old @entries)[start + i] == @entries[at] }
  }

  claim every i in 0..stays.size {
    if stays[i] { @entries.has((old @entries)[start + i]) }
  }

  first = @entries.size - stays.size
  var kept = first
  for i, verdict in stays {
    invariant first <= kept <= first + i and @entries.size == old @entries.size
    invariant every at in 0..@entries.size {
      if at < first or at >= first + i { @entries[at] == (old @entries)[at] }
    }

    // Each one that's been kept had a verdict in its favor.
    invariant every at in first..kept {
      any j in 0..i { stays[j] and (old @entries)[first + j] == @entries[at] }
    }

    @entries[kept] = @entries[first + i]
    kept += Int(verdict)
  }

  @entries.truncate(kept)
}

pub fn most_objects(entries: [Entry]) -> Size {
  claim every entry in entries { entry.size <= result }

  entries.max_by(entry => entry.size)?.size else 0
}

pub spec fn are_complete(entries: [Entry]) -> Bool {
  every entry in entries { entry.conjecture.has_just_its_steps() }
}

pub spec fn are_simplest_first(entries: [Entry]) -> Bool {
  every j in 0..entries.size {
    every i in 0..j {
      entries[i].conjecture.complexity() <= entries[j].conjecture.complexity()
    }
  }
}

pub fn Shelf.sort_by_complexity(edit self) {
  claim is_permutation(@entries, old @entries) and are_simplest_first(@entries)

  sizes = i32(most_objects(@entries) + 1)  // With 31 bits, no key can overflow.
  @entries.sort_by_int(entry => Int(entry.step_count) * sizes + entry.size)
}

pub fn Shelf.unpack(self, entry: Entry, edit into: Unpacked) {
  proved require @entries.has(entry)
  claim into.conjecture == entry.conjecture and into.swaps == entry.swaps

  into.fill(@pages[entry.page], entry)
}

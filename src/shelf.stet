// Stores many conjectures, at about four bytes for each step.
//
// A conjecture is a run of rows: a heading, one for each step, and one for each object that has a
// name from the coach. A row is a tag and three numbers, which nearly always fit in one word.
import ./buffers { resized }
import ./canonical { Swaps }
import ./conjecture { Conjecture, is_in_order }
import ./steps { Construction, Id, Step }

// This word comes before a row that takes four. It's no row itself, since no tag is 255.
const wide: u32 = 0xffff_ffff

inline fn add_row(edit words: List<u32>, tag: u8, numbers: [u32; 3]) {
  [a, b, c] = numbers
  if (a | b | c) < 256 {
    words.push(u32(tag) | (a << 8) | (b << 16) | (c << 24))
  } else {
    words.extend([wide, u32(tag), a, b, c])
  }
}

inline fn next_row(words: [u32], edit at: Size) -> (u8, u32, u32, u32) {
  word = words[at]
  at += 1
  if word != wide {
    return (u8.wrap(word), (word >> 8) & 255, (word >> 16) & 255, word >> 24)
  }

  at += 4
  (u8(words[at - 4]), words[at - 3], words[at - 2], words[at - 1])
}

// Where a conjecture is, and what it's sorted and looked up by.
pub data Entry { page: u32, start: u32, hash: u32, step_count: u32, size: u32 }

// Conjectures that one core has packed, in a block that never has to be copied.
pub type Page { number: u32, words: List<u32> = [], pub readonly entries: List<Entry> = [] }

pub fn Page.new(number: Size) -> Page { Page { number: u32(number) } }

// Only origins below `named` are kept.
pub fn Page.add(edit self, conjecture: Conjecture, swaps: [Swaps], hash: u32, named: Size) {
  @entries.push(Entry {
    page: @number,
    start: u32(@words.size),
    hash,
    step_count: u32(conjecture.step_count()),
    size: u32(conjecture.steps.size),
  })

  name_count = conjecture.origins.count(origin => origin is some(id) and id < named)
  add_row(edit @words, 0, [conjecture.point, conjecture.curve, u32(name_count)])
  for id, step in conjecture.steps {
    add_row(edit @words, u8(Int(step.construction) * 8 + swaps[id]), step.slots)
  }

  for id, origin in conjecture.origins {
    if origin is some(in_scene) and in_scene < named {
      add_row(edit @words, 0, [u32(id), in_scene, 0])
    }
  }
}

// Copying the words leaves no spare room, and frees a block that the next page can use.
pub fn Page.trim(edit self) { @words = copy @words[..] }

// A conjecture as it comes off the shelf. One can be used again and again.
pub data Unpacked { conjecture: Conjecture = Conjecture {}, swaps: List<Swaps> = [] }

fn Unpacked.fill(edit self, words: [u32], entry: Entry) {
  var at: Size = entry.start
  (_, point, curve, name_count) = next_row(words, edit at)
  (@conjecture.point, @conjecture.curve) = (point, curve)
  edit steps = resized(edit @conjecture.steps, entry.size, Step(:any_point, []))
  edit swaps = resized(edit @swaps, entry.size, 0)
  for id in 0..entry.size {
    (tag, a, b, c) = next_row(words, edit at)
    construction = Construction.all[tag / 8]
    steps[id] = Step(construction, [a, b, c][..construction.inputs.size])
    swaps[id] = tag % 8
  }

  @conjecture.origins.clear()
  @conjecture.origins.grow_to(entry.size, none)
  for _ in 0..name_count {
    (_, id, in_scene, _) = next_row(words, edit at)
    @conjecture.origins[id] = in_scene
  }
}

pub fn Page.unpack(self, entry: Entry, edit into: Unpacked) { into.fill(@words, entry) }

// Its conjectures are those of `entries`, in that order. Its pages may have others too.
pub type Shelf { pages: List<List<u32>> = [], pub readonly entries: List<Entry> = [] }
  // An entry gives its conjecture's true complexity.
  tested claim every entry in @entries {
    @conjecture(entry).complexity() == (Int(entry.step_count), Int(entry.size))
  }

  tested claim every entry in @entries { is_in_order(@conjecture(entry).steps) }

pub fn Shelf.new() -> Shelf { Shelf {} }

pub fn Shelf.page_count(self) -> Size { @pages.size }

// The pages have to be numbered on from the shelf's last.
pub fn Shelf.add_pages(edit self, take pages: List<Page>) {
  for page in take pages {
    if page.number != @pages.size { panic("the pages are in order") }
    Page { words, entries, .. } = take page
    @pages.push(words)
    @entries.extend(entries)
  }
}

// Decides which of the last conjectures stay, with one verdict for each.
pub fn Shelf.keep_last(edit self, stays: [Bool]) {
  require stays.size <= @entries.size

  first = @entries.size - stays.size
  var kept = first
  for i, verdict in stays {
    @entries[kept] = @entries[first + i]
    kept += Int(verdict)
  }

  @entries.truncate(kept)
}

// Counts free points too.
pub fn Shelf.most_steps(self) -> Size { @entries.max_by(entry => entry.size)?.size else 0 }

pub fn Shelf.sort_by_complexity(edit self) {
  sizes = @most_steps() + 1
  @entries.sort_by_int(entry => Int(entry.step_count) * sizes + entry.size)
}

pub fn Shelf.unpack(self, entry: Entry, edit into: Unpacked) {
  into.fill(@pages[entry.page], entry)
}

pub fn Shelf.conjecture(self, entry: Entry) -> Conjecture {
  var unpacked = Unpacked {}
  @unpack(entry, edit unpacked)
  unpacked.conjecture
}

pub fn Shelf.conjectures(self) -> List<Conjecture> { @entries.map(entry => @conjecture(entry)) }

// Keeps the first of the conjectures that say the same thing.
//
// Cores draft pages side by side, and each leaves out what the shortlist or its own page already
// has. The pages are then added in order, which drops the few repeats that are left.
import ./canonical { Colorer, Swaps, are_swaps_for, is_repeat_of, says_the_same }
import ./conjecture { Conjecture }
import ./id_table { IdTable }
import ./shelf { Entry, Page, Shelf, Unpacked, with_names }
import ./steps { Id }

part proofs/shortlist

pub type Shortlist { pub readonly shelf: Shelf = Shelf(), seen: IdTable = IdTable(0) }
  claim are_proper(@shelf.entries)

pub spec fn are_proper(entries: [Entry]) -> Bool {
  every entry in entries {
    entry.conjecture.is_proper() and are_swaps_for(entry.swaps, entry.conjecture.steps)
  }
}

// One of the entries says what the conjecture does.
pub spec fn is_listed(conjecture: Conjecture, entries: [Entry]) -> Bool {
  any entry in entries { is_repeat_of(conjecture, entry.conjecture) }
}

pub fn Shortlist.new() -> Shortlist { Shortlist {} }

// Scratch space for comparing a conjecture with packed ones.
type Comparer { other: Unpacked = Unpacked {}, partners: List<Id> = [] }

fn Comparer.other_says(edit self, conjecture: Conjecture, swaps: [Swaps]) -> Bool {
  says_the_same(conjecture, swaps, @other.conjecture, @other.swaps, edit @partners)
}

pub type Draft {
  pub readonly page: Page,
  on_page: IdTable,
  pub readonly named: Size,
  colorer: Colorer = Colorer(),
  swaps: List<Swaps> = [],
  comparer: Comparer = Comparer {},
}
  claim are_proper(@page.entries)

// It can be offered `most` conjectures. Scene ids below `named` have names from the coach.
pub fn Draft.new(page_number: Size, most: Size, named: Size) -> Draft {
  Draft { page: Page(page_number), on_page: IdTable(most), named }
}

pub fn Draft.offer(edit self, conjecture: Conjecture, shortlist: Shortlist) {
  proved require conjecture.is_proper()
  claim is_listed(conjecture, @page.entries) or is_listed(conjecture, shortlist.shelf.entries)
  claim every entry in old @page.entries { @page.entries.has(entry) }
  claim every entry in @page.entries {
    (old @page.entries).has(entry) or entry.conjecture == with_names(conjecture, @named)
  }

  hash = @colorer.find_swaps(conjecture.steps, [conjecture.point, conjecture.curve], edit @swaps)
  is_repeat = @on_page.has(hash, index => {
    @page.unpack(index, edit @comparer.other)
    @comparer.other_says(conjecture, @swaps)
  })
    or shortlist.seen.has(hash, index => {
      shortlist.shelf.unpack(shortlist.shelf.entries[index], edit @comparer.other)
      @comparer.other_says(conjecture, @swaps)
    })

  if not is_repeat {
    @on_page.add(hash, u32(@page.entries.size))
    @page.add_hashed(conjecture, @swaps, hash, @named)
    proof canonical.repeats_itself(conjecture, @page.entries[@page.entries.size - 1].conjecture)
  }
}

pub fn Draft.finish(take self) -> Page {
  claim result.entries == @page.entries

  @page.trim()
  take @page
}

// Says of some entries, from `first` on, whether each is the first to say what it does.
fn judge_firsts(shelf: Shelf, start: Size, table: IdTable, first: Size, edit verdicts: [Bool]) {
  proved require are_proper(shelf.entries) and start <= shelf.entries.size
  claim every i in 0..verdicts.size {
    verdicts[i] or repeats_earlier(shelf.entries[start..], first + i)
  }

  entries = shelf.entries[start..]
  var comparer = Comparer {}, own = Unpacked {}
  for i, edit verdict in verdicts {
    entry = entries[first + i]
    verdict = not table.has(entry.hash, other => {
      if other >= first + i { return false }
      shelf.unpack(entry, edit own)
      shelf.unpack(entries[other], edit comparer.other)
      comparer.other_says(own.conjecture, own.swaps)
    })
  }
}

// Says of each entry whether it's the first to say what it does.
fn find_firsts(shelf: Shelf, start: Size) -> List<Bool> {
  proved require are_proper(shelf.entries) and start <= shelf.entries.size
  claim result.size == shelf.entries.size - start
  claim every i in 0..result.size { result[i] or repeats_earlier(shelf.entries[start..], i) }

  entries = shelf.entries[start..]
  var table = IdTable(entries.size)
  for index, entry in entries { table.add(entry.hash, u32(index)) }

  var is_first = List.filled(entries.size, false)
  is_first.parallel_chunks(256, (first, edit verdicts) => {
    judge_firsts(shelf, start, table, first, edit verdicts)
  })

  is_first
}

// The pages have to be numbered on from the shelf's last, and drafted since the last call.
pub fn Shortlist.add_pages(edit self, take pages: List<Page>) {
  proved require every page in pages { are_proper(page.entries) }

  // Only repeats are dropped.
  claim every entry in old @shelf.entries { @shelf.entries.has(entry) }
  claim every page in pages {
    every entry in page.entries { is_listed(entry.conjecture, @shelf.entries) }
  }

  // Nothing else is added.
  claim every entry in @shelf.entries {
    (old @shelf.entries).has(entry) or any page in pages { page.entries.has(entry) }
  }

  var first_new = @shelf.entries.size
  @shelf.add_pages(pages)
  spec added = @shelf.entries[first_new..]

  stays = find_firsts(@shelf, first_new)
  @shelf.keep_last(stays)
  prove every i in 0..added.size { is_listed(added[i].conjecture, @shelf.entries) } by {
    firsts_cover(added, stays, @shelf.entries, i)
  }

  entries = @shelf.entries[..]
  if entries.size > @seen.capacity() {
    @seen = IdTable(2 * entries.size)
    first_new = 0
  }

  for entry in entries[first_new..] { @seen.prefetch(entry.hash) }
  for index in first_new..entries.size { @seen.add(entries[index].hash, u32(index)) }
}

pub fn Shortlist.finish(take self) -> Shelf {
  claim result.entries == @shelf.entries

  take @shelf
}

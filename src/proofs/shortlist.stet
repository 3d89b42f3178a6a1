part of shortlist

spec fn repeats_earlier(entries: [Entry], at: Int) -> Bool {
  0 <= at < entries.size and is_listed(entries[at].conjecture, entries[..at])
}

pub proof fn listed_in_turn(conjecture: Conjecture, entries: [Entry], kept: [Entry]) {
  require is_listed(conjecture, entries),
    every entry in entries { is_listed(entry.conjecture, kept) }
  claim is_listed(conjecture, kept)

  prove every entry in entries {
    every other in kept {
      if is_repeat_of(conjecture, entry.conjecture)
          and is_repeat_of(entry.conjecture, other.conjecture) {
        is_repeat_of(conjecture, other.conjecture)
      }
    }
  } by {
    canonical.repeats_in_turn(conjecture, entry.conjecture, other.conjecture)
  }
}

proof fn firsts_cover(entries: [Entry], stays: [Bool], kept: [Entry], at: Int) {
  require are_proper(entries), stays.size == entries.size, 0 <= at < entries.size
  require every i in 0..entries.size {
    if stays[i] { kept.has(entries[i]) } else { repeats_earlier(entries, i) }
  }

  claim is_listed(entries[at].conjecture, kept)
  decreases at

  if stays[at] {
    canonical.repeats_itself(entries[at].conjecture, entries[at].conjecture)
  } else {
    prove every i in 0..at { is_listed(entries[i].conjecture, kept) } by {
      firsts_cover(entries, stays, kept, i)
    }

    listed_in_turn(entries[at].conjecture, entries[..at], kept)
  }
}

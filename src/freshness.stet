// Sorts the survivors into fresh problems, and those to leave out.
//
// Each thing that a conjecture says gets a card with a hash. Only conjectures whose cards have the
// same hash are compared, and that comparison has the last word.
import parallel
import ./canonical { Colorer, GoalMatcher }
import ./problems { Relation, are_same_by, is_same_problem, subjects }
import ./shelf { Entry, Shelf, Unpacked, are_complete, are_simplest_first }

pub type Verdict = fresh | restated | known

// One of the first `count` entries is the same problem.
spec fn is_among(survivor: Entry, entries: [Entry], count: Int) -> Bool {
  any i in 0..min(count, entries.size) {
    is_same_problem(survivor.conjecture, entries[i].conjecture)
  }
}

spec fn is_deserved(verdict: Verdict, survivors: [Entry], known: [Entry], position: Int) -> Bool {
  survivor = survivors.get(position) else return verdict is :fresh
  match verdict {
    :fresh => true
    :restated => is_among(survivor, survivors, position)
    :known => is_among(survivor, known, known.size)
  }
}

pub spec fn are_deserved(verdicts: [Verdict], survivors: [Entry], known: [Entry]) -> Bool {
  verdicts.size == survivors.size
    and every i in 0..verdicts.size { is_deserved(verdicts[i], survivors, known, i) }
}

data Card { hash: u32, position: u32, relation: Relation }

const chunk_size = 256

fn cards_from(shelf: Shelf, first: Size) -> List<Card> {
  var cards = List<Card>(), unpacked = Unpacked {}, colorer = Colorer()
  for position in first..min(first + chunk_size, shelf.entries.size) {
    shelf.unpack(shelf.entries[position], edit unpacked)
    for relation in Relation.all {
      objects = subjects(unpacked.conjecture, relation) else continue
      hash = colorer.hash(unpacked.conjecture.steps, objects)
      cards.push(Card { hash, position: u32(position), relation })
    }
  }

  cards
}

// Returns the cards of a shelf's conjectures, in order of their hashes.
fn catalog(shelf: Shelf) -> List<Card> {
  chunk_count = shelf.entries.size.ceil_div(chunk_size)
  var cards =
    parallel.filled_by(chunk_count, chunk => cards_from(shelf, chunk * chunk_size)).join([])
  cards.sort_by_int(card => card.hash)
  cards
}

// Scratch space for comparing packed conjectures.
type Comparer {
  own: Unpacked = Unpacked {},
  other: Unpacked = Unpacked {},
  matcher: GoalMatcher = GoalMatcher(),
}

// Says whether one of a shelf's first `count` conjectures says what's on a survivor's card.
fn Comparer.finds(
  edit self,
  survivors: Shelf,
  card: Card,
  shelf: Shelf,
  cards: [Card],
  count: Size,
) -> Bool {
  proved require are_complete(survivors.entries) and are_complete(shelf.entries)
  claim if result {
    card.position < survivors.entries.size
      and is_among(survivors.entries[card.position], shelf.entries, count)
  }

  for other in cards[cards.partition_point(each => each.hash < card.hash)..] {
    if other.hash != card.hash { break }
    if other.position >= count { continue }
    survivors.unpack(survivors.entries[card.position], edit @own)
    shelf.unpack(shelf.entries[other.position], edit @other)
    if are_same_by(card.relation, @own.conjecture, @other.conjecture, edit @matcher) { return true }
  }

  false
}

// Returns a verdict for each survivor. One that's both known and restated counts as known.
pub fn sift(survivors: Shelf, known: Shelf) -> List<Verdict> {
  proved require are_complete(survivors.entries) and are_complete(known.entries)
  claim are_deserved(result, survivors.entries, known.entries)

  (cards, known_cards) = (catalog(survivors), catalog(known))
  var by_card = List.filled(cards.size, Verdict.fresh)
  by_card.parallel_chunks(chunk_size, (first, edit chunk) => {
    invariant every at in 0..cards.size {
      is_deserved(by_card[at], survivors.entries, known.entries, cards[at].position)
    }

    var comparer = Comparer {}
    for i, edit verdict in chunk {
      invariant every at in 0..chunk.size {
        is_deserved(chunk[at], survivors.entries, known.entries, cards[first + at].position)
      }

      card = cards[first + i]
      if comparer.finds(survivors, card, known, known_cards, known.entries.size) {
        verdict = :known
      } else if comparer.finds(survivors, card, survivors, cards, card.position) {
        verdict = :restated
      }
    }
  })

  var verdicts = List.filled(survivors.entries.size, Verdict.fresh)
  for i, verdict in by_card {
    position = cards[i].position
    if verdict is :known or verdicts[position] is :fresh { verdicts[position] = verdict }
  }

  verdicts
}

// The survivors whose verdict is fresh, in the same order.
pub spec fn just_the_fresh(survivors: [Entry], verdicts: [Verdict]) -> [Entry] {
  last = survivors.last() else return []
  earlier = just_the_fresh(survivors[..survivors.size - 1], verdicts)
  if verdicts.get(survivors.size - 1) == :fresh { earlier + [last] } else { earlier }
}

pub fn fresh_ones(survivors: [Entry], verdicts: [Verdict]) -> List<Entry> {
  claim result == just_the_fresh(survivors, verdicts)
  claim every entry in result { survivors.has(entry) }
  claim if are_simplest_first(survivors) { are_simplest_first(result) }

  var fresh = List<Entry>()
  for position, survivor in survivors {
    if verdicts[position] is :fresh { fresh.push(survivor) }
  }

  fresh
}

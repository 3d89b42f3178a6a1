// Turns a scene's hits into findings: conjectures that have survived every trial.
import parallel
import random { Rng }
import ./conjecture { Conjecture, are_of_right_kinds }
import ./generalizing { Sketch }
import ./incidence { Hit, Hits, find_hits, is_hit }
import ./modulus { Modulus }
import ./outline { Outline }
import ./projective { is_on }
import ./scene { Scene }
import ./shelf { Entry, Page, Shelf, Unpacked, are_simplest_first, most_objects }
import ./shortlist { Draft, Shortlist, are_proper, is_listed, listed_in_turn }
import ./steps { Id }
import ./trials { Panel, Row, Trial, each_panel, has_passed, passing_confirms }

part proofs/discovery

pub data Discovery {
  findings: Shelf,  // simplest first
  hit_count: Size,
  promising_count: Size,  // how many conjectures went to trial
  // For claims: the hits that were examined, and the conjectures that went to trial.
  hits: ProofOnly<List<Hit>>,
  candidates: ProofOnly<List<Entry>>,
}

// Rules out the commonest hits without looking beyond the two objects' own steps.
inline fn is_immediate(scene: Scene, m: Modulus, hit: Hit) -> Bool {
  // A spare slot repeats an input, and a free point's slots hold 0, which is never a curve.
  step = scene.steps[hit.point]
  if scene.steps[hit.curve].slots.has(hit.point) or step.slots.has(hit.curve) { return true }

  // Once two points are on a line, it's no news that their midpoint is too.
  curve = scene.shapes[hit.curve]
  step.construction is :midpoint | :reflect_in_point | :any_collinear
    and curve.kind() is :line
    and step.inputs().all(input => is_on(m, scene.shapes[input].coordinates(), curve.coordinates()))
}

fn notable_hits(scene: Scene) -> Hits {
  proved require scene.is_well_formed()
  claim every hit: Hit {
    result.kept.count_of(hit)
      == Int(is_hit(scene, hit) and not is_immediate(scene, Modulus(scene.field), hit))
  }

  m = Modulus(scene.field)
  find_hits(scene, hit => not is_immediate(scene, m, hit))
}

fn is_no_surprise(sketch: Sketch) -> Bool {
  sketch.conjecture.is_obvious() or sketch.was_chosen_on_curve()
}

// Leaves what a hit says in the sketch, in its most general form. Returns false if it's no
// surprise.
fn is_promising(outline: Outline, hit: Hit, edit sketch: Sketch, edit rng: Rng) -> Bool {
  proved require are_of_right_kinds(outline.steps, hit.point, hit.curve)
  claim if result { sketch.conjecture.is_proper() } else { is_no_surprise(sketch) }

  sketch.load(outline, hit.point, hit.curve)
  if sketch.conjecture.is_obvious() { return false }
  sketch.generalize(outline, edit rng)
  not is_no_surprise(sketch)
}

// The steps of a deep hit are far apart, so this starts to fetch those of the next two.
fn prefetch_steps(outline: Outline, hits: [Hit]) {
  [_, next, after_next, ..] = hits else return
  for goal in [after_next.point, after_next.curve] { outline.steps.prefetch(goal) }
  for goal in [next.point, next.curve] {
    for input in outline.steps[goal].slots { outline.steps.prefetch(input) }
  }
}

spec fn can_examine(outline: Outline, hits: [Hit]) -> Bool {
  every hit in hits { are_of_right_kinds(outline.steps, hit.point, hit.curve) }
}

// The split is fixed, so the result doesn't depend on the number of cores.
const hits_per_page = 128
const pages_per_round = 128

// What a hit says, in its most general form. Only claims call this.
fn general_form(outline: Outline, hit: Hit, last_sketch: Sketch, last_rng: Rng) -> Sketch {
  proved require are_of_right_kinds(outline.steps, hit.point, hit.curve)

  var sketch = copy last_sketch, rng = copy last_rng
  _ = is_promising(outline, hit, edit sketch, edit rng)
  sketch
}

// Only the starting figure's objects can be asked for, since only they keep their names.
spec fn are_in_start(outline: Outline, objects: [Id]) -> Bool {
  every object in objects { object < outline.start_size() }
}

spec fn are_about(entries: [Entry], objects: [Id]) -> Bool {
  every entry in entries { entry.conjecture.is_about(objects) }
}

// The hit was generalized with some random choices. What it then said is no surprise, or lacks one
// of the objects, or is among the entries, or repeats one.
spec fn is_accounted_for(outline: Outline, hit: Hit, using: [Id], entries: [Entry]) -> Bool {
  are_of_right_kinds(outline.steps, hit.point, hit.curve) and any sketch: Sketch {
    any rng: Rng {
      general_form(outline, hit, sketch, rng) returns _
        and is_dismissed_or_listed(general_form(outline, hit, sketch, rng), using, entries)
    }
  }
}

fn draft_page(
  outline: Outline,
  hits: [Hit],
  using: [Id],
  number: Size,
  seed: u64,
  shortlist: Shortlist,
) -> Page {
  proved require can_examine(outline, hits) and are_in_start(outline, using)
  claim are_proper(result.entries) and are_about(result.entries, using)
  claim every hit in hits {
    is_accounted_for(outline, hit, using, result.entries)
      or is_accounted_for(outline, hit, using, shortlist.shelf.entries)
  }

  var sketch = Sketch(outline.field), rng = random.stream(seed, number)
  var draft = Draft(number, hits_per_page, outline.start_size())
  for i, hit in hits {
    invariant draft.named == outline.start_size() and are_about(draft.page.entries, using)
    invariant every done in hits[..i] {
      is_accounted_for(outline, done, using, draft.page.entries)
        or is_accounted_for(outline, done, using, shortlist.shelf.entries)
    }

    prefetch_steps(outline, hits[i..])
    spec last_sketch = sketch
    spec last_rng = rng

    // One that lacks an object is never listed, so it can't hide another labeling or wording.
    if is_promising(outline, hit, edit sketch, edit rng) and sketch.conjecture.has_objects(using) {
      draft.offer(sketch.conjecture, shortlist)
    }

    prove general_form(outline, hit, last_sketch, last_rng) returns _
    prove identical(general_form(outline, hit, last_sketch, last_rng), sketch)
  }

  draft.finish()
}

fn promising(take outline: Outline, take hits: List<Hit>, using: [Id], seed: u64) -> Shelf {
  proved require can_examine(outline, hits) and are_in_start(outline, using)
  claim are_proper(result.entries) and are_about(result.entries, using)
  claim every hit in hits { is_accounted_for(outline, hit, using, result.entries) }

  var shortlist = Shortlist()
  page_count = hits.size.ceil_div(hits_per_page)
  for round in 0..page_count.ceil_div(pages_per_round) {
    invariant are_about(shortlist.shelf.entries, using)
    invariant every done in 0..min(round * pages_per_round * hits_per_page, hits.size) {
      is_accounted_for(outline, hits[done], using, shortlist.shelf.entries)
    }

    first = round * pages_per_round
    pages = parallel.filled_by(min(page_count - first, pages_per_round), index => {
      draft_page(
        outline,
        hits.chunk_up_to(first + index, hits_per_page),
        using,
        first + index,
        seed,
        shortlist,
      )
    })

    spec drafted = pages
    spec before = shortlist.shelf.entries
    shortlist.add_pages(pages)
    spec after = shortlist.shelf.entries
    prove every hit in hits {
      if is_accounted_for(outline, hit, using, before) {
        is_accounted_for(outline, hit, using, after)
      }
    } by {
      accounted_for_in_turn(outline, hit, using, before, after)
    }

    prove every done in first * hits_per_page
        ..min((first + drafted.size) * hits_per_page, hits.size) {
      is_accounted_for(outline, hits[done], using, after)
    } by {
      number = done / hits_per_page
      page = drafted[number - first]
      prove hits.chunk_up_to(number, hits_per_page)[done % hits_per_page] == hits[done]
      prove is_accounted_for(outline, hits[done], using, page.entries)
        or is_accounted_for(outline, hits[done], using, before)
      if is_accounted_for(outline, hits[done], using, page.entries) {
        accounted_for_in_turn(outline, hits[done], using, page.entries, after)
      }
    }
  }

  shortlist.finish()
}

fn judge(shelf: Shelf, first: Size, panel: Panel, edit verdicts: [Bool]) {
  proved require are_proper(shelf.entries) and first + verdicts.size <= shelf.entries.size
  claim every i in 0..verdicts.size {
    verdicts[i] == has_passed(shelf.entries[first + i].conjecture, panel.trials)
  }

  var unpacked = Unpacked {}, rows = List<Row>()
  for i, edit verdict in verdicts {
    invariant every done in 0..i {
      verdicts[done] == has_passed(shelf.entries[first + done].conjecture, panel.trials)
    }

    shelf.unpack(shelf.entries[first + i], edit unpacked)
    verdict = panel.passes(unpacked.conjecture, edit rows)
  }
}

fn keep_those_that_pass(edit shelf: Shelf, panel: Panel) {
  proved require are_proper(shelf.entries)
  claim every found in shelf.entries {
    (old shelf.entries).has(found) and has_passed(found.conjecture, panel.trials)
  }

  claim every candidate in old shelf.entries {
    if has_passed(candidate.conjecture, panel.trials) { shelf.entries.has(candidate) }
  }

  var stays = List.filled(shelf.entries.size, false)
  stays.parallel_chunks(256, (first, edit verdicts) => {
    invariant every done in 0..min(first, shelf.entries.size) {
      stays[done] == has_passed(shelf.entries[done].conjecture, panel.trials)
    }

    judge(shelf, first, panel, edit verdicts)
  })

  shelf.keep_last(stays)
}

fn survivors(take candidates: Shelf, trials: [Trial]) -> Shelf {
  proved require are_proper(candidates.entries)
  claim every found in result.entries {
    candidates.entries.has(found) and has_passed(found.conjecture, trials)
  }

  claim every candidate in candidates.entries {
    if has_passed(candidate.conjecture, trials) { result.entries.has(candidate) }
  }

  claim are_simplest_first(result.entries)

  each_panel(trials, most_objects(candidates.entries), (first, panel) => {
    invariant every found in candidates.entries {
      (old candidates).entries.has(found)
        and has_passed(found.conjecture, trials[..min(first, trials.size)])
    }

    invariant every candidate in (old candidates).entries {
      if has_passed(candidate.conjecture, trials) { candidates.entries.has(candidate) }
    }

    prove every trial in panel.trials { trials.has(trial) }
    keep_those_that_pass(edit candidates, panel)
  })

  candidates.sort_by_complexity()
  candidates
}

// Finds just the conjectures that have all of the starting figure's objects in `using`.
pub fn discover(take scene: Scene, trials: [Trial], using: [Id], seed: u64) -> Discovery {
  proved require scene.is_well_formed()
  require using.all(object => object < scene.start_size)
  claim every found in result.findings.entries { found.conjecture.is_proper() }
  claim every found in result.findings.entries { has_passed(found.conjecture, trials) }
  claim every found in result.findings.entries {
    every trial in trials { trial.confirms(found.conjecture) }
  }

  claim are_simplest_first(result.findings.entries)

  // A conjecture that lacks one of the objects isn't even tried, so it hides no other.
  claim are_about(result.candidates, using) and are_about(result.findings.entries, using)

  // Nothing is lost on the way. Each hit is examined unless it's immediate, each one that's
  // promising and has the objects goes to trial unless it repeats a candidate, and each candidate
  // that passes is a finding.
  claim every hit: Hit {
    result.hits.has(hit)
      == (is_hit(scene, hit) and not is_immediate(scene, Modulus(scene.field), hit))
  }

  claim every hit in result.hits {
    is_accounted_for(Outline.of(scene), hit, using, result.candidates)
  }

  claim every candidate in result.candidates {
    if has_passed(candidate.conjecture, trials) { result.findings.entries.has(candidate) }
  }

  Hits { count: hit_count, kept } = notable_hits(scene)
  prove every hit in kept { is_hit(scene, hit) }
  hits: ProofOnly<List<Hit>> = proof_only(kept)
  shortlisted = promising(Outline.of(scene), kept, using, seed)
  candidates: ProofOnly<List<Entry>> = proof_only(shortlisted.entries)
  promising_count = shortlisted.entries.size
  findings = survivors(shortlisted, trials)
  prove every found in findings.entries {
    every trial in trials { trial.confirms(found.conjecture) }
  } by {
    passing_confirms(found.conjecture, trials)
  }

  Discovery { findings, hit_count, promising_count, hits, candidates }
}

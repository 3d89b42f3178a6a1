// Turns a scene's incidences into findings: conjectures that have survived every trial.
import parallel
import random { Rng }
import ./conjecture { Conjecture, is_used_to_define }
import ./generalizing { Sketch }
import ./geometry { Circle, Line, Point }
import ./incidence
import ./scene { Scene }
import ./shelf { Shelf, Unpacked }
import ./shortlist { Draft, Shortlist }
import ./steps { Id, lies_on }
import ./trials { Panel, Row, Trial, panel_size }

data Incidence { point: Id, curve: Id }

pub data Discovery {
  findings: Shelf,  // simplest first
  hit_count: Size,
  promising_count: Size,  // how many conjectures went to trial
}

fn incidences(scene: Scene) -> List<Incidence> {
  var points = List<Point>(), lines = List<Line>(), circles = List<Circle>()
  var point_ids = List<Id>(), line_ids = List<Id>(), circle_ids = List<Id>()
  for id, shape in scene.shapes {
    match shape.shape() {
      :point(point) => {
        points.push(point)
        point_ids.push(u32(id))
      }
      :line(line) => {
        lines.push(line)
        line_ids.push(u32(id))
      }
      :circle(circle) => {
        circles.push(circle)
        circle_ids.push(u32(id))
      }
    }
  }

  var found = List<Incidence>()
  for hit in incidence.points_on_lines(scene.field, points, lines) {
    found.push(Incidence { point: point_ids[hit.point], curve: line_ids[hit.curve] })
  }

  for hit in incidence.points_on_circles(scene.field, points, circles) {
    found.push(Incidence { point: point_ids[hit.point], curve: circle_ids[hit.curve] })
  }

  found
}

// Rules out the commonest hits without looking beyond the two objects' own steps.
fn is_immediate(scene: Scene, hit: Incidence) -> Bool {
  step = scene.steps[hit.point]
  if step.inputs().has(hit.curve) or scene.steps[hit.curve].inputs().has(hit.point) { return true }

  // Once two points are on a line, it's no news that their midpoint is too.
  step.construction is :midpoint | :reflect_in_point | :any_collinear
    and scene.steps[hit.curve].kind() is :line
    and step.inputs().all(
      input => lies_on(scene.field, scene.shapes[input].shape(), scene.shapes[hit.curve].shape())
    )
}

spec fn is_circular(conjecture: Conjecture) -> Bool {
  is_used_to_define(conjecture.steps, conjecture.curve, conjecture.point)
}

// Leaves what a hit says in the sketch, in its most general form. Returns false if it's no
// surprise.
fn is_promising(scene: Scene, hit: Incidence, edit sketch: Sketch, edit rng: Rng) -> Bool {
  tested claim if result { not is_circular(sketch.conjecture) }

  if is_immediate(scene, hit) { return false }
  sketch.load(scene, hit.point, hit.curve)
  if sketch.conjecture.is_obvious() { return false }
  sketch.generalize(scene, edit rng)
  not sketch.conjecture.is_obvious()
}

// The split is fixed, so the result doesn't depend on the number of cores.
const hits_per_page = 256
const pages_per_round = 64

fn promising(scene: Scene, hits: [Incidence], seed: u64) -> Shelf {
  tested claim every found in result.conjectures() { not is_circular(found) }

  var shortlist = Shortlist()
  for round in hits.chunks(hits_per_page * pages_per_round) {
    pages = parallel.filled_by(round.size.ceil_div(hits_per_page), index => {
      number = shortlist.shelf.page_count() + index
      var sketch = Sketch(scene.field), rng = random.stream(seed, number)
      var draft = Draft(number, hits_per_page, scene.start_size)
      for hit in round.chunk_up_to(index, hits_per_page) {
        if is_promising(scene, hit, edit sketch, edit rng) {
          draft.offer(sketch.conjecture, shortlist)
        }
      }

      draft.finish()
    })

    shortlist.add_pages(pages)
  }

  shortlist.finish()
}

fn keep_those_that_pass(edit shelf: Shelf, panel: Panel) {
  var has_passed = List.filled(shelf.entries.size, false)
  has_passed.parallel_chunks(256, (first, edit verdicts) => {
    var unpacked = Unpacked {}, rows = List<Row>()
    for i, edit verdict in verdicts {
      shelf.unpack(shelf.entries[first + i], edit unpacked)
      verdict = panel.passes(unpacked.conjecture, edit rows)
    }
  })

  var next = 0
  shelf.entries.retain(_ => {
    next += 1
    has_passed[next - 1]
  })
}

fn survivors(take candidates: Shelf, trials: [Trial]) -> Shelf {
  tested claim every found in result.conjectures() {
    (old candidates).conjectures().has(found) and trials.all(trial => trial.passes(found))
  }

  tested claim every candidate in (old candidates).conjectures() {
    if trials.all(trial => trial.passes(candidate)) { result.conjectures().has(candidate) }
  }

  tested claim result.conjectures().is_sorted_by(found => found.complexity())

  most_steps = candidates.entries.max_by(entry => entry.size)?.size else 0
  for several in trials.chunks(panel_size) {
    keep_those_that_pass(edit candidates, Panel(several, most_steps))
  }

  candidates.entries.sort_by_int(
    entry => Int(entry.step_count) * (Int(most_steps) + 1) + entry.size
  )
  candidates
}

pub fn discover(scene: Scene, trials: [Trial], seed: u64) -> Discovery {
  tested claim every found in result.findings.conjectures() { not is_circular(found) }
  tested claim every found in result.findings.conjectures() {
    trials.all(trial => trial.passes(found))
  }

  tested claim result.findings.conjectures().is_sorted_by(found => found.step_count())

  hits = incidences(scene)
  hit_count = hits.size
  candidates = promising(scene, hits, seed)
  promising_count = candidates.entries.size
  Discovery { findings: survivors(candidates, trials), hit_count, promising_count }
}

// Turns a scene's incidences into findings: conjectures that have survived every trial.
import parallel
import random { Rng }
import ./canonical { canonical_form }
import ./conjecture { Conjecture, is_used_to_define }
import ./generalizing { Sketch }
import ./geometry { Circle, Line, Point }
import ./incidence
import ./scene { Scene }
import ./steps { Id, lies_on }
import ./trials { Panel, Row, Trial, panel_size }

data Incidence { point: Id, curve: Id }

pub data Discovery {
  findings: List<Conjecture>,  // simplest first
  hit_count: Size,
  promising_count: Size,  // how many conjectures went to trial
}

fn incidences(scene: Scene) -> List<Incidence> {
  var points = List<Point>(), lines = List<Line>(), circles = List<Circle>()
  var point_ids = List<Id>(), line_ids = List<Id>(), circle_ids = List<Id>()
  for id, shape in scene.shapes {
    match shape {
      :point(point) => {
        points.push(point)
        point_ids.push(u32(id))
      }
      :line(line) => {
        lines.push(line)
        line_ids.push(u32(id))
      }
      :circle(circle) => {
        circles.push(circle)
        circle_ids.push(u32(id))
      }
    }
  }

  var found = List<Incidence>()
  for hit in incidence.points_on_lines(scene.field, points, lines) {
    found.push(Incidence { point: point_ids[hit.point], curve: line_ids[hit.curve] })
  }

  for hit in incidence.points_on_circles(scene.field, points, circles) {
    found.push(Incidence { point: point_ids[hit.point], curve: circle_ids[hit.curve] })
  }

  found
}

// Rules out the commonest hits without looking beyond the two objects' own steps.
fn is_immediate(scene: Scene, hit: Incidence) -> Bool {
  step = scene.steps[hit.point]
  if step.inputs().has(hit.curve) or scene.steps[hit.curve].inputs().has(hit.point) { return true }

  // Once two points are on a line, it's no news that their midpoint is too.
  step.construction is :midpoint | :reflect_in_point | :any_collinear
    and scene.steps[hit.curve].kind() is :line
    and step.inputs()
      .all(input => lies_on(scene.field, scene.shapes[input], scene.shapes[hit.curve]))
}

spec fn is_circular(conjecture: Conjecture) -> Bool {
  is_used_to_define(conjecture.steps, conjecture.curve, conjecture.point)
}

// Leaves what a hit says in the sketch, in its most general form. Returns false if it's no
// surprise.
fn is_promising(scene: Scene, hit: Incidence, edit sketch: Sketch, edit rng: Rng) -> Bool {
  tested claim if result { not is_circular(sketch.conjecture) }

  if is_immediate(scene, hit) { return false }
  sketch.load(scene, hit.point, hit.curve)
  if sketch.conjecture.is_obvious() { return false }
  sketch.generalize(scene, edit rng)
  not sketch.conjecture.is_obvious()
}

// The split is fixed, so the result doesn't depend on the number of cores.
const parallel_parts = 64
const hits_per_batch = 256

// Keeps the first of the conjectures that say the same thing.
type Shortlist { by_form: Map<Conjecture, Conjecture> = Map() }
  tested claim every _, found in @by_form { not is_circular(found) }

fn Shortlist.add(edit self, conjecture: Conjecture) {
  form = canonical_form(conjecture)
  if not @by_form.has(form) { @by_form[form] = conjecture }
}

fn Shortlist.merge(edit self, later: Shortlist) {
  for form, conjecture in later.by_form {
    if not @by_form.has(form) { @by_form[form] = conjecture }
  }
}

fn promising(scene: Scene, hits: [Incidence], seed: u64) -> List<Conjecture> {
  tested claim every found in result { not is_circular(found) }

  shortlist = parallel.fold(
    hits.size.ceil_div(hits_per_batch),
    parallel_parts,
    Shortlist {},
    (edit part, batch) => {
      var sketch = Sketch(scene.field), rng = random.stream(seed, batch)
      for hit in hits.chunk_up_to(batch, hits_per_batch) {
        if is_promising(scene, hit, edit sketch, edit rng) { part.add(sketch.conjecture) }
      }
    },
    (edit part, take later) => part.merge(later),
  )

  shortlist.by_form.values()
}

fn survivors(candidates: [Conjecture], trials: [Trial]) -> List<Conjecture> {
  tested claim every found in result {
    candidates.has(found) and trials.all(trial => trial.passes(found))
  }

  tested claim every candidate in candidates {
    if trials.all(trial => trial.passes(candidate)) { result.has(candidate) }
  }

  claim every i in 1..result.size { result[i - 1].complexity() <= result[i].complexity() }

  most_steps = candidates.map(candidate => candidate.steps.size).max() else 0
  var has_passed = List.filled(candidates.size, true)
  for several in trials.chunks(panel_size) {
    panel = Panel(several, most_steps)
    has_passed.parallel_chunks(256, (first, edit verdicts) => {
      var rows = List<Row>()
      for i, edit verdict in verdicts {
        verdict = verdict and panel.passes(candidates[first + i], edit rows)
      }
    })
  }

  var passed = List<Conjecture>()
  for i, candidate in candidates {
    if has_passed[i] { passed.push(candidate) }
  }

  passed.sort_by(conjecture => conjecture.complexity())
  passed
}

pub fn discover(scene: Scene, trials: [Trial], seed: u64) -> Discovery {
  tested claim every found in result.findings { not is_circular(found) }
  tested claim every found in result.findings { trials.all(trial => trial.passes(found)) }
  claim every i in 1..result.findings.size {
    result.findings[i - 1].step_count() <= result.findings[i].step_count()
  }

  hits = incidences(scene)
  candidates = promising(scene, hits, seed)
  Discovery {
    findings: survivors(candidates, trials),
    hit_count: hits.size,
    promising_count: candidates.size,
  }
}

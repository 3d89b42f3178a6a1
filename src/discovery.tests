import ./field { Field }
import ./plain_canonical { canonical_form }
import ./plain_generalizing { construction_order, extract, plain_generalize }
import ./samples { any_figure, any_scene, conjectures_on, every_hit, medians, scene_of, stated }
import ./scene { grow }
import ./steps { Construction, Id, Step, draw, lies_on }

// This mustn't share the scene's random numbers, or a point that's set free could land on an old
// one.
fn discover_with(scene: Scene, seed: u64, using: [Id] = []) -> Discovery {
  var rng = random.stream(seed, 1)
  trials = List.filled_by(3, _ => Trial.random(edit rng))
  discover(scene, trials, using, rng.next())
}

// Returns the scene's ids for each finding's point and curve.
fn Discovery.pairs(self) -> List<(Id?, Id?)> {
  conjectures_on(@findings).map(found => (found.origins[found.point], found.origins[found.curve]))
}

test "finds that the medians meet, and nothing else" (seed: u64) {
  discovery = discover_with(scene_of(medians, 0, seed), seed)
  expect discovery.pairs() == [(9, 8)]
  expect discovery.hit_count == 9
}

test "the midpoint of two points on a line isn't a second finding" {
  expect discover_with(scene_of("{medians}\nM = midpoint G F", 0), 1).pairs() == [(9, 8)]
}

test "a point isn't reported on the line that an earlier one was chosen on" (seed: u64) {
  text = """
    points A B
    E = on A B
    b = perpendicular_bisector A B
    P = reflect E b
    l = line {each("A B", "A E")}
    """

  expect discover_with(scene_of(text, 0, seed), seed).pairs().is_empty()
}

// Objects 10 to 19 are the same figure again, on other points.
fn medians_twice(seed: u64) -> Scene {
  again = """
    points U V W
    X = midpoint V W
    Y = midpoint W U
    Z = midpoint U V
    u = line U X
    v = line V Y
    w = line W Z
    H = intersect u v
    """

  scene_of("{medians}\n{again}", 0, seed)
}

test "a conjecture is found in the labels that have the chosen objects" (seed: u64) {
  scene = medians_twice(seed)
  expect discover_with(scene, seed).pairs() == [(9, 8)]
  expect discover_with(scene, seed, [each(u32(0), 6, 9)]).pairs() == [(9, 8)]
  expect discover_with(scene, seed, [each(u32(10), 16, 19)]).pairs() == [(19, 18)]
}

test "a conjecture isn't tried unless one labeling has all the chosen objects" (seed: u64) {
  discovery = discover_with(medians_twice(seed), seed, [9, 19])
  expect discovery.hit_count == 18 and discovery.promising_count == 0
}

test "a hit that's an accident of the first figure is tried, and dropped" {
  var scene = scene_of("points A B C D E\nl = line A B\nk = circle C D E\nO = center k", 0)
  scene.shapes[7] = scene.shapes[0]
  discovery = discover_with(scene, 1)
  expect discovery.promising_count == 1 and discovery.findings.entries.is_empty()
}

test "the hits are those of a plain test of every pair, less the immediate ones" {
  scene = scene_of("{medians}\nallow midpoint reflect foot line circle intersect", 400)
  shapes = scene.shapes.map(shape => shape.shape())
  hits = every_hit(scene)
  var expected = Set<Hit>()
  for (point, curve) in hits {
    step = scene.steps[point]
    is_input = step.inputs().has(curve) or scene.steps[curve].inputs().has(point)
    is_between = step.construction is :midpoint | :reflect_in_point
      and shapes[curve] is :line(_)
      and step.inputs().all(input => lies_on(scene.field, shapes[input], shapes[curve]))

    if not is_input and not is_between { expected.add(Hit { point, curve }) }
  }

  found = notable_hits(scene)
  expect found.count == hits.size
  expect found.kept.size == expected.size and Set.of(found.kept) == expected
}

test "findings come simplest first" {
  scene = scene_of("{medians}\nallow midpoint foot line circle intersect", 400)
  sizes = conjectures_on(discover_with(scene, 1).findings).map(found => found.complexity())
  expect sizes.is_sorted() and sizes.first() != sizes.last()
}

test "the medians are reported once, however many triangles they meet in" {
  scene = scene_of("points A B C\nallow midpoint line intersect", 3000)
  wanted = canonical_form(stated(medians, "G", "c"))
  found = conjectures_on(discover_with(scene, 1).findings)
  expect found.count(conjecture => canonical_form(conjecture) == wanted) == 1
}

test "rediscovers the altitudes and the nine-point circle from a bare triangle" {
  sides = "points A B C\na = line B C\nb = line C A\nc = line A B\n"
  (allowed, theorem) = each(
    (
      "line perpendicular intersect",
      "p = perpendicular A a\nq = perpendicular B b\nP = intersect p q\nk = perpendicular C c",
    ),
    (
      "line midpoint foot circle",
      "D = midpoint B C\nE = midpoint C A\nF = midpoint A B\nk = circle D E F\nP = foot A a",
    ),
  )

  findings = discover_with(scene_of("points A B C\nallow {allowed}", 4000), 1).findings
  wanted = canonical_form(stated(sides + theorem, "P", "k"))
  expect conjectures_on(findings).any(found => canonical_form(found) == wanted)
}

// Compares shapes, so it doesn't matter how a curve is made, or whether it has a step of its own.
fn is_built_on_its_curve(found: Conjecture, field: Field, edit rng: Rng) -> Bool {
  shapes = draw(field, found.steps, edit rng) catch _ { return false }
  for id in construction_order(found.steps, [found.point]) {
    step = found.steps[id]
    used = if step.construction is :any_collinear {
      Step(:line, step.inputs()).construct(field, shapes, edit rng)
    } else {
      some(shapes[id])
    }

    if used == shapes[found.curve] { return true }
  }

  false
}

test "no finding's point is built on its curve, under any name" (seed: u64) {
  var rng = random.new(seed)
  described = any_figure(edit rng)
  start = described.steps + [Step(:any_collinear, [0, 1])]
  scene = grow(start, described.allowed, 3000, edit rng)
  for found in conjectures_on(discover_with(scene, seed).findings) {
    expect not is_built_on_its_curve(found, scene.field, edit rng)
  }
}

fn plain_candidates(scene: Scene, hits: [Hit], using: [Id], edit rng: Rng) -> List<Conjecture> {
  var by_form = Map<Conjecture, Conjecture>()
  for hit in hits {
    special = extract(scene.steps, hit.point, hit.curve, id => id)
    if special.is_obvious() { continue }
    var general = plain_generalize(special, scene, edit rng)
    if general.is_obvious() or is_built_on_its_curve(general, scene.field, edit rng) { continue }
    for edit origin in general.origins {
      if origin is some(id) and id >= scene.start_size { origin = none }
    }

    if using.any(object => general.origins.find(some(object)) is none) { continue }
    _ = by_form.get_or_insert(canonical_form(general), general)
  }

  by_form.values()
}

test "generated figures give the plain version's conjectures, in its order" (seed: u64) {
  var rng = random.new(seed)
  scene = any_scene(200, edit rng)
  hits = notable_hits(scene).kept
  for count in 0..=2 {
    using = List.filled_by(count, _ => u32(rng.below(scene.start_size)))
    expect conjectures_on(promising(Outline.of(scene), hits, using, rng.next()))
      == plain_candidates(scene, hits, using, edit rng)
  }
}

test "a conjecture isn't listed again in a later page or round" {
  scene = scene_of("{medians}\nallow midpoint foot line circle intersect", 100)
  hits = notable_hits(scene).kept
  repeated = hits.repeat((hits_per_page * pages_per_round).ceil_div(hits.size) + 1)
  expect conjectures_on(promising(Outline.of(scene), repeated, [], 1))
    == conjectures_on(promising(Outline.of(scene), hits, [], 1))
}

// Returns the steps that would leave one of a conjecture's points freer than it is.
fn freer_steps(found: Conjecture, id: Id, trial: Trial) -> List<Step> {
  construction = found.steps[id].construction
  if construction is :any_point { return [] }
  var freer: List<Step> = [Step(:any_point, [])]
  if construction.makes_choice() { return freer }

  for index, step in found.steps {
    curve = u32(index)
    if step.kind() is :point or (id, curve) == (found.point, found.curve) { continue }
    if construction_order(found.steps, [curve]).has(id) { continue }
    if trial.passes(extract(found.steps, id, curve, _ => none)) {
      choice: Construction = if step.kind() is :line { :any_on_line } else { :any_on_circle }
      freer.push(Step(choice, [curve]))
    }
  }

  freer
}

test "no finding still holds with one of its points any freer" (seed: u64) {
  var rng = random.new(seed)
  scene = any_scene(600, edit rng)
  trial = Trial.random(edit rng)
  for found in conjectures_on(discover_with(scene, seed).findings).first_items(30) {
    for id, step in found.steps {
      if step.kind() is not :point { continue }
      for freer in freer_steps(found, u32(id), trial) {
        var changed = copy found.steps
        changed[id] = freer
        expect not trial.passes(extract(changed, found.point, found.curve, _ => none))
      }
    }
  }
}

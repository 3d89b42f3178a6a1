import ./contacts { Contacts, find_contacts }
import ./figure
import ./incidence { find_hits }
import ./plain_generalizing { extract, plain_generalize }
import ./plain_report { plain_conjecture_text }
import ./samples { any_scene, every_hit, id_of, medians, midline, scene_of, simson, stated }
import ./scene { Scene }

// Returns the general form of the conjecture, in words, without its heading.
fn general(text: Str, point: Str, curve: Str, seed: u64) -> Text {
  outline = Outline.of(scene_of(text, 0, seed))
  var sketch = Sketch(outline.field), rng = random.stream(seed, 1)  // The scene has other numbers.
  described = figure.parse(text)
  sketch.load(outline, id_of(described, point), id_of(described, curve))
  sketch.generalize(outline, edit rng)
  words(sketch.conjecture, described.names)
}

fn words(conjecture: Conjecture, names: [Text]) -> Text {
  plain_conjecture_text(1, conjecture, names, 1).lines()[1..].map(line => line.trim()).join("\n")
}

test "a conjecture that needs all of its steps keeps them, and its names" (seed: u64) {
  expect general(medians, "G", "c", seed)
    == words(stated(medians, "G", "c"), figure.parse(medians).names)
}

test "a point that could be anywhere loses its steps, and its name" (seed: u64) {
  expect general(
    """
      points A B C
      I = incenter A B C
      c = line A B
      F = foot I c
      k = diameter A I
      """,
    "F",
    "k",
    seed,
  ) == """
    Take any points A, B, P1.
    Let c be the line through A and B.
    Let P2 be the foot of the perpendicular from P1 to c.
    Let k1 be the circle whose diameter joins A and P1.
    Then P2 lies on k1.
    """
}

test "Simson's line only needs its point to be on the circumcircle" (seed: u64) {
  text = general(simson, "D", "l", seed)
  expect text.contains("Let P1 be any point on k.") and not text.contains("tangent")
}

test "a midpoint that could be anywhere on its line is loosened to that" (seed: u64) {
  text = general(midline, "M", "l", seed)
  expect text.contains("Let P1 be any point on the line through B and C.")
}

test "a line that only has to pass through a point is loosened to that" (seed: u64) {
  text = general(
    """
      points A B C
      a = line B C
      h = perpendicular A a
      F = foot B h
      k = diameter A B
      """,
    "F",
    "k",
    seed,
  )

  expect text.contains("Let m1 be the line through A and P1.") and not text.contains("C")
}

test "a circle that only has to pass through two points is loosened to that" (seed: u64) {
  text = general(
    """
      points A B
      k = diameter A B
      O = center k
      l = perpendicular_bisector A B
      """,
    "O",
    "l",
    seed,
  )

  expect text.contains("Let k1 be the circle through A, B and P1.")
}

test "a point is loosened if it can be once a line has been" (seed: u64) {
  text = general(
    """
      points A B C X
      a = line B C
      D = foot A a
      Y = foot X a
      h = perpendicular X a
      F = foot A h
      k = circle A D Y
      """,
    "F",
    "k",
    seed,
  )

  expect text.contains("be any point on a.") and not text.contains("X")
}

test "the conjecture's own point is set free if the curve moves with it" (seed: u64) {
  text = general(
    """
      points A B C D
      M = midpoint C D
      l = line A B
      F = foot M l
      R = reflect M l
      m = line F R
      """,
    "M",
    "m",
    seed,
  )

  expect text.contains("foot") and not text.contains("midpoint")
}

test "hits in generated figures are generalized as the plain version does" (seed: u64) {
  var rng = random.new(seed)
  scene = any_scene(60, edit rng)
  outline = Outline.of(scene)
  var sketch = Sketch(scene.field)
  for (point, curve) in every_hit(scene) {
    special = extract(scene.steps, point, curve, id => id)
    sketch.load(outline, point, curve)
    expect sketch.conjecture == special
    if special.is_by_definition() { continue }
    sketch.generalize(outline, edit rng)
    expect sketch.conjecture == plain_generalize(special, scene, edit rng)
  }
}

// Lists the contacts however shallow the scene is.
fn with_contacts(scene: Scene) -> Outline {
  Outline { ..Outline.of(scene), contacts: find_contacts(scene) }
}

fn Sketch.all_contacts(edit self, contacts: Contacts, id: Id) -> List<Id> {
  var found = List<Id>()
  kind = @conjecture.steps[id].kind()
  expect @tracker.list_contacts(contacts, id, kind, contacts.size, edit found)
  found
}

test "an object's contacts include all that touches it in the general form" (seed: u64) {
  var rng = random.new(seed)
  scene = any_scene(60, edit rng)
  (outline, contacts) = (with_contacts(scene), find_contacts(scene))
  var sketch = Sketch(scene.field)
  for hit in find_hits(scene, _ => true).kept {
    sketch.load(outline, hit.point, hit.curve)
    if sketch.conjecture.is_by_definition() { continue }
    sketch.generalize(outline, edit rng)
    var round = Round {}
    round.sort_by_kind(sketch.conjecture.steps)
    for point in round.points {
      for curve in round.curves {
        if not is_on(sketch.modulus, sketch.objects[point].shape, sketch.objects[curve].shape) {
          continue
        }

        on_curve = sketch.all_contacts(contacts, curve)
        expect on_curve.has(point) and on_curve == round.points.filter(id => on_curve.has(id))
        if sketch.conjecture.steps[point].construction is :any_point { continue }
        through = sketch.all_contacts(contacts, point)
        expect through.has(curve) and through == round.curves.filter(id => through.has(id))
      }
    }
  }
}

test "long hits are generalized from their contacts as the plain version does" {
  text = """
    points A B C
    j = circle_around A B
    l = line A B
    m = {each("line A C", "perpendicular_bisector B C")}
    D = {each("reflect A B\nk = circle_around D B", "reflect C l\nn = line A D")}
    allow second {each("parallel", "perpendicular")}
    """

  scene = scene_of(text, 400)
  outline = with_contacts(scene)
  var sketch = Sketch(scene.field), rng = random.stream(1, 1)
  for hit in find_hits(scene, _ => true).kept {
    sketch.load(outline, hit.point, hit.curve)
    if sketch.conjecture.is_by_definition() { continue }
    plain = plain_generalize(sketch.conjecture, scene, edit rng)
    sketch.generalize(outline, edit rng)
    expect sketch.conjecture == plain
  }
}

// Figures and helpers that several modules' tests share.
import random { Rng }
import ./conjecture { Conjecture }
import ./discovery { discover }
import ./family { can_be_searched }
import ./field { Field }
import ./figure { Figure }
import ./plain_generalizing { extract }
import ./scene { Scene, grow }
import ./shelf { Shelf, Unpacked }
import ./steps { Construction, Id, Shape, Step, draw, lies_on }
import ./trials { Trial }

pub const medians = """
  points A B C
  D = midpoint B C
  E = midpoint C A
  F = midpoint A B
  a = line A D
  b = line B E
  c = line C F
  G = intersect a b
  """

// D is on l, as it would be for any Q on k.
pub const simson = """
  points A B C
  k = circle A B C
  t = tangent A k
  m = parallel B t
  Q = second B m k
  a = line B C
  b = line C A
  c = line A B
  D = foot Q a
  E = foot Q b
  F = foot Q c
  l = line E F
  """

// M is on l, as it would be for any D on the line BC.
pub const midline = """
  points A B C
  D = midpoint B C
  M = midpoint A D
  E = midpoint A B
  F = midpoint A C
  l = line E F
  """

pub const searchable: List<Construction> = Construction.all.filter(each => can_be_searched(each))

// Draws a figure, and adds up to `count` objects by the constructions that it allows.
pub fn scene_of(text: Str, count: Size, seed: u64 = 1) -> Scene {
  described = figure.parse(text)
  var rng = random.new(seed)
  grow(described.steps, described.allowed, count, edit rng)
}

// Returns each point with each line or circle.
pub fn every_pair(steps: [Step]) -> List<(Id, Id)> {
  ids = List.filled_by(steps.size, id => u32(id))
  curves = ids.filter(id => steps[id].kind() is not :point)
  ids
    .filter(id => steps[id].kind() is :point)
    .flat_map(point => curves.map(curve => (point, curve)))
}

// Returns the pairs whose point is on their curve, by a plain test of each.
pub fn every_hit(scene: Scene) -> List<(Id, Id)> {
  shapes = scene.shapes.map(shape => shape.shape())
  every_pair(scene.steps)
    .filter(((point, curve)) => lies_on(scene.field, shapes[point], shapes[curve]))
}

pub fn id_of(described: Figure, name: Str) -> Id {
  u32(described.names.find(name) else panic("it's in the figure"))
}

// Returns the conjecture that a figure's named point is on its named curve.
pub fn stated(text: Str, point: Str, curve: Str) -> Conjecture {
  described = figure.parse(text) catch _ { panic("a test's figure is valid") }
  extract(described.steps, id_of(described, point), id_of(described, curve), id => id)
}

// Has collinear points, parallel lines, a tangent, and circles that touch or share a center.
pub fn tangled_figure(field: Field, edit rng: Rng) -> (List<Step>, List<Shape>) {
  described = figure.parse("""
    points A B C
    M = midpoint A B
    k = circle A B C
    O = center k
    c = line A B
    d = parallel C c
    t = tangent A k
    j = diameter A O
    i = circle_around O M
    h = diameter A B
    """) catch _ {
    panic("a test's figure is valid")
  }

  (described.steps, draw(field, described.steps, edit rng) catch _ { panic("it can be drawn") })
}

// Returns each way to apply a construction to a figure's objects, even with an input repeated.
pub fn every_step(construction: Construction, steps: [Step]) -> List<Step> {
  var choices: List<List<Id>> = [[]]
  for kind in construction.inputs {
    ids = List.filled_by(steps.size, id => u32(id)).filter(id => steps[id].kind() == kind)
    choices = choices.flat_map(inputs => ids.map(id => inputs + [id]))
  }

  choices.map(inputs => Step(construction, inputs))
}

const starts = [
  "points A B C",
  "points A B C D",
  "points A B C\na = line B C\nk = circle A B C\nI = incenter A B C\nD = foot I a",
  "points A B C\nk = circle A B C\nD = on k\na = line A B\nE = on a\nF = on C D",
  "points A B\nk = circle_around A B\nj = diameter A B\nP = on k\nQ = on j",
]

// Returns a valid figure, with some random steps after its start, that allows random constructions.
pub fn any_figure(edit rng: Rng) -> Figure {
  var made = figure.parse(starts[rng.below(starts.size)]) catch _ { panic("it's valid") }
  made.allowed = rng.sample(searchable, 2 + rng.below(searchable.size - 1))
  for number in 0..rng.below(16) {
    construction =
      rng.choice(Construction.all.filter(each => each is not :any_point | :incenter)) else break
    step = rng.choice(every_step(construction, made.steps)) else continue
    _ = grow(made.steps + [step], [], 0, edit rng) catch _ { continue }
    made.steps.push(step)
    made.names.push(if number % 2 == 0 { "P{number}" } else { "ω".repeat(3 * number) })
  }

  made
}

pub fn any_scene(count: Size, edit rng: Rng) -> Scene {
  described = any_figure(edit rng)
  grow(described.steps, described.allowed, count, edit rng) catch _ { panic("it's valid") }
}

pub fn conjectures_on(shelf: Shelf) -> List<Conjecture> {
  var unpacked = Unpacked {}, found = List<Conjecture>()
  for entry in shelf.entries {
    shelf.unpack(entry, edit unpacked)
    found.push(unpacked.conjecture)
  }

  found
}

// Returns the simplest survivors of a search on a random figure.
pub fn any_survivors(edit rng: Rng) -> List<Conjecture> {
  scene = any_scene(600, edit rng)
  trial = Trial.random(edit rng)
  copy conjectures_on(discover(scene, [trial], [], rng.next()).findings).first_items(40)
}

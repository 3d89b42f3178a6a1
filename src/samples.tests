// Figures that several modules' tests share.
import random { Rng }
import ./conjecture { Conjecture }
import ./field { Field }
import ./figure
import ./steps { Construction, Id, Shape, Step, draw }

pub const medians = """
  points A B C
  D = midpoint B C
  E = midpoint C A
  F = midpoint A B
  a = line A D
  b = line B E
  c = line C F
  G = intersect a b
  """

// Returns the conjecture that a figure's named point is on its named curve.
pub fn stated(text: Str, point: Str, curve: Str) -> Conjecture {
  described = figure.parse(text) catch _ { panic("a test's figure is valid") }
  Conjecture.extract(
    described.steps,
    u32(described.names.find(point) else panic("the point is in the figure")),
    u32(described.names.find(curve) else panic("the curve is in the figure")),
    id => id,
  )
}

// Has collinear points, parallel lines, a tangent, and circles that touch or share a center.
pub fn tangled_figure(field: Field, edit rng: Rng) -> (List<Step>, List<Shape>) {
  described = figure.parse("""
    points A B C
    M = midpoint A B
    k = circle A B C
    O = center k
    c = line A B
    d = parallel C c
    t = tangent A k
    j = diameter A O
    i = circle_around O M
    h = diameter A B
    """) catch _ {
    panic("a test's figure is valid")
  }

  (described.steps, draw(field, described.steps, edit rng) catch _ { panic("it can be drawn") })
}

// Returns each way to apply a construction to a figure's objects, even with an input repeated.
pub fn every_step(construction: Construction, steps: [Step]) -> List<Step> {
  var choices: List<List<Id>> = [[]]
  for kind in construction.inputs {
    ids = List.filled_by(steps.size, id => u32(id)).filter(id => steps[id].kind() == kind)
    choices = choices.flat_map(inputs => ids.map(id => inputs + [id]))
  }

  choices.map(inputs => Step(construction, inputs))
}

// Figures that several modules' tests share.
import ./conjecture { Conjecture }
import ./figure

pub const medians = """
  points A B C
  D = midpoint B C
  E = midpoint C A
  F = midpoint A B
  a = line A D
  b = line B E
  c = line C F
  G = intersect a b
  """

// Returns the conjecture that a figure's named point is on its named curve.
pub fn stated(text: Str, point: Str, curve: Str) -> Conjecture {
  described = figure.parse(text) catch _ { panic("a test's figure is valid") }
  Conjecture.extract(
    described.steps,
    u32(described.names.find(point) else panic("the point is in the figure")),
    u32(described.names.find(curve) else panic("the curve is in the figure")),
    id => id,
  )
}

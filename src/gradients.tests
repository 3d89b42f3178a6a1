import random { Rng }
import ./field { Field }
import ./projective { with_formula }
import ./samples { searchable }
import ./steps { Kind }

fn any_coordinates(field: Field, kind: Kind, edit rng: Rng) -> Coordinates {
  n = List.filled_by(4, _ => field.random_residue(edit rng))
  Coordinates { x: n[0], y: n[1], z: n[2], w: if kind is :circle { n[3] } else { 0 } }
}

fn moved(field: Field, a: Coordinates, times: Int, by: Coordinates) -> Coordinates {
  Coordinates {
    x: field.reduce(a.x + times * by.x),
    y: field.reduce(a.y + times * by.y),
    z: field.reduce(a.z + times * by.z),
    w: field.reduce(a.w + times * by.w),
  }
}

fn along(m: Modulus, gradient: Coordinates, change: Coordinates) -> Int {
  m.fold(dot(gradient, change) + gradient.w * change.w)
}

// No formula is more than quadratic in one input, so a central difference is exact.
test "each gradient is the slope of its formula" (seed: u64) {
  var rng = random.new(seed)
  field = Field.random(edit rng)
  m = Modulus(field)
  for construction in searchable {
    kinds = construction.inputs + [Kind.point, Kind.point]
    inputs = kinds.map(kind => any_coordinates(field, kind, edit rng))
    g = any_coordinates(field, construction.output, edit rng)
    for position, kind in construction.inputs {
      change = any_coordinates(field, kind, edit rng)
      values = [1, -1].map(times => {
        var near = copy inputs
        near[position] = moved(field, inputs[position], times, change)
        made = with_formula(construction, formula => formula(m, near[0], near[1], near[2]))
        along(m, g, made.shape)
      })

      var slope = 0
      pass_back(m, construction, inputs[0], inputs[1], inputs[2], g, (input, share) => {
        if input == position { slope += along(m, share, change) }
      })

      expect field.reduce(values[0] - values[1]) == field.reduce(2 * slope)
    }
  }
}

test "a point that's attached to a curve stays on it, to first order" (seed: u64) {
  var rng = random.new(seed)
  field = Field.random(edit rng)
  m = Modulus(field)
  for kind in [Kind.line, Kind.circle] {
    curve = any_coordinates(field, kind, edit rng)
    base = any_coordinates(field, :point, edit rng)
    p = attached(m, curve, base)
    through_point = from_attached(m, curve, base, polar(m, curve, p))
    expect moved(field, lift(m, p), 1, through_point) == Coordinates {}
  }
}

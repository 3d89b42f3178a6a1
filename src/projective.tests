import ./samples { every_pair, every_step, searchable, tangled_figure }
import ./steps { lies_on }

fn Coordinates.is_multiple_of(self, field: Field, other: Coordinates) -> Bool {
  mine = [@x, @y, @z, @w]
  theirs = [other.x, other.y, other.z, other.w]
  for i in 0..4 {
    for j in 0..i {
      if field.reduce(mine[i] * theirs[j] - mine[j] * theirs[i]) != 0 { return false }
    }
  }

  self != Coordinates {}
}

test "the formulas make what the plain constructions do, and refuse the same steps" (seed: u64) {
  var rng = random.new(seed)
  field = Field.random(edit rng)
  m = Modulus(field)
  (steps, shapes) = tangled_figure(field, edit rng)
  scaled = shapes.map(shape => {
    blend(m, 1 + rng.below(field.prime - 1), Coordinates.of(shape), 0, Coordinates {})
  })

  for construction in searchable {
    for step in every_step(construction, steps) {
      inputs = step.inputs().map(input => scaled[input]) + [Coordinates {}, Coordinates {}]
      found = with_formula(construction, formula => formula(m, inputs[0], inputs[1], inputs[2]))
      if step.construct(field, shapes, edit rng) is some(plain) {
        expect found.is_sound and found.shape.is_multiple_of(field, Coordinates.of(plain))
      } else {
        expect not found.is_sound
      }
    }
  }

  for (point, curve) in every_pair(steps) {
    expect is_on(m, scaled[point], scaled[curve]) == lies_on(field, shapes[point], shapes[curve])
  }
}

part of trials

// What a step's formula makes from the objects before it.
spec fn Trial.has_made(self, steps: [Step], figure: [Made], id: Size) -> Bool {
  require id < steps.size, figure.size == steps.size, is_in_order(steps)

  if triangle_ids(steps) is some(ids) and ids.find(id) is some(position) {
    return figure[id].is_sound and figure[id].shape == @triangle[position]
  }

  step = steps[id]
  if step.construction is :any_point {
    return figure[id] == Made { shape: @chance(id), is_sound: true }
  }

  (a, b, c) = projective.operands(step, id, steps)
  third = if c == id { @chance(id) } else { figure[c].shape }
  figure[id]
    == construct(step.construction, Modulus(@field), figure[a].shape, figure[b].shape, third)
}

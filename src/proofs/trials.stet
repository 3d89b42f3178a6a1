part of trials

// What a step's formula makes from the objects before it.
spec fn Trial.has_made(self, steps: [Step], figure: [Made], id: Size) -> Bool {
  require id < steps.size, figure.size == steps.size, is_in_order(steps)

  if triangle_ids(steps) is some(ids) and ids.find(id) is some(position) {
    return figure[id].is_sound and figure[id].shape == @triangle[position]
  }

  step = steps[id]
  if step.construction is :any_point {
    return figure[id] == Made { shape: @chance(id), is_sound: true }
  }

  (a, b, c) = projective.operands(step, id, steps)
  third = if c == id { @chance(id) } else { figure[c].shape }
  figure[id]
    == construct(step.construction, Modulus(@field), figure[a].shape, figure[b].shape, third)
}

spec fn is_triangle(field: Field, triangle: [Coordinates; 4]) -> Bool {
  [p, q, r, middle] = triangle
  is_a(field, :point, p)
    and is_a(field, :point, q)
    and is_a(field, :point, r)
    and is_result(field, :incenter, p, q, r, middle)
}

spec fn Trial.is_sound_figure(self, steps: [Step], figure: [Made], shapes: [Coordinates]) -> Bool {
  are_well_formed(steps)
    and is_in_order(steps)
    and figure.size == steps.size
    and shapes.size == steps.size
    and every id in 0..steps.size {
      @has_made(steps, figure, id) and figure[id].is_sound and shapes[id] == figure[id].shape
    }
}

proof fn Trial.corner_is_drawn(
  self,
  steps: [Step],
  figure: [Made],
  shapes: [Coordinates],
  ids: [Int; 4],
  id: Size,
) {
  require @is_sound_figure(steps, figure, shapes), triangle_ids(steps) == ids, ids.has(id)
  claim id < steps.size and is_drawn(@field, steps[id], shapes, id)
}

// However a circle was made, `operands` finds a point that's on it.
proof fn circle_has_point(field: Field, steps: [Step], shapes: [Coordinates], id: Size) {
  require are_well_formed(steps),
    id < steps.size,
    steps[id].kind() is :circle,
    is_drawn(field, steps[id], shapes, id)

  spec on_circle = steps[id].slots[if steps[id].construction is :circle { 2 } else { 1 }]
  claim on_circle < id
    and steps[on_circle].kind() is :point
    and is_incident(field, shapes[on_circle], shapes[id])
}

proof fn Trial.formula_is_drawn(
  self,
  steps: [Step],
  figure: [Made],
  shapes: [Coordinates],
  id: Size,
) {
  require @is_sound_figure(steps, figure, shapes), id < steps.size
  require not (triangle_ids(steps) is some(ids) and ids.has(id))
  require every done in 0..id { is_drawn(@field, steps[done], shapes, done) }
  claim is_drawn(@field, steps[id], shapes, id)

  step = steps[id]
  prove @has_made(steps, figure, id) and step.has_inputs_in(steps) and step.is_before(id)
  prove every done in 0..id { is_a(@field, steps[done].kind(), shapes[done]) }
  if step.construction is not :any_point {
    (a, b, c) = projective.operands(step, id, steps)
    third = if c == id { @chance(id) } else { shapes[c] }
    if step.construction is :any_on_circle { circle_has_point(@field, steps, shapes, a) }
    projective.formulas_are_right(step.construction, Modulus(@field), shapes[a], shapes[b], third)
    definitions.spare_inputs_are_ignored(
      @field,
      step.construction,
      shapes[a],
      shapes[b],
      third,
      shapes[step.slots[1]],
      shapes[step.slots[2]],
      shapes[id],
    )
  }
}

proof fn Trial.sound_steps_are_drawn(
  self,
  steps: [Step],
  figure: [Made],
  shapes: [Coordinates],
  count: Size,
) {
  require @is_sound_figure(steps, figure, shapes), count <= steps.size
  claim every id in 0..count { is_drawn(@field, steps[id], shapes, id) }

  if count > 0 {
    @sound_steps_are_drawn(steps, figure, shapes, count - 1)
    if triangle_ids(steps) is some(ids) and ids.has(count - 1) {
      @corner_is_drawn(steps, figure, shapes, ids, count - 1)
    } else {
      @formula_is_drawn(steps, figure, shapes, count - 1)
    }
  }
}

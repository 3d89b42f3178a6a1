part of family

spec fn is_input(shapes: [Stored], id: Id, construction: Construction, slot: Int) -> Bool {
  id < shapes.size and construction.inputs.get(slot) == shapes[id].kind()
}

spec fn can_try(
  field: Field,
  construction: Construction,
  shapes: [Stored],
  inputs: [Id; 3],
  choices: [Id],
) -> Bool {
  last = construction.inputs.size - 1
  can_be_searched(construction)
    and (every shape in shapes { shape.is_standard(field) })
    and (every slot in 0..3 {
      slot >= last or is_input(shapes, inputs[slot], construction, slot)
    })
    and every id in choices { is_input(shapes, id, construction, last) }
}

spec fn are_sound(
  batch: [Unscaled],
  field: Field,
  construction: Construction,
  shapes: [Stored],
) -> Bool {
  every item in batch {
    item.step.construction == construction
      and makes(field, item.step, shapes, shapes.size, item.shape)
  }
}

proof fn formula_makes(
  m: Modulus,
  step: Step,
  shapes: [Stored],
  a: Coordinates,
  b: Coordinates,
  c: Coordinates,
  made: Made,
) {
  spec count = step.construction.inputs.size

  require can_be_searched(step.construction), every shape in shapes { shape.is_standard(m.field) }
  require is_input(shapes, step.slots[0], step.construction, 0)
    and a == shapes[step.slots[0]].coordinates()
  require count < 2
    or (is_input(shapes, step.slots[1], step.construction, 1)
      and b == shapes[step.slots[1]].coordinates())
  require count < 3
    or (is_input(shapes, step.slots[2], step.construction, 2)
      and c == shapes[step.slots[2]].coordinates())
  require made == projective.construct(step.construction, m, a, b, c) and made.is_sound

  claim makes(m.field, step, shapes, shapes.size, made.shape)

  projective.formulas_are_right(step.construction, m, a, b, c)
  definitions.spare_inputs_are_ignored(
    m.field,
    step.construction,
    a,
    b,
    c,
    shapes[step.slots[1]].coordinates(),
    shapes[step.slots[2]].coordinates(),
    made.shape,
  )
}

proof fn standardizes(
  m: Modulus,
  kind: Kind,
  raw: Coordinates,
  scale: Residue,
  shape: Coordinates,
) {
  require is_a(m.field, kind, raw), m.field.is_zero(scale * leading(kind, raw) - m.one)
  require shape == Coordinates {
    x: m.fold(raw.x * scale),
    y: m.fold(raw.y * scale),
    z: m.fold(raw.z * scale),
    w: Int(kind is :circle),
  }

  claim definitions.is_multiple(m.field, shape, m.scale() * scale, raw)
  claim leading(kind, shape) == 1

  prove m.field.is_zero(m.scale() * scale * leading(kind, raw) - 1)

  m.field.product(m.scale() * scale, leading(kind, raw))
  prove m.field.is_zero(m.fold(leading(kind, raw) * scale) - 1)
}

proof fn scaling_keeps(
  m: Modulus,
  item: Unscaled,
  scale: Residue,
  shapes: [Stored],
  shape: Stored,
) {
  spec raw = item.shape
  spec kind = item.step.kind()

  require can_be_searched(item.step.construction),
    makes(m.field, item.step, shapes, shapes.size, raw),
    m.field.is_zero(scale * leading(kind, raw) - m.one)
  require shape == Stored(kind, m.fold(raw.x * scale), m.fold(raw.y * scale), m.fold(raw.z * scale))

  claim shape.is_made_by(m.field, item.step, shapes, shapes.size)

  [a, b, c] = item.step.slots
  standardizes(m, kind, raw, scale, shape.coordinates())
  definitions.multiple_is_result(
    m.field,
    item.step.construction,
    shapes[a].coordinates(),
    shapes[b].coordinates(),
    shapes[c].coordinates(),
    raw,
    m.scale() * scale,
    shape.coordinates(),
  )
}

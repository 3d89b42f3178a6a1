// All the steps that apply one construction to inputs of particular costs.
//
// Their inputs are cheaper than they are, so a family can make its objects ahead of its turn, on
// any core. It makes a batch at a time, which needs just one inverse.
import ./buffers { resized }
import ./definitions { is_a }
import ./field { Field, Residue }
import ./id_table { IdTable }
import ./inverses { invert_all }
import ./modulus { Modulus }
import ./projective { Coordinates, Made, is_on, with_formula }
import ./steps { Construction, Id, Kind, Step }
import ./stored { Stored, makes }

part proofs/family

// The objects of one kind that have one cost, as positions among all those of the kind.
pub data Pool { start: Size, end: Size }

// A family counts through its steps like an odometer, with a wheel for each input.
data Wheel { kind: Kind, pool: Pool, position: Size }

// An object that waits for its family's turn, and then joins the scene unless it's already there.
pub data Queued { step: Step, shape: Stored, hash: u32 }

pub type Family {
  construction: Construction,
  wheels: List<Wheel>,
  pub readonly is_finished: Bool = false,  // It has made everything, though some may be waiting.
  queue: List<Queued> = [],
  taken: Size = 0,
}
  claim can_be_searched(@construction)
  claim @wheels.size == @construction.inputs.size
  claim every i in 0..@wheels.size { @wheels[i].kind == @construction.inputs[i] }

// The search doesn't make free choices, and an incenter has no formula.
pub fn can_be_searched(construction: Construction) -> Bool {
  not construction.makes_choice() and construction is not :incenter
}

// Each object in its queue is made from these shapes, by a step that isn't degenerate.
pub spec fn Family.is_sound(self, field: Field, shapes: [Stored]) -> Bool {
  every queued in @queue {
    queued.shape.is_made_by(field, queued.step, shapes, shapes.size)
  }
}

// The shapes are standard, and each kind's ids are of that kind.
pub spec fn are_sorted_by_kind(field: Field, shapes: [Stored], by_kind: [List<Id>; 3]) -> Bool {
  (every shape in shapes { shape.is_standard(field) }) and every kind in 0..3 {
    every id in by_kind[kind] { id < shapes.size and Int(shapes[id].kind()) == kind }
  }
}

pub spec fn Family.is_new(self) -> Bool { @queue.is_empty() }

pub fn Family.new(construction: Construction, pools: [Pool]) -> Family {
  require can_be_searched(construction), pools.size == construction.inputs.size
  claim result.is_new()

  wheels = List.filled_by(pools.size, i => {
    Wheel { kind: construction.inputs[i], pool: pools[i], position: pools[i].start }
  })

  Family { construction, wheels }
}

pub fn Family.steps_to_try(self) -> Int {
  var count = 1
  for wheel in @wheels {
    count = count.saturating_mul(wheel.pool.end - wheel.pool.start)
  }

  count
}

pub inline fn Family.waiting(self) -> Size { @queue.size - @taken }

// Starts to fetch the part of the table that a later call will need.
pub inline fn Family.next(edit self, seen: IdTable) -> Queued {
  claim @queue == old @queue and @queue.has(result)

  if @queue.get(@taken + 4) is some(later) { seen.prefetch(later.hash) }
  @taken += 1
  @queue[@taken - 1]
}

fn Family.carry(edit self) {
  claim @queue == old @queue and @construction == old @construction

  last = @wheels.size - 1
  @wheels[last].position = @wheels[last].pool.end - 1
  for edit wheel in reverse @wheels {
    wheel.position += 1
    if wheel.position < wheel.pool.end { return }
    wheel.position = wheel.pool.start
  }

  @is_finished = true
}

// A step's result before it's scaled.
data Unscaled { step: Step, shape: Coordinates }

const batch_size = 256

// Few of these have their point on their curves, so that's tested first.
inline fn needs_incidence(construction: Construction) -> Bool {
  construction is :second_on_line | :second_on_circle | :tangent
}

// Tries each choice from `first` on as the last input, and returns where it stopped.
inline fn try_choices(
  construction: Construction,
  formula: fn(Modulus, Coordinates, Coordinates, Coordinates) -> Made,
  m: Modulus,
  shapes: [Stored],
  inputs: [Id; 3],
  choices: [Id],
  first: Size,
  limit: Size,
  edit batch: List<Unscaled>,
) -> Size {
  proved require every a: Coordinates {
    every b: Coordinates {
      every c: Coordinates {
        formula(m, a, b, c) == projective.construct(construction, m, a, b, c)
      }
    }
  }

  proved require can_try(m.field, construction, shapes, inputs, choices)
  proved require are_sound(batch, m.field, construction, shapes)
  claim are_sound(batch, m.field, construction, shapes)

  last = construction.inputs.size - 1
  (a, b) = (shapes[inputs[0]].coordinates(), shapes[inputs[1]].coordinates())
  for position in first..choices.size {
    invariant are_sound(batch, m.field, construction, shapes)

    if batch.size == limit { return position }
    id = choices[position]
    c = shapes[id].coordinates()
    if needs_incidence(construction) and not is_on(m, a, c) { continue }
    (p, q) = (if last == 0 { c } else { a }, if last == 1 { c } else { b })
    made = formula(m, p, q, c)
    if made.is_sound {
      slots = [
        if last == 0 { id } else { inputs[0] },
        if last == 2 { inputs[1] } else { id },
        if last == 1 { inputs[0] } else { id },
      ]

      step = Step.of_slots(construction, slots)
      proof formula_makes(m, step, shapes, p, q, c, made)
      batch.push(Unscaled { step, shape: made.shape })
    }
  }

  choices.size
}

// Turns the last wheel until it comes round or the batch is full. Leaves out degenerate steps, and
// those that repeat an input or only swap the inputs of another step.
fn Family.turn_last_wheel(
  edit self,
  m: Modulus,
  shapes: [Stored],
  by_kind: [List<Id>; 3],
  limit: Size,
  edit batch: List<Unscaled>,
) {
  proved require are_sorted_by_kind(m.field, shapes, by_kind)
  proved require are_sound(batch, m.field, @construction, shapes)
  claim are_sound(batch, m.field, @construction, shapes)
  claim @queue == old @queue and @construction == old @construction

  construction = @construction
  last = @wheels.size - 1
  var inputs: [Id; 3] = [0; 3]
  for i, wheel in @wheels {
    invariant every done in 0..min(i, 3) { is_input(shapes, inputs[done], construction, done) }

    inputs[i] = by_kind[Int(wheel.kind)][wheel.position]
  }

  (a, b) = (shapes[inputs[0]].coordinates(), shapes[inputs[1]].coordinates())

  if last == 2 {
    is_swapped = construction.can_swap(0, 1) and inputs[0] >= inputs[1]
    if is_swapped or (needs_incidence(construction) and not is_on(m, a, b)) { return @carry() }
  }

  var first = @wheels[last].position
  if last > 0 and construction.can_swap(last - 1, last) {
    first = max(first, @wheels[last - 1].position + 1)
  }

  choices = by_kind[Int(@wheels[last].kind)][..@wheels[last].pool.end]
  stopped_at = with_formula(construction, formula => {
    try_choices(construction, formula, m, shapes, inputs, choices, first, limit, edit batch)
  })

  if stopped_at == choices.size { @carry() } else { @wheels[last].position = stopped_at }
}

// The coordinate that a shape's standard form has as 1.
inline fn leading(kind: Kind, shape: Coordinates) -> Residue {
  match kind {
    :point => shape.z
    :line => if shape.y != 0 { shape.y } else { shape.x }
    :circle => shape.w
  }
}

// Scales the batch's shapes so that each has just one form, and adds them to the queue.
fn Family.enqueue(
  edit self,
  field: Field,
  m: Modulus,
  shapes: ProofOnly<List<Stored>>,
  batch: [Unscaled],
  edit scratch: List<Residue>,
) {
  proved require m.field == field and @is_sound(field, shapes)
  proved require are_sound(batch, field, @construction, shapes)
  claim @is_sound(field, shapes) and @construction == old @construction

  kind = @construction.output
  edit scales = resized(edit scratch, batch.size, 0)
  invert_all(field, m, m.one, edit scales, i => leading(kind, batch[i].shape))
  for i, item in batch {
    invariant @is_sound(field, shapes) and @construction == old @construction

    (raw, scale) = (item.shape, scales[i])
    shape = Stored(kind, m.fold(raw.x * scale), m.fold(raw.y * scale), m.fold(raw.z * scale))
    proof scaling_keeps(m, item, scale, shapes, shape)
    @queue.push(Queued { step: item.step, shape, hash: shape.hash() })
  }
}

// Makes objects that aren't in `seen` yet, until so many are waiting or there are no more.
pub fn Family.make_ahead(
  edit self,
  wanted: Size,
  field: Field,
  shapes: [Stored],
  by_kind: [List<Id>; 3],
  seen: IdTable,
) {
  proved require are_sorted_by_kind(field, shapes, by_kind) and @is_sound(field, shapes)
  claim @is_sound(field, shapes)

  if @is_finished or @waiting() >= wanted { return }
  @queue.remove_range(0, @taken)
  @taken = 0

  m = Modulus(field)
  var batch = List<Unscaled>(), scratch = List<Residue>()
  while @queue.size < wanted and not @is_finished {
    limit = (wanted - @queue.size).clamp(16, batch_size)
    batch.clear()
    while batch.size < limit and not @is_finished {
      @turn_last_wheel(m, shapes, by_kind, limit, edit batch)
    }

    var kept = @queue.size
    @enqueue(field, m, proof_only(shapes), batch, edit scratch)
    for queued in @queue[kept..] { seen.prefetch(queued.hash) }
    for i in kept..@queue.size {
      queued = copy @queue[i]
      @queue[kept] = queued
      kept += Int(not seen.has(queued.hash, id => shapes[id] == queued.shape))
    }

    @queue.truncate(kept)
  }
}

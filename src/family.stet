// All the steps that apply one construction to inputs of particular costs.
//
// Their inputs are cheaper than they are, so a family can make its objects ahead of its turn, on
// any core. It makes a batch at a time, which needs just one inverse.
import ./field { Field, Residue }
import ./id_table { IdTable }
import ./modulus { Modulus }
import ./projective { Coordinates, is_on, with_formula }
import ./steps { Construction, Id, Kind, Step }
import ./stored { Stored }

// The objects of one kind that have one cost, as positions among all those of the kind.
pub data Pool { start: Size, end: Size }

// A family counts through its steps like an odometer, with a wheel for each input.
data Wheel { kind: Kind, pool: Pool, position: Size }

pub data Made { step: Step, shape: Stored, hash: u32 }

pub type Family {
  construction: Construction,
  wheels: List<Wheel>,
  pub readonly is_finished: Bool = false,  // It has made everything, though some may be waiting.
  queue: List<Made> = [],
  taken: Size = 0,
}
  claim @wheels.size == @construction.inputs.size

pub fn Family.new(construction: Construction, pools: [Pool]) -> Family {
  require pools.size == construction.inputs.size

  wheels = List.filled_by(pools.size, i => {
    Wheel { kind: construction.inputs[i], pool: pools[i], position: pools[i].start }
  })

  Family { construction, wheels }
}

pub fn Family.step_count(self) -> Int {
  var count = 1
  for wheel in @wheels {
    count = count.saturating_mul(wheel.pool.end - wheel.pool.start)
  }

  count
}

pub inline fn Family.waiting(self) -> Size { @queue.size - @taken }

// Starts to fetch the part of the table that a later call will need.
pub inline fn Family.next(edit self, known: IdTable) -> Made {
  if @queue.get(@taken + 4) is some(later) { known.prefetch(later.hash) }
  @taken += 1
  @queue[@taken - 1]
}

fn Family.carry(edit self) {
  last = @wheels.size - 1
  @wheels[last].position = @wheels[last].pool.end - 1
  for edit wheel in reverse @wheels {
    wheel.position += 1
    if wheel.position < wheel.pool.end { return }
    wheel.position = wheel.pool.start
  }

  @is_finished = true
}

// A step's result before it's scaled. `before` is the product of the batch's earlier divisors.
data Unscaled { step: Step, shape: Coordinates, divisor: Residue = 0, before: Residue = 0 }

const batch_size = 256

// Turns the last wheel until it comes round or the batch is full. Leaves out degenerate steps, and
// those that repeat an input or only swap the inputs of another step.
fn Family.turn_last_wheel(
  edit self,
  m: Modulus,
  shapes: [Stored],
  by_kind: [List<Id>; 3],
  limit: Size,
  edit batch: List<Unscaled>,
) {
  construction = @construction
  last = @wheels.size - 1
  var inputs: [Id; 3] = [0; 3]
  for i, wheel in @wheels { inputs[i] = by_kind[Int(wheel.kind)][wheel.position] }
  (a, b) = (shapes[inputs[0]].coordinates(), shapes[inputs[1]].coordinates())

  // Few of these have their point on their curves, so that's tested first.
  needs_incidence = construction is :second_on_line | :second_on_circle | :tangent
  if last == 2 {
    is_swapped = construction.can_swap(0, 1) and inputs[0] >= inputs[1]
    if is_swapped or (needs_incidence and not is_on(m, a, b)) { return @carry() }
  }

  var first = @wheels[last].position
  if last > 0 and construction.can_swap(last - 1, last) {
    first = max(first, @wheels[last - 1].position + 1)
  }

  choices = by_kind[Int(@wheels[last].kind)][..@wheels[last].pool.end]
  stopped_at = with_formula(construction, formula => {
    for position in first..choices.size {
      if batch.size == limit { return position }
      id = choices[position]
      c = shapes[id].coordinates()
      if needs_incidence and not is_on(m, a, c) { continue }
      made = formula(m, if last == 0 { c } else { a }, if last == 1 { c } else { b }, c)
      if made.is_sound {
        slots = [
          if last == 0 { id } else { inputs[0] },
          if last == 2 { inputs[1] } else { id },
          if last == 1 { inputs[0] } else { id },
        ]

        batch.push(Unscaled { step: Step.of_slots(construction, slots), shape: made.shape })
      }
    }

    choices.size
  })

  if stopped_at == choices.size { @carry() } else { @wheels[last].position = stopped_at }
}

// Scales the batch's shapes so that each has just one form, and adds them to the queue. One inverse
// of the product of their divisors gives them all.
fn Family.enqueue(edit self, field: Field, m: Modulus, edit batch: [Unscaled]) {
  kind = @construction.output
  var product = m.one
  for edit item in batch {
    item.divisor = match kind {
      :point => item.shape.z
      :line => if item.shape.y != 0 { item.shape.y } else { item.shape.x }
      :circle => item.shape.w
    }

    item.before = product
    product = m.fold(product * item.divisor)
  }

  var inverse = field.reduce(m.one * (field.inverse(product) else panic("the steps are sound")))
  for edit item in reverse batch {
    (item.divisor, inverse) = (m.fold(inverse * item.before), m.fold(inverse * item.divisor))
  }

  for item in batch {
    (raw, scale) = (item.shape, item.divisor)
    shape = Stored(kind, m.fold(raw.x * scale), m.fold(raw.y * scale), m.fold(raw.z * scale))
    @queue.push(Made { step: item.step, shape, hash: shape.hash() })
  }
}

// Makes objects that aren't known yet, until so many are waiting or there are no more.
pub fn Family.make_ahead(
  edit self,
  wanted: Size,
  field: Field,
  shapes: [Stored],
  by_kind: [List<Id>; 3],
  known: IdTable,
) {
  if @is_finished or @waiting() >= wanted { return }
  @queue.remove_range(0, @taken)
  @taken = 0

  m = Modulus(field)
  var batch = List<Unscaled>()
  while @queue.size < wanted and not @is_finished {
    limit = (wanted - @queue.size).clamp(16, batch_size)
    batch.clear()
    while batch.size < limit and not @is_finished {
      @turn_last_wheel(m, shapes, by_kind, limit, edit batch)
    }

    var kept = @queue.size
    @enqueue(field, m, edit batch)
    for made in @queue[kept..] { known.prefetch(made.hash) }
    for i in kept..@queue.size {
      made = copy @queue[i]
      @queue[kept] = made
      kept += Int(not known.has(made.hash, id => shapes[id] == made.shape))
    }

    @queue.truncate(kept)
  }
}

// The plain way to generalize, which tries every loosening on a copy of the figure.
import random { Rng }
import ./conjecture { Conjecture }
import ./field { Field }
import ./scene { Scene }
import ./steps { Construction, Id, Shape, Step, lies_on }

// Returns the ids of the goals and of all that's used to define them, each after its inputs.
pub fn construction_order(steps: [Step], goals: [Id]) -> List<Id> {
  var order = List<Id>(), pending = goals.reversed()
  while pending.last() is some(id) {
    if steps[id].inputs().first_where(input => not order.has(input)) is some(input) {
      pending.push(input)
    } else {
      order.push_unique(id)
      _ = pending.pop()
    }
  }

  order
}

// Takes just the steps that the point and the curve need, and numbers them from 0.
pub fn extract(steps: [Step], point: Id, curve: Id, origin: fn(Id) -> Id?) -> Conjecture {
  order = construction_order(steps, [point, curve])
  Conjecture {
    steps: order.map(
      id => Step(steps[id].construction, steps[id].inputs().map(input => position(order, input)))
    ),
    origins: order.map(origin),
    point: position(order, point),
    curve: position(order, curve),
  }
}

fn position(order: [Id], id: Id) -> Id {
  u32(order.find(id) else panic("the order has every input"))
}

// A conjecture on one figure, while it's being changed. Ids stay put: new free points go at the
// end, and steps that are no longer needed only leave `order`.
type Sketch {
  field: Field,
  steps: List<Step>,
  shapes: List<Shape>,
  origins: List<Id?>,
  order: List<Id>,
  point: Id,
  curve: Id,
}

// A freer way to make an object. The inputs that aren't given are new free points.
data Loosening { construction: Construction, given: List<Id> }

// Returns the objects that this one is used to define, in order.
fn Sketch.dependents(self, id: Id) -> List<Id> {
  var found = List<Id>()
  for other in @order {
    if @steps[other].inputs().any(input => input == id or found.has(input)) { found.push(other) }
  }

  found
}

// Returns the ways to loosen an object, freest first. It can only be tied to what doesn't move with
// it.
fn Sketch.loosenings(self, id: Id, dependents: [Id]) -> List<Loosening> {
  touching = @order.filter(other => {
    not dependents.has(other)
      and (lies_on(@field, @shapes[id], @shapes[other])
        or lies_on(@field, @shapes[other], @shapes[id]))
  })

  match @steps[id].kind() {
    :point => @point_loosenings(@steps[id], touching)
    :line => curve_loosenings(:line, touching)
    :circle => curve_loosenings(:circle, touching)
  }
}

fn Sketch.point_loosenings(self, step: Step, curves: [Id]) -> List<Loosening> {
  if step.construction is :any_point { return [] }
  var found: List<Loosening> = [Loosening { construction: :any_point, given: [] }]
  if step.construction is :any_on_line | :any_on_circle | :any_collinear { return found }

  for curve in curves {
    construction: Construction = if @steps[curve].kind() is :line {
      :any_on_line
    } else {
      :any_on_circle
    }

    found.push(Loosening { construction, given: [curve] })
  }

  if step.construction is :midpoint | :reflect_in_point {
    found.push(Loosening { construction: :any_collinear, given: step.inputs() })
  }

  found
}

// A looser line goes through at most one of the same points, and a looser circle at most two.
fn curve_loosenings(construction: Construction, points: [Id]) -> List<Loosening> {
  var found: List<Loosening> = [Loosening { construction, given: [] }]
  for point in points { found.push(Loosening { construction, given: [point] }) }
  if construction is :circle {
    for index, first in points {
      for second in points[index + 1..] {
        found.push(Loosening { construction, given: [first, second] })
      }
    }
  }

  found
}

// Returns the changed sketch, if the point is still on the curve there.
fn Sketch.loosened(self, id: Id, dependents: [Id], loosening: Loosening, edit rng: Rng) -> Sketch? {
  free_point = Step(:any_point, [])
  var shapes = copy @shapes, inputs = copy loosening.given
  while inputs.size < loosening.construction.inputs.size {
    inputs.push(u32(shapes.size))
    shapes.push(try free_point.construct(@field, shapes, edit rng))
  }

  step = Step(loosening.construction, inputs)
  shapes[id] = try step.construct(@field, shapes, edit rng)
  for other in dependents {
    shapes[other] = try @steps[other].construct(@field, shapes, edit rng)
  }

  if not lies_on(@field, shapes[@point], shapes[@curve]) { return none }

  var steps = copy @steps, origins = copy @origins
  steps[id] = step
  steps.grow_to(shapes.size, free_point)
  origins[id] = none
  for other in dependents { origins[other] = none }
  origins.grow_to(shapes.size, none)

  order = construction_order(steps, [@point, @curve])
  Sketch { field: @field, steps, shapes, origins, order, point: @point, curve: @curve }
}

fn Sketch.conjecture(self) -> Conjecture { extract(@steps, @point, @curve, id => @origins[id]) }

// Swapping a free point for a new one would gain nothing, and would lose the coach's names.
fn Sketch.only_renames(self, id: Id, earlier: Sketch) -> Bool {
  @steps[id].construction == earlier.steps[id].construction
    and @conjecture().complexity() == earlier.conjecture().complexity()
}

// Gives each object one turn, and says whether any has changed.
fn Sketch.loosen_each(edit self, edit rng: Rng) -> Bool {
  // Later objects go first, since loosening one of those can drop many steps at once. Curves wait
  // until the points are done, so that they don't get new free points where old ones would do.
  turns = @order.reversed().sorted_by(id => @steps[id].kind() is not :point)
  var has_changed = false
  for id in turns {
    if id == @curve or not @order.has(id) { continue }
    dependents = @dependents(id)
    if id == @point and dependents.is_empty() { continue }
    for loosening in @loosenings(id, dependents) {
      looser = @loosened(id, dependents, loosening, edit rng) else continue
      if not looser.only_renames(id, self) {
        self = looser
        has_changed = true
      }

      break
    }
  }

  has_changed
}

// `special` has to come straight from the scene. The result has no more steps than it has.
pub fn plain_generalize(special: Conjecture, scene: Scene, edit rng: Rng) -> Conjecture {
  var sketch = Sketch {
    field: scene.field,
    steps: special.steps,
    shapes: special.origins.map(
      origin => scene.shapes[origin else panic("it's from the scene")].shape()
    ),
    origins: special.origins,
    order: List.filled_by(special.steps.size, id => u32(id)),
    point: special.point,
    curve: special.curve,
  }

  while sketch.loosen_each(edit rng) {}
  sketch.conjecture()
}

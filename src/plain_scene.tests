// The plain way to grow a figure, which makes one object at a time.
import random { Rng }
import ./field { Field }
import ./scene { Duplicate, cost, cost_limit }
import ./steps { Construction, Id, Kind, Shape, Step, draw }

pub data PlainScene { field: Field, steps: List<Step>, shapes: List<Shape> }

// All the steps that apply one construction to inputs of particular costs. It counts through them
// like an odometer, with a wheel for each input.
type Family { construction: Construction, wheels: List<Wheel>, is_finished: Bool = false }
type Wheel { choices: List<Id>, position: Size = 0 }

fn Family.advance(edit self) {
  for edit wheel in reverse @wheels {
    wheel.position += 1
    if wheel.position < wheel.choices.size { return }
    wheel.position = 0
  }

  @is_finished = true
}

// Leaves out steps that repeat an input, or only swap the inputs of another step.
fn Family.next_step(edit self) -> Step? {
  while not @is_finished {
    var inputs: [Id; 3] = [0; 3], is_wanted = true
    for i, wheel in @wheels {
      inputs[i] = wheel.choices[wheel.position]
      if i > 0 and @construction.can_swap(i - 1, i) and inputs[i - 1] >= inputs[i] {
        is_wanted = false
      }
    }

    @advance()
    if is_wanted { return Step(@construction, inputs[..@wheels.size]) }
  }

  none
}

type Grower {
  scene: PlainScene,
  ids: Map<Shape, Id> = Map(),
  by_cost: [Map<Int, List<Id>>; 3] = [Map(), Map(), Map()],  // one for each Kind
}

fn Grower.add(edit self, step: Step, shape: Shape, total_cost: Int) {
  id = u32(@scene.steps.size)
  @scene.steps.push(step)
  @scene.shapes.push(shape)
  @ids[shape] = id
  @by_cost[Int(step.kind())].get_or_insert(total_cost, []).push(id)
}

// Returns each way to share a total cost among inputs of these kinds, where there are such objects.
fn Grower.splits(self, kinds: [Kind], total: Int) -> List<List<Int>> {
  last = kinds.last() else return []
  pools = @by_cost[Int(last)]
  if kinds.size == 1 {
    return if pools.has(total) { [[total]] } else { [] }
  }

  var splits = List<List<Int>>()
  for share, _ in pools {
    for rest in @splits(kinds[..kinds.size - 1], total - share) { splits.push(rest + [share]) }
  }

  splits
}

fn Grower.families(self, allowed: [Construction], total_cost: Int) -> List<Family> {
  var families = List<Family>()
  for construction in allowed {
    for split in @splits(construction.inputs, total_cost - cost(construction)) {
      var wheels = List<Wheel>(), is_wanted = true
      for i, kind in construction.inputs {
        if i > 0 and construction.can_swap(i - 1, i) and split[i - 1] > split[i] {
          is_wanted = false
        }

        wheels.push(Wheel { choices: @by_cost[Int(kind)][split[i]] })
      }

      if is_wanted { families.push(Family { construction, wheels }) }
    }
  }

  families
}

// Returns all the steps that take an object whose id is `older` or more.
fn Grower.generation(self, allowed: [Construction], older: Size) -> List<Family> {
  steps = @scene.steps
  var families = List<Family>()
  for construction in allowed {
    for first_new in 0..construction.inputs.size {
      var wheels = List<Wheel>()
      for i, kind in construction.inputs {
        choices = List.filled_by(steps.size, id => u32(id)).filter(id => {
          steps[id].kind() == kind and (i > first_new or (id >= older) == (i == first_new))
        })

        wheels.push(Wheel { choices })
      }

      if wheels.all(wheel => not wheel.choices.is_empty()) {
        families.push(Family { construction, wheels })
      }
    }
  }

  families
}

// Adds the family's next object that's neither degenerate nor already there, if it has one.
fn Grower.add_one(edit self, edit family: Family, total_cost: Int, edit rng: Rng) {
  while family.next_step() is some(step) {
    shape = step.construct(@scene.field, @scene.shapes, edit rng) else continue
    if not @ids.has(shape) {
      @add(step, shape, total_cost)
      return
    }
  }
}

// Draws the starting figure at random, and adds `count` objects, or all that there are if that's
// fewer.
pub fn plain_grow(
  start: [Step],
  allowed: [Construction],
  count: Size,
  edit rng: Rng,
) -> PlainScene {
  field = Field.random(edit rng)
  var grower = Grower { scene: PlainScene { field, steps: [], shapes: [] } }
  for id, shape in draw(field, start, edit rng) {
    if grower.ids.get(shape) is some(first) { fail Duplicate { first, second: u32(id) } }
    grower.add(start[id], shape, 0)
  }

  var total_cost = 1, older: Size = 0
  while older < grower.scene.steps.size {
    var families = if total_cost <= cost_limit {
      grower.families(allowed, total_cost)
    } else {
      grower.generation(allowed, replace(edit older, grower.scene.steps.size))
    }

    // The families take turns, so that each gets a share of the last objects.
    while not families.is_empty() {
      for edit family in families {
        if grower.scene.steps.size - start.size == count { return grower.scene }
        grower.add_one(edit family, total_cost, edit rng)
      }

      families.retain(family => not family.is_finished)
    }

    total_cost += 1
  }

  grower.scene
}

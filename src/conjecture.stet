// A statement that a point lies on a line or circle, with the steps that construct the two.
import ./steps { Construction, Id, Step }

// It stands on its own: its ids are positions in its own steps.
pub data Conjecture {
  steps: List<Step> = [],
  origins: List<Id?> = [],  // each object's id in the scene, unless generalizing has changed it
  point: Id = 0,
  curve: Id = 0,
}

// Picks out the steps that some goals need, each after its inputs, and numbers them from 0. It
// keeps its buffers from one use to the next.
pub type Extractor {
  pub readonly steps: List<Step> = [],
  pub readonly ids: List<Id> = [],               // the id that each of those steps had
  pending: List<Id> = [],                        // steps that are waiting for an input
  places: [Place; hashes] = [Place {}; hashes],  // of the first id that has each hash
}

data Place { id: Id = 0, position_after: Id = 0 }

const hashes = 1024

pub fn Extractor.new() -> Extractor { Extractor {} }

pub fn Extractor.clear(edit self) {
  for id in @ids { @places[id % hashes] = Place {} }
  @steps.clear()
  @ids.clear()
}

// Gives away the steps that have been picked, and takes the old list as a spare buffer.
pub fn Extractor.move_steps(edit self, edit to: List<Step>) { swap(edit @steps, edit to) }

// Returns an id's new number, if its step has been picked.
pub inline fn Extractor.position(self, id: Id) -> Id? {
  place = @places[id % hashes]
  if place.position_after == 0 { return none }
  if place.id == id { place.position_after - 1 } else { u32(try @ids.find(id)) }
}

// Picks a step and all that's used to define it, and returns its new number.
pub fn Extractor.pick(edit self, from: [Step], goal: Id) -> Id {
  if @position(goal) is some(known) { return known }

  // A figure can be deeper than the stack, so this keeps its own.
  var id = goal
  loop {
    step = from[id]
    var a: Id = 0, b: Id = 0, c: Id = 0
    if step.construction is not :any_point {
      a = @position(step.slots[0]) else {
        @pending.push(replace(edit id, step.slots[0]))
        continue
      }

      b = @position(step.slots[1]) else {
        @pending.push(replace(edit id, step.slots[1]))
        continue
      }

      c = @position(step.slots[2]) else {
        @pending.push(replace(edit id, step.slots[2]))
        continue
      }
    }

    @ids.push(id)
    @steps.push(Step.of_slots(step.construction, [a, b, c]))
    position_after = u32(@ids.size)
    if @places[id % hashes].position_after == 0 {
      @places[id % hashes] = Place { id, position_after }
    }

    id = @pending.pop() else return position_after - 1
  }
}

// Free points aren't counted as steps.
pub fn Conjecture.step_count(self) -> Size {
  @steps.count(step => step.construction is not :any_point)
}

// Fewer steps make a simpler conjecture, and then fewer free points do.
pub fn Conjecture.complexity(self) -> (Int, Int) { (@step_count(), @steps.size) }

// Says whether an object is a free point that only one step uses, and that isn't the conjecture's
// point.
pub fn Conjecture.is_loose_end(self, id: Id) -> Bool {
  if @steps[id].construction is not :any_point or id == @point { return false }
  var users = 0
  for step in @steps {
    [a, b, c] = step.slots
    users += Int(((a == id) | (b == id) | (c == id)) & (step.construction is not :any_point))
  }

  users == 1
}

// Each step comes after its inputs.
pub spec fn is_in_order(steps: [Step]) -> Bool {
  every id in 0..steps.size {
    every input in steps[id].inputs() { input < id }
  }
}

// `used` is an input of the object `id`, or of one of its inputs, and so on.
pub spec fn is_used_to_define(steps: [Step], used: Int, id: Int) -> Bool {
  decreases max(id, 0)

  0 <= id < steps.size and any input in steps[id].inputs() {
    input == used or (input < id and is_used_to_define(steps, used, input))
  }
}

proof fn no_input_defines_nothing(steps: [Step], unused: Id, id: Int) {
  require every step in steps { not step.slots.has(unused) }
  claim not is_used_to_define(steps, unused, id)
  decreases max(id, 0)

  if 0 <= id < steps.size {
    prove every input in steps[id].inputs() {
      if input < id { not is_used_to_define(steps, unused, input) }
    } by {
      if input < id { no_input_defines_nothing(steps, unused, input) }
    }
  }
}

// The curve was used to define the point, or was itself drawn through the point.
pub spec fn Conjecture.is_circular(self) -> Bool {
  is_used_to_define(@steps, @curve, @point)
    or (@curve < @steps.size and @steps[@curve].inputs().has(@point))
}

pub fn Conjecture.is_by_definition(self) -> Bool {
  claim result == @is_circular()

  if @steps[@curve].inputs().has(@point) { return true }
  if not @steps.any(step => step.slots.has(@curve)) {
    proof no_input_defines_nothing(@steps, @curve, @point)
    return false
  }

  var uses_curve = List<Bool>()
  for id, step in @steps {
    invariant uses_curve.size == id
    invariant every done in 0..id { uses_curve[done] == is_used_to_define(@steps, @curve, done) }

    uses_curve.push(step.inputs().any(input => input == @curve or uses_curve[input]))
  }

  uses_curve[@point]
}

// Says whether the conjecture is no surprise: it holds by definition, or it's routine.
pub fn Conjecture.is_obvious(self) -> Bool {
  claim result == (@is_circular() or @steps.all(step => is_linear(step.construction)))

  @is_by_definition() or @steps.all(step => is_linear(step.construction))
}

// What's made by these alone, with no right angle, circle or crossing, follows by adding vectors.
fn is_linear(construction: Construction) -> Bool {
  construction is :any_point | :any_on_line | :any_collinear | :midpoint | :reflect_in_point | :line
    | :parallel
}

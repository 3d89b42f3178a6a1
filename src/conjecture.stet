// A statement that a point lies on a line or circle, with the steps that construct the two.
import ./steps { Construction, Id, Step }

part proofs/conjecture

// It stands on its own: its ids are positions in its own steps.
pub data Conjecture {
  steps: List<Step> = [],
  origins: List<Id?> = [],  // each object's id in the scene, unless generalizing has changed it
  point: Id = 0,
  curve: Id = 0,
}

// Free points aren't counted as steps.
pub fn Conjecture.step_count(self) -> Size {
  @steps.count(step => step.construction is not :any_point)
}

// Fewer steps make a simpler conjecture, and then fewer free points do.
pub fn Conjecture.complexity(self) -> (Int, Int) { (@step_count(), @steps.size) }

// All of these objects of the scene are in it, each still defined as it is there.
pub spec fn Conjecture.is_about(self, objects: [Id]) -> Bool {
  every object in objects {
    any origin in @origins { origin == some(object) }
  }
}

pub fn Conjecture.has_objects(self, objects: [Id]) -> Bool {
  claim result == @is_about(objects)

  objects.all(object => @origins.has(some(object)))
}

// Says whether an object is a free point that only one step uses, and that isn't the conjecture's
// point.
pub fn Conjecture.is_loose_end(self, id: Id) -> Bool {
  if @steps[id].construction is not :any_point or id == @point { return false }
  var users = 0
  for step in @steps {
    [a, b, c] = step.slots
    users += Int(((a == id) | (b == id) | (c == id)) & (step.construction is not :any_point))
  }

  users == 1
}

// Each step comes after its inputs.
pub spec fn is_in_order(steps: [Step]) -> Bool {
  every id in 0..steps.size { steps[id].is_before(id) }
}

// `used` is an input of the object `id`, or of one of its inputs, and so on.
pub spec fn is_used_to_define(steps: [Step], used: Int, id: Int) -> Bool {
  decreases max(id, 0)

  0 <= id < steps.size and any input in steps[id].inputs() {
    input == used or (input < id and is_used_to_define(steps, used, input))
  }
}

pub spec fn is_needed(steps: [Step], id: Int, goal: Int) -> Bool {
  id == goal or is_used_to_define(steps, id, goal)
}

// They include every step that the point and the curve need, each after its inputs, and no other.
pub spec fn are_just_the_steps(steps: [Step], point: Id, curve: Id) -> Bool {
  point < steps.size
    and curve < steps.size
    and is_in_order(steps)
    and every id in 0..steps.size { is_needed(steps, id, point) or is_needed(steps, id, curve) }
}

pub spec fn Conjecture.has_just_its_steps(self) -> Bool {
  are_just_the_steps(@steps, @point, @curve) and @origins.size == @steps.size
}

// It's about a point and a curve, and each step's inputs are of the kinds that it takes.
pub spec fn are_of_right_kinds(steps: [Step], point: Id, curve: Id) -> Bool {
  point < steps.size
    and steps[point].kind() is :point
    and curve < steps.size
    and steps[curve].kind() is not :point
    and every id in 0..steps.size { steps[id].has_inputs_in(steps) }
}

pub spec fn Conjecture.is_well_formed(self) -> Bool {
  @has_just_its_steps() and are_of_right_kinds(@steps, @point, @curve)
}

// The point is one of the curve's own inputs, or the curve is one of the point's.
pub fn Conjecture.repeats_a_step(self) -> Bool {
  (@steps.get(@curve) is some(curve) and curve.inputs().has(@point))
    or (@steps.get(@point) is some(point) and point.inputs().has(@curve))
}

// The curve was used to define the point, or was itself drawn through the point.
pub spec fn Conjecture.is_circular(self) -> Bool {
  is_used_to_define(@steps, @curve, @point)
    or (@curve < @steps.size and @steps[@curve].inputs().has(@point))
}

// What has to be true of any conjecture that goes to trial.
pub spec fn Conjecture.is_proper(self) -> Bool { @is_well_formed() and not @is_circular() }

pub fn Conjecture.is_by_definition(self) -> Bool {
  claim result == @is_circular()

  if @steps[@curve].inputs().has(@point) { return true }
  if not @steps.any(step => step.slots.has(@curve)) {
    proof no_input_defines_nothing(@steps, @curve, @point)
    return false
  }

  var uses_curve = List<Bool>()
  for id, step in @steps {
    invariant uses_curve.size == id
    invariant every done in 0..id { uses_curve[done] == is_used_to_define(@steps, @curve, done) }

    uses_curve.push(step.inputs().any(input => input == @curve or uses_curve[input]))
  }

  uses_curve[@point]
}

// Says whether the conjecture is no surprise: it holds by definition, or it's routine.
pub fn Conjecture.is_obvious(self) -> Bool {
  claim result == (@is_circular() or @steps.all(step => is_linear(step.construction)))

  @is_by_definition() or @steps.all(step => is_linear(step.construction))
}

// What's made by these alone, with no right angle, circle or crossing, follows by adding vectors.
fn is_linear(construction: Construction) -> Bool {
  construction is :any_point | :any_on_line | :any_collinear | :midpoint | :reflect_in_point | :line
    | :parallel
}

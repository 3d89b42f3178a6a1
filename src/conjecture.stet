// A statement that a point lies on a line or circle, with the steps that construct the two.
import ./steps { Construction, Id, Step }

part proofs/conjecture

// It stands on its own: its ids are positions in its own steps.
pub data Conjecture {
  steps: List<Step> = [],
  origins: List<Id?> = [],  // each object's id in the scene, unless generalizing has changed it
  point: Id = 0,
  curve: Id = 0,
}

// Picks out the steps that some goals need, each after its inputs, and numbers them from 0. It
// keeps its buffers from one use to the next.
pub type Extractor {
  pub readonly steps: List<Step> = [],
  pub readonly ids: List<Id> = [],  // the id that each of those steps had
  pending: List<Id> = [],  // steps that are waiting for an input
  places: List<Place> = List.filled(fewest_places, Place {}),  // of the first id that has each hash
}
  claim are_places_of(@places, @ids)

data Place { id: Id = 0, position_after: Id = 0 }

// An id whose place is taken has to be searched for, so there are many more places than ids.
const fewest_places = 1024
const places_per_id = 8

// The number of places is a power of two.
inline fn place_for(id: Id, count: Size) -> Int {
  claim if count > 0 { 0 <= result < count }

  Int(id) & (count - 1)
}

pub fn Extractor.new() -> Extractor { Extractor {} }

// It holds copies of some steps, under new numbers, and each comes after its inputs.
pub spec fn Extractor.has_copied(self, from: [Step]) -> Bool {
  @pending.is_empty() and are_copies(@steps, @ids, from)
}

pub fn Extractor.clear(edit self) {
  claim @steps.is_empty() and @ids.is_empty() and @pending.is_empty()

  for id in @ids { @places[place_for(id, @places.size)] = Place {} }

  // The next goals are likely to need as many steps as the last.
  while @places.size < places_per_id * @ids.size { @places.grow_by(@places.size, Place {}) }

  @pending.clear()
  @steps.clear()
  @ids.clear()
}

// Gives away the steps that have been picked, and takes the old list as a spare buffer.
pub fn Extractor.move_steps(edit self, edit to: List<Step>) { swap(edit @steps, edit to) }

// Returns an id's new number, if its step has been picked.
pub inline fn Extractor.position(self, id: Id) -> Id? {
  claim if result is some(at) { at < @ids.size and @ids[at] == id } else { not @ids.has(id) }

  place = @places[place_for(id, @places.size)]
  if place.position_after == 0 { return none }
  if place.id == id { place.position_after - 1 } else { u32(try @ids.find(id)) }
}

// Starts again, with just the steps that a point and a curve need. Returns their new numbers.
pub inline fn Extractor.pick_both(edit self, from: [Step], point: Id, curve: Id) -> (Id, Id) {
  claim @has_copied(from)
  claim are_just_the_steps(@steps, result.0, result.1)
  claim @ids[result.0] == point and @ids[result.1] == curve
  claim if are_of_right_kinds(from, point, curve) { are_of_right_kinds(@steps, result.0, result.1) }

  @clear()
  new_point = @pick(from, point)
  new_curve = @pick(from, curve)

  proof inputs_are_needed(@steps, new_point, new_curve)
  proof if are_of_right_kinds(from, point, curve) { copies_keep_kinds(@steps, @ids, from) }
  (new_point, new_curve)
}

// Picks a step and all that's used to define it, and returns its new number.
fn Extractor.pick(edit self, from: [Step], goal: Id) -> Id {
  proved require @has_copied(from)
  claim @has_copied(from)
  claim result < @ids.size and @ids[result] == goal
  claim (old @steps).is_prefix_of(@steps) and (old @ids).is_prefix_of(@ids)

  // It picks nothing that the goal doesn't need.
  claim every id in old @steps.size..@steps.size { id == result or is_an_input(@steps, id) }

  if @position(goal) is some(picked) { return picked }

  // A figure can be deeper than the stack, so this keeps its own.
  var id = goal
  loop {
    invariant are_copies(@steps, @ids, from)
    invariant is_trail(@pending + [id], goal, @ids, from)
    invariant every at in old @steps.size..@steps.size {
      is_an_input(@steps, at) or is_awaited(@ids[at], @pending + [id], from)
    }

    step = from[id]
    var a: Id = 0, b: Id = 0, c: Id = 0
    if step.construction is not :any_point {
      a = @position(step.slots[0]) else {
        @pending.push(replace(edit id, step.slots[0]))
        continue
      }

      b = @position(step.slots[1]) else {
        @pending.push(replace(edit id, step.slots[1]))
        continue
      }

      c = @position(step.slots[2]) else {
        @pending.push(replace(edit id, step.slots[2]))
        continue
      }
    }

    @ids.push(id)
    @steps.push(Step.of_slots(step.construction, [a, b, c]))
    position_after = u32(@ids.size)
    edit place = @places[place_for(id, @places.size)]
    if place.position_after == 0 { place = Place { id, position_after } }

    id = @pending.pop() else return position_after - 1
  }
}

// Free points aren't counted as steps.
pub fn Conjecture.step_count(self) -> Size {
  @steps.count(step => step.construction is not :any_point)
}

// Fewer steps make a simpler conjecture, and then fewer free points do.
pub fn Conjecture.complexity(self) -> (Int, Int) { (@step_count(), @steps.size) }

// All of these objects of the scene are in it, each still defined as it is there.
pub spec fn Conjecture.is_about(self, objects: [Id]) -> Bool {
  every object in objects {
    any origin in @origins { origin == some(object) }
  }
}

pub fn Conjecture.has_objects(self, objects: [Id]) -> Bool {
  claim result == @is_about(objects)

  objects.all(object => @origins.has(some(object)))
}

// Says whether an object is a free point that only one step uses, and that isn't the conjecture's
// point.
pub fn Conjecture.is_loose_end(self, id: Id) -> Bool {
  if @steps[id].construction is not :any_point or id == @point { return false }
  var users = 0
  for step in @steps {
    [a, b, c] = step.slots
    users += Int(((a == id) | (b == id) | (c == id)) & (step.construction is not :any_point))
  }

  users == 1
}

// Each step comes after its inputs.
pub spec fn is_in_order(steps: [Step]) -> Bool {
  every id in 0..steps.size { steps[id].is_before(id) }
}

// `used` is an input of the object `id`, or of one of its inputs, and so on.
pub spec fn is_used_to_define(steps: [Step], used: Int, id: Int) -> Bool {
  decreases max(id, 0)

  0 <= id < steps.size and any input in steps[id].inputs() {
    input == used or (input < id and is_used_to_define(steps, used, input))
  }
}

spec fn is_needed(steps: [Step], id: Int, goal: Int) -> Bool {
  id == goal or is_used_to_define(steps, id, goal)
}

// They include every step that the point and the curve need, each after its inputs, and no other.
pub spec fn are_just_the_steps(steps: [Step], point: Id, curve: Id) -> Bool {
  point < steps.size
    and curve < steps.size
    and is_in_order(steps)
    and every id in 0..steps.size { is_needed(steps, id, point) or is_needed(steps, id, curve) }
}

pub spec fn Conjecture.has_just_its_steps(self) -> Bool {
  are_just_the_steps(@steps, @point, @curve) and @origins.size == @steps.size
}

// It's about a point and a curve, and each step's inputs are of the kinds that it takes.
pub spec fn are_of_right_kinds(steps: [Step], point: Id, curve: Id) -> Bool {
  point < steps.size
    and steps[point].kind() is :point
    and curve < steps.size
    and steps[curve].kind() is not :point
    and every id in 0..steps.size { steps[id].has_inputs_in(steps) }
}

pub spec fn Conjecture.is_well_formed(self) -> Bool {
  @has_just_its_steps() and are_of_right_kinds(@steps, @point, @curve)
}

// The point is one of the curve's own inputs, or the curve is one of the point's.
pub fn Conjecture.repeats_a_step(self) -> Bool {
  (@steps.get(@curve) is some(curve) and curve.inputs().has(@point))
    or (@steps.get(@point) is some(point) and point.inputs().has(@curve))
}

// The curve was used to define the point, or was itself drawn through the point.
pub spec fn Conjecture.is_circular(self) -> Bool {
  is_used_to_define(@steps, @curve, @point)
    or (@curve < @steps.size and @steps[@curve].inputs().has(@point))
}

// What has to be true of any conjecture that goes to trial.
pub spec fn Conjecture.is_proper(self) -> Bool { @is_well_formed() and not @is_circular() }

pub fn Conjecture.is_by_definition(self) -> Bool {
  claim result == @is_circular()

  if @steps[@curve].inputs().has(@point) { return true }
  if not @steps.any(step => step.slots.has(@curve)) {
    proof no_input_defines_nothing(@steps, @curve, @point)
    return false
  }

  var uses_curve = List<Bool>()
  for id, step in @steps {
    invariant uses_curve.size == id
    invariant every done in 0..id { uses_curve[done] == is_used_to_define(@steps, @curve, done) }

    uses_curve.push(step.inputs().any(input => input == @curve or uses_curve[input]))
  }

  uses_curve[@point]
}

// Says whether the conjecture is no surprise: it holds by definition, or it's routine.
pub fn Conjecture.is_obvious(self) -> Bool {
  claim result == (@is_circular() or @steps.all(step => is_linear(step.construction)))

  @is_by_definition() or @steps.all(step => is_linear(step.construction))
}

// What's made by these alone, with no right angle, circle or crossing, follows by adding vectors.
fn is_linear(construction: Construction) -> Bool {
  construction is :any_point | :any_on_line | :any_collinear | :midpoint | :reflect_in_point | :line
    | :parallel
}

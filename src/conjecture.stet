// A statement that a point lies on a line or circle, with the steps that construct the two.
import ./steps { Construction, Id, Step }

// It stands on its own: its ids are positions in its own steps.
pub data Conjecture {
  steps: List<Step> = [],
  origins: List<Id?> = [],  // each object's id in the scene, unless generalizing has changed it
  point: Id = 0,
  curve: Id = 0,
}

// Picks out the steps that some goals need, each after its inputs, and numbers them from 0. It
// keeps its buffers from one use to the next.
pub type Extractor {
  pub readonly steps: List<Step> = [],
  pub readonly ids: List<Id> = [],  // the id that each of those steps had
  // For each hash, the position of the latest id that has it. Stale ones are never cleared, since
  // `ids` shows which they are.
  latest: [Id; hashes] = [0; hashes],
}

const hashes = 1024

pub fn Extractor.new() -> Extractor { Extractor {} }

pub fn Extractor.clear(edit self) {
  @steps.clear()
  @ids.clear()
}

// Returns an id's new number, if its step has been picked.
pub inline fn Extractor.position(self, id: Id) -> Id? {
  guess = @latest[id % hashes]
  found = try @ids.get(guess)
  if found == id { return guess }
  if found % hashes != id % hashes { return none }
  u32(try @ids.find(id))
}

// Picks a step and all that's used to define it, and returns its new number.
pub inline fn Extractor.pick(edit self, from: [Step], id: Id) -> Id {
  @position(id) else @pick_new(from, id)
}

fn Extractor.pick_new(edit self, from: [Step], id: Id) -> Id {
  step = from[id].with_inputs(input => @pick(from, input))
  position = u32(@ids.size)
  @latest[id % hashes] = position
  @ids.push(id)
  @steps.push(step)
  position
}

// Free points aren't counted as steps.
pub fn Conjecture.step_count(self) -> Size { @steps.count(step => not step.inputs().is_empty()) }

// Fewer steps make a simpler conjecture, and then fewer free points do.
pub fn Conjecture.complexity(self) -> (Int, Int) { (@step_count(), @steps.size) }

// `used` is an input of the object `id`, or of one of its inputs, and so on.
pub spec fn is_used_to_define(steps: [Step], used: Int, id: Int) -> Bool {
  decreases max(id, 0)

  0 <= id < steps.size and any input in steps[id].inputs() {
    input == used or (input < id and is_used_to_define(steps, used, input))
  }
}

// Says whether the curve was used to define the point, or was itself drawn through the point.
pub fn Conjecture.is_by_definition(self) -> Bool {
  tested claim result
    == (is_used_to_define(@steps, @curve, @point) or @steps[@curve].inputs().has(@point))

  if @steps[@curve].inputs().has(@point) { return true }
  if not @steps.any(step => step.slots.has(@curve)) { return false }

  var uses_curve = List<Bool>()
  for id, step in @steps {
    invariant uses_curve.size == id
    invariant every done in 0..id { uses_curve[done] == is_used_to_define(@steps, @curve, done) }

    uses_curve.push(step.inputs().any(input => input == @curve or uses_curve[input]))
  }

  uses_curve[@point]
}

// Says whether the conjecture is no surprise: it holds by definition, or it's routine.
pub fn Conjecture.is_obvious(self) -> Bool {
  claim if not result { not is_used_to_define(@steps, @curve, @point) }

  @is_by_definition() or @steps.all(step => is_linear(step.construction))
}

// What's made by these alone, with no right angle, circle or crossing, follows by adding vectors.
fn is_linear(construction: Construction) -> Bool {
  construction is :any_point | :any_on_line | :any_collinear | :midpoint | :reflect_in_point | :line
    | :parallel
}

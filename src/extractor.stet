// Picks out the steps that some goals need, each after its inputs, and numbers them from 0.
import ./conjecture {
  are_just_the_steps, are_of_right_kinds, is_in_order, is_needed, is_used_to_define,
}
import ./steps { Id, Step }

part proofs/extractor

// It keeps its buffers from one use to the next.
pub type Extractor {
  pub readonly steps: List<Step> = [],
  pub readonly ids: List<Id> = [],  // the id that each of those steps had
  pending: List<Id> = [],           // steps that are waiting for an input
  places: List<Place> = List.filled(fewest_places, empty_place),
}
  claim are_places_of(@places, @ids)

// A slot of a hash table, which holds an id and its position among those that have been picked.
// That's stored plus one, so that zero can mean an empty place.
data Place { id: Id, position_plus_one: Id }

const empty_place = Place { id: 0, position_plus_one: 0 }

inline fn Place.is_empty(self) -> Bool { @position_plus_one == 0 }

// A place goes to the first id that has its hash. Any other has to be searched for, so there are
// many more places than ids.
const fewest_places = 1024
const places_per_id = 8

// The number of places is a power of two.
inline fn place_for(id: Id, count: Size) -> Int {
  claim if count > 0 { 0 <= result < count }

  Int(id) & (count - 1)
}

pub fn Extractor.new() -> Extractor { Extractor {} }

// It holds copies of some steps, under new numbers, and each comes after its inputs.
pub spec fn Extractor.has_copied(self, from: [Step]) -> Bool {
  @pending.is_empty() and are_copies(@steps, @ids, from)
}

pub fn Extractor.clear(edit self) {
  claim @steps.is_empty() and @ids.is_empty() and @pending.is_empty()

  for id in @ids { @places[place_for(id, @places.size)] = empty_place }

  // The next goals are likely to need as many steps as the last.
  while @places.size < places_per_id * @ids.size { @places.grow_by(@places.size, empty_place) }

  @pending.clear()
  @steps.clear()
  @ids.clear()
}

// Gives away the steps that have been picked, and takes the old list as a spare buffer.
pub fn Extractor.move_steps(edit self, edit to: List<Step>) { swap(edit @steps, edit to) }

// Returns an id's new number, if its step has been picked.
pub inline fn Extractor.position(self, id: Id) -> Id? {
  claim if result is some(at) { at < @ids.size and @ids[at] == id } else { not @ids.has(id) }

  place = @places[place_for(id, @places.size)]
  if place.is_empty() { return none }
  if place.id == id { place.position_plus_one - 1 } else { u32(try @ids.find(id)) }
}

// Starts again, with just the steps that a point and a curve need. Returns their new numbers.
pub inline fn Extractor.pick_both(edit self, from: [Step], point: Id, curve: Id) -> (Id, Id) {
  claim @has_copied(from)
  claim are_just_the_steps(@steps, result.0, result.1)
  claim @ids[result.0] == point and @ids[result.1] == curve
  claim if are_of_right_kinds(from, point, curve) { are_of_right_kinds(@steps, result.0, result.1) }

  @clear()
  new_point = @pick(from, point)
  new_curve = @pick(from, curve)

  proof inputs_are_needed(@steps, new_point, new_curve)
  proof if are_of_right_kinds(from, point, curve) { copies_keep_kinds(@steps, @ids, from) }
  (new_point, new_curve)
}

// Picks a step and all that's used to define it, and returns its new number.
fn Extractor.pick(edit self, from: [Step], goal: Id) -> Id {
  proved require @has_copied(from)
  claim @has_copied(from)
  claim result < @ids.size and @ids[result] == goal
  claim (old @steps).is_prefix_of(@steps) and (old @ids).is_prefix_of(@ids)

  // It picks nothing that the goal doesn't need.
  claim every id in old @steps.size..@steps.size { id == result or is_an_input(@steps, id) }

  if @position(goal) is some(picked) { return picked }

  // A figure can be deeper than the stack, so this keeps its own.
  var id = goal
  loop {
    invariant are_copies(@steps, @ids, from)
    invariant is_trail(@pending + [id], goal, @ids, from)
    invariant every at in old @steps.size..@steps.size {
      is_an_input(@steps, at) or is_awaited(@ids[at], @pending + [id], from)
    }

    step = from[id]
    var a: Id = 0, b: Id = 0, c: Id = 0
    if step.construction is not :any_point {
      a = @position(step.slots[0]) else {
        @pending.push(replace(edit id, step.slots[0]))
        continue
      }

      b = @position(step.slots[1]) else {
        @pending.push(replace(edit id, step.slots[1]))
        continue
      }

      c = @position(step.slots[2]) else {
        @pending.push(replace(edit id, step.slots[2]))
        continue
      }
    }

    @ids.push(id)
    @steps.push(Step.of_slots(step.construction, [a, b, c]))
    position_plus_one = u32(@ids.size)
    edit place = @places[place_for(id, @places.size)]
    if place.is_empty() { place = Place { id, position_plus_one } }

    id = @pending.pop() else return position_plus_one - 1
  }
}

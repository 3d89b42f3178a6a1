part of extractor

// No id is listed twice, and each hash that's in use has the place of one of them.
spec fn are_places_of(places: [Place], ids: [Id]) -> Bool {
  places.size > 0
    and (every j in 0..ids.size {
      every i in 0..j { ids[i] != ids[j] }
    })
    and (every i in 0..ids.size { not places[place_for(ids[i], places.size)].is_empty() })
    and every hash in 0..places.size {
      Place { id, position_plus_one } = places[hash]
      places[hash].is_empty()
        or (position_plus_one <= ids.size
          and ids[position_plus_one - 1] == id
          and place_for(id, places.size) == hash)
    }
}

spec fn is_copy(step: Step, ids: [Id], original: Step) -> Bool {
  step.construction == original.construction
    and (step.construction is :any_point or every k in 0..3 {
      step.slots[k] < ids.size and ids[step.slots[k]] == original.slots[k]
    })
}

spec fn are_copies(steps: [Step], ids: [Id], from: [Step]) -> Bool {
  steps.size == ids.size and is_in_order(steps) and every at in 0..steps.size {
    ids[at] < from.size and is_copy(steps[at], ids, from[ids[at]])
  }
}

// The trail leads from the goal to one of its inputs, and so on, and none of it has been picked.
spec fn is_trail(trail: [Id], goal: Id, ids: [Id], from: [Step]) -> Bool {
  trail.size > 0
    and trail[0] == goal
    and (every j in 0..trail.size { not ids.has(trail[j]) })
    and every j in 0..trail.size - 1 { trail[j] < from.size and from[trail[j]].takes(trail[j + 1]) }
}

spec fn is_awaited(id: Id, trail: [Id], from: [Step]) -> Bool {
  any j in 0..trail.size { trail[j] < from.size and from[trail[j]].takes(id) }
}

spec fn is_an_input(steps: [Step], id: Int) -> Bool {
  any user in 0..steps.size { steps[user].takes(id) }
}

proof fn input_is_needed(steps: [Step], id: Int, user: Int, goal: Int) {
  require is_in_order(steps), 0 <= user < steps.size, steps[user].takes(id)
  require is_needed(steps, user, goal)
  claim is_used_to_define(steps, id, goal)
  decreases max(goal, 0)

  if user != goal {
    prove every input in steps[goal].inputs() {
      if input < goal and is_needed(steps, user, input) { is_used_to_define(steps, id, input) }
    } by {
      input_is_needed(steps, id, user, input)
    }
  }
}

proof fn one_input_is_needed(steps: [Step], point: Id, curve: Id, id: Int) {
  require is_in_order(steps), 0 <= id < steps.size
  require every at in 0..steps.size { at == point or at == curve or is_an_input(steps, at) }
  claim is_needed(steps, id, point) or is_needed(steps, id, curve)
  decreases steps.size - id

  if id != point and id != curve and steps.find_where(step => step.takes(id)) is some(user) {
    one_input_is_needed(steps, point, curve, user)

    // Whichever goal needs the user needs its input too.
    if is_needed(steps, user, point) {
      input_is_needed(steps, id, user, point)
    } else {
      input_is_needed(steps, id, user, curve)
    }
  }
}

// If each step but the two goals is an input of another, then the goals need them all.
proof fn inputs_are_needed(steps: [Step], point: Id, curve: Id) {
  require is_in_order(steps), point < steps.size, curve < steps.size
  require every at in 0..steps.size { at == point or at == curve or is_an_input(steps, at) }
  claim are_just_the_steps(steps, point, curve)

  prove every id in 0..steps.size {
    is_needed(steps, id, point) or is_needed(steps, id, curve)
  } by {
    one_input_is_needed(steps, point, curve, id)
  }
}

proof fn copies_keep_kinds(steps: [Step], ids: [Id], from: [Step]) {
  require are_copies(steps, ids, from), every id in 0..from.size { from[id].has_inputs_in(from) }
  claim every at in 0..steps.size { steps[at].has_inputs_in(steps) }
}

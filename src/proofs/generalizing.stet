part of generalizing

spec fn are_sorted_by_kind(points: [Id], curves: [Id], steps: [Step]) -> Bool {
  (every id in points { id < steps.size and steps[id].kind() is :point })
    and every id in curves { id < steps.size and steps[id].kind() is not :point }
}

// It's ready for the next turn, if there is one.
spec fn Sketch.is_ready(self) -> Bool {
  @conjecture.is_well_formed()
    and (@round.turns.is_empty()
      or are_sorted_by_kind(@round.points, @round.curves, @conjecture.steps))
}

spec fn Sketch.can_loosen(self, id: Id, kind: Kind) -> Bool {
  @conjecture.is_well_formed()
    and are_sorted_by_kind(@round.points, @round.curves, @conjecture.steps)
    and @conjecture.steps.get(id)?.kind() == kind
}

// What's listed as touching a point is a curve, and the other way around.
spec fn Sketch.can_tie(self, id: Id) -> Bool {
  steps = @conjecture.steps
  id < steps.size and every other in @turn.touching {
    other < steps.size and (steps[other].kind() is :point) != (steps[id].kind() is :point)
  }
}

spec fn is_input(id: Id, construction: Construction, slot: Int, steps: [Step]) -> Bool {
  id < steps.size and construction.inputs.get(slot) == steps[id].kind()
}

// Any inputs after these are points.
spec fn are_first_inputs(given: [Id], construction: Construction, steps: [Step]) -> Bool {
  every slot in 0..construction.inputs.size {
    if slot < given.size {
      is_input(given[slot], construction, slot, steps)
    } else {
      construction.inputs[slot] is :point
    }
  }
}

proof fn loosening_keeps_kinds(conjecture: Conjecture, longer: [Step], changed: [Step], id: Id) {
  require are_of_right_kinds(conjecture.steps, conjecture.point, conjecture.curve),
    conjecture.steps.is_prefix_of(longer)
  require every added in conjecture.steps.size..longer.size {
    longer[added].construction is :any_point
  }

  require id < longer.size,
    changed.size == longer.size,
    changed == longer.with_item_at(id, changed[id])
  require changed[id].kind() == longer[id].kind(), changed[id].has_inputs_in(longer)
  claim are_of_right_kinds(changed, conjecture.point, conjecture.curve)
}

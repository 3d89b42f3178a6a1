part of canonical

spec fn is_swap_for(swaps: Swaps, construction: Construction) -> Bool {
  [front, back] = layouts[Int(construction)].can_swap
  swaps == 0 or (front and back) or (front and swaps == 1) or (back and swaps == 2)
}

// It only differs where a partner was unknown.
spec fn is_filled_in(before: [Id], after: [Id], unknown: Int) -> Bool {
  after.size == before.size
    and every id in 0..before.size { before[id] == unknown or after[id] == before[id] }
}

spec fn has_known_inputs(step: Step, partners: [Id], unknown: Int) -> Bool {
  every slot in 0..3 {
    slot >= step.construction.inputs.size
      or (step.slots[slot] < partners.size and partners[step.slots[slot]] < unknown)
  }
}

pub spec fn are_goals_in(steps: [Step], goals: [Id]) -> Bool {
  is_in_order(steps) and every goal in goals { goal < steps.size }
}

spec fn Side.is_usual(self) -> Bool {
  are_goals_in(@steps, @goals) and are_swaps_for(@swaps, @steps)
}

spec fn are_paired(goals: [Id], others: [Id], partners: [Id]) -> Bool {
  goals.size == others.size and every i in 0..goals.size { partners.get(goals[i]) == others[i] }
}

spec fn match_in_order(first: Side, second: Side, partners: [Id]) -> Bool {
  are_matched(first.steps, first.goals, second.steps, partners)
    and are_paired(first.goals, second.goals, partners)
}

proof fn layout_is_true(construction: Construction) {
  spec count = construction.inputs.size
  spec layout = layouts[Int(construction)]
  claim count <= 3 and layout.can_swap[0] == (count >= 2 and construction.can_swap(0, 1))

  claim layout.can_swap[1] == (count == 3 and construction.can_swap(1, 2))
  claim count < 3 or layout.can_swap[1] or not layout.can_swap[0]
}

proof fn settles(
  step: Step,
  other: Step,
  swaps: Swaps,
  other_swaps: Swaps,
  partners: [Id],
  unknown: Int,
) {
  require step.construction == other.construction,
    step.is_before(partners.size),
    other.is_before(unknown)
  require is_swap_for(swaps, step.construction), is_swap_for(other_swaps, step.construction)
  require every position in 0..step.construction.inputs.size {
    partners.get(step.slots[orders[swaps][position]]) == other.slots[orders[other_swaps][position]]
  }

  claim has_known_inputs(step, partners, unknown) and is_made_alike(step, other, partners)

  layout_is_true(step.construction)
}

proof fn used_has_partner(first: [Step], second: [Step], partners: [Id], used: Int, id: Id) {
  require are_matched(first, [id], second, partners), is_used_to_define(first, used, id)
  claim 0 <= used < partners.size and partners[used] < second.size
  decreases id

  prove every input in first[id].inputs() {
    if input < id and is_used_to_define(first, used, input) {
      0 <= used < partners.size and partners[used] < second.size
    }
  } by {
    used_has_partner(first, second, partners, used, input)
  }
}

// A conjecture's point and curve need all of its steps, so a match leaves none out.
proof fn match_is_repeat(first: Conjecture, second: Conjecture, partners: List<Id>) {
  require first.has_just_its_steps(), first.steps.size == second.steps.size
  require are_matched(first.steps, [first.point, first.curve], second.steps, partners)
  require partners.get(first.point) == second.point, partners.get(first.curve) == second.curve
  claim is_repeat_of(first, second)

  prove every id in 0..partners.size { partners[id] < second.steps.size } by {
    if is_used_to_define(first.steps, id, first.point) {
      used_has_partner(first.steps, second.steps, partners, id, first.point)
    } else if is_used_to_define(first.steps, id, first.curve) {
      used_has_partner(first.steps, second.steps, partners, id, first.curve)
    }
  }
}

// A conjecture is a repeat of itself, whatever its names.
pub proof fn repeats_itself(first: Conjecture, second: Conjecture) {
  require first.has_just_its_steps(),
    second.steps == first.steps,
    second.point == first.point,
    second.curve == first.curve
  claim is_repeat_of(first, second)

  ids_fit(first)
  partners = range_list(0, first.steps.size).map(id => u32.wrap(id))
  prove every id in 0..partners.size { partners[id] == id }
  prove are_partners(first, second, partners)
}

proof fn ids_fit(conjecture: Conjecture) {
  require conjecture.has_just_its_steps()
  claim conjecture.steps.size <= 1 << 32

  conjecture.last_step_is_a_goal()
}

proof fn partners_in_turn(
  a: Conjecture,
  b: Conjecture,
  c: Conjecture,
  first: List<Id>,
  second: List<Id>,
) {
  require are_partners(a, b, first), are_partners(b, c, second)
  claim is_repeat_of(a, c)

  both = first.map(id => second.get(id) else 0)
  prove every id in 0..both.size {
    both[id] < c.steps.size and is_made_alike(a.steps[id], c.steps[both[id]], both)
  }
}

pub proof fn repeats_in_turn(a: Conjecture, b: Conjecture, c: Conjecture) {
  require is_repeat_of(a, b), is_repeat_of(b, c)
  claim is_repeat_of(a, c)

  prove every first: List<Id> {
    every second: List<Id> {
      if are_partners(a, b, first) and are_partners(b, c, second) { is_repeat_of(a, c) }
    }
  } by {
    partners_in_turn(a, b, c, first, second)
  }
}

part of conjecture

proof fn no_input_defines_nothing(steps: [Step], unused: Id, id: Int) {
  require every step in steps { not step.slots.has(unused) }
  claim not is_used_to_define(steps, unused, id)
  decreases max(id, 0)

  if 0 <= id < steps.size {
    prove every input in steps[id].inputs() {
      if input < id { not is_used_to_define(steps, unused, input) }
    } by {
      if input < id { no_input_defines_nothing(steps, unused, input) }
    }
  }
}

proof fn users_come_later(steps: [Step], used: Int, id: Int) {
  require is_in_order(steps), is_used_to_define(steps, used, id)
  claim used < id
  decreases max(id, 0)

  prove every input in steps[id].inputs() {
    if input < id and is_used_to_define(steps, used, input) { used < id }
  } by {
    users_come_later(steps, used, input)
  }
}

pub proof fn Conjecture.last_step_is_a_goal(self) {
  require @has_just_its_steps()
  claim @steps.size == max(@point, @curve) + 1

  last = @steps.size - 1
  if is_used_to_define(@steps, last, @point) { users_come_later(@steps, last, @point) }
  if is_used_to_define(@steps, last, @curve) { users_come_later(@steps, last, @curve) }
}

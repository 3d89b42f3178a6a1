import random
import ./plain_generalizing { construction_order }
import ./samples { any_figure }

test "an object's dependents are those that need it, whatever was asked before" (seed: u64) {
  var rng = random.new(seed), dependents = Dependents()
  for _ in 0..3 {
    steps = any_figure(edit rng).steps
    for _ in 0..10 {
      id = u32(rng.below(steps.size))
      if steps[id].construction is :any_point { continue }
      dependents.start(steps, id)
      for _ in 0..rng.below(5) {
        other = u32(rng.below(steps.size))
        expect dependents.has(steps, other) == construction_order(steps, [other]).has(id)
      }
    }
  }
}

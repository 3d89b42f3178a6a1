// Tells which objects move with a given one: itself, and all that it's used to define.
//
// It only reads the steps as far as it's asked to. A loosening that fails usually does so within a
// few steps, and then shouldn't cost more for being in a conjecture that has thousands.
import ./steps { Id, Step }

// Only the marks from `first` up to `end` can be true.
pub type Dependents { marks: List<Bool> = [], first: Size = 0, pub readonly end: Size = 0 }

pub fn Dependents.new() -> Dependents { Dependents {} }

// Turns to another object, which isn't a free point. Each step has to come after its inputs.
pub inline fn Dependents.start(edit self, steps: [Step], id: Id) {
  for edit mark in @marks[@first..@end] { mark = false }
  @marks.grow_to(steps.size, false)
  @marks[id] = true
  (@first, @end) = (id, id + 1)
}

pub inline fn Dependents.has(edit self, steps: [Step], id: Size) -> Bool {
  edit marks = @marks[..]
  for other in @end..=id {
    [a, b, c] = steps[other].slots
    marks[other] = marks[a] | marks[b] | marks[c]
  }

  @end = max(@end, id + 1)
  marks[id]
}

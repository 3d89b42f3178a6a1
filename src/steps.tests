import random

const triangle = [Step(:any_point, []), Step(:any_point, []), Step(:any_point, [])]

fn draw_with(seed: u64, extra: [Step]) -> List<Shape> {
  var rng = random.new(seed)
  field = Field.random(edit rng)
  draw(field, triangle[..] + extra, edit rng)
}

test "a triangle with an incenter can always be drawn" (seed: u64) {
  expect draw_with(seed, [Step(:incenter, [0, 1, 2])]).size == 4
}

test "the step that's always degenerate is blamed, and not an incenter before it" (seed: u64) {
  expect draw_with(seed, [Step(:incenter, [0, 1, 2]), Step(:line, [3, 3])]) fails Degenerate {
    step: 4,
  }
}

// These have a point (0) that's on two lines (3, 4) and two circles (5, 6).
const curves_through_a_point = [
  Step(:line, [0, 1]),
  Step(:line, [0, 2]),
  Step(:circle, [0, 1, 2]),
  Step(:circle_around, [1, 0]),
]

test "each construction makes its kind of object, and just the inputs that can swap do" {
  construction = each(Construction.all)
  takes_point_off_line = construction is :foot | :reflect_in_line | :parallel
  var inputs = List<Id>()
  for position, kind in construction.inputs {
    earlier = construction.inputs[..position].count(other => other == kind)
    first = match kind {
      :point => if takes_point_off_line { 2 } else { 0 }
      :line => 3
      :circle => 5
    }

    inputs.push(u32(first + earlier))
  }

  made = draw_with(1, curves_through_a_point[..] + [Step(construction, inputs)])[7]
  expect made.kind() == construction.output

  for position in 1..inputs.size {
    if construction.inputs[position - 1] != construction.inputs[position] { continue }
    var swapped = copy inputs
    swapped.swap(position - 1, position)
    again = draw_with(1, curves_through_a_point[..] + [Step(construction, swapped)])[7]
    expect (again == made) == construction.can_swap(position - 1, position)
  }
}

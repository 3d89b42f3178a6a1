// The plain way to recognize a repeat. Two conjectures say the same if their forms are equal.
import ./conjecture { Conjecture }
import ./plain_generalizing { extract }
import ./steps { Step }

pub fn canonical_form(conjecture: Conjecture) -> Conjecture {
  var start = conjecture.steps.map(step => mix(0, u64(Int(step.construction))))
  for goal in [conjecture.point, conjecture.curve] { start[goal] = mix(start[goal], 1) }
  colors = distinct_colors(conjecture.steps, start)
  reordered = conjecture.steps.map(step => with_sorted_inputs(step, colors))
  extract(reordered, conjecture.point, conjecture.curve, _ => none)
}

pub fn with_sorted_inputs(step: Step, colors: [u64]) -> Step {
  var inputs = copy step.inputs()
  for end in reverse 1..inputs.size {
    for i in 0..end {
      if step.construction.can_swap(i, i + 1) and colors[inputs[i]] > colors[inputs[i + 1]] {
        inputs.swap(i, i + 1)
      }
    }
  }

  Step(step.construction, inputs)
}

// Where objects can't be told apart, this tries singling out each, and keeps the lowest outcome.
fn distinct_colors(steps: [Step], take colors: List<u64>) -> List<u64> {
  loop {
    distinct = Set.of(colors).size
    spread(steps, edit colors)
    if Set.of(colors).size <= distinct { break }
  }

  tied = colors.filter(color => colors.count(other => other == color) > 1).min() else return colors
  var outcomes = List<List<u64>>()
  for id, color in colors {
    if color != tied { continue }
    var singled_out = copy colors
    singled_out[id] = mix(tied, 1)
    outcomes.push(distinct_colors(steps, singled_out))
  }

  outcomes.min_by(outcome => outcome.sorted()) else panic("some object has that color")
}

// Mixes each object's color with those of its inputs, and then with those of the steps that use it.
fn spread(steps: [Step], edit colors: [u64]) {
  for id, step in steps {
    var from_inputs: u64 = 0
    for position, input in step.inputs() {
      from_inputs +%= mix(colors[input], role(step, position))
    }

    colors[id] = mix(colors[id], from_inputs)
  }

  var from_users = List.filled(steps.size, u64(0))
  for id, step in reverse steps {
    colors[id] = mix(colors[id], from_users[id])
    for position, input in step.inputs() {
      from_users[input] +%= mix(colors[id], role(step, position))
    }
  }
}

// Inputs that can be swapped have the same role.
fn role(step: Step, position: Size) -> u64 {
  var first = position
  while first > 0 and step.construction.can_swap(first - 1, first) { first -= 1 }
  u64(first)
}

fn mix(color: u64, other: u64) -> u64 {
  mixed = (color *% 0x9e37_79b9_7f4a_7c15 +% other +% 1) *% 0xbf58_476d_1ce4_e5b9
  mixed ^ (mixed >> 29)
}

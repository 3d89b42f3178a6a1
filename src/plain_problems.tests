// The plain way to recognize the same problem, which tries every pairing and uses no hashes.
import ./conjecture { Conjecture }
import ./steps { Id, Step }

fn statements(conjecture: Conjecture) -> Map<Text, List<Id>> {
  (point, curve) = (conjecture.steps[conjecture.point], conjecture.steps[conjecture.curve])
  var said = Map<Text, List<Id>>()
  said["lies on"] = [conjecture.point, conjecture.curve]
  if curve.construction is :line { said["collinear"] = curve.inputs() + [conjecture.point] }
  if curve.construction is :circle { said["concyclic"] = curve.inputs() + [conjecture.point] }
  if point.construction is :intersect and curve.kind() is :line {
    said["concurrent"] = point.inputs() + [conjecture.curve]
  }

  said
}

fn every_order(ids: [Id]) -> List<List<Id>> {
  [first, ..] = ids else return [[]]
  every_order(ids[1..]).flat_map(rest => {
    List.filled_by(ids.size, at => rest[..at] + [first] + rest[at..])
  })
}

fn input_orders(step: Step) -> List<List<Id>> {
  match step.construction {
    :any_collinear | :incenter | :midpoint | :intersect | :line | :perpendicular_bisector | :circle
      | :circle_on_diameter => every_order(step.inputs())
    :second_on_circle => every_order(step.inputs()).filter(order => order[0] == step.slots[0])
    else => [copy step.inputs()]
  }
}

// Says whether the wanted pairs can join those that have been made, along with their inputs.
fn can_pair(first: [Step], second: [Step], made: [(Id, Id)], wanted: [(Id, Id)]) -> Bool {
  (id, other) = wanted.first() else return true
  if made.has((id, other)) { return can_pair(first, second, made, wanted[1..]) }
  if made.any(pair => pair.0 == id or pair.1 == other) { return false }
  first[id].construction == second[other].construction
    and input_orders(second[other]).any(order => {
      can_pair(first, second, made + [(id, other)], pairs(first[id].inputs(), order) + wanted[1..])
    })
}

fn pairs(ids: [Id], others: [Id]) -> List<(Id, Id)> {
  List.filled_by(ids.size, i => (ids[i], others[i]))
}

pub fn plain_is_same_problem(first: Conjecture, second: Conjecture) -> Bool {
  said_by_second = statements(second)
  statements(first).any((words, objects) => {
    said_by_second.get(words) is some(others)
      and every_order(others)
        .any(order => can_pair(first.steps, second.steps, [], pairs(objects, order)))
  })
}

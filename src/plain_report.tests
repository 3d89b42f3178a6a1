// The plain way to word a conjecture.
import ./conjecture { Conjecture }
import ./report { name_prefix, phrase }
import ./steps { Step }

// Objects of the starting figure keep the coach's names. Others get ones that the coach hasn't
// used.
fn choose_names(conjecture: Conjecture, given: [Text]) -> List<Text> {
  var names = List<Text>(), last_numbers = [0; 3]
  for id, origin in conjecture.origins {
    if origin is some(in_scene) and in_scene < given.size {
      names.push(given[in_scene])
      continue
    }

    kind = conjecture.steps[id].kind()
    edit number = last_numbers[Int(kind)]
    number += 1
    while given.has("{name_prefix(kind)}{number}") { number += 1 }
    names.push("{name_prefix(kind)}{number}")
  }

  names
}

fn describe(step: Step, names: [Text]) -> Text {
  var text: Text = phrase(step.construction)
  for position, input in step.inputs() { text = text.replace("${position + 1}", names[input]) }
  text
}

pub fn plain_conjecture_text(
  number: Int,
  conjecture: Conjecture,
  given_names: [Text],
  trial_count: Int,
) -> Text {
  names = choose_names(conjecture, given_names)
  var free_points = List<Text>(), definitions = ""
  for id, step in conjecture.steps {
    if step.construction is :any_point {
      free_points.push(names[id])
    } else {
      definitions.add("  Let {names[id]} be {describe(step, names)}.\n")
    }
  }

  var text =
    "Conjecture {number} (unproved): {conjecture.step_count().with_noun("step", "steps")}, "
  text.add("passed {trial_count.with_noun("fresh trial", "fresh trials")}\n")
  text.add("  Take any points {free_points.sorted().join(", ")}.\n")
  text.add(definitions)
  text.add("  Then {names[conjecture.point]} lies on {names[conjecture.curve]}.\n")
  text
}

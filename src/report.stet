// Words a conjecture for students.
import ./conjecture { Conjecture }
import ./steps { Construction, Kind, Step }

// $1, $2 and $3 stand for the inputs.
table phrase(construction: Construction) -> Str {
  :any_point              => "any point"
  :any_on_line            => "any point on $1"
  :any_on_circle          => "any point on $1"
  :any_collinear          => "any point on the line through $1 and $2"
  :incenter               => "the incenter of $1, $2 and $3"
  :midpoint               => "the midpoint of $1 and $2"
  :reflect_in_point       => "the reflection of $1 in the point $2"
  :reflect_in_line        => "the reflection of $1 in the line $2"
  :foot                   => "the foot of the perpendicular from $1 to $2"
  :intersect              => "the intersection of $1 and $2"
  :second_on_line         => "the point other than $1 where $2 meets $3"
  :second_on_circle       => "the point other than $1 where $2 meets $3"
  :center                 => "the center of $1"
  :line                   => "the line through $1 and $2"
  :parallel               => "the line through $1 parallel to $2"
  :perpendicular          => "the line through $1 perpendicular to $2"
  :perpendicular_bisector => "the perpendicular bisector of $1 and $2"
  :tangent                => "the tangent at $1 to $2"
  :circle                 => "the circle through $1, $2 and $3"
  :circle_around          => "the circle centered at $1 through $2"
  :circle_on_diameter     => "the circle whose diameter joins $1 and $2"
}

table name_prefix(kind: Kind) -> Str {
  :point  => "P"
  :line   => "m"
  :circle => "k"
}

// Objects of the starting figure keep the coach's names. Others get ones that the coach hasn't
// used.
fn choose_names(conjecture: Conjecture, given: [Text]) -> List<Text> {
  var names = List<Text>(), last_numbers = [0; 3]
  for id, origin in conjecture.origins {
    if origin is some(in_scene) and in_scene < given.size {
      names.push(given[in_scene])
      continue
    }

    kind = conjecture.steps[id].kind()
    edit number = last_numbers[Int(kind)]
    number += 1
    while given.has("{name_prefix(kind)}{number}") { number += 1 }
    names.push("{name_prefix(kind)}{number}")
  }

  names
}

fn describe(step: Step, names: [Text]) -> Text {
  var text: Text = phrase(step.construction)
  for position, input in step.inputs() { text = text.replace("${position + 1}", names[input]) }
  text
}

pub fn conjecture_text(
  number: Int,
  conjecture: Conjecture,
  given_names: [Text],
  trial_count: Int,
) -> Text {
  names = choose_names(conjecture, given_names)
  var free_points = List<Text>(), definitions = ""
  for id, step in conjecture.steps {
    if step.construction is :any_point {
      free_points.push(names[id])
    } else {
      definitions.add("  Let {names[id]} be {describe(step, names)}.\n")
    }
  }

  var text =
    "Conjecture {number} (unproved): {conjecture.step_count().with_noun("step", "steps")}, "
  text.add("passed {trial_count.with_noun("fresh trial", "fresh trials")}\n")
  text.add("  Take any points {free_points.sorted().join(", ")}.\n")
  text.add(definitions)
  text.add("  Then {names[conjecture.point]} lies on {names[conjecture.curve]}.\n")
  text
}

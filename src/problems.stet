// Recognizes conjectures that are the same problem, even if they put it differently.
import ./canonical { GoalMatcher, are_constructed_alike }
import ./conjecture { Conjecture }
import ./steps { Id }

// What a conjecture can say about some of its objects.
pub type Relation = lies_on | collinear | concyclic | concurrent

pub spec fn says(conjecture: Conjecture, relation: Relation, objects: [Id]) -> Bool {
  point = conjecture.steps.get(conjecture.point) else return false
  curve = conjecture.steps.get(conjecture.curve) else return false
  match relation {
    :lies_on => objects == [conjecture.point, conjecture.curve]
    :collinear => curve.construction is :line and objects == curve.inputs() + [conjecture.point]
    :concyclic => curve.construction is :circle and objects == curve.inputs() + [conjecture.point]
    :concurrent => point.construction is :intersect
      and curve.kind() is :line
      and objects == point.inputs() + [conjecture.curve]
  }
}

// They say one thing about objects that are constructed alike. This isn't transitive, since a
// conjecture can say both that points are collinear and that lines are concurrent.
pub spec fn is_same_problem(first: Conjecture, second: Conjecture) -> Bool {
  opaque

  any relation: Relation {
    any objects: List<Id> {
      any others: List<Id> {
        says(first, relation, objects)
          and says(second, relation, others)
          and are_constructed_alike(first.steps, objects, second.steps, others)
      }
    }
  }
}

// Returns the objects to compare for a relation, or none if there's no need. If two conjectures
// match by `lies_on` then they match by all else that they say, so that's only a last resort.
pub fn subjects(conjecture: Conjecture, relation: Relation) -> List<Id>? {
  claim if result is some(objects) { says(conjecture, relation, objects) }

  (point, curve) = (conjecture.steps[conjecture.point], conjecture.steps[conjecture.curve])
  [l, m, _] = point.slots
  [q, r, s] = curve.slots
  has_three_lines = point.construction is :intersect and curve.kind() is :line
  match relation {
    :collinear if curve.construction is :line => [q, r, conjecture.point]
    :concyclic if curve.construction is :circle => [q, r, s, conjecture.point]
    :concurrent if has_three_lines => [l, m, conjecture.curve]
    :lies_on if curve.construction is not :line | :circle and not has_three_lines => [
      conjecture.point,
      conjecture.curve,
    ]
    else => none
  }
}

pub fn are_same_by(
  relation: Relation,
  first: Conjecture,
  second: Conjecture,
  edit matcher: GoalMatcher,
) -> Bool {
  claim if result and first.has_just_its_steps() and second.has_just_its_steps() {
    is_same_problem(first, second)
  }

  objects = subjects(first, relation) else return false
  others = subjects(second, relation) else return false
  matcher.are_alike(first.steps, objects, second.steps, others)
}

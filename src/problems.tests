import random
import ./plain_generalizing { extract }
import ./plain_problems { plain_is_same_problem }
import ./samples { any_figure, every_pair, medians, stated }
import ./scene

// A conjecture needn't be true to be compared.
const more_objects = """
  J = intersect b c
  u = line G F
  v = line G C
  w = line G A
  base = line B C
  H = foot A base
  k = circle D E F
  j = circle H D E
  i = circle H A E
  p = perpendicular_bisector A B
  q = perpendicular_bisector B C
  r = perpendicular_bisector C A
  O = intersect p q
  O' = intersect q r
  """

fn shared_relations(first: Conjecture, second: Conjecture) -> List<Relation> {
  var matcher = GoalMatcher()
  Relation.all.filter(relation => are_same_by(relation, first, second, edit matcher))
}

fn named(statement: Str) -> Conjecture {
  [point, "on", curve] = statement.words().list() else panic("it names a point and a curve")
  stated("{medians}\n{more_objects}", point, curve)
}

fn in_common(first: Str, second: Str) -> List<Relation> {
  shared_relations(named(first), named(second))
}

test in_common {
  "F on p", "D on q"  => [:lies_on]
  "F on p", "D on p"  => []
  "G on c", "C on u"  => [:collinear]
  "F on v", "C on u"  => [:collinear]
  "G on c", "D on w"  => []
  "G on c", "J on a"  => [:collinear, :concurrent]
  "H on k", "F on j"  => [:concyclic]
  "H on k", "F on i"  => []
  "O on r", "O' on p" => [:concurrent]
  "O on r", "G on c"  => []
}

test "the same problems are recognized as in the plain version" (seed: u64) {
  var rng = random.new(seed)
  described = any_figure(edit rng)
  steps = scene.grow(described.steps, described.allowed + [:line, :intersect], 60, edit rng).steps
  var conjectures =
    every_pair(steps).map(((point, curve)) => extract(steps, point, curve, _ => none))
  rng.shuffle(edit conjectures)
  conjectures.truncate(40)
  for first in conjectures {
    for second in conjectures {
      expect shared_relations(first, second).is_empty() != plain_is_same_problem(first, second)
    }
  }
}

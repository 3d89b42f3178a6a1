import random
import ./figure
import ./generalizing { Sketch }
import ./outline { Outline }
import ./plain_canonical { canonical_form, with_sorted_inputs }
import ./plain_generalizing { extract }
import ./samples { any_scene, every_hit, id_of, medians, stated }

data Form { conjecture: Conjecture, swaps: List<Swaps> = [], hash: u32 = 0 }

const nine_point_circle = """
  points A B C
  D = midpoint B C
  E = midpoint C A
  F = midpoint A B
  k = circle D E F
  a = line B C
  H = foot A a
  """

// Lists the inputs that can be swapped in a random order, which reorders the steps too.
fn shuffled(conjecture: Conjecture, seed: u64) -> Conjecture {
  var rng = random.new(seed)
  reordered = conjecture.steps.map(step => {
    with_sorted_inputs(step, List.filled_by(conjecture.steps.size, _ => rng.next()))
  })

  extract(reordered, conjecture.point, conjecture.curve, id => id)
}

fn Conjecture.form(self) -> Form {
  var form = Form { conjecture: self }, colorer = Colorer()
  form.hash = colorer.find_swaps(@steps, [@point, @curve], edit form.swaps)
  form
}

fn are_same(first: Form, second: Form) -> Bool {
  var partners = List<Id>()
  first.hash == second.hash
    and says_the_same(first.conjecture, first.swaps, second.conjecture, second.swaps, edit partners)
}

test "labels and order make no difference, even in a symmetric conjecture" (seed: u64) {
  for conjecture in [stated(medians, "G", "c"), stated(nine_point_circle, "H", "k")] {
    expect are_same(shuffled(conjecture, seed).form(), conjecture.form())
  }

  expect are_same(
    stated("{medians}\nJ = intersect c a", "J", "b").form(),
    stated(medians, "G", "c").form(),
  )
}

test "labels make no difference when only one step breaks a symmetry" (seed: u64) {
  text = """
    points A B C D
    j = circle A B C
    k = circle A B D
    s = tangent A j
    t = tangent B k
    X = intersect s t
    i = circle A B X
    P = center i
    J = center j
    K = center k
    a = circle A J K
    b = circle B J K
    l = tangent A a
    m = tangent B b
    """

  expect are_same(shuffled(stated(text, "P", "l"), seed).form(), stated(text, "P", "m").form())
}

test "labels make no difference where objects look alike without being symmetric" (seed: u64) {
  text = """
    points A B C D E F
    P = midpoint A C
    Q = midpoint B D
    R = midpoint B E
    S = midpoint A F
    M = midpoint P Q
    N = midpoint R S
    U = midpoint M A
    V = midpoint N B
    W = midpoint U V
    k = circle M N W
    """

  conjecture = stated(text, each("W", "A", "U"), "k")
  expect are_same(shuffled(conjecture, seed).form(), conjecture.form())
}

// Returns a conjecture, which needn't be true, whose steps come in mirrored pairs or are their own
// mirror images. Only its choice of a point and a curve breaks that symmetry.
fn nearly_symmetric(edit rng: random.Rng) -> Conjecture {
  var steps = List.filled(4, Step(:any_point, [])), images: List<Id> = [1, 0, 3, 2]
  for _ in 0..12 {
    id = u32(steps.size)
    (first, second) = (u32(rng.below(id)), u32(rng.below(id)))
    if first == second { continue }
    if images[first] != first and rng.chance(0.5) {
      steps.push(Step(:midpoint, [first, images[first]]))
      images.push(id)
    } else {
      construction: Construction = if rng.chance(0.5) { :midpoint } else { :reflect_in_point }
      steps.push(Step(construction, [first, second]))
      steps.push(Step(construction, [images[first], images[second]]))
      images.extend([id + 1, id])
    }
  }

  count = u32(steps.size)
  steps.push(Step(:circle, rng.sample(List.filled_by(count, id => u32(id)), 3)))
  extract(steps, u32(rng.below(count)), count, _ => none)
}

test "labels and order make no difference to a nearly symmetric conjecture" (seed: u64) {
  var rng = random.new(seed)
  for _ in 0..500 {
    conjecture = nearly_symmetric(edit rng)
    expect are_same(shuffled(conjecture, rng.next()).form(), conjecture.form())
  }
}

test "inputs that can't be swapped keep conjectures apart" {
  text =
    "points A B C\nP = reflect A B\nQ = reflect B A\nk = circle_around A C\nj = circle_around C A"
  forms = [("P", "k"), ("Q", "k"), ("P", "j"), ("Q", "j")].map(((point, curve)) => {
    Form { ..stated(text, point, curve).form(), hash: 0 }
  })

  for i, first in forms {
    for j, second in forms { expect are_same(first, second) == (i == j) }
  }
}

test "the same conjectures are merged as in the plain version" (seed: u64) {
  var rng = random.new(seed)
  scene = any_scene(30, edit rng)
  outline = Outline.of(scene)
  var sketch = Sketch(scene.field), forms = List<(Form, Conjecture)>()
  for (point, curve) in every_hit(scene).first_items(40) {
    sketch.load(outline, point, curve)
    if not sketch.conjecture.is_by_definition() { sketch.generalize(outline, edit rng) }
    for conjecture in [sketch.conjecture, shuffled(sketch.conjecture, rng.next())] {
      forms.push((conjecture.form(), canonical_form(conjecture)))
    }
  }

  for (first, plain_first) in forms {
    for (second, plain_second) in forms {
      expect are_same(first, second) == (plain_first == plain_second)
      expect are_same(Form { ..first, hash: second.hash }, second) == (plain_first == plain_second)
    }
  }
}

// Compares two lists of a figure's objects, by name.
fn are_named_alike(first: Str, second: Str) -> Bool {
  described = figure.parse("""
    points A B C D
    M = midpoint A B
    M' = midpoint B A
    N = midpoint C D
    R = reflect A B
    X = midpoint M C
    Y = midpoint M D
    Y' = midpoint M' D
    """)

  [one, other] = [first, second].map(names => names.words().map(name => id_of(described, name)))
    else panic("there are two")

  var matcher = GoalMatcher()
  matcher.are_alike(described.steps, one, described.steps, other)
}

test are_named_alike {
  "A M C", "B D N"     => true
  "A M C", "A M B"     => false
  "R A", "B R"         => false
  "X Y A B", "B X A Y" => true
  "X Y'", "X Y"        => false
  "X Y", "X Y'"        => false
  "A A B", "C D D"     => true
  "A A B", "A B C"     => false
  "A B C", "A A B"     => false
}

test "goals are alike in any order, whatever other steps there are" (seed: u64) {
  var rng = random.new(seed), matcher = GoalMatcher(), colorer = Colorer()
  for _ in 0..200 {
    drawn = nearly_symmetric(edit rng)
    other = shuffled(drawn, rng.next())
    goals = rng.sample(List.filled_by(drawn.steps.size, id => u32(id)), 2 + rng.below(3))
    var others = goals.map(goal => u32(other.origins.find(goal) else panic("it has every step")))
    rng.shuffle(edit others)
    steps = drawn.steps + [Step(:reflect_in_point, goals[..2])]
    expect matcher.are_alike(steps, goals, other.steps, others)
    expect colorer.hash(steps, goals) == colorer.hash(other.steps, others)
  }
}

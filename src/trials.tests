import ./figure
import ./plain_generalizing { extract }
import ./samples { every_pair, medians, stated }
import ./steps { lies_on }

fn trial(seed: u64) -> Trial {
  var rng = random.new(seed)
  Trial.random(edit rng)
}

test "a theorem passes, and a falsehood doesn't" (seed: u64) {
  expect trial(seed).passes(stated(medians, "G", "c"))
  expect not trial(seed).passes(stated(medians, "F", "a"))
}

test "a theorem about the incenter passes, whichever of the four centers is drawn" (seed: u64) {
  // The center of the circle BIC is on the circumcircle.
  text = "points A B C\nI = incenter A B C\nk = circle A B C\nj = circle B I C\nM = center j"
  expect trial(seed).passes(stated(text, "M", "k"))
}

test "a degenerate figure doesn't pass" (seed: u64) {
  expect not trial(seed).passes(stated("points A B\nM = midpoint A B\nk = circle A M B", "A", "k"))
}

const lucky_prime = 1_073_741_783

fn lucky_trial() -> Trial { Trial(Field.of(lucky_prime) else panic("it's a prime"), 1) }

// X0 is 1,073,741,783 times as far from A as B is, so modulo that prime it's A.
fn true_modulo_one_prime() -> Conjecture {
  var text = "points A B C\nl = line A C\nminus = reflect B A\n", previous = "B"
  for bit in reverse 0..29 {
    mirrored = if (lucky_prime >> bit) % 2 == 1 { "minus" } else { "A" }
    text.add("X{bit} = reflect {mirrored} {previous}\n")
    previous = "X{bit}"
  }

  stated(text, "X0", "l")
}

test "what's only true modulo one prime fails a trial with another" {
  expect lucky_trial().passes(true_modulo_one_prime())
  expect not trial(1).passes(true_modulo_one_prime())
}

const every_construction = """
  points A B C
  I = incenter A B C
  k = circle A B C
  c = line A B
  P = on k
  Q = on c
  R = on A B
  j = circle_around I A
  i = diameter A Q
  S = on j
  T = on i
  O = center k
  M = midpoint A B
  N = reflect A M
  F = foot O c
  G = reflect C c
  b = perpendicular_bisector A B
  h = perpendicular C c
  d = parallel C c
  t = tangent A k
  X = intersect t b
  U = second A c j
  V = second A k j
  e = line G C
  flat = circle A Q R
  W = on flat
  """

fn Trial.passes_plainly(self, conjecture: Conjecture) -> Bool {
  var rng = random.new(@seed)
  shapes = draw(@field, conjecture.steps, edit rng) catch _ { return false }
  lies_on(@field, shapes[conjecture.point], shapes[conjecture.curve])
}

test "a panel agrees with its trials, and they agree with figures that are drawn plainly" {
  described = figure.parse(every_construction)
  trials = List.filled_by(each(1, 3, panel_size), seed => trial(u64(seed)))
  panel = Panel(trials, described.steps.size)
  var rows = List<Row>(), passed = 0
  for (point, curve) in every_pair(described.steps) {
    conjecture = extract(described.steps, point, curve, _ => none)
    expected = trials[0].passes_plainly(conjecture)
    expect trials[0].passes(conjecture) == expected
    expect panel.passes(conjecture, edit rows) == expected
    passed += Int(expected)
  }

  expect passed > 30
}

test "a panel fails a conjecture that any one of its trials fails" {
  var trials = List.filled(panel_size, lucky_trial())
  conjecture = true_modulo_one_prime()
  var rows = List<Row>()
  expect Panel(trials, conjecture.steps.size).passes(conjecture, edit rows)
  trials[each(0..panel_size)] = trial(1)
  expect not Panel(trials, conjecture.steps.size).passes(conjecture, edit rows)
}

test "each trial is in the panel that starts at or just before it" {
  trials = List.filled_by(each(1, panel_size, 2 * panel_size + 1), seed => trial(u64(seed)))
  var tried = List<Trial>()
  each_panel(trials, 1, (first, panel) => {
    expect first == tried.size
    tried.extend(panel.trials.first_items(trials.size - first))
  })

  expect tried == trials
}

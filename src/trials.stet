// Repeats a conjecture on new random figures.
import random { Rng }
import ./buffers { array_of }
import ./conjecture { Conjecture, is_in_order }
import ./field { Field, Residue }
import ./geometry
import ./modulus { Modulus, narrow }
import ./projective { Coordinates, is_on, with_formula }
import ./steps { Id, Step, draw, lies_on }

// Each trial has a prime of its own, so an accident of one prime can't pass them all.
pub data Trial { field: Field, seed: u64 }

pub fn Trial.random(edit rng: Rng) -> Trial {
  Trial { field: Field.random(edit rng), seed: rng.next() }
}

// The random point that a step uses if it makes a free choice.
fn Trial.chance(self, id: Int) -> Coordinates {
  var rng = random.stream(@seed, 2 + id)
  projective.random_point(@field, edit rng)
}

// A random triangle's vertices, and then its incenter.
fn Trial.triangle(self) -> [Coordinates; 4] {
  var rng = random.stream(@seed, 1)
  loop {
    p = geometry.random_point(@field, edit rng)
    q = geometry.random_point(@field, edit rng)
    r = geometry.random_point(@field, edit rng)
    middle = geometry.incenter(@field, p, q, r) else continue
    return array_of(i => Coordinates.of(:point([p, q, r, middle][i])))
  }
}

// Returns the objects that `Trial.triangle` stands for, if the steps have an incenter.
fn triangle_ids(steps: [Step]) -> [Id; 4]? {
  id = try steps.find_where(step => step.construction is :incenter)
  [p, q, r] = steps[id].slots
  are_free = [p, q, r].all(vertex => steps[vertex].construction is :any_point)
  if are_free and p != q and q != r and r != p { [p, q, r, u32(id)] } else { none }
}

// A conjecture whose figure can't be drawn doesn't pass.
pub fn Trial.passes(self, conjecture: Conjecture) -> Bool {
  m = Modulus(@field)
  steps = conjecture.steps
  triangle = triangle_ids(steps)
  var shapes = List.filled_by(steps.size, id => @chance(id))
  for id, step in steps {
    if triangle is some(ids) and ids.find(u32(id)) is some(position) {
      shapes[id] = @triangle()[position]
      continue
    }

    (a, b, c) = projective.operands(step, u32(id), input => steps[input])
    made = with_formula(step.construction, formula => formula(m, shapes[a], shapes[b], shapes[c]))
    if not made.is_sound { return @passes_when_redrawn(conjecture) }
    shapes[id] = made.shape
  }

  is_on(m, shapes[conjecture.point], shapes[conjecture.curve])
}

fn Trial.passes_when_redrawn(self, conjecture: Conjecture) -> Bool {
  var rng = random.new(@seed)
  shapes = draw(@field, conjecture.steps, edit rng) catch _ { return false }
  lies_on(@field, shapes[conjecture.point], shapes[conjecture.curve])
}

pub const panel_size = 8

// One object, as it is in each of a panel's trials.
pub type Row {
  x: [Residue; panel_size] = [0; panel_size],
  y: [Residue; panel_size] = [0; panel_size],
  z: [Residue; panel_size] = [0; panel_size],
  w: [Residue; panel_size] = [0; panel_size],
}

inline fn Row.at(self, lane: Int) -> Coordinates {
  Coordinates { x: narrow(@x[lane]), y: narrow(@y[lane]), z: narrow(@z[lane]), w: narrow(@w[lane]) }
}

inline fn Row.of(shape_in: fn(Int) -> Coordinates) -> Row {
  var row = Row {}
  for lane in 0..panel_size {
    shape = shape_in(lane)
    (row.x[lane], row.y[lane], row.z[lane], row.w[lane]) = (shape.x, shape.y, shape.z, shape.w)
  }

  row
}

// Several trials that run side by side, one in each lane of a vector.
pub type Panel {
  trials: [Trial; panel_size],
  primes: [Residue; panel_size],
  inverses: [u64; panel_size],
  ones: [Residue; panel_size],
  chances: List<Row>,
  triangle: [Row; 4],
}
  // Each lane holds its trial's numbers.
  tested claim every lane in 0..panel_size {
    @modulus(lane) == Modulus(@trials[lane].field)
      and (every i in 0..4 { @triangle[i].at(lane) == @trials[lane].triangle()[i] })
      and every id in 0..@chances.size { @chances[id].at(lane) == @trials[lane].chance(id) }
  }

// It can judge conjectures of up to `most_steps`, counting free points.
pub fn Panel.new(given: [Trial], most_steps: Size) -> Panel {
  require 1 <= given.size <= panel_size

  // Spare lanes repeat a trial.
  trials: [Trial; panel_size] = array_of(lane => given[lane % given.size])
  moduli = trials.map(trial => Modulus(trial.field))
  triangles = trials.map(trial => trial.triangle())
  Panel {
    trials,
    primes: array_of(lane => moduli[lane].prime),
    inverses: array_of(lane => moduli[lane].inverse),
    ones: array_of(lane => moduli[lane].one),
    chances: List.filled_by(most_steps, id => Row.of(lane => trials[lane].chance(id))),
    triangle: array_of(position => Row.of(lane => triangles[lane][position])),
  }
}

inline fn Panel.modulus(self, lane: Int) -> Modulus {
  Modulus { prime: @primes[lane], inverse: @inverses[lane], one: narrow(@ones[lane]) }
}

// Returns none if any lane's figure is degenerate.
simd fn Panel.verdict(self, conjecture: Conjecture, edit rows: [Row]) -> Bool? {
  steps = conjecture.steps
  triangle = triangle_ids(steps)
  var flaws = [0; panel_size]
  for id, step in steps {
    if triangle is some(ids) and ids.find(u32(id)) is some(position) {
      rows[id] = @triangle[position]
      continue
    }

    if step.construction.makes_choice() { rows[id] = @chances[id] }
    (a, b, c) = projective.operands(step, u32(id), input => steps[input])
    first = rows[a]
    second = rows[b]
    third = rows[c]
    rows[id] = with_formula(step.construction, formula => Row.of(lane => {
      made = formula(@modulus(lane), first.at(lane), second.at(lane), third.at(lane))
      flaws[lane] = if made.is_sound { flaws[lane] } else { 1 }
      made.shape
    }))
  }

  point = rows[conjecture.point]
  curve = rows[conjecture.curve]
  var flawed = 0, missed = 0
  for lane in 0..panel_size {
    flawed |= flaws[lane]
    missed |= if is_on(@modulus(lane), point.at(lane), curve.at(lane)) { 0 } else { 1 }
  }

  if flawed != 0 { none } else { missed == 0 }
}

// `rows` is only scratch space.
pub fn Panel.passes(self, conjecture: Conjecture, edit rows: List<Row>) -> Bool {
  require conjecture.steps.size <= @chances.size
  tested claim if is_in_order(conjecture.steps) {
    result == @trials.all(trial => trial.passes(conjecture))
  }

  rows.grow_to(conjecture.steps.size, Row {})
  @verdict(conjecture, edit rows) else @trials.all(trial => trial.passes(conjecture))
}

// Repeats a conjecture on new random figures.
import random { Rng }
import ./buffers { array_of }
import ./conjecture { Conjecture, is_in_order }
import ./definitions { is_a, is_drawing, is_drawn, is_incident, is_result }
import ./field { Field, Residue }
import ./geometry
import ./modulus { Modulus, narrow }
import ./projective { Coordinates, Made, construct, is_on, with_formula }
import ./steps { Construction, Step, are_well_formed, draw }

part proofs/trials

// Each trial has a prime of its own, so an accident of one prime can't pass them all.
pub type Trial { field: Field, seed: u64, triangle: [Coordinates; 4] }
  claim is_triangle(@field, @triangle)

pub fn Trial.new(field: Field, seed: u64) -> Trial {
  Trial { field, seed, triangle: random_triangle(field, seed) }
}

pub fn Trial.random(edit rng: Rng) -> Trial { Trial(Field.random(edit rng), rng.next()) }

// The random point that a step uses if it makes a free choice.
fn Trial.chance(self, id: Int) -> Coordinates {
  claim is_a(@field, :point, result)

  var rng = random.stream(@seed, 2 + id)
  projective.random_point(@field, edit rng)
}

// A random triangle's vertices, and then its incenter.
fn random_triangle(field: Field, seed: u64) -> [Coordinates; 4] {
  claim is_triangle(field, result)

  var rng = random.stream(seed, 1)
  loop {
    p = geometry.random_point(field, edit rng)
    q = geometry.random_point(field, edit rng)
    r = geometry.random_point(field, edit rng)
    middle = geometry.incenter(field, p, q, r) else continue
    return [
      Coordinates.of(:point(p)),
      Coordinates.of(:point(q)),
      Coordinates.of(:point(r)),
      Coordinates.of(:point(middle)),
    ]
  }
}

// Returns the objects that `Trial.triangle` stands for, if the steps have an incenter.
fn triangle_ids(steps: [Step]) -> [Int; 4]? {
  id = try steps.find_where(step => step.construction is :incenter)
  [p, q, r] = steps[id].slots
  are_free = [p, q, r].all(vertex => steps[vertex].construction is :any_point)
  if are_free and p != q and q != r and r != p { [p, q, r, id] } else { none }
}

// The figure that a trial tries first. It's no use if any of its steps isn't sound.
fn Trial.first_figure(self, steps: [Step]) -> List<Made> {
  proved require is_in_order(steps)
  claim never panics
  claim terminates
  claim result.size == steps.size and every id in 0..steps.size { @has_made(steps, result, id) }

  m = Modulus(@field)
  triangle = triangle_ids(steps)
  var figure = List.filled_by(steps.size, id => Made { shape: @chance(id), is_sound: true })
  for id, step in steps {
    invariant figure.size == steps.size
    invariant every later in id..steps.size { figure[later].shape == @chance(later) }
    invariant every done in 0..id { @has_made(steps, figure, done) }

    if triangle is some(ids) and ids.find(id) is some(position) {
      figure[id] = Made { shape: @triangle[position], is_sound: true }
      continue
    }

    (a, b, c) = projective.operands(step, id, steps)
    figure[id] = construct(step.construction, m, figure[a].shape, figure[b].shape, figure[c].shape)
  }

  figure
}

// Draws the steps on the trial's random figure, or returns none if that can't be done.
fn Trial.figure(self, steps: [Step]) -> List<Coordinates>? {
  proved require is_in_order(steps)
  claim if result is some(shapes) and are_well_formed(steps) { is_drawing(@field, steps, shapes) }

  tried = @first_figure(steps)
  if tried.all(made => made.is_sound) {
    shapes = tried.map(made => made.shape)
    proof if are_well_formed(steps) { @sound_steps_are_drawn(steps, tried, shapes, steps.size) }
    return shapes
  }

  var rng = random.new(@seed)
  shapes = draw(@field, steps, edit rng) catch _ { return none }
  shapes.map(shape => Coordinates.of(shape))
}

pub fn Trial.can_draw(self, conjecture: Conjecture) -> Bool {
  proved require conjecture.has_just_its_steps()

  @figure(conjecture.steps) is not none
}

// On the trial's figure, each object is what ./definitions says, no step is degenerate, and the
// point is on the curve.
pub spec fn Trial.confirms(self, conjecture: Conjecture) -> Bool {
  conjecture.is_well_formed()
    and @figure(conjecture.steps) is some(shapes)
    and is_drawing(@field, conjecture.steps, shapes)
    and is_incident(@field, shapes[conjecture.point], shapes[conjecture.curve])
}

// A conjecture whose figure can't be drawn doesn't pass.
pub fn Trial.passes(self, conjecture: Conjecture) -> Bool {
  proved require conjecture.has_just_its_steps()
  claim if conjecture.is_well_formed() { result == @confirms(conjecture) }

  shapes = @figure(conjecture.steps) else return false

  is_on(Modulus(@field), shapes[conjecture.point], shapes[conjecture.curve])
}

pub spec fn has_passed(conjecture: Conjecture, trials: [Trial]) -> Bool {
  conjecture.has_just_its_steps() and every trial in trials { trial.passes(conjecture) }
}

pub proof fn passing_confirms(conjecture: Conjecture, trials: [Trial]) {
  require conjecture.is_well_formed(), has_passed(conjecture, trials)
  claim every trial in trials { trial.confirms(conjecture) }
}

pub const panel_size = 8

// One object, as it is in each of a panel's trials.
pub type Row {
  x: [Residue; panel_size] = [0; panel_size],
  y: [Residue; panel_size] = [0; panel_size],
  z: [Residue; panel_size] = [0; panel_size],
  w: [Residue; panel_size] = [0; panel_size],
}

inline fn Row.at(self, lane: Int) -> Coordinates {
  Coordinates { x: narrow(@x[lane]), y: narrow(@y[lane]), z: narrow(@z[lane]), w: narrow(@w[lane]) }
}

inline fn Row.of(shape_in: fn(Int) -> Coordinates) -> Row {
  claim every lane in 0..panel_size { result.at(lane) == shape_in(lane) }

  var row = Row {}
  for lane in 0..panel_size {
    shape = shape_in(lane)
    (row.x[lane], row.y[lane], row.z[lane], row.w[lane]) = (shape.x, shape.y, shape.z, shape.w)
  }

  row
}

// Several trials that run side by side, one in each lane of a vector.
pub type Panel {
  pub readonly trials: [Trial; panel_size],
  primes: [Residue; panel_size],
  inverses: [u64; panel_size],
  ones: [Residue; panel_size],
  chances: List<Row>,
  triangle: [Row; 4],
}
  // Each lane holds its trial's numbers.
  claim every lane in 0..panel_size {
    m = Modulus(@trials[lane].field)
    @primes[lane] == m.prime and @inverses[lane] == m.inverse and @ones[lane] == m.one
  }

  claim every lane in 0..panel_size {
    every i in 0..4 { @triangle[i].at(lane) == @trials[lane].triangle[i] }
  }

  claim every lane in 0..panel_size {
    every id in 0..@chances.size { @chances[id].at(lane) == @trials[lane].chance(id) }
  }

fn corner(trials: [Trial; panel_size], position: Size) -> Row {
  Row.of(lane => trials[lane].triangle[position])
}

// It can judge conjectures that have up to `most_objects` objects.
pub fn Panel.new(given: [Trial], most_objects: Size) -> Panel {
  require 1 <= given.size <= panel_size
  claim every trial in given { result.trials.has(trial) }
  claim every trial in result.trials { given.has(trial) }

  // Spare lanes repeat a trial.
  trials: [Trial; panel_size] = array_of(lane => given[lane % given.size])
  moduli = trials.map(trial => Modulus(trial.field))
  Panel {
    trials,
    primes: array_of(lane => moduli[lane].prime),
    inverses: array_of(lane => moduli[lane].inverse),
    ones: array_of(lane => moduli[lane].one),
    chances: List.filled_by(most_objects, id => Row.of(lane => trials[lane].chance(id))),
    triangle: [corner(trials, 0), corner(trials, 1), corner(trials, 2), corner(trials, 3)],
  }
}

inline fn Panel.modulus(self, lane: Int) -> Modulus {
  require 0 <= lane < panel_size
  claim result == Modulus(@trials[lane].field)

  Modulus.of_parts(
    proof_only(@trials[lane].field),
    @primes[lane],
    @inverses[lane],
    narrow(@ones[lane]),
  )
}

inline fn Panel.apply(
  self,
  formula: fn(Modulus, Coordinates, Coordinates, Coordinates) -> Made,
  a: Row,
  b: Row,
  c: Row,
  edit flaws: [Int; panel_size],
) -> Row {
  claim every lane in 0..panel_size {
    made = formula(@modulus(lane), a.at(lane), b.at(lane), c.at(lane))
    result.at(lane) == made.shape
      and flaws[lane] == if made.is_sound { (old flaws)[lane] } else { 1 }
  }

  var row = Row {}
  for lane in 0..panel_size {
    invariant every later in lane..panel_size { flaws[later] == (old flaws)[later] }
    invariant every done in 0..lane {
      made = formula(@modulus(done), a.at(done), b.at(done), c.at(done))
      row.at(done) == made.shape
        and flaws[done] == if made.is_sound { (old flaws)[done] } else { 1 }
    }

    Made { shape, is_sound } = formula(@modulus(lane), a.at(lane), b.at(lane), c.at(lane))
    flaws[lane] = if is_sound { flaws[lane] } else { 1 }
    (row.x[lane], row.y[lane], row.z[lane], row.w[lane]) = (shape.x, shape.y, shape.z, shape.w)
  }

  row
}

// Carries out a step in each lane, and flags the lanes where it's degenerate.
inline fn Panel.construct(
  self,
  construction: Construction,
  a: Row,
  b: Row,
  c: Row,
  edit flaws: [Int; panel_size],
) -> Row {
  claim every lane in 0..panel_size {
    made = construct(construction, @modulus(lane), a.at(lane), b.at(lane), c.at(lane))
    result.at(lane) == made.shape
      and flaws[lane] == if made.is_sound { (old flaws)[lane] } else { 1 }
  }

  with_formula(construction, formula => @apply(formula, a, b, c, edit flaws))
}

inline fn are_all_zero(flags: [Int; panel_size]) -> Bool {
  claim result == every flag in flags { flag == 0 }

  var either = 0
  for flag in flags { either |= flag }
  either == 0
}

// Returns none if any lane's figure is degenerate.
simd fn Panel.verdict(self, conjecture: Conjecture, edit rows: [Row]) -> Bool? {
  proved require conjecture.has_just_its_steps()
  claim if result is some(verdict) { verdict == has_passed(conjecture, @trials) }

  steps = conjecture.steps
  triangle = triangle_ids(steps)
  var flaws = [0; panel_size]
  for id, step in steps {
    invariant every lane in 0..panel_size {
      every done in 0..id {
        made = @trials[lane].first_figure(steps)[done]
        done < rows.size
          and rows[done].at(lane) == made.shape
          and (made.is_sound or flaws[lane] != 0)
      }
    }

    prove every lane in 0..panel_size {
      @trials[lane].has_made(steps, @trials[lane].first_figure(steps), id)
    }

    if triangle is some(ids) and ids.find(id) is some(position) {
      rows[id] = @triangle[position]
      continue
    }

    if step.construction.makes_choice() { rows[id] = @chances[id] }
    (a, b, c) = projective.operands(step, id, steps)
    prove step.construction is :any_point or (a < id and b < id and c <= id)
    prove (c == id) == step.construction.makes_choice()
    prove every lane in 0..panel_size {
      @trials[lane].first_figure(steps)[id] == construct(
        step.construction,
        @modulus(lane),
        rows[a].at(lane),
        rows[b].at(lane),
        rows[c].at(lane),
      )
    }

    rows[id] = @construct(step.construction, rows[a], rows[b], rows[c], edit flaws)
  }

  point = rows[conjecture.point]
  curve = rows[conjecture.curve]
  var misses = [0; panel_size]
  for lane in 0..panel_size {
    invariant every done in 0..lane {
      (misses[done] == 0) == is_on(@modulus(done), point.at(done), curve.at(done))
    }

    misses[lane] = if is_on(@modulus(lane), point.at(lane), curve.at(lane)) { 0 } else { 1 }
  }

  if not are_all_zero(flaws) { return none }
  prove every lane in 0..panel_size {
    every made in @trials[lane].first_figure(steps) { made.is_sound }
  }

  prove every lane in 0..panel_size {
    trial = @trials[lane]
    trial.passes(conjecture) returns _ and trial.passes(conjecture) == (misses[lane] == 0)
  }

  are_all_zero(misses)
}

// `rows` is only scratch space.
pub fn Panel.passes(self, conjecture: Conjecture, edit rows: List<Row>) -> Bool {
  require conjecture.steps.size <= @chances.size
  proved require conjecture.has_just_its_steps()
  claim result == has_passed(conjecture, @trials)

  rows.grow_to(conjecture.steps.size, Row {})
  @verdict(conjecture, edit rows) else @trials.all(trial => trial.passes(conjecture))
}

// Cuts the trials into panels, and passes on each with the number of trials that came before it.
// Only one is held at a time, since there can be thousands.
pub inline fn each_panel(trials: [Trial], most_objects: Size, use_panel: fn(Int, Panel)) {
  for first in 0..trials.size by panel_size {
    use_panel(first, Panel(trials[first..].first_items(panel_size), most_objects))
  }
}

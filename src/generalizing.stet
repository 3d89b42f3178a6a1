// Finds out which of a conjecture's steps it really needs.
//
// Many hits are special cases. What holds for the midpoint of BC may hold for any point on BC, or
// for any point at all. So we loosen each object in turn, and keep the change if the hit survives
// it, until nothing more can change. That's judged on one random figure, but the result still has
// to pass its trials.
//
// Most loosenings fail, and one pass of calculus finds those. If the point stays on the curve while
// an object moves, then the curve's equation at the point has a slope of zero in that direction. So
// we only redraw the figure for the loosenings that the object's gradient allows.
import random { Rng }
import ./buffers { resized }
import ./conjecture { Conjecture, are_of_right_kinds }
import ./dependents { Dependents }
import ./extractor { Extractor }
import ./field { Field }
import ./gradients { Object, attached }
import ./modulus { Modulus }
import ./outline { Outline }
import ./projective { Coordinates, cross, dot, is_on, random_point, with_formula }
import ./sensitivities { Sensitivities }
import ./steps { Construction, Id, Kind, Step }
import ./tracker { Tracker }

part proofs/generalizing

// A round gives each object one turn to be loosened.
data Round {
  turns: List<Id> = [],       // the objects that are still to be loosened, last first
  has_changed: Bool = false,  // since the turns were listed
  points: List<Id> = [],      // all of the conjecture's, while there are turns left
  curves: List<Id> = [],
}

// What's worked out about the object whose turn it is.
data Turn {
  moving: Dependents = Dependents(),
  nearby: List<Id> = [],    // what may touch it, going by its contacts
  touching: List<Id> = [],  // what it could be tied to
}

// A conjecture on one figure, while it's being changed. One sketch serves for many hits in turn.
pub type Sketch {
  field: Field,
  modulus: Modulus,
  pub readonly conjecture: Conjecture = Conjecture {},
  objects: List<Object> = [],
  redrawn: List<Object> = [],  // Between loosenings, it's empty or the same as `objects`.
  sensitivities: Sensitivities = Sensitivities(),
  tracker: Tracker = Tracker(),
  extractor: Extractor = Extractor(),
  round: Round = Round {},
  turn: Turn = Turn {},
}

pub fn Sketch.new(field: Field) -> Sketch { Sketch { field, modulus: Modulus(field) } }

// Starts again, with just the steps of the scene that a point and a curve need.
pub fn Sketch.load(edit self, outline: Outline, point: Id, curve: Id) {
  claim if are_of_right_kinds(outline.steps, point, curve) { @conjecture.is_well_formed() }

  (@conjecture.point, @conjecture.curve) = @extractor.pick_both(outline.steps, point, curve)
  @extractor.move_steps(edit @conjecture.steps)
  @tracker.start(@extractor.ids, edit @conjecture.origins)
}

// Makes an object that has no formula, or that makes a free choice, from the point that it comes
// to.
inline fn choose(m: Modulus, step: Step, edit objects: [Object], id: Int, base: Coordinates) {
  if step.construction is :any_point | :incenter {
    objects[id].shape = base
    return
  }

  [a, b, _] = step.slots
  var curve = objects[a].shape
  if step.construction is :any_collinear { curve = cross(m, curve, objects[b].shape) }
  objects[id] = Object { shape: attached(m, curve, base), base }
}

// Gradients need each shape exactly as its formula makes it, and not just a multiple of that.
fn Sketch.draw_as_in(edit self, outline: Outline) {
  m = @modulus
  @redrawn.clear()
  edit objects = resized(edit @objects, @conjecture.steps.size, Object {})
  for id, step in @conjecture.steps {
    if step.construction.makes_choice() or step.construction is :incenter {
      origin = @conjecture.origins[id] else panic("it's from the scene")
      choose(m, step, edit objects, id, outline.start_shapes[origin].coordinates())
      continue
    }

    [a, b, c] = step.slots
    with_formula(step.construction, formula => {
      objects[id].shape = formula(m, objects[a].shape, objects[b].shape, objects[c].shape).shape
    })
  }
}

// Lists the points and the curves, each in order.
fn Round.sort_by_kind(edit self, steps: [Step]) {
  claim are_sorted_by_kind(@points, @curves, steps)

  edit points = resized(edit @points, steps.size, 0)
  edit curves = resized(edit @curves, steps.size, 0)
  var point_count = 0
  for id, step in steps {
    (points[point_count], curves[id - point_count]) = (u32(id), u32(id))
    point_count += Int(step.kind() is :point)
  }

  @points.truncate(point_count)
  @curves.truncate(steps.size - point_count)
}

// Draws the moving objects again, from `first` on. Says whether the point is still on the curve.
fn Sketch.redraw(edit self, first: Id, edit rng: Rng) -> Bool {
  m = @modulus
  steps = @conjecture.steps[..]
  edit objects = @redrawn[..]
  for id in first..@objects.size {
    if not @turn.moving.has(steps, id) { continue }
    step = steps[id]
    is_choice = step.construction.makes_choice()
    if is_choice { objects[id].shape = random_point(@field, edit rng) }
    (a, b, c) = projective.operands(step, id, steps)
    made = with_formula(step.construction, formula => {
      formula(m, objects[a].shape, objects[b].shape, objects[c].shape)
    })

    if not made.is_sound { return false }
    if is_choice {
      choose(m, step, edit objects, id, made.shape)
    } else {
      objects[id].shape = made.shape
    }
  }

  is_on(m, objects[@conjecture.point].shape, objects[@conjecture.curve].shape)
}

// Makes the redrawn figure the sketch's own, with just the steps that the extractor has picked.
fn Sketch.adopt(edit self, point: Id, curve: Id) {
  claim @conjecture.steps == old @extractor.steps
  claim @conjecture.point == point and @conjecture.curve == curve
  claim @conjecture.origins.size == old @extractor.ids.size
  claim @round.turns.is_empty()
    or are_sorted_by_kind(@round.points, @round.curves, @conjecture.steps)

  ids = @extractor.ids[..]
  @tracker.renumber(ids, id => @turn.moving.has(@conjecture.steps, id), edit @conjecture.origins)
  edit objects = resized(edit @objects, ids.size, Object {})
  for position, id in ids { objects[position] = @redrawn[id] }
  @redrawn.clear()

  @extractor.move_steps(edit @conjecture.steps)
  (@conjecture.point, @conjecture.curve) = (point, curve)
  @round.has_changed = true

  var kept = 0
  edit turns = @round.turns[..]
  for i in 0..turns.size {
    turns[kept] = @extractor.position(turns[i]) else continue
    kept += 1
  }

  @round.turns.truncate(kept)
  if kept > 0 {
    @round.sort_by_kind(@conjecture.steps)
    @sensitivities.start(@modulus, @conjecture, @objects)
  }
}

// Says whether a loosening is the step that the object already has, but for free points that
// nothing else uses. That's common, and it's sure to survive and to change nothing.
fn Sketch.only_swaps_free_points(self, id: Id, construction: Construction, given: [Id]) -> Bool {
  steps = @conjecture.steps[..]
  inputs = steps[id].inputs()
  construction == steps[id].construction
    and given.all(input => inputs.has(input))
    and inputs.all(input => given.has(input) or @conjecture.is_loose_end(input))
}

// Makes an object in a freer way, if the hit survives that, and says whether it does. The given
// inputs mustn't move with it, and the others are new free points.
fn Sketch.loosen(
  edit self,
  id: Id,
  construction: Construction,
  given: [Id],
  edit rng: Rng,
) -> Bool {
  proved require @can_loosen(id, construction.output)
  proved require are_first_inputs(given, construction, @conjecture.steps)
  claim @is_ready()
  claim result
    or (@conjecture == old @conjecture
      and @round.points == old @round.points
      and @round.curves == old @round.curves
      and @turn.touching == old @turn.touching)

  if @only_swaps_free_points(id, construction, given) { return true }

  size = @conjecture.steps.size
  earlier = copy @conjecture.steps[id]
  if @redrawn.is_empty() { @redrawn.extend(@objects) }
  var inputs: [Id; 3] = [0; 3]
  for position in 0..construction.inputs.size {
    invariant every done in 0..position {
      is_input(inputs[done], construction, done, @conjecture.steps)
    }

    if position < given.size {
      inputs[position] = given[position]
    } else {
      inputs[position] = u32(@conjecture.steps.size)
      @redrawn.push(Object { shape: random_point(@field, edit rng) })
      @conjecture.steps.push(Step(:any_point, []))
    }
  }

  spec before = @conjecture.steps
  @conjecture.steps[id] = Step(construction, inputs[..construction.inputs.size])
  proof loosening_keeps_kinds(old @conjecture, before, @conjecture.steps, id)
  survives = @redraw(id, edit rng)
  if survives {
    (point, curve) = @extractor.pick_both(@conjecture.steps, @conjecture.point, @conjecture.curve)

    // Swapping a free point for a new one would gain nothing, and would lose the coach's names.
    only_renames = construction == earlier.construction
      and @extractor.steps.size == size
      and free_points(@extractor.steps) == free_points(@conjecture.steps[..size])

    if not only_renames {
      @adopt(point, curve)
      return true
    }
  }

  @conjecture.steps.truncate(size)
  @conjecture.steps[id] = earlier
  @redrawn.truncate(size)
  @redrawn[id..@turn.moving.end].copy_from(@objects[id..@turn.moving.end])
  survives
}

fn free_points(steps: [Step]) -> Int { steps.count(step => step.construction is :any_point) }

// Looking up one of an object's contacts is reckoned to cost as much as testing this many objects.
// So if it has too many, it's quicker to test them all.
const tests_per_lookup = 8

// Lists, in order, what an object could be tied to: the curves through a point, or the points on a
// curve, that don't move with it. `touches` has to test for that, and may rule out others too.
inline fn Sketch.find_touching(
  edit self,
  outline: Outline,
  id: Id,
  touches: fn(Coordinates) -> Bool,
) {
  claim @can_tie(id)

  steps = @conjecture.steps[..]
  kind = steps[id].kind()
  all = if kind is :point { @round.curves[..] } else { @round.points[..] }
  is_narrowed = outline.contacts is some(contacts)
    and @tracker.list_contacts(contacts, id, kind, all.size / tests_per_lookup, edit @turn.nearby)
  others = if is_narrowed { @turn.nearby[..] } else { all }
  @turn.touching.clear()
  for other in others {
    if touches(@objects[other].shape)
        and not steps[other].slots.has(id)
        and not @turn.moving.has(steps, other) {
      if (steps[other].kind() is :point) == (kind is :point) {
        panic("a contact is a point and a curve")
      }

      @turn.touching.push(other)
    }
  }
}

// These three try an object's loosenings, freest first, until one survives.

fn Sketch.loosen_point(edit self, outline: Outline, id: Id, edit rng: Rng) {
  proved require @can_loosen(id, :point)
  claim @is_ready()

  // Unless the curve moves with the conjecture's own point, that could only be put on the curve.
  if id == @conjecture.point and not @conjecture.steps.any(user => user.slots.has(id)) { return }

  m = @modulus
  step = copy @conjecture.steps[id]
  found = @sensitivities.of(id)
  if found.is_flat() and @loosen(id, :any_point, [], edit rng) { return }
  if step.construction.makes_choice() { return }

  // The gradient is the line along which the point can start to move. A curve has to touch that.
  g = found.gradient
  if not found.is_pinned() {
    p = copy @objects[id].shape
    (for_x, for_y) = (m.fold(p.z * g.y), m.fold(-(p.z * g.x)))
    for_w = m.fold(2 * (p.x * g.y - p.y * g.x))
    @find_touching(
      outline,
      id,
      k => m.divides(k.x * for_x + k.y * for_y + k.w * for_w) and is_on(m, p, k),
    )
    for i in 0..@turn.touching.size {
      invariant @can_loosen(id, :point) and @can_tie(id) and @conjecture == old @conjecture

      other = copy @turn.touching[i]
      construction: Construction = if @conjecture.steps[other].kind() is :line {
        :any_on_line
      } else {
        :any_on_circle
      }

      if @loosen(id, construction, [other], edit rng) { return }
    }
  }

  if step.construction is :midpoint | :reflect_in_point
      and m.divides(dot(g, @objects[step.slots[0]].shape)) {
    _ = @loosen(id, :any_collinear, step.inputs(), edit rng)
  }
}

// A looser line goes through at most one of the same points. Its gradient is the point about which
// it can start to turn.
fn Sketch.loosen_line(edit self, outline: Outline, id: Id, edit rng: Rng) {
  proved require @can_loosen(id, :line)
  claim @is_ready()

  m = @modulus
  found = @sensitivities.of(id)
  if found.is_pinned() or (found.is_flat() and @loosen(id, :line, [], edit rng)) { return }

  g = found.gradient
  line = copy @objects[id].shape
  @find_touching(outline, id, p => m.divides(g.x * p.z - g.z * p.x) and is_on(m, p, line))
  for i in 0..@turn.touching.size {
    if @loosen(id, :line, [@turn.touching[i]], edit rng) { return }
  }
}

// A looser circle goes through at most two of the same points. Its gradient, read as a point, has
// to be the one, or on the line through the two.
fn Sketch.loosen_circle(edit self, outline: Outline, id: Id, edit rng: Rng) {
  proved require @can_loosen(id, :circle)
  claim @is_ready()

  m = @modulus
  found = @sensitivities.of(id)
  if found.is_flat() and @loosen(id, :circle, [], edit rng) { return }

  g = found.gradient
  circle = copy @objects[id].shape
  @find_touching(outline, id, p => is_on(m, p, circle))
  for i in 0..@turn.touching.size {
    point = copy @turn.touching[i]
    p = copy @objects[point].shape
    if m.divides(g.x * p.z - g.z * p.x) and @loosen(id, :circle, [point], edit rng) { return }
  }

  for i in 0..@turn.touching.size {
    invariant @can_loosen(id, :circle) and @can_tie(id)

    line = cross(m, g, @objects[@turn.touching[i]].shape)
    for j in i + 1..@turn.touching.size {
      pair = [@turn.touching[i], @turn.touching[j]]
      if m.divides(dot(line, @objects[pair[1]].shape)) and @loosen(id, :circle, pair, edit rng) {
        return
      }
    }
  }
}

// Gives each object one turn to be loosened.
fn Sketch.loosen_each(edit self, outline: Outline, edit rng: Rng) {
  proved require @conjecture.is_well_formed()
  claim @conjecture.is_well_formed()

  // Later objects go first, since loosening one of those can drop many steps at once. Curves wait
  // until the points are done, so that they don't get new free points where old ones would do.
  @round.sort_by_kind(@conjecture.steps)
  edit turns = resized(edit @round.turns, @conjecture.steps.size, 0)
  var count = 0
  for id in @round.curves {
    turns[count] = id
    count += Int(id != @conjecture.curve)
  }

  for id in @round.points {
    turns[count] = id
    count += Int(@conjecture.steps[id].construction is not :any_point)
  }

  @round.turns.truncate(count)
  @round.has_changed = false
  @sensitivities.start(@modulus, @conjecture, @objects)
  while @round.turns.pop() is some(id) {
    invariant @is_ready()

    @sensitivities.finish(@modulus, @conjecture.steps, @objects, id)
    @turn.moving.start(@conjecture.steps, id)
    match @conjecture.steps[id].kind() {
      :point => @loosen_point(outline, id, edit rng)
      :line => @loosen_line(outline, id, edit rng)
      :circle => @loosen_circle(outline, id, edit rng)
    }
  }
}

// The conjecture has to come straight from the scene. It ends with no more steps than it had.
pub fn Sketch.generalize(edit self, outline: Outline, edit rng: Rng) {
  proved require @conjecture.is_well_formed()
  claim @conjecture.is_well_formed()

  // One change can allow another, as when a line no longer holds a point in place. This ends, since
  // each change drops a step, or leaves one freer than it was.
  @draw_as_in(outline)
  loop {
    @loosen_each(outline, edit rng)
    if not @round.has_changed { return }
  }
}

// Says of a generalized conjecture whether its point is built from one that was chosen on its
// curve. The line of an `any_collinear` has no step of its own, so only the figure can tell.
pub fn Sketch.was_chosen_on_curve(self) -> Bool {
  if @conjecture.steps[@conjecture.curve].kind() is not :line { return false }
  line = @objects[@conjecture.curve].shape

  // The steps that the point needs are picked first.
  @conjecture.steps[..@conjecture.point + 1].any(step => {
    step.construction is :any_collinear
      and step.inputs().all(input => is_on(@modulus, @objects[input].shape, line))
  })
}

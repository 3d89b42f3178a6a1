// Grows a starting figure into thousands of distinct objects, cheapest first.
//
// The starting figure is free, and any other object costs its inputs' costs plus its
// construction's. An object that can be made in several ways keeps the first, and so the cheapest.
// Past a limit, costs are no longer counted, and the figure grows a generation at a time.
import random { Rng }
import ./buffers { array_of }
import ./family { Family, Pool, are_sorted_by_kind }
import ./field { Field }
import ./id_table { IdTable }
import ./modulus { Modulus }
import ./projective { cross, is_on }
import ./steps { Construction, Id, Kind, Step, draw }
import ./stored { Stored }
import ./definitions

// Step i made shape i. The starting figure's steps come first.
pub data Scene {
  field: Field,
  start_size: Size,
  steps: List<Step>,
  shapes: List<Stored>,
  kind_counts: [Size; 3] = [0; 3],
}

// Each shape is what its step defines, from earlier shapes, and no step is degenerate.
pub spec fn Scene.is_sound(self) -> Bool {
  @shapes.size == @steps.size
    and every id in 0..@steps.size { @shapes[id].is_made_by(@field, @steps[id], @shapes, id) }
}

// That's all that the search needs to know of a sound scene.
pub spec fn Scene.is_well_formed(self) -> Bool {
  @shapes.size == @steps.size and steps.are_well_formed(@steps) and every id in 0..@steps.size {
    @shapes[id].is_standard(@field) and @shapes[id].kind() == @steps[id].kind()
  }
}

pub spec fn Scene.is_point(self, id: Int) -> Bool { @shapes.get(id)?.kind() is some(:point) }

pub spec fn Scene.is_curve(self, id: Int) -> Bool {
  @shapes.get(id)?.kind() is some(:line | :circle)
}

// Two objects of the starting figure are the same.
pub data Duplicate { first: Id, second: Id }

// Joining points and crossing lines are cheap, so that the search gets as far as the concurrent
// lines and concyclic points that problems tend to ask about.
pub table cost(construction: Construction) -> Int {
  :line or :circle => 1
  :intersect       => 2
  else             => 3
}

// Only a narrow search gets this far. Its costs can double with each step, as when `second` takes a
// point and a line that was drawn through it, so there's no end of them to count through.
pub const cost_limit = 100

type Grower {
  scene: Scene,
  final_size: Size,
  seen: IdTable = IdTable(0),  // the scene's objects, by the hashes of their shapes
  by_kind: [List<Id>; 3] = [[], [], []],
  pools: [Map<Int, Pool>; 3] = [Map(), Map(), Map()],  // for each Kind, by cost
  pooled: [Size; 3] = [0; 3],                          // how many of each Kind are in a pool
}
  claim @scene.is_sound() and are_sorted_by_kind(@scene.field, @scene.shapes, @by_kind)

spec fn Grower.can_use(self, families: [Family]) -> Bool {
  every family in families { family.is_sound(@scene.field, @scene.shapes) }
}

fn Grower.room(self) -> Size { @final_size - @scene.steps.size }

fn Grower.kind_counts(self) -> [Size; 3] { array_of(kind => @by_kind[kind].size) }

fn Grower.reserve(edit self, more: Size) {
  claim @scene == old @scene

  needed = @scene.steps.size + min(more, @room())
  if needed <= @seen.capacity() { return }

  // Rehashing is slow once the table outgrows the cache, so the last jump is a large one.
  capacity = if 32 * needed >= @final_size { @final_size } else { 4 * needed }
  @seen = IdTable(capacity)
  for id, shape in @scene.shapes { @seen.add(shape.hash(), u32(id)) }
  @scene.steps.reserve_exact(capacity - @scene.steps.size)
  @scene.shapes.reserve_exact(capacity - @scene.shapes.size)
}

// Returns false if the shape is already there.
inline fn Grower.add(edit self, step: Step, shape: Stored, hash: u32) -> Bool {
  proved require shape.is_made_by(@scene.field, step, @scene.shapes, @scene.shapes.size)
  claim @scene.field == old @scene.field
  claim @scene.shapes == if result { old @scene.shapes + [shape] } else { old @scene.shapes }

  if @seen.has(hash, other => @scene.shapes[other] == shape) { return false }
  id = u32(@scene.steps.size)
  @seen.add(hash, id)
  @scene.steps.push(step)
  @scene.shapes.push(shape)
  @by_kind[Int(shape.kind())].push(id)
  true
}

// Puts the objects that are new since the last call in the pools for this cost.
fn Grower.fill_pools(edit self, total_cost: Int) {
  for kind, ids in @by_kind {
    if ids.size == @pooled[kind] { continue }
    @pools[kind][total_cost] = Pool { start: @pooled[kind], end: ids.size }
    @pooled[kind] = ids.size
  }
}

// Returns each way to share a total cost among inputs of these kinds, where there are such objects.
fn Grower.splits(self, kinds: [Kind], total: Int) -> List<List<Int>> {
  last = kinds.last() else return []
  pools = @pools[Int(last)]
  if kinds.size == 1 {
    return if pools.has(total) { [[total]] } else { [] }
  }

  var splits = List<List<Int>>()
  for share, _ in pools {
    for rest in @splits(kinds[..kinds.size - 1], total - share) { splits.push(rest + [share]) }
  }

  splits
}

fn Grower.families(self, allowed: [Construction], total_cost: Int) -> List<Family> {
  claim every family in result { family.is_new() }

  var families = List<Family>()
  for construction in allowed {
    for split in @splits(construction.inputs, total_cost - cost(construction)) {
      var pools = List<Pool>(), is_wanted = true
      for i, kind in construction.inputs {
        if i > 0 and construction.can_swap(i - 1, i) and split[i - 1] > split[i] {
          is_wanted = false
        }

        pools.push(@pools[Int(kind)][split[i]])
      }

      if is_wanted { families.push(Family(construction, pools)) }
    }
  }

  families
}

// Says whether the points are all on one line, drawn or not, or on a circle that's already there.
fn Grower.has_every_circle(self) -> Bool {
  m = Modulus(@scene.field)
  points = @by_kind[Int(Kind.point)].map(id => @scene.shapes[id].coordinates())
  [first, second, ..] = points else return true
  circles = @by_kind[Int(Kind.circle)].map(id => @scene.shapes[id].coordinates())
  (circles + [cross(m, first, second)]).any(curve => points.all(point => is_on(m, point, curve)))
}

// Returns all the steps that take a new object. `older` says how many of each Kind aren't new.
fn Grower.generation(self, allowed: [Construction], older: [Size; 3]) -> List<Family> {
  claim every family in result { family.is_new() }

  var families = List<Family>()
  for construction in allowed {
    // Thousands of points on one line or circle would give billions of steps, and nothing new.
    if construction is :circle and @has_every_circle() { continue }

    for first_new in 0..construction.inputs.size {
      pools = List.filled_by(construction.inputs.size, i => {
        kind = Int(construction.inputs[i])
        Pool {
          start: if i == first_new { older[kind] } else { 0 },
          end: if i < first_new { older[kind] } else { @by_kind[kind].size },
        }
      })

      if pools.all(pool => pool.start < pool.end) { families.push(Family(construction, pools)) }
    }
  }

  families
}

// About how many objects the families make ahead of their turns, and the fewest steps for which it
// pays to use other cores.
const objects_ahead = 1 << 15
const steps_worth_sharing = 1 << 11

fn Grower.make_ahead(edit self, edit families: [Family]) {
  proved require @can_use(families)
  claim @can_use(families) and @scene == old @scene

  wanted = min(@room(), objects_ahead) / families.size + 8
  if families.sum(family => min(family.steps_to_try(), steps_worth_sharing)) < steps_worth_sharing {
    for edit family in families {
      family.make_ahead(wanted, @scene.field, @scene.shapes, @by_kind, @seen)
    }
  } else {
    families.parallel_each((_, edit family) => {
      family.make_ahead(wanted, @scene.field, @scene.shapes, @by_kind, @seen)
    })
  }

  @reserve(families.sum(family => family.waiting()))
}

// The families take turns to add one new object, so that each gets a share of the last ones.
fn Grower.add_all(edit self, take families: List<Family>) {
  proved require @can_use(families)

  while not families.is_empty() {
    invariant @can_use(families)

    var has_ended = false
    for turn in 0..families.size {
      loop {
        if @room() == 0 { return }
        if families[turn].waiting() > 0 {
          queued = families[turn].next(@seen)
          if @add(queued.step, queued.shape, queued.hash) { break }
        } else if families[turn].is_finished {
          has_ended = true
          break
        } else {
          @make_ahead(edit families)
        }
      }
    }

    if has_ended {
      families.retain(family => family.waiting() > 0 or not family.is_finished)
    }
  }
}

// Draws the starting figure at random, and adds `count` objects, or all that there are if that's
// fewer.
pub fn grow(start: [Step], allowed: [Construction], count: Size, edit rng: Rng) -> Scene {
  claim if succeeds { result.is_sound() and result.is_well_formed() }

  field = Field.random(edit rng)
  var grower = Grower {
    scene: Scene { field, start_size: start.size, steps: [], shapes: [] },
    final_size: Size.of(start.size + count) else count,
  }

  grower.reserve(start.size)
  drawn = draw(field, start, edit rng)
  for id in 0..drawn.size {
    invariant grower.scene.field == field and grower.scene.shapes.size == id
    invariant every done in 0..id { grower.scene.shapes[done] == Stored.of(drawn[done]) }

    shape = Stored.of(drawn[id])
    prove definitions.is_drawn(field, start[id], steps.figure_of(drawn), id)
    if not grower.add(start[id], shape, shape.hash()) {
      first = grower.scene.shapes.find(shape) else panic("it's already there")
      fail Duplicate { first: u32(first), second: u32(id) }
    }
  }

  grower.fill_pools(0)

  for total_cost in 1..=cost_limit {
    if grower.room() == 0 { break }
    grower.add_all(grower.families(allowed, total_cost))
    grower.fill_pools(total_cost)
  }

  var older: [Size; 3] = [0; 3]
  while grower.room() > 0 and older != grower.kind_counts() {
    families = grower.generation(allowed, older)
    older = grower.kind_counts()
    grower.add_all(families)
  }

  grower.scene.kind_counts = grower.kind_counts()
  take grower.scene
}

import random
import ./figure
import ./plain_scene { plain_grow }
import ./samples { any_figure, every_step, scene_of, searchable }
import ./steps

fn Scene.count(self, construction: Construction) -> Int {
  @steps.count(step => step.construction == construction)
}

test "stops when there's nothing more to make" {
  expect scene_of("", 100).steps.size == 0
  expect scene_of("points A B C D E\nallow line circle", 100).steps.size == 5 + 10 + 10

  // A triangle's sides only cross at its vertices.
  expect scene_of("points A B C\nallow line intersect", 100).steps.size == 6
}

test "makes as many objects as it's asked for" {
  count = each(0, 1, 500)
  expect scene_of("points A B C\nallow line midpoint", count).steps.size == 3 + count
}

test "a figure that grows by one chain of objects keeps growing" {
  expect scene_of("points A B C\nl = line A B\nm = line A C\nallow foot", 300).steps.size == 305
}

test "a figure keeps growing when each new object costs twice as much as the last" {
  text = "points A B C\nk = circle A B C\nO = center k\nM = midpoint A B\nallow line second"
  expect scene_of(text, 20_000).steps.size == 20_006
}

test "degenerate constructions are discarded" {
  expect scene_of("points A B\nC = on A B\nallow circle", 9).count(:circle) == 0
  expect scene_of("points A B C\nl = line A B\nm = parallel C l\nallow intersect", 9)
      .count(:intersect)
    == 0
}

test "a starting figure can't be degenerate, or name an object twice" {
  expect scene_of("points A B\nM = midpoint A B\nk = circle A M B", 9) fails steps.Degenerate {
    step: 3,
  }

  expect scene_of("points A B\nl = line A B\nM = on l\nm = line A M", 9) fails Duplicate {
    first: 2,
    second: 4,
  }
}

test "constructions share the last objects" {
  scene = scene_of("points A B C D E F\nallow midpoint diameter", 10)
  expect scene.count(:midpoint) == 5 and scene.count(:circle_on_diameter) == 5
}

fn costs(scene: Scene, start_size: Size) -> List<Int> {
  var found = List.filled(start_size, 0)
  for step in scene.steps[start_size..] {
    found.push(cost(step.construction) + step.inputs().sum(input => found[input]))
  }

  found
}

test "objects are distinct and in order of cost, and no cheaper one is missed" {
  scene = scene_of(
    """
      points A B C
      allow midpoint reflect foot intersect second center line parallel perpendicular
      allow perpendicular_bisector tangent circle circle_around diameter
      """,
    400,
  )

  totals = costs(scene, 3)
  shapes = scene.shapes.map(shape => shape.shape())
  seen = Map.of_pairs(List.filled_by(shapes.size, id => (shapes[id], totals[id])))
  expect seen.size == 403 and totals.is_sorted()

  // Try every construction on every list of inputs that's cheap enough, in every order.
  var rng = random.new(2)
  for construction in searchable {
    var partial = [(List<Id>(), cost(construction))].map(start => copy start)
    for kind in construction.inputs {
      var longer = List<(List<Id>, Int)>()
      for (inputs, total) in partial {
        for id, step in scene.steps {
          if step.kind() == kind and total + totals[id] < totals[402] {
            longer.push((inputs + [u32(id)], total + totals[id]))
          }
        }
      }

      partial = longer
    }

    for (inputs, total) in partial {
      shape = Step(construction, inputs).construct(scene.field, shapes, edit rng) else continue
      expect seen.get(shape) is some(lowest) and lowest <= total
    }
  }
}

fn expect_same_as_plain(described: figure.Figure, count: Size, seed: u64) {
  var rng = random.new(seed), plain_rng = random.new(seed)
  scene = grow(described.steps, described.allowed, count, edit rng)
  plain = plain_grow(described.steps, described.allowed, count, edit plain_rng)
  expect scene.steps == plain.steps and scene.shapes.map(shape => shape.shape()) == plain.shapes
  expect scene.field == plain.field and rng.next() == plain_rng.next()
}

test "generated figures grow as in the plain version" (seed: u64, count: u8) {
  var rng = random.new(seed)
  expect_same_as_plain(any_figure(edit rng), 4 * Int(count), seed)
}

test "a figure grows as in the plain version when its families have to work ahead several times" {
  set_time_limit(120s)
  described = figure.parse("points A B C\nallow line intersect midpoint foot reflect circle center")
  expect_same_as_plain(described, 3 * objects_ahead, 1)
}

// A figure, and a number of objects that takes it past the cost limit.
fn narrow_figure() -> (Text, Size) {
  each(
    ("points A B C\nl = line A B\nm = line A C\nallow foot", 100),
    ("points A B C\nl = line A B\nm = line A C\nallow second parallel circle", 100),
    ("points A B C\nk = circle A B C\nO = center k\nM = midpoint A B\nallow line second", 500),
  )
}

test "a figure grows as in the plain version past the cost limit" {
  (text, count) = narrow_figure()
  expect_same_as_plain(figure.parse(text), 2 * count, 1)
}

test "a generation leaves out circles only if there's no new one to make" (seed: u64) {
  (start, curve) = each(("points A B", "A B"), ("points A B C\nk = circle A B C", "k"))
  described = figure.parse("{start}\nP = on {curve}\nQ = {each("on {curve}", "point")}")
  var rng = random.new(seed)
  scene = grow(described.steps, [], 0, edit rng)
  var grower = Grower { scene, final_size: scene.steps.size }
  for id, step in scene.steps { grower.by_kind[Int(step.kind())].push(u32(id)) }

  has_more = grow(described.steps, [:circle], 1, edit rng).steps.size > scene.steps.size
  expect grower.generation([:circle], [0; 3]).is_empty() != has_more
}

test "no step is missed past the cost limit" {
  (text, count) = narrow_figure()
  (early, late) = (scene_of(text, count), scene_of(text, 4 * count))
  expect costs(early, early.start_size).any(total => total > cost_limit)

  shapes = late.shapes.map(shape => shape.shape())
  seen = Set.of(shapes)
  var rng = random.new(2)
  for construction in figure.parse(text).allowed {
    for step in every_step(construction, early.steps) {
      shape = step.construct(late.field, shapes, edit rng) else continue
      expect seen.has(shape)
    }
  }
}

import random { Rng }
import ./field { Field }
import ./matching { curves_per_group }
import ./samples { any_scene, scene_of }
import ./steps { Construction, Shape, Step }
import ./stored { Stored }

// This shares no code with the search, not even its exact test.
fn plain_hits(scene: Scene) -> List<Hit> {
  shapes = scene.shapes.map(shape => shape.shape())
  var points = List<(Id, Point)>(), on_lines = List<Hit>(), on_circles = List<Hit>()
  for id, shape in shapes {
    if shape is :point(p) { points.push((u32(id), p)) }
  }

  prime = scene.field.prime
  for id, shape in shapes {
    curve = u32(id)
    match shape {
      :point(_) => {}
      :line(l) => for (point, p) in points {
        if (l.a * p.x + l.b * p.y + l.c) % prime == 0 { on_lines.push(Hit { point, curve }) }
      }
      :circle(k) => for (point, p) in points {
        value = p.x * p.x + p.y * p.y + k.a * p.x + k.b * p.y + k.c
        if value % prime == 0 { on_circles.push(Hit { point, curve }) }
      }
    }
  }

  on_lines + on_circles
}

fn expect_same_as_plain(scene: Scene) {
  expected = plain_hits(scene)
  expect find_hits(scene, _ => true) == Hits { count: expected.size, kept: expected }
}

test "the search matches a plain one on generated figures" (seed: u64, count: u8) {
  var rng = random.new(seed)
  expect_same_as_plain(any_scene(4 * Int(count), edit rng))
}

// The points are on a small grid about the origin, so many coincide, and many lines are vertical.
// Each curve is made from one or two of the first few objects, which makes large pencils.
fn crowded_scene(seed: u64, point_count: Size, curve_count: Size) -> Scene {
  var rng = random.new(seed)
  field = Field.random(edit rng)
  var steps = List.filled(point_count, Step(:any_point, []))
  var shapes = List.filled_by(point_count, _ => {
    x = field.reduce(rng.between(-6, 6))
    Shape.point(Point { x, y: field.reduce(rng.between(-6, 6)) })
  })

  constructions: List<Construction> = [
    :line,
    :circle,
    :circle,
    :circle,
    :parallel,
    :perpendicular,
    :circle_around,
    :circle_on_diameter,
  ]

  var line: Id? = none
  for _ in 0..curve_count {
    construction = constructions[rng.below(constructions.size)]
    (early, late) = (u32(rng.below(2)), u32(rng.below(point_count)))
    inputs: List<Id> = match construction {
      :circle => [0, early + 1, late]
      :parallel | :perpendicular => [late, line else continue]
      else => [early, late]
    }

    step = Step(construction, inputs)
    shapes.push(step.construct(field, shapes, edit rng) else continue)
    steps.push(step)
    if line is none and construction is :line { line = u32(steps.size - 1) }
  }

  Scene { field, start_size: 0, steps, shapes: shapes.map(shape => Stored.of(shape)) }
}

test "the search matches a plain one in a crowded figure" (seed: u64, points: u8, curves: u8) {
  expect_same_as_plain(crowded_scene(seed, 3 + Int(points), 2 * Int(curves)))
}

test "the search matches a plain one when a pencil has several groups" {
  scene = crowded_scene(1, 300, 8 * curves_per_group)
  expect sort_curves(scene).pencils.any(pencil => pencil.curves.size > curves_per_group)
  expect_same_as_plain(scene)
}

test "the search matches a plain one in each kind of pencil" {
  text = """
    points A B C
    l = line A B
    allow midpoint reflect line circle parallel perpendicular circle_around tangent
    """

  scene = scene_of(text, 4000)
  pencils = sort_curves(scene).pencils
  expect pencils.any(pencil => pencil.first is :constant(_))
  expect pencils.any(pencil => pencil.first is :bearing(_))
  expect pencils.any(pencil => pencil.second is :constant(_))
  expect pencils.any(pencil => pencil.second is :shifted(_))
  expect_same_as_plain(scene)
}

test "the search doesn't trust a step that disagrees with its shape" (seed: u64) {
  var scene = crowded_scene(seed, 40, 300), rng = random.new(seed)
  for _ in 0..3 { scene.shapes.swap(rng.below(3), rng.below(40)) }
  expect_same_as_plain(scene)
}

test "the search matches a plain one when many loose circles share a point" {
  scene = crowded_scene(2, 100, 24 * fewest_through_pole)
  expect scene.steps.count(step => step.construction is :circle_on_diameter and step.slots[0] == 0)
    > fewest_through_pole
  expect_same_as_plain(scene)
}

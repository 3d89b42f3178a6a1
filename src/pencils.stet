// Sorts a scene's curves into pencils, in which a point can be tested by comparing one number.
//
// A pencil is a set of curves with two things in common, such as the circles through P and Q. All
// the points of one such circle see PQ at the same angle, so the cosine of twice that angle serves
// as a key. A point can only be on a curve that has its key, unless it's P or Q, which are on them
// all.
//
// The scene's steps only suggest a pencil. A curve stays out of it unless its shape agrees.
import parallel
import ./definitions { Vector, equation_at, is_a, is_incident }
import ./field { Field }
import ./modulus { Modulus }
import ./projective { Coordinates, is_on }
import ./readings {
  Keys, Pair, Reading, Vectors, block_size, blocks_of, find_keys, from_pole, is_key, is_pair, item,
  pair, x_of, y_of,
}
import ./scene { Scene }
import ./steps { Id }

part proofs/pencils

// What a pencil's curves share.
type Bond =
  | lines_through(Id)
  | circles_through(Id, Id)
  | parallel_lines(Pair)      // their a and b
  | concentric_circles(Pair)  // the same

pub data Pencil {
  first: Reading,
  second: Reading,
  curves: List<Id> = [],
  keys: List<u32> = [],  // one for each curve
  left_out: List<Id> = [],
}

pub spec fn point_at(both: Pair) -> Coordinates {
  Coordinates { x: x_of(both), y: y_of(both), z: 1 }
}

// The curve goes through the readings' poles, which differ, and all of its other points have this
// key.
pub spec fn is_curve_key(
  m: Modulus,
  first: Reading,
  second: Reading,
  curve: Coordinates,
  key: Int,
) -> Bool {
  opaque

  every point: Pair {
    not is_pair(m.field, point) or agrees_at(m, first, second, curve, key, point)
  }
}

pub spec fn agrees_at(
  m: Modulus,
  first: Reading,
  second: Reading,
  curve: Coordinates,
  key: Int,
  point: Pair,
) -> Bool {
  is_on_curve = is_incident(m.field, point_at(point), curve)
  if first == :bearing(point) or second == :bearing(point) {
    return is_on_curve and first != second
  }

  not is_on_curve or is_key(m, first, second, point, key)
}

pub spec fn Pencil.is_true(self, scene: Scene) -> Bool {
  @first.is_valid(scene.field)
    and @second.is_valid(scene.field)
    and @keys.size == @curves.size
    and every i in 0..@curves.size {
      scene.is_curve(@curves[i])
        and is_curve_key(
          Modulus(scene.field),
          @first,
          @second,
          scene.shapes[@curves[i]].coordinates(),
          @keys[i],
        )
    }
}

// It's true, and it has or leaves out each of these curves.
spec fn Pencil.is_of(self, scene: Scene, curves: [Id]) -> Bool {
  @is_true(scene) and every id: Id {
    @curves.count_of(id) + @left_out.count_of(id) == curves.count_of(id)
  }
}

pub data Sorted {
  pencils: List<Pencil>,  // Those with the same second reading are together.
  loose: List<Id>,
}

// Finding each point's key takes about as long as sieving it with this many curves.
const smallest_pencil = 12

fn pair_at(scene: Scene, id: Id) -> Pair {
  shape = scene.shapes[id].coordinates()
  pair(shape.x, shape.y)
}

// An earlier input is simpler, and so is likely to be shared by more curves.
inline fn bond(scene: Scene, id: Id) -> Bond? {
  step = scene.steps[id]
  [a, b, _] = step.slots
  match step.construction {
    :line => :lines_through(min(a, b))
    :parallel | :perpendicular if b < a => :parallel_lines(pair_at(scene, id))
    :parallel | :perpendicular | :tangent => :lines_through(a)
    :circle => :circles_through(a, b)
    :circle_around if a < b => :concentric_circles(pair_at(scene, id))
    else => none
  }
}

fn keys_of(field: Field, first: Reading, second: Reading, points: [Pair]) -> List<u32> {
  proved require first.is_valid(field)
    and second.is_valid(field)
    and every point in points { is_pair(field, point) }
  claim result.size == points.size and every i in 0..points.size {
    first == :bearing(points[i])
      or second == :bearing(points[i])
      or is_key(Modulus(field), first, second, points[i], result[i])
  }

  m = Modulus(field)
  var keys = List<u32>(), firsts = Vectors {}, seconds = Vectors {}
  while keys.size < points.size {
    invariant keys.size <= points.size and every i in 0..keys.size {
      first == :bearing(points[i])
        or second == :bearing(points[i])
        or is_key(m, first, second, points[i], keys[i])
    }

    several = points[keys.size..].first_items(64 * block_size)
    blocks = blocks_of(several.size, i => several[i])
    proof readings.all_are_pairs(field, blocks)
    firsts.read(field, m, first, blocks)
    seconds.read(field, m, second, blocks)
    var found = List<Keys>.filled(blocks.size, [0; block_size])
    find_keys(m, firsts.blocks, seconds.blocks, edit found)
    proof readings.keys_are_right(m, first, second, blocks, firsts.blocks, seconds.blocks, found)
    spec before = keys
    for i in 0..several.size {
      invariant keys.size == before.size + i and before.is_prefix_of(keys)
      invariant every at in before.size..keys.size { keys[at] == item(found, at - before.size) }

      keys.push(found[i / block_size][i % block_size])
    }
  }

  keys
}

// Gives each curve the key of one of its points, or leaves it out if there's no such point.
fn pencil_by_points(
  scene: Scene,
  first: Reading,
  second: Reading,
  curves: [Id],
  point_on: fn(Coordinates) -> Pair?,
) -> Pencil {
  proved require first.is_valid(scene.field) and second.is_valid(scene.field)
  proved require every id in curves {
    scene.is_curve(id)
      and if point_on(scene.shapes[id].coordinates()) is some(point) {
        is_typical(Modulus(scene.field), first, second, scene.shapes[id].coordinates(), point)
      }
  }

  claim result.is_of(scene, curves)

  var members = List<Id>(), left_out = List<Id>(), points = List<Pair>()
  for at, id in curves {
    invariant every each: Id {
      members.count_of(each) + left_out.count_of(each) == curves[..at].count_of(each)
    }

    invariant points.size == members.size and every i in 0..members.size {
      scene.is_curve(members[i])
        and is_typical(
          Modulus(scene.field),
          first,
          second,
          scene.shapes[members[i]].coordinates(),
          points[i],
        )
    }

    if point_on(scene.shapes[id].coordinates()) is some(point) {
      members.push(id)
      points.push(point)
    } else {
      left_out.push(id)
    }
  }

  Pencil {
    first,
    second,
    curves: members,
    keys: keys_of(scene.field, first, second, points),
    left_out,
  }
}

inline fn point_on_line(m: Modulus, p: Coordinates, line: Coordinates) -> Pair? {
  claim if result is some(point) and is_plain_point(m.field, p) and is_a(m.field, :line, line) {
    is_typical(m, :constant(pair(1, 0)), :bearing(pair(p.x, p.y)), line, point)
  }

  if not is_on(m, p, line) { return none }
  point = pair(m.add(p.x, line.y), m.subtract(p.y, line.x))
  proof if is_plain_point(m.field, p) and is_a(m.field, :line, line) {
    typical_of_line(m, pair(p.x, p.y), line, point)
  }

  point
}

inline fn point_on_circle(
  m: Modulus,
  p: Coordinates,
  q: Coordinates,
  circle: Coordinates,
) -> Pair? {
  spec is_usual = is_plain_point(m.field, p)
    and is_plain_point(m.field, q)
    and is_a(m.field, :circle, circle)
    and circle.w == 1
  claim if result is some(point) and is_usual {
    is_typical(m, :bearing(pair(p.x, p.y)), :bearing(pair(q.x, q.y)), circle, point)
  }

  (first, second) = (pair(p.x, p.y), pair(q.x, q.y))
  opposite = pair(m.subtract(0, m.add(circle.x, p.x)), m.subtract(0, m.add(circle.y, p.y)))
  is_member = is_on(m, p, circle) and is_on(m, q, circle) and first != second
  if not is_member or opposite == second { return none }
  proof if is_usual { typical_of_circle(m, first, second, circle, opposite) }
  opposite
}

// With these readings, a key is a curve's equation without its constant.
fn pencil_by_constants(scene: Scene, second: Reading, curves: [Id]) -> Pencil {
  proved require second.is_valid(scene.field)
  proved require every id in curves {
    scene.is_curve(id) and is_reading_of(second, scene.shapes[id].coordinates())
  }

  claim result.is_of(scene, curves)

  m = Modulus(scene.field)
  keys = curves.map(id => u32(m.fold(-scene.shapes[id].coordinates().z)))
  prove every i in 0..curves.size {
    is_curve_key(m, :shifted(0), second, scene.shapes[curves[i]].coordinates(), keys[i])
  } by {
    constant_is_key(m, second, scene.shapes[curves[i]].coordinates(), keys[i])
  }

  Pencil { first: :shifted(0), second, curves, keys }
}

fn pencil(scene: Scene, shared: Bond, curves: [Id]) -> Pencil {
  proved require scene.is_well_formed() and curves.size > 0
  proved require every id in curves { has_bond(scene, id, shared) }
  claim result.is_of(scene, curves)

  m = Modulus(scene.field)
  prove has_bond(scene, curves[0], shared)
  match shared {
    :lines_through(id) => {
      p = scene.shapes[id].coordinates()
      pencil_by_points(
        scene,
        :constant(pair(1, 0)),
        :bearing(pair(p.x, p.y)),
        curves,
        line => point_on_line(m, p, line),
      )
    }
    :circles_through(first, second) => {
      (p, q) = (scene.shapes[first].coordinates(), scene.shapes[second].coordinates())
      pencil_by_points(
        scene,
        :bearing(pair(p.x, p.y)),
        :bearing(pair(q.x, q.y)),
        curves,
        circle => point_on_circle(m, p, q, circle),
      )
    }
    :parallel_lines(normal) => pencil_by_constants(scene, :constant(normal), curves)
    :concentric_circles(linear) => pencil_by_constants(scene, :shifted(linear), curves)
  }
}

// Curves by their bonds, and those that have none.
type Groups = Map<Bond?, List<Id>>

fn group_range(scene: Scene, from: Size, to: Size) -> Groups {
  claim are_groups(result, scene, from, to)

  var groups: Groups = Map()
  for index in from..to {
    invariant are_groups(groups, scene, from, index)

    id = u32(index)
    if scene.shapes[id].kind() is not :point {
      groups.get_or_insert_by(bond(scene, id), () => []).push(id)
    }
  }

  groups
}

const ranges = 16

fn group_curves(scene: Scene) -> Groups {
  claim are_groups(result, scene, 0, scene.shapes.size)

  bounds = List.filled_by(ranges + 1, i => scene.shapes.size * i / ranges)
  parts = parallel.filled_by(ranges, i => group_range(scene, bounds[i], bounds[i + 1]))
  var groups: Groups = Map()
  for i, part in parts {
    invariant are_groups(groups, scene, 0, bounds[i])

    spec before = groups
    for shared, curves in part {
      invariant every key: Bond? {
        group(groups, key)
          == group(before, key) + if _rest.has(key) { [] } else { group(part, key) }
      }

      groups.get_or_insert(shared, []).extend(curves)
    }
  }

  groups
}

// Each curve is either loose or in one pencil, just once.
pub spec fn Sorted.is_of(self, scene: Scene) -> Bool {
  (every each in @pencils { each.is_true(scene) }) and every id: Id {
    @loose.count_of(id) + times_in(@pencils, id) == Int(scene.is_curve(id))
  }
}

pub spec fn times_in(pencils: [Pencil], id: Id) -> Int {
  pencils.sum(each => each.curves.count_of(id))
}

data Group { shared: Bond, curves: List<Id> }

// Returns the groups that are large enough for a pencil, and the curves of the rest.
fn split_groups(scene: Scene) -> (List<Group>, List<Id>) {
  proved require scene.is_well_formed()
  claim every each in result.0 {
    each.curves.size > 0 and every id in each.curves { has_bond(scene, id, each.shared) }
  }

  claim every id: Id {
    result.1.count_of(id) + result.0.sum(each => each.curves.count_of(id))
      == Int(scene.is_curve(id))
  }

  groups = group_curves(scene)
  var large = List<Group>(), loose = List<Id>()
  for key, curves in groups {
    invariant every each in large {
      each.curves.size > 0 and every id in each.curves { has_bond(scene, id, each.shared) }
    }

    invariant every id: Id {
      loose.count_of(id) + large.sum(each => each.curves.count_of(id))
        == Int(scene.is_curve(id) and not _rest.has(bond(scene, id)))
    }

    prove every id: Id {
      curves.count_of(id) == Int(scene.is_curve(id) and bond(scene, id) == key)
    }

    if key is some(shared) and curves.size >= smallest_pencil {
      prove every id in curves { has_bond(scene, id, shared) } by {
        bond_is_true(scene, id, shared)
      }

      large.push(Group { shared, curves })
    } else {
      loose.extend(curves)
    }
  }

  (large, loose)
}

pub fn sort_curves(scene: Scene) -> Sorted {
  proved require scene.is_well_formed()
  claim result.is_of(scene)

  (large, small) = split_groups(scene)
  var pencils = parallel.map(large, each => pencil(scene, each.shared, each.curves))
  var loose = small
  for at, each in pencils {
    invariant every id: Id {
      loose.count_of(id)
          + times_in(pencils[..at], id)
          + large[at..].sum(later => later.curves.count_of(id))
        == Int(scene.is_curve(id))
    }

    loose.extend(each.left_out)
  }

  pencils.retain(each => not each.curves.is_empty())
  pencils.sort_by(each => if each.second is :bearing(pole) { pole } else { 0 })
  Sorted { pencils, loose }
}

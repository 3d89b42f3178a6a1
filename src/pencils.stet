// Sorts a scene's curves into pencils, in which a point can be tested by comparing one number.
//
// A pencil is a set of curves with two things in common, such as the circles through P and Q. All
// the points of one such circle see PQ at the same angle, so the cosine of twice that angle serves
// as a key. A point can only be on a curve that has its key, unless it's P or Q, which are on them
// all.
//
// The scene's steps only suggest a pencil. A curve stays out of it unless its shape agrees.
import parallel
import ./modulus { Modulus }
import ./projective { Coordinates, is_on }
import ./readings { Keys, Pair, Reading, Vectors, block_size, blocks_of, find_keys, pair }
import ./scene { Scene }
import ./steps { Id }

// What a pencil's curves share.
type Bond =
  | lines_through(Id)
  | circles_through(Id, Id)
  | parallel_lines(Pair)      // their a and b
  | concentric_circles(Pair)  // the same

pub data Pencil {
  first: Reading,
  second: Reading,
  curves: List<Id> = [],
  keys: List<u32> = [],  // one for each curve
  left_out: List<Id> = [],
}

pub data Sorted {
  pencils: List<Pencil>,  // Those with the same second reading are together.
  loose: List<Id>,
}

// Finding each point's key takes about as long as sieving it with this many curves.
const smallest_pencil = 12

fn pair_at(scene: Scene, id: Id) -> Pair {
  shape = scene.shapes[id].coordinates()
  pair(shape.x, shape.y)
}

// An earlier input is simpler, and so is likely to be shared by more curves.
inline fn bond(scene: Scene, id: Id) -> Bond? {
  step = scene.steps[id]
  [a, b, _] = step.slots
  match step.construction {
    :line => :lines_through(min(a, b))
    :parallel | :perpendicular if b < a => :parallel_lines(pair_at(scene, id))
    :parallel | :perpendicular | :tangent => :lines_through(a)
    :circle => :circles_through(a, b)
    :circle_around if a < b => :concentric_circles(pair_at(scene, id))
    else => none
  }
}

// Gives each curve the key of one of its points, or leaves it out if there's no such point.
fn pencil_by_points(
  scene: Scene,
  first: Reading,
  second: Reading,
  curves: [Id],
  point_on: fn(Coordinates) -> Pair?,
) -> Pencil {
  m = Modulus(scene.field)
  var made = Pencil { first, second }
  var firsts = Vectors {}
  var seconds = Vectors {}
  var points = List<Pair>()
  for several in curves.chunks(64 * block_size) {
    points.clear()
    for id in several {
      if point_on(scene.shapes[id].coordinates()) is some(point) {
        made.curves.push(id)
        points.push(point)
      } else {
        made.left_out.push(id)
      }
    }

    blocks = blocks_of(points.size, i => points[i])
    firsts.read(scene.field, m, first, blocks)
    seconds.read(scene.field, m, second, blocks)
    var keys = List<Keys>.filled(blocks.size, [0; block_size])
    find_keys(m, firsts.blocks, seconds.blocks, edit keys)
    for block in keys { made.keys.extend(block) }
    made.keys.truncate(made.curves.size)
  }

  made
}

fn line_pencil(scene: Scene, p: Coordinates, lines: [Id]) -> Pencil {
  m = Modulus(scene.field)
  pencil_by_points(scene, :constant(pair(1, 0)), :bearing(pair(p.x, p.y)), lines, line => {
    if not is_on(m, p, line) { return none }
    pair(m.add(p.x, line.y), m.subtract(p.y, line.x))
  })
}

fn circle_pencil(scene: Scene, p: Coordinates, q: Coordinates, circles: [Id]) -> Pencil {
  m = Modulus(scene.field)
  (first, second) = (pair(p.x, p.y), pair(q.x, q.y))
  pencil_by_points(scene, :bearing(first), :bearing(second), circles, circle => {
    opposite = pair(m.subtract(0, m.add(circle.x, p.x)), m.subtract(0, m.add(circle.y, p.y)))
    is_member = is_on(m, p, circle) and is_on(m, q, circle) and first != second
    if is_member and opposite != second { opposite } else { none }
  })
}

// With these readings, a key is a curve's equation without its constant.
fn pencil_by_constants(scene: Scene, second: Reading, curves: [Id]) -> Pencil {
  m = Modulus(scene.field)
  keys = curves.map(id => u32(m.fold(-scene.shapes[id].coordinates().z)))
  Pencil { first: :shifted(0), second, curves, keys }
}

fn pencil(scene: Scene, shared: Bond, curves: [Id]) -> Pencil {
  match shared {
    :lines_through(p) => line_pencil(scene, scene.shapes[p].coordinates(), curves)
    :circles_through(p, q) =>
      circle_pencil(scene, scene.shapes[p].coordinates(), scene.shapes[q].coordinates(), curves)
    :parallel_lines(normal) => pencil_by_constants(scene, :constant(normal), curves)
    :concentric_circles(linear) => pencil_by_constants(scene, :shifted(linear), curves)
  }
}

data Groups { by_bond: Map<Bond, List<Id>> = Map(), loose: List<Id> = [] }

fn group_curves(scene: Scene) -> Groups {
  parallel.fold(
    scene.shapes.size,
    16,
    Groups {},
    (edit part, index) => {
      id = u32(index)
      if scene.shapes[id].kind() is :point { return }
      if bond(scene, id) is some(shared) {
        part.by_bond.get_or_insert_by(shared, () => []).push(id)
      } else {
        part.loose.push(id)
      }
    },
    (edit part, take later) => {
      for shared, curves in later.by_bond { part.by_bond.get_or_insert(shared, []).extend(curves) }
      part.loose.extend(later.loose)
    },
  )
}

pub fn sort_curves(scene: Scene) -> Sorted {
  Groups { by_bond, loose: unbonded } = group_curves(scene)
  var loose = unbonded, bonds = List<Bond>()
  for shared, curves in by_bond {
    if curves.size < smallest_pencil { loose.extend(curves) } else { bonds.push(shared) }
  }

  var pencils = parallel.map(bonds, shared => pencil(scene, shared, by_bond[shared]))
  for each in pencils { loose.extend(each.left_out) }
  pencils.retain(each => not each.curves.is_empty())
  pencils.sort_by(each => if each.second is :bearing(pole) { pole } else { 0 })
  Sorted { pencils, loose }
}

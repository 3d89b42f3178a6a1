// Sorts a scene's curves into pencils, in which a point can be tested by comparing one number.
//
// A pencil is a set of curves with two things in common, such as the circles through P and Q. All
// the points of one such circle see PQ at the same angle, so the cosine of twice that angle serves
// as a key. A point can only be on a curve that has its key, unless it's P or Q, which are on them
// all.
//
// The scene's steps only suggest a pencil. A curve stays out of it unless its shape agrees.
import parallel
import ./field { Field }
import ./modulus { Modulus }
import ./projective { Coordinates, is_on }
import ./readings { Keys, Pair, Reading, Vectors, block_size, blocks_of, find_keys, pair }
import ./scene { Scene }
import ./steps { Id }

// What a pencil's curves share.
type Bond =
  | lines_through(Id)
  | circles_through(Id, Id)
  | parallel_lines(Pair)      // their a and b
  | concentric_circles(Pair)  // the same

pub data Pencil { first: Reading, second: Reading, curves: List<Id>, keys: List<u32> }

pub data Sorted {
  pencils: List<Pencil>,  // Those with the same second reading are together.
  loose: List<Id>,
}

// Finding each point's key takes about as long as sieving it with this many curves.
const smallest_pencil = 12

fn pair_at(scene: Scene, id: Id) -> Pair {
  shape = scene.shapes[id].coordinates()
  pair(shape.x, shape.y)
}

// An earlier input is simpler, and so is likely to be shared by more curves.
fn bond(scene: Scene, m: Modulus, id: Id) -> Bond? {
  step = scene.steps[id]
  [a, b, c] = step.slots
  curve = scene.shapes[id].coordinates()
  match step.construction {
    :line | :tangent | :parallel | :perpendicular => {
      if step.construction is :parallel | :perpendicular and b < a {
        return :parallel_lines(pair_at(scene, id))
      }

      pole = if step.construction is :line { min(a, b) } else { a }
      if is_on(m, scene.shapes[pole].coordinates(), curve) { :lines_through(pole) } else { none }
    }
    :circle => {
      (p, q, r) = (scene.shapes[a], scene.shapes[b], scene.shapes[c])
      are_on = [p, q, r].all(point => is_on(m, point.coordinates(), curve))
      if are_on and p != q and q != r and r != p { :circles_through(a, b) } else { none }
    }
    :circle_around if a < b => :concentric_circles(pair_at(scene, id))
    else => none
  }
}

// Gives each curve the key of one of its points.
fn pencil_by_points(
  field: Field,
  first: Reading,
  second: Reading,
  take curves: List<Id>,
  point_on: fn(Id) -> Pair,
) -> Pencil {
  m = Modulus(field)
  var keys = List<u32>(), firsts = Vectors {}, seconds = Vectors {}
  for several in curves.chunks(64 * block_size) {
    points = blocks_of(several.size, i => point_on(several[i]))
    firsts.read(field, m, first, points)
    seconds.read(field, m, second, points)
    var found = List<Keys>.filled(points.size, [0; block_size])
    find_keys(m, firsts.blocks, seconds.blocks, edit found)
    for block in found { keys.extend(block) }
  }

  keys.truncate(curves.size)
  Pencil { first, second, curves, keys }
}

// With these readings, a key is a curve's equation without its constant.
fn pencil_by_constants(scene: Scene, second: Reading, take curves: List<Id>) -> Pencil {
  m = Modulus(scene.field)
  keys = curves.map(id => u32(m.fold(-scene.shapes[id].coordinates().z)))
  Pencil { first: :shifted(0), second, curves, keys }
}

fn pencil(scene: Scene, shared: Bond, take curves: List<Id>) -> Pencil {
  field = scene.field
  match shared {
    :lines_through(pole) => {
      p = scene.shapes[pole].coordinates()
      pencil_by_points(field, :constant(pair(1, 0)), :bearing(pair(p.x, p.y)), curves, id => {
        line = scene.shapes[id].coordinates()
        pair(field.reduce(p.x + line.y), field.reduce(p.y - line.x))
      })
    }
    :circles_through(p, q) => pencil_by_points(
      field,
      :bearing(pair_at(scene, p)),
      :bearing(pair_at(scene, q)),
      curves,
      id => { pair_at(scene, scene.steps[id].slots[2]) },
    )
    :parallel_lines(normal) => pencil_by_constants(scene, :constant(normal), curves)
    :concentric_circles(linear) => pencil_by_constants(scene, :shifted(linear), curves)
  }
}

data Groups { by_bond: Map<Bond, List<Id>> = Map(), loose: List<Id> = [] }

pub fn sort_curves(scene: Scene) -> Sorted {
  m = Modulus(scene.field)
  groups = parallel.fold(
    scene.shapes.size,
    8,
    Groups {},
    (edit part, index) => {
      id = u32(index)
      if scene.shapes[id].kind() is :point { return }
      if bond(scene, m, id) is some(shared) {
        part.by_bond.get_or_insert_by(shared, () => []).push(id)
      } else {
        part.loose.push(id)
      }
    },
    (edit part, take later) => {
      for shared, curves in later.by_bond { part.by_bond.get_or_insert(shared, []).extend(curves) }
      part.loose.extend(later.loose)
    },
  )

  var loose = copy groups.loose, large = List<Bond>()
  for shared, curves in groups.by_bond {
    if curves.size < smallest_pencil { loose.extend(curves) } else { large.push(shared) }
  }

  large.sort_by(shared => match shared {
    :lines_through(pole) | :circles_through(_, pole) => Int(pole)
    else => -1
  })

  Sorted {
    pencils: parallel.map(large, shared => pencil(scene, shared, groups.by_bond[shared])),
    loose,
  }
}

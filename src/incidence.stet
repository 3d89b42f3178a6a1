// Tests every point of a scene against every line and circle.
//
// Most curves belong to a pencil, where a point is on a curve only if their keys are equal. Each
// pair then takes one bit of a vector, so an AND tests a point against 512 curves. The other curves
// go through ./sieve. Either way, the exact test has the last word on each pair that's left.
import parallel
import ./geometry { Point, is_on_circle }
import ./matching { Index, Matcher, empty_index }
import ./modulus { Modulus }
import ./pencils { Pencil, Sorted, sort_curves }
import ./projective { is_on }
import ./readings { Keys, Reading, Vectors, block_size, blocks_of, find_keys, pair }
import ./scene { Scene }
import ./sieve
import ./steps { Id }

pub data Incidence { point: Id, curve: Id }

pub data Hits { count: Size = 0, kept: List<Incidence> = [] }

// Tests some of the points against each pencil.
simd fn search_pencils(scene: Scene, pencils: [Pencil], tile: [Id], add: fn(Incidence)) {
  m = Modulus(scene.field)
  points = blocks_of(tile.size, i => {
    p = scene.shapes[tile[i]].coordinates()
    pair(p.x, p.y)
  })

  // Few readings come first in a pencil, so we keep them all.
  var firsts = Map<Reading, Vectors>(), second = Vectors {}
  var matcher = Matcher(points.size), index: Index = empty_index
  var keys = List<Keys>.filled(points.size, [0; block_size]), matches = List<sieve.Hit>()
  for number, pencil in pencils {
    first = firsts.get_or_insert_by(pencil.first, () => {
      var vectors = Vectors {}
      vectors.read(scene.field, m, pencil.first, points)
      vectors
    })

    if number == 0 or pencils[number - 1].second != pencil.second {
      second.read(scene.field, m, pencil.second, points)
    }

    poles = first.poles[..] + second.poles[..]
    for position in poles {
      point = tile.get(position) else continue  // It may be a spare lane.
      for curve in pencil.curves { add(Incidence { point, curve }) }
    }

    find_keys(m, first.blocks, second.blocks, edit keys)
    matcher.match_keys(keys, pencil.keys, edit index, edit matches)
    for found in matches {
      point = tile.get(found.point) else continue
      curve = pencil.curves[found.curve]
      is_hit = is_on(m, scene.shapes[point].coordinates(), scene.shapes[curve].coordinates())
      if is_hit and not poles.has(found.point) { add(Incidence { point, curve }) }
    }
  }
}

// Returns a point that a circle was drawn through, if its shape agrees.
fn pole_of(scene: Scene, id: Id) -> Point? {
  step = scene.steps[id]
  input = step.slots[Int(step.construction is :circle_around)]
  :point(pole) = scene.shapes[input].shape() else return none
  :circle(circle) = scene.shapes[id].shape() else return none
  if is_on_circle(scene.field, pole, circle) { pole } else { none }
}

// It takes about this many circles through one point to pay for moving all the points.
const fewest_through_pole = 500

fn search_loose(scene: Scene, point_ids: [Id], curve_ids: [Id], add: fn(Incidence)) {
  if curve_ids.is_empty() { return }
  points = parallel.map(point_ids, id => {
    p = scene.shapes[id].coordinates()
    Point { x: p.x, y: p.y }
  })

  var by_pole = Map<Point?, List<Id>>()
  for id in curve_ids { by_pole.get_or_insert(pole_of(scene, id), []).push(id) }

  var others = List<Id>()
  for shared, ids in by_pole {
    if shared is some(pole) and ids.size >= fewest_through_pole {
      circles = ids.map(id => scene.shapes[id].coordinates())
      for hit in sieve.points_on_circles_through(scene.field, pole, points, circles) {
        add(Incidence { point: point_ids[hit.point], curve: ids[hit.curve] })
      }
    } else {
      others.extend(ids)
    }
  }

  for hit in sieve.points_on(
    scene.field,
    points,
    others.map(id => scene.shapes[id].coordinates()),
  ) {
    add(Incidence { point: point_ids[hit.point], curve: others[hit.curve] })
  }
}

// A tile's readings should fit in the L2 cache, and the tiles should share out evenly among cores.
const most_points_per_tile = 4096
const tiles_multiple = 8

// Hits are sorted in bands, which are ranges of lines and then ranges of circles.
const bands_per_kind = 16

data Tally { count: Size = 0, bands: List<List<Incidence>> = List.filled(2 * bands_per_kind, []) }

inline fn Tally.add(edit self, scene: Scene, hit: Incidence, is_wanted: fn(Incidence) -> Bool) {
  @count += 1
  if not is_wanted(hit) { return }
  kind = Int(scene.shapes[hit.curve].kind() is :circle)
  band = (Int(hit.curve) * bands_per_kind) >> u64(scene.shapes.size).bit_width()
  @bands[kind * bands_per_kind + band].push(hit)
}

// Counts every hit, and keeps the wanted ones. Those on lines come first, and they're ordered by
// curve and then by point.
pub fn find_hits(scene: Scene, is_wanted: pure fn(Incidence) -> Bool) -> Hits {
  proved require scene.is_well_formed()

  var point_ids = List<Id>()
  for id, shape in scene.shapes {
    if shape.kind() is :point { point_ids.push(u32(id)) }
  }

  if point_ids.is_empty() { return Hits {} }
  Sorted { pencils, loose } = sort_curves(scene)
  tile_count = point_ids.size.ceil_div(most_points_per_tile).round_up(tiles_multiple)
  tiles = point_ids.chunks(point_ids.size.ceil_div(tile_count).round_up(block_size)).list()
  var tallies = parallel.map(tiles, tile => {
    var tally = Tally {}
    search_pencils(scene, pencils, tile, hit => tally.add(scene, hit, is_wanted))
    tally
  })

  var rest = Tally {}
  search_loose(scene, point_ids, loose, hit => rest.add(scene, hit, is_wanted))
  tallies.push(rest)

  var bounds: List<Int> = [0]
  for band in 0..2 * bands_per_kind {
    bounds.push(bounds[band] + tallies.sum(tally => tally.bands[band].size))
  }

  var kept = List.filled(bounds[2 * bands_per_kind], Incidence { point: 0, curve: 0 })
  parallel.parts(edit kept, bounds, (band, edit hits) => {
    var at = 0
    for tally in tallies {
      hits[at..at + tally.bands[band].size].copy_from(tally.bands[band])
      at += tally.bands[band].size
    }

    hits.sort_by_int(hit => Int(hit.curve) * scene.shapes.size + hit.point)
  })

  Hits { count: tallies.sum(tally => tally.count), kept }
}

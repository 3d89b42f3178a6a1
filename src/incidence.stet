// Tests every point of a scene against every line and circle.
//
// Most curves belong to a pencil, where a point is on a curve only if their keys are equal. Each
// pair then takes one bit of a vector, so an AND tests a point against 512 curves. The other curves
// go through ./sieve. Either way, the exact test has the last word on each pair that's left.
import parallel
import ./definitions { is_a, is_incident }
import ./geometry { Point, is_on_circle }
import ./matching { Index, KeyMatcher, empty_index, have_one_key }
import ./modulus { Modulus }
import ./pencils { Pencil, Sorted, point_at, sort_curves, times_in }
import ./projective { is_on }
import ./readings {
  Block, Keys, Reading, Vectors, are_keys, are_pairs, block_size, blocks_of, find_keys, is_pair,
  item, pair,
}
import ./scene { Scene }
import ./sieve { LocalHit }
import ./steps { Id }

part proofs/incidence

// A point of the scene that lies on one of its lines or circles.
pub data Hit { point: Id, curve: Id }

pub data Hits { count: Size = 0, kept: List<Hit> = [] }

// The plain test of one pair: the point's coordinates satisfy the curve's equation.
pub spec fn is_hit(scene: Scene, hit: Hit) -> Bool {
  opaque

  claim if result { scene.is_point(hit.point) and scene.is_curve(hit.curve) }

  scene.is_point(hit.point)
    and scene.is_curve(hit.curve)
    and is_incident(
      scene.field,
      scene.shapes[hit.point].coordinates(),
      scene.shapes[hit.curve].coordinates(),
    )
}

// Hits are sorted in bands, which are ranges of lines and then ranges of circles.
const bands_per_kind = 16
const band_count = 2 * bands_per_kind

type Tally { count: Size = 0, bands: List<List<Hit>> = List.filled(band_count, []) }
  claim @bands.size == band_count

// Counts some hits, which are positions in two lists of ids, and keeps the wanted ones.
inline fn Tally.add(
  edit self,
  scene: Scene,
  hits: [LocalHit],
  points: [Id],
  curves: [Id],
  is_wanted: fn(Hit) -> Bool,
) {
  proved require are_distinct(points)
    and are_distinct(curves)
    and are_hits_among(scene, hits, points, curves)
  claim every hit: Hit {
    @times(hit)
      == (old self).times(hit) + Int(
        points.has(hit.point) and curves.has(hit.curve) and is_hit(scene, hit) and is_wanted(hit)
      )
  }

  prove every hit: Hit {
    times_among(hits, points, curves, hit)
      == Int(points.has(hit.point) and curves.has(hit.curve) and is_hit(scene, hit))
  } by {
    each_hit_is_named_once(scene, hits, points, curves, hit)
  }

  @count += hits.size
  for at, found in hits {
    invariant @bands.size == band_count and every hit: Hit {
      @times(hit)
        == (old self).times(hit)
          + if is_hit(scene, hit) and is_wanted(hit) {
            times_among(hits[..at], points, curves, hit)
          } else {
            0
          }
    }

    hit = Hit { point: points[found.point], curve: curves[found.curve] }
    prove hits.count_of(found) > 0 and is_hit(scene, hit)
    if not is_wanted(hit) { continue }
    kind = Int(scene.shapes[hit.curve].kind() is :circle)
    band = (Int(hit.curve) * bands_per_kind) >> u64(scene.shapes.size).bit_width()
    @bands[kind * bands_per_kind + band].push(hit)
  }
}

// Turns the pairs whose keys are equal into the hits. A pole has no key, but is on every curve.
inline fn confirm(
  scene: Scene,
  m: Modulus,
  tile: [Id],
  curves: [Id],
  poles: [Size],
  matches: [LocalHit],
  edit hits: List<LocalHit>,
) {
  proved require m.field == scene.field and can_confirm(scene, tile, curves, poles, matches)
  claim are_hits_among(scene, hits, tile, curves)

  hits.clear()
  for at, found in matches {
    invariant every hit: LocalHit {
      hits.count_of(hit)
        == if is_hit_among(scene, hit, tile, curves) and not poles.has(hit.point) {
          matches[..at].count_of(hit)
        } else {
          0
        }
    }

    point = tile.get(found.point) else continue  // It may be a spare lane.
    is_on_curve =
      is_on(m, scene.shapes[point].coordinates(), scene.shapes[curves[found.curve]].coordinates())
    prove is_on_curve == is_hit_among(scene, found, tile, curves)
    if is_on_curve and not poles.has(found.point) { hits.push(found) }
  }

  for at, point in poles {
    prove poles.count_of(point) <= 1 and not poles[at + 1..].has(point) or curves.is_empty()
    if point >= tile.size { continue }
    for curve in 0..curves.size {
      invariant every hit: LocalHit {
        is_done = not poles[at..].has(hit.point) or (hit.point == point and hit.curve < curve)
        hits.count_of(hit) == Int(is_hit_among(scene, hit, tile, curves) and is_done)
      }

      hits.push(LocalHit { point, curve })
    }
  }
}

// Tests some of the points against each pencil.
simd fn search_pencils(
  scene: Scene,
  pencils: [Pencil],
  tile: [Id],
  is_wanted: fn(Hit) -> Bool,
) -> Tally {
  proved require scene.is_well_formed() and are_points(scene, tile)
  proved require (every pencil in pencils { pencil.is_true(scene) })
    and every id: Id { times_in(pencils, id) <= 1 }
  claim every hit: Hit {
    result.times(hit) == Int(
      tile.has(hit.point)
        and times_in(pencils, hit.curve) == 1
        and is_hit(scene, hit)
        and is_wanted(hit)
    )
  }

  m = Modulus(scene.field)
  points = blocks_for(scene, tile)

  // Few readings come first in a pencil, so we keep them all.
  var firsts = Map<Reading, Vectors>(), second = Vectors {}
  var matcher = KeyMatcher(points.size), index: Index = empty_index
  var keys = List<Keys>.filled(points.size, [0; block_size])
  var matches = List<LocalHit>(), hits = List<LocalHit>(), tally = Tally {}
  for number, pencil in pencils {
    invariant every reading, vectors in firsts { vectors.are_of(m, reading, points) }
    invariant number == 0 or second.are_of(m, pencils[number - 1].second, points)
    invariant every hit: Hit {
      tally.times(hit)
        == if tile.has(hit.point) and is_hit(scene, hit) and is_wanted(hit) {
          times_in(pencils[..number], hit.curve)
        } else {
          0
        }
    }

    if not firsts.has(pencil.first) {
      var vectors = Vectors {}
      vectors.read(scene.field, m, pencil.first, points)
      firsts[pencil.first] = vectors
    }

    if number == 0 or pencils[number - 1].second != pencil.second {
      second.read(scene.field, m, pencil.second, points)
    }

    first = firsts[pencil.first]
    find_keys(m, first.blocks, second.blocks, edit keys)
    matcher.match_keys(keys, pencil.keys, edit index, edit matches)
    poles = first.poles[..] + second.poles[..]
    proof hits_are_matches(scene, pencil, tile, points, first, second, keys, matches)
    confirm(scene, m, tile, pencil.curves, poles, matches, edit hits)
    proof pencil_has_no_repeat(pencils, number)
    tally.add(scene, hits, tile, pencil.curves, is_wanted)
  }

  tally
}

inline fn blocks_for(scene: Scene, tile: [Id]) -> List<Block> {
  proved require scene.is_well_formed() and are_points(scene, tile)
  claim are_blocks_for(scene, tile, result)

  points = blocks_of(tile.size, i => {
    p = scene.shapes[tile[i]].coordinates()
    pair(p.x, p.y)
  })

  proof readings.all_are_pairs(scene.field, points)
  points
}

// Returns a point that a circle was drawn through, if its shape agrees.
fn pole_of(scene: Scene, id: Id) -> Point? {
  claim if result is some(pole) and scene.is_well_formed() { is_pole_of(scene, id, pole) }

  step = scene.steps[id]
  input = step.slots[Int(step.construction is :circle_around)]
  :point(pole) = scene.shapes[input].shape() else return none
  :circle(circle) = scene.shapes[id].shape() else return none
  if is_on_circle(scene.field, pole, circle) { pole } else { none }
}

// Sorts curves by a point that they go through, if there's one that we know of.
fn group_by_pole(scene: Scene, curves: [Id]) -> List<(Point?, List<Id>)> {
  proved require scene.is_well_formed()
  claim every id: Id {
    result.sum(group => group.1.count_of(id)) == curves.count_of(id)
  }

  claim every group in result { are_through(scene, group.1, group.0) }

  var groups = List<(Point?, List<Id>)>(), positions = Map<Point?, Size>()
  for id in curves {
    invariant every pole, position in positions {
      position < groups.size and groups[position].0 == pole
    }

    pole = pole_of(scene, id)
    if positions.get(pole) is some(position) {
      groups[position].1.push(id)
    } else {
      positions[pole] = groups.size
      groups.push((pole, [id]))
    }
  }

  groups
}

// Sieves some curves. If there's a pole, they have to be circles through it.
fn sieve_curves(
  scene: Scene,
  point_ids: [Id],
  points: [Point],
  curve_ids: [Id],
  shared: Point?,
) -> List<LocalHit> {
  proved require scene.is_well_formed() and are_points_for(scene, point_ids, points)
  proved require are_through(scene, curve_ids, shared)
    and every id in curve_ids { scene.is_curve(id) }
  claim are_hits_among(scene, result, point_ids, curve_ids)

  curves = curve_ids.map(id => scene.shapes[id].coordinates())
  prove every hit: LocalHit {
    sieve.is_hit(scene.field, points, curves, hit) == is_hit_among(scene, hit, point_ids, curve_ids)
  }

  pole = shared else return sieve.points_on(scene.field, points, curves)
  prove curve_ids.is_empty() or is_pole_of(scene, curve_ids[0], pole)
  if curves.is_empty() {
    []
  } else {
    sieve.points_on_circles_through(scene.field, pole, points, curves)
  }
}

// It takes about this many circles through one point to pay for moving all the points.
const fewest_through_pole = 500

fn search_loose(
  scene: Scene,
  point_ids: [Id],
  curve_ids: [Id],
  is_wanted: fn(Hit) -> Bool,
) -> Tally {
  proved require scene.is_well_formed() and are_points(scene, point_ids)
  proved require every id: Id { curve_ids.count_of(id) <= Int(scene.is_curve(id)) }
  claim every hit: Hit {
    result.times(hit) == Int(
      point_ids.has(hit.point)
        and curve_ids.has(hit.curve)
        and is_hit(scene, hit)
        and is_wanted(hit)
    )
  }

  var tally = Tally {}
  if curve_ids.is_empty() { return tally }
  points = parallel.map(point_ids, id => {
    p = scene.shapes[id].coordinates()
    Point { x: p.x, y: p.y }
  })

  prove are_points_for(scene, point_ids, points)
  groups = group_by_pole(scene, curve_ids)
  var others = List<Id>()
  spec var sieved = others
  for at, (pole, ids) in groups {
    invariant every id: Id {
      sieved.count_of(id) + others.count_of(id) + groups[at..].sum(group => group.1.count_of(id))
        == curve_ids.count_of(id)
    }

    invariant every hit: Hit {
      tally.times(hit)
        == if point_ids.has(hit.point) and is_hit(scene, hit) and is_wanted(hit) {
          sieved.count_of(hit.curve)
        } else {
          0
        }
    }

    prove every id: Id { ids.count_of(id) <= curve_ids.count_of(id) }
    if pole is not none and ids.size >= fewest_through_pole {
      tally.add(scene, sieve_curves(scene, point_ids, points, ids, pole), point_ids, ids, is_wanted)
      spec sieved = sieved + ids
    } else {
      others.extend(ids)
    }
  }

  prove every id: Id {
    sieved.count_of(id) + others.count_of(id) == curve_ids.count_of(id)
  }

  tally.add(
    scene,
    sieve_curves(scene, point_ids, points, others, none),
    point_ids,
    others,
    is_wanted,
  )
  tally
}

// Orders one band of all the tallies by curve, and then by point.
fn gather_band(tallies: [Tally], band: Size, object_count: Size) -> List<Hit> {
  require band < band_count
  claim every hit: Hit {
    result.count_of(hit) == tallies.sum(tally => tally.times_in(band, hit))
  }

  var hits = List<Hit>()
  hits.reserve_exact(tallies.sum(tally => tally.bands[band].size))
  for tally in tallies { hits.extend(tally.bands[band]) }

  hits.sort_by_int(hit => Int(hit.curve) * object_count + hit.point)
  hits
}

fn gather(take tallies: List<Tally>, object_count: Size) -> Hits {
  claim every hit: Hit {
    result.kept.count_of(hit) == tallies.sum(tally => tally.times(hit))
  }

  count = tallies.sum(tally => tally.count)
  bands = parallel.filled_by(band_count, band => gather_band(tallies, band, object_count))
  prove every hit: Hit {
    bands.sum(band => band.count_of(hit)) == tallies.sum(tally => tally.times(hit))
  } by {
    bands_add_up(tallies, bands, hit)
  }

  tallies = []
  var kept = List<Hit>()
  kept.reserve_exact(bands.sum(band => band.size))
  for at, band in bands {
    invariant every hit: Hit {
      kept.count_of(hit) == bands[..at].sum(each => each.count_of(hit))
    }

    kept.extend(band)
  }

  Hits { count, kept }
}

fn list_points(scene: Scene) -> List<Id> {
  claim every id: Id { result.count_of(id) == Int(scene.is_point(id)) }

  var ids = List<Id>()
  for at, shape in scene.shapes {
    if shape.kind() is :point { ids.push(u32(at)) }
  }

  ids
}

// A tile's readings should fit in the L2 cache, and the tiles should share out evenly among cores.
const most_points_per_tile = 4096
const tiles_multiple = 8

// Counts every hit, and keeps the wanted ones. Those on lines come first, and they're ordered by
// curve and then by point.
pub fn find_hits(scene: Scene, is_wanted: pure fn(Hit) -> Bool) -> Hits {
  proved require scene.is_well_formed()

  // It keeps each wanted pair that passes the plain test, once, and nothing else.
  claim every hit: Hit {
    result.kept.count_of(hit) == Int(is_hit(scene, hit) and is_wanted(hit))
  }

  point_ids = list_points(scene)
  if point_ids.is_empty() { return Hits {} }
  Sorted { pencils, loose } = sort_curves(scene)
  tile_count = point_ids.size.ceil_div(most_points_per_tile).round_up(tiles_multiple)
  tiles = split(point_ids, point_ids.size.ceil_div(tile_count).round_up(block_size))
  prove every tile in tiles { are_points(scene, tile) } by { tile_has_points(scene, tiles, tile) }
  var tallies = parallel.map(tiles, tile => search_pencils(scene, pencils, tile, is_wanted))
  prove every hit: Hit {
    tallies.sum(tally => tally.times(hit))
      == Int(times_in(pencils, hit.curve) == 1 and is_hit(scene, hit) and is_wanted(hit))
  } by {
    tiles_add_up(
      tallies,
      tiles,
      hit,
      times_in(pencils, hit.curve) == 1 and is_hit(scene, hit) and is_wanted(hit),
    )
  }

  tallies.push(search_loose(scene, point_ids, loose, is_wanted))
  gather(tallies, scene.shapes.size)
}

fn split(ids: [Id], tile_size: Size) -> List<List<Id>> {
  claim every id: Id { result.sum(tile => tile.count_of(id)) == ids.count_of(id) }

  var tiles = List<List<Id>>(), at: Size = 0
  while at < ids.size {
    end = min(at + tile_size, ids.size)
    tiles.push(copy ids[at..end])
    at = end
  }

  tiles
}

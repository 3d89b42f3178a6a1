// Tests every point of a scene against every line and circle.
//
// Most curves belong to a pencil, where a point is on a curve only if their keys are equal. Each
// pair then takes one bit of a vector, so an AND tests a point against 512 curves. The other curves
// go through ./sieve. Either way, the exact test has the last word on each pair that's left.
import masks
import parallel
import ./geometry { Point, is_on_circle }
import ./modulus { Modulus }
import ./pencils { Pencil, Sorted, sort_curves }
import ./projective { is_on }
import ./readings { Keys, Reading, Vectors, block_size, blocks_of, find_keys, pair }
import ./scene { Scene }
import ./sieve
import ./steps { Id }

pub data Incidence { point: Id, curve: Id }

pub data Hits { count: Size = 0, kept: List<Incidence> = [] }

// A row has one bit for each of a group of curves.
const words_per_row = 16
const curves_per_group = 32 * words_per_row

// For each of a key's two lowest bytes, and each value of it, the row of curves whose key has that
// value. It fits in the L1 cache.
type Index = [u32; 2 * 256 * words_per_row]

// Where a key's two rows start in the index.
type RowStart = u16 where it <= 511 * words_per_row
data Rows { low: [RowStart; block_size], high: [RowStart; block_size] }

inline fn low_row(key: u32) -> RowStart { u16(key & 255) * words_per_row }
inline fn high_row(key: u32) -> RowStart { u16(256 + ((key >> 8) & 255)) * words_per_row }

inline fn fill_index(edit index: Index, keys: [u32]) {
  require keys.size <= curves_per_group

  for curve, key in keys {
    bit = u32(1) << (curve % 32)
    index[low_row(key) + curve / 32] |= bit
    index[high_row(key) + curve / 32] |= bit
  }
}

inline fn empty_index(edit index: Index, keys: [u32]) {
  if keys.size > curves_per_group / 2 {
    index.fill(0)
    return
  }

  for curve, key in keys {
    (index[low_row(key) + curve / 32], index[high_row(key) + curve / 32]) = (0, 0)
  }
}

// A point and a curve whose keys are equal, as positions in their lists.
data Match { point: u32, curve: u32 }

const points_per_run = 8
const runs_per_block = block_size / points_per_run

// A few points, and the words of the rows in which at least one of them has a curve.
data Run { number: u16, words: u16 }

// Keeps its buffers from one pencil to the next.
type Matcher { keys: List<Keys>, rows: List<Rows>, runs: List<Run>, matches: List<Match> = [] }

fn Matcher.new(block_count: Size) -> Matcher {
  Matcher {
    keys: List.filled(block_count, [0; block_size]),
    rows: List.filled(block_count, Rows { low: [0; block_size], high: [0; block_size] }),
    runs: List.filled(block_count * runs_per_block, Run { number: 0, words: 0 }),
  }
}

// Tests each point against each curve in the index, and returns how many runs it has listed. Few
// have a match, so listing those first avoids most unpredictable branches.
inline fn scan(index: Index, points: [Rows], edit runs: [Run]) -> Size {
  var run_count = 0
  for block in 0..points.size {
    for run in 0..runs_per_block {
      var found = [u32(0); words_per_row]
      for i in 0..points_per_run {
        k = run * points_per_run + i
        (low, high) = (Int(points[block].low[k]), Int(points[block].high[k]))
        for word in 0..words_per_row { found[word] |= index[low + word] & index[high + word] }
      }

      words = masks.bitmask_x16(word => found[word] != 0)
      runs[run_count] = Run { number: u16(block * runs_per_block + run), words }
      run_count += Int(words != 0)
    }
  }

  run_count
}

inline fn each_bit(mask: u64, visit: fn(Int)) {
  var left = mask
  while left != 0 {
    visit(masks.first_set_bit(left))
    left = masks.clear_first_set_bit(left)
  }
}

// Compares each point's key with each curve's. The index starts and ends empty.
inline fn Matcher.match_keys(edit self, curves: [u32], edit index: Index) {
  points = @keys[..]
  edit rows = @rows[..points.size]
  for block, keys in points {
    for k in 0..block_size {
      (rows[block].low[k], rows[block].high[k]) = (low_row(keys[k]), high_row(keys[k]))
    }
  }

  @matches.clear()
  for first in 0..curves.size by curves_per_group {
    group = curves[first..].first_items(curves_per_group)
    fill_index(edit index, group)
    run_count = scan(index, rows, edit @runs)
    for run in @runs[..run_count] {
      keys = points[run.number / runs_per_block].chunk(run.number % runs_per_block, points_per_run)
      each_bit(run.words, word => {
        var bits: u32 = 0
        for i in 0..points_per_run {
          bits |= index[low_row(keys[i]) + word] & index[high_row(keys[i]) + word]
        }

        each_bit(bits, bit => {
          curve = 32 * word + bit
          var equal: u64 = 0
          for i in 0..points_per_run {
            equal |= if keys[i] == group[curve] { u64(1) << i } else { 0 }
          }

          each_bit(equal, i => {
            point = Int(run.number) * points_per_run + i
            @matches.push(Match { point: u32(point), curve: u32(first + curve) })
          })
        })
      })
    }

    empty_index(edit index, group)
  }
}

// Tests some of the points against each pencil.
simd fn search_pencils(scene: Scene, pencils: [Pencil], tile: [Id], add: fn(Incidence)) {
  m = Modulus(scene.field)
  points = blocks_of(tile.size, i => {
    p = scene.shapes[tile[i]].coordinates()
    pair(p.x, p.y)
  })

  // Few readings come first in a pencil, so we keep them all.
  var firsts = Map<Reading, Vectors>(), second = Vectors {}
  var matcher = Matcher(points.size), index: Index = [0; 2 * 256 * words_per_row]
  for number, pencil in pencils {
    first = firsts.get_or_insert_by(pencil.first, () => {
      var vectors = Vectors {}
      vectors.read(scene.field, m, pencil.first, points)
      vectors
    })

    if number == 0 or pencils[number - 1].second != pencil.second {
      second.read(scene.field, m, pencil.second, points)
    }

    poles = first.poles[..] + second.poles[..]
    for position in poles {
      point = tile.get(position) else continue  // It may be a spare lane.
      for curve in pencil.curves { add(Incidence { point, curve }) }
    }

    find_keys(m, first.blocks, second.blocks, edit matcher.keys)
    matcher.match_keys(pencil.keys, edit index)
    for found in matcher.matches {
      point = tile.get(found.point) else continue
      curve = pencil.curves[found.curve]
      is_hit = is_on(m, scene.shapes[point].coordinates(), scene.shapes[curve].coordinates())
      if is_hit and not poles.has(found.point) { add(Incidence { point, curve }) }
    }
  }
}

// Returns a point that a circle was drawn through, if its shape agrees.
fn pole_of(scene: Scene, id: Id) -> Point? {
  step = scene.steps[id]
  input = step.slots[Int(step.construction is :circle_around)]
  :point(pole) = scene.shapes[input].shape() else return none
  :circle(circle) = scene.shapes[id].shape() else return none
  if is_on_circle(scene.field, pole, circle) { pole } else { none }
}

// It takes about this many circles through one point to pay for moving all the points.
const fewest_through_pole = 500

fn search_loose(scene: Scene, point_ids: [Id], curve_ids: [Id], add: fn(Incidence)) {
  if curve_ids.is_empty() { return }
  points = parallel.map(point_ids, id => {
    p = scene.shapes[id].coordinates()
    Point { x: p.x, y: p.y }
  })

  var by_pole = Map<Point?, List<Id>>()
  for id in curve_ids { by_pole.get_or_insert(pole_of(scene, id), []).push(id) }

  var others = List<Id>()
  for shared, ids in by_pole {
    if shared is some(pole) and ids.size >= fewest_through_pole {
      circles = ids.map(id => scene.shapes[id].coordinates())
      for hit in sieve.points_on_circles_through(scene.field, pole, points, circles) {
        add(Incidence { point: point_ids[hit.point], curve: ids[hit.curve] })
      }
    } else {
      others.extend(ids)
    }
  }

  for hit in sieve.points_on(
    scene.field,
    points,
    others.map(id => scene.shapes[id].coordinates()),
  ) {
    add(Incidence { point: point_ids[hit.point], curve: others[hit.curve] })
  }
}

// A tile's readings should fit in the L2 cache, and the tiles should share out evenly among cores.
const most_points_per_tile = 4096
const tiles_multiple = 8

// Hits are sorted in bands, which are ranges of lines and then ranges of circles.
const bands_per_kind = 16

data Tally { count: Size = 0, bands: List<List<Incidence>> = List.filled(2 * bands_per_kind, []) }

inline fn Tally.add(edit self, scene: Scene, hit: Incidence, is_wanted: fn(Incidence) -> Bool) {
  @count += 1
  if not is_wanted(hit) { return }
  kind = Int(scene.shapes[hit.curve].kind() is :circle)
  band = (Int(hit.curve) * bands_per_kind) >> u64(scene.shapes.size).bit_width()
  @bands[kind * bands_per_kind + band].push(hit)
}

// Counts every hit, and keeps the wanted ones. Those on lines come first, and they're ordered by
// curve and then by point.
pub fn find_hits(scene: Scene, is_wanted: pure fn(Incidence) -> Bool) -> Hits {
  proved require scene.is_well_formed()

  var point_ids = List<Id>()
  for id, shape in scene.shapes {
    if shape.kind() is :point { point_ids.push(u32(id)) }
  }

  if point_ids.is_empty() { return Hits {} }
  Sorted { pencils, loose } = sort_curves(scene)
  tile_count = point_ids.size.ceil_div(most_points_per_tile).round_up(tiles_multiple)
  tiles = point_ids.chunks(point_ids.size.ceil_div(tile_count).round_up(block_size)).list()
  var tallies = parallel.map(tiles, tile => {
    var tally = Tally {}
    search_pencils(scene, pencils, tile, hit => tally.add(scene, hit, is_wanted))
    tally
  })

  var rest = Tally {}
  search_loose(scene, point_ids, loose, hit => rest.add(scene, hit, is_wanted))
  tallies.push(rest)

  var bounds: List<Int> = [0]
  for band in 0..2 * bands_per_kind {
    bounds.push(bounds[band] + tallies.sum(tally => tally.bands[band].size))
  }

  var kept = List.filled(bounds[2 * bands_per_kind], Incidence { point: 0, curve: 0 })
  parallel.parts(edit kept, bounds, (band, edit hits) => {
    var at = 0
    for tally in tallies {
      hits[at..at + tally.bands[band].size].copy_from(tally.bands[band])
      at += tally.bands[band].size
    }

    hits.sort_by_int(hit => Int(hit.curve) * scene.shapes.size + hit.point)
  })

  Hits { count: tallies.sum(tally => tally.count), kept }
}

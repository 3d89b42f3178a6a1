// Tests every point of a scene against every line and circle.
//
// Most curves belong to a pencil, where a point is on a curve only if their keys are equal. Each
// pair then takes one bit of a vector, so an AND tests a point against 512 curves. The other curves
// go through ./sieve. Either way, the exact test has the last word on each pair that's left.
import masks
import parallel
import ./geometry { Circle, Line, Point }
import ./modulus { Modulus }
import ./pencils { Pencil, Sorted, sort_curves }
import ./projective { is_on }
import ./readings { Keys, Reading, Vectors, block_size, blocks_of, find_keys, pair }
import ./scene { Scene }
import ./sieve
import ./steps { Id }

pub data Incidence { point: Id, curve: Id }

pub data Hits { count: Size = 0, kept: List<Incidence> = [] }

// One bit for each of a group of curves.
const words_per_row = 8
const curves_per_group = 64 * words_per_row
type Row = [u64; words_per_row]

// For each of a key's two lowest bytes, and each value of it, the curves whose key has that value.
// It fits in the L1 cache.
data Index { low: [Row; 256], high: [Row; 256] }

inline fn Index.matches(self, key: u32, word: Int) -> u64 {
  @low[key & 255][word] & @high[(key >> 8) & 255][word]
}

// Adding the same keys again takes them out.
fn Index.toggle(edit self, keys: [u32]) {
  require keys.size <= curves_per_group

  for curve, key in keys {
    bit = u64(1) << (curve % 64)
    @low[key & 255][curve / 64] ^= bit
    @high[(key >> 8) & 255][curve / 64] ^= bit
  }
}

// A point and a curve whose keys are equal, as positions in their lists.
data Match { point: u32, curve: u32 }

const points_per_run = 8
const runs_per_block = block_size / points_per_run

// Compares each point's key with each curve's. `runs` is only scratch space.
simd fn match_keys(points: [Keys], curves: [u32], edit runs: [u32], edit matches: List<Match>) {
  require runs.size > points.size * runs_per_block

  var index = Index { low: [[0; words_per_row]; 256], high: [[0; words_per_row]; 256] }
  for first in 0..curves.size by curves_per_group {
    group = curves[first..].first_items(curves_per_group)
    index.toggle(group)

    // Few runs of points have a match, so listing those first avoids most unpredictable branches.
    var run_count = 0
    for block, keys in points {
      for run in 0..runs_per_block {
        var found: Row = [0; words_per_row]
        for i in 0..points_per_run {
          key = keys[run * points_per_run + i]
          for word in 0..words_per_row { found[word] |= index.matches(key, word) }
        }

        var any_word: u64 = 0
        for word in 0..words_per_row { any_word |= found[word] }
        runs[run_count] = u32(block * runs_per_block + run)
        run_count += Int(any_word != 0)
      }
    }

    for run in runs[..run_count] {
      keys = points[run / runs_per_block].chunk(run % runs_per_block, points_per_run)
      var words: u64 = 0
      for i in 0..points_per_run {
        key = keys[i]
        var found: u64 = 0
        for word in 0..words_per_row {
          found |= if index.matches(key, word) != 0 { u64(1) << word } else { 0 }
        }

        words |= found << (i * words_per_row)
      }

      while words != 0 {
        (i, word) =
          (masks.first_set_bit(words) / words_per_row, masks.first_set_bit(words) % words_per_row)
        words = masks.clear_first_set_bit(words)
        var bits = index.matches(keys[i], word)
        while bits != 0 {
          curve = 64 * word + masks.first_set_bit(bits)
          bits = masks.clear_first_set_bit(bits)
          if group[curve] == keys[i] {
            matches.push(Match { point: u32(run * points_per_run + i), curve: u32(first + curve) })
          }
        }
      }
    }

    index.toggle(group)
  }
}

// Tests some of the points against each pencil.
fn search_pencils(scene: Scene, pencils: [Pencil], tile: [Id], add: fn(Incidence)) {
  m = Modulus(scene.field)
  points = blocks_of(tile.size, i => {
    p = scene.shapes[tile[i]].coordinates()
    pair(p.x, p.y)
  })

  // Few readings come first in a pencil, so we keep them all.
  var firsts = Map<Reading, Vectors>(), second = Vectors {}
  var keys = List<Keys>.filled(points.size, [0; block_size]), matches = List<Match>()
  var runs = List.filled(points.size * runs_per_block + 1, u32(0))
  for number, pencil in pencils {
    first = firsts.get_or_insert_by(pencil.first, () => {
      var vectors = Vectors {}
      vectors.read(scene.field, m, pencil.first, points)
      vectors
    })

    if number == 0 or pencils[number - 1].second != pencil.second {
      second.read(scene.field, m, pencil.second, points)
    }

    poles = first.poles[..] + second.poles[..]
    for position in poles {
      point = tile.get(position) else continue  // It may be a spare lane.
      for curve in pencil.curves { add(Incidence { point, curve }) }
    }

    find_keys(m, first.blocks, second.blocks, edit keys)
    matches.clear()
    match_keys(keys, pencil.keys, edit runs, edit matches)
    for found in matches {
      point = tile.get(found.point) else continue
      curve = pencil.curves[found.curve]
      is_hit = is_on(m, scene.shapes[point].coordinates(), scene.shapes[curve].coordinates())
      if is_hit and not poles.has(found.point) { add(Incidence { point, curve }) }
    }
  }
}

fn search_loose(scene: Scene, point_ids: [Id], curve_ids: [Id], add: fn(Incidence)) {
  points = point_ids.filter_map(id => if scene.shapes[id].shape() is :point(p) { p } else { none })
  var lines = List<Line>(), circles = List<Circle>(), line_ids = List<Id>(), circle_ids = List<Id>()
  for id in curve_ids {
    match scene.shapes[id].shape() {
      :point(_) => panic("it's a curve")
      :line(line) => {
        lines.push(line)
        line_ids.push(id)
      }
      :circle(circle) => {
        circles.push(circle)
        circle_ids.push(id)
      }
    }
  }

  for hit in sieve.points_on_lines(scene.field, points, lines) {
    add(Incidence { point: point_ids[hit.point], curve: line_ids[hit.curve] })
  }

  for hit in sieve.points_on_circles(scene.field, points, circles) {
    add(Incidence { point: point_ids[hit.point], curve: circle_ids[hit.curve] })
  }
}

// A tile's readings should fit in the L2 cache, and the tiles should share out evenly among cores.
const most_points_per_tile = 8192
const tiles_multiple = 8

// Counts every hit, and keeps the wanted ones. Those on lines come first, and they're ordered by
// curve and then by point.
pub fn find_hits(scene: Scene, is_wanted: pure fn(Incidence) -> Bool) -> Hits {
  var point_ids = List<Id>()
  for id, shape in scene.shapes {
    if shape.kind() is :point { point_ids.push(u32(id)) }
  }

  if point_ids.is_empty() { return Hits {} }
  Sorted { pencils, loose } = sort_curves(scene)
  tile_count = point_ids.size.ceil_div(most_points_per_tile).round_up(tiles_multiple)
  tiles = point_ids.chunks(point_ids.size.ceil_div(tile_count).round_up(block_size)).list()
  parts = parallel.map(tiles, tile => {
    var part = Hits {}
    search_pencils(scene, pencils, tile, hit => {
      part.count += 1
      if is_wanted(hit) { part.kept.push(hit) }
    })

    part
  })

  var hits = Hits {}
  for part in take parts {
    hits.count += part.count
    hits.kept.extend(part.kept)
  }

  search_loose(scene, point_ids, loose, hit => {
    hits.count += 1
    if is_wanted(hit) { hits.kept.push(hit) }
  })

  size = scene.shapes.size
  parallel.sort_by_int(edit hits.kept, hit => {
    (Int(scene.shapes[hit.curve].kind()) * size + hit.curve) * size + hit.point
  })

  hits
}

// Compares many points' keys with many curves' keys, at one bit of a vector for each pair.
import masks
import ./readings { Keys, block_size, item }
import ./sieve { LocalHit }

part proofs/matching

// A row has one bit for each of a group of curves.
const words_per_row = 16
pub const curves_per_group = 32 * words_per_row

// For each of a key's two lowest bytes, and each value of it, the row of curves whose key has that
// value. It fits in the L1 cache.
pub type Index = [u32; 2 * 256 * words_per_row]

pub const empty_index: Index = [0; 2 * 256 * words_per_row]

// Where a key's two rows start in the index.
type RowStart = u16 where it <= 511 * words_per_row
data Rows { low: [RowStart; block_size], high: [RowStart; block_size] }

inline fn low_row(key: u32) -> RowStart { u16(key & 255) * words_per_row }
inline fn high_row(key: u32) -> RowStart { u16(256 + ((key >> 8) & 255)) * words_per_row }

inline fn fill_index(edit index: Index, keys: [u32]) {
  require keys.size <= curves_per_group
  claim every curve in 0..keys.size { lists(index, keys[curve], curve) }

  for curve, key in keys {
    set_bit(edit index, low_row(key) + curve / 32, curve % 32)
    set_bit(edit index, high_row(key) + curve / 32, curve % 32)
  }
}

inline fn set_bit(edit index: Index, word: Size, bit: Size) {
  claim has_bit(index[word], bit)
  claim every at in 0..index.size {
    every k in 0..32 { not has_bit((old index)[at], k) or has_bit(index[at], k) }
  }

  index[word] |= u32(1) << bit
}

inline fn clear_index(edit index: Index, keys: [u32]) {
  if keys.size > curves_per_group / 2 {
    index.fill(0)
    return
  }

  for curve, key in keys {
    (index[low_row(key) + curve / 32], index[high_row(key) + curve / 32]) = (0, 0)
  }
}

const points_per_run = 8
const runs_per_block = block_size / points_per_run

// A few points, and the words of the rows in which at least one of them has a curve.
data Run { number: u16, words: u16 }

// Keeps its buffers from one pencil to the next.
pub type KeyMatcher { rows: List<Rows>, runs: List<Run> }

pub fn KeyMatcher.new(block_count: Size) -> KeyMatcher {
  KeyMatcher {
    rows: List.filled(block_count, Rows { low: [0; block_size], high: [0; block_size] }),
    runs: List.filled(block_count * runs_per_block, Run { number: 0, words: 0 }),
  }
}

inline fn find_rows(points: [Keys], edit rows: [Rows]) {
  require rows.size == points.size
  claim are_rows_of(rows, points)

  for block, keys in points {
    for k in 0..block_size {
      (rows[block].low[k], rows[block].high[k]) = (low_row(keys[k]), high_row(keys[k]))
    }
  }
}

// Returns the words of the rows in which at least one of a run's points has a curve.
inline fn words_found(index: Index, rows: Rows, run: Size) -> u16 {
  require run < runs_per_block
  claim every k in run * points_per_run..(run + 1) * points_per_run {
    every word in 0..words_per_row {
      index[rows.low[k] + word] & index[rows.high[k] + word] == 0 or has_bit(result, word)
    }
  }

  var found = [u32(0); words_per_row]
  for i in 0..points_per_run {
    invariant every k in run * points_per_run..run * points_per_run + i {
      every word in 0..words_per_row {
        index[rows.low[k] + word] & index[rows.high[k] + word] == 0 or found[word] != 0
      }
    }

    k = run * points_per_run + i
    (low, high) = (Int(rows.low[k]), Int(rows.high[k]))
    for word in 0..words_per_row { found[word] |= index[low + word] & index[high + word] }
  }

  masks.bitmask_x16(word => found[word] != 0)
}

// Tests each point against each curve in the index, and returns how many runs it has listed. Few
// have a match, so listing those first avoids most unpredictable branches.
inline fn scan(index: Index, points: [Rows], edit runs: [Run]) -> Size {
  claim result <= runs.size
    and are_the_runs(runs[..result], index, points, points.size * runs_per_block)

  var run_count = 0
  for block in 0..points.size {
    for run in 0..runs_per_block {
      invariant 0 <= run_count <= runs.size
        and are_the_runs(runs[..run_count], index, points, block * runs_per_block + run)

      words = words_found(index, points[block], run)
      found = Run { number: u16(block * runs_per_block + run), words }
      runs[run_count] = found
      run_count += Int(words != 0)
    }
  }

  run_count
}

// Adds those of a run's points that have a curve's key.
inline fn match_curve(
  keys: [u32],
  start: Size,
  key: u32,
  curve: Size,
  edit matches: List<LocalHit>,
) {
  require keys.size == points_per_run
  claim every hit: LocalHit {
    matches.count_of(hit)
      == (old matches).count_of(hit)
        + Int(hit.curve == curve and has_key(keys, start, hit.point, key))
  }

  var equal: u64 = 0
  for i in 0..points_per_run {
    equal |= if keys[i] == key { u64(1) << i } else { 0 }
  }

  spec var from = 0
  while equal != 0 {
    invariant 0 <= from and every k in 0..64 {
      has_bit(equal, k) == (from <= k < points_per_run and keys[k] == key)
    }

    invariant every hit: LocalHit {
      matches.count_of(hit)
        == (old matches).count_of(hit) + Int(
          hit.curve == curve and hit.point < start + from and has_key(keys, start, hit.point, key)
        )
    }

    matches.push(LocalHit { point: start + masks.first_set_bit(equal), curve })
    spec from = masks.first_set_bit(equal) + 1
    equal = masks.clear_first_set_bit(equal)
  }
}

// Adds a run's matches with the 32 curves of one word. The group starts at curve `first`.
inline fn match_word(
  keys: [u32],
  start: Size,
  group: [u32],
  first: Size,
  index: Index,
  word: Size,
  edit matches: List<LocalHit>,
) {
  require keys.size == points_per_run, word < words_per_row
  proved require every curve in 0..group.size { lists(index, group[curve], curve) }
  claim every hit: LocalHit {
    matches.count_of(hit)
      == (old matches).count_of(hit)
        + Int(is_match(keys, start, group, first, hit) and (hit.curve - first) / 32 == word)
  }

  var found: u32 = 0
  for i in 0..points_per_run {
    invariant every done in 0..i {
      every bit in 0..32 {
        not lists(index, keys[done], 32 * word + bit) or has_bit(found, bit)
      }
    }

    found |= index[low_row(keys[i]) + word] & index[high_row(keys[i]) + word]
  }

  var bits = u64(found)
  spec var from = 0
  while bits != 0 {
    invariant 0 <= from <= 32
      and every k in 0..64 { has_bit(bits, k) == (from <= k < 32 and has_bit(found, k)) }
    invariant every hit: LocalHit {
      matches.count_of(hit)
        == (old matches).count_of(hit) + Int(
          is_match(keys, start, group, first, hit)
            and 32 * word <= hit.curve - first < 32 * word + from
        )
    }

    curve = 32 * word + masks.first_set_bit(bits)
    match_curve(keys, start, group[curve], first + curve, edit matches)
    spec from = masks.first_set_bit(bits) + 1
    bits = masks.clear_first_set_bit(bits)
  }
}

inline fn match_run(
  points: [Keys],
  run: Run,
  group: [u32],
  first: Size,
  index: Index,
  edit matches: List<LocalHit>,
) {
  proved require every curve in 0..group.size { lists(index, group[curve], curve) }
  claim every hit: LocalHit {
    matches.count_of(hit)
      == (old matches).count_of(hit) + Int(
        is_in_group(points, group, first, hit)
          and is_in_run(run, hit.point, (hit.curve - first) / 32)
      )
  }

  keys = points[run.number / runs_per_block].chunk(run.number % runs_per_block, points_per_run)
  start = Int(run.number) * points_per_run
  var words = u64(run.words)
  spec var from = 0
  while words != 0 {
    invariant 0 <= from <= 16 and every k in 0..64 {
      has_bit(words, k) == (from <= k < 16 and has_bit(run.words, k))
    }

    invariant every hit: LocalHit {
      word = (hit.curve - first) / 32
      matches.count_of(hit)
        == (old matches).count_of(hit) + Int(
          is_match(keys, start, group, first, hit) and word < from and has_bit(run.words, word)
        )
    }

    match_word(keys, start, group, first, index, masks.first_set_bit(words), edit matches)
    spec from = masks.first_set_bit(words) + 1
    words = masks.clear_first_set_bit(words)
  }
}

inline fn match_group(
  points: [Keys],
  rows: [Rows],
  group: [u32],
  first: Size,
  edit index: Index,
  edit runs: [Run],
  edit matches: List<LocalHit>,
) {
  proved require are_rows_of(rows, points)
  claim every hit: LocalHit {
    matches.count_of(hit)
      == (old matches).count_of(hit) + Int(is_in_group(points, group, first, hit))
  }

  fill_index(edit index, group)
  run_count = scan(index, rows, edit runs)
  listed = runs[..run_count]
  prove every hit: LocalHit {
    if is_in_group(points, group, first, hit) {
      is_listed(listed, hit.point, (hit.curve - first) / 32)
    }
  }

  for at, run in listed {
    invariant every hit: LocalHit {
      matches.count_of(hit)
        == (old matches).count_of(hit) + Int(
          is_in_group(points, group, first, hit)
            and is_listed(listed[..at], hit.point, (hit.curve - first) / 32)
        )
    }

    match_run(points, run, group, first, index, edit matches)
  }

  clear_index(edit index, group)
}

pub spec fn have_one_key(points: [Keys], curves: [u32], hit: LocalHit) -> Bool {
  hit.point < points.size * block_size
    and hit.curve < curves.size
    and item(points, hit.point) == curves[hit.curve]
}

// Lists each point and curve whose keys are equal, once. The index starts and ends empty.
pub inline fn KeyMatcher.match_keys(
  edit self,
  points: [Keys],
  curves: [u32],
  edit index: Index,
  edit matches: List<LocalHit>,
) {
  claim every hit: LocalHit {
    matches.count_of(hit) == Int(have_one_key(points, curves, hit))
  }

  edit rows = @rows[..points.size]
  find_rows(points, edit rows)
  matches.clear()
  for number in 0..curves.size.ceil_div(curves_per_group) {
    invariant every hit: LocalHit {
      matches.count_of(hit)
        == Int(have_one_key(points, curves, hit) and hit.curve < number * curves_per_group)
    }

    group = curves.chunk_up_to(number, curves_per_group)
    match_group(
      points,
      rows,
      group,
      number * curves_per_group,
      edit index,
      edit @runs,
      edit matches,
    )
  }
}

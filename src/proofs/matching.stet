part of matching

// The curve's bit is set in both of the key's rows.
spec fn lists(index: Index, key: u32, curve: Int) -> Bool {
  0 <= curve < curves_per_group
    and has_bit(index[low_row(key) + curve / 32], curve % 32)
    and has_bit(index[high_row(key) + curve / 32], curve % 32)
}

spec fn are_rows_of(rows: [Rows], points: [Keys]) -> Bool {
  rows.size == points.size and every block in 0..points.size {
    every k in 0..block_size {
      rows[block].low[k] == low_row(points[block][k])
        and rows[block].high[k] == high_row(points[block][k])
    }
  }
}

// The point's two rows have a curve in common, in this word.
spec fn is_found(index: Index, points: [Rows], point: Int, word: Int) -> Bool {
  if point < 0 or point >= points.size * block_size or word < 0 or word >= words_per_row {
    return false
  }

  rows = points[point / block_size]
  index[rows.low[point % block_size] + word] & index[rows.high[point % block_size] + word] != 0
}

spec fn is_in_run(run: Run, point: Int, word: Int) -> Bool {
  point / points_per_run == run.number and 0 <= word < words_per_row and has_bit(run.words, word)
}

spec fn is_listed(runs: [Run], point: Int, word: Int) -> Bool {
  any run in runs { is_in_run(run, point, word) }
}

// They're in order, and have all that the index finds for the points of the first `count` runs.
spec fn are_the_runs(runs: [Run], index: Index, points: [Rows], count: Int) -> Bool {
  (every j in 0..runs.size {
    runs[j].number < count and every i in 0..j { runs[i].number < runs[j].number }
  })
    and every point in 0..count * points_per_run {
      every word in 0..words_per_row {
        not is_found(index, points, point, word) or is_listed(runs, point, word)
      }
    }
}

// `keys` are those of the points from `start` on.
spec fn has_key(keys: [u32], start: Int, point: Int, key: u32) -> Bool {
  start <= point < start + keys.size and keys[point - start] == key
}

spec fn is_match(keys: [u32], start: Int, group: [u32], first: Int, hit: LocalHit) -> Bool {
  first <= hit.curve < first + group.size
    and has_key(keys, start, hit.point, group[hit.curve - first])
}

spec fn is_in_group(points: [Keys], group: [u32], first: Int, hit: LocalHit) -> Bool {
  first <= hit.curve < first + group.size
    and hit.point < points.size * block_size
    and item(points, hit.point) == group[hit.curve - first]
}

part of shelf

spec data Row { tag: u8, numbers: [u32; 3] }

// How many words it takes.
spec fn width(row: Row) -> Int {
  if (row.numbers[0] | row.numbers[1] | row.numbers[2]) < 256 { 1 } else { 5 }
}

spec fn row_at(words: [u32], at: Int) -> (u8, [u32; 3]) {
  require 0 <= at < words.size, words[at] != wide or at + 5 <= words.size

  word = words[at]
  if word == wide {
    return (u8.wrap(words[at + 1]), [words[at + 2], words[at + 3], words[at + 4]])
  }

  (u8.wrap(word), [(word >> 8) & 255, (word >> 16) & 255, word >> 24])
}

spec fn has_row(words: [u32], at: Int, row: Row) -> Bool {
  0 <= at
    and at + width(row) <= words.size
    and (words[at] == wide) == (width(row) == 5)
    and row_at(words, at) == (row.tag, row.numbers)
}

spec fn row_start(start: Int, rows: [Row], index: Int) -> Int {
  require 0 <= index <= rows.size

  start + rows[..index].sum(row => width(row))
}

spec fn has_rows(words: [u32], start: Int, rows: [Row]) -> Bool {
  every index in 0..rows.size { has_row(words, row_start(start, rows, index), rows[index]) }
}

spec fn ends_with_rows(words: [u32], rows: [Row]) -> Bool {
  has_rows(words, words.size - rows.sum(row => width(row)), rows)
}

spec fn is_in(words: [u32], entry: Entry) -> Bool { has_rows(words, entry.start, entry.rows) }

spec fn is_row_of(row: Row, step: Step, swaps: Swaps) -> Bool {
  row.tag == Int(step.construction) * 8 + swaps and row.numbers == step.slots
}

// The rows from `first` on are origins, and they include all those of the first `count` objects.
spec fn are_names(rows: [Row], first: Size, origins: [Id?], count: Int) -> Bool {
  (every at in first..rows.size {
    rows[at].numbers[0] < origins.size and origins[rows[at].numbers[0]] == rows[at].numbers[1]
  })
    and every id in 0..min(count, origins.size) {
      origins[id] is none or any at in first..rows.size { rows[at].numbers[0] == id }
    }
}

spec fn are_rows_of(rows: [Row], conjecture: Conjecture, swaps: [Swaps]) -> Bool {
  size = conjecture.steps.size
  size < rows.size
    and swaps.size == size
    and conjecture.origins.size == size
    and rows[0].numbers[0] == conjecture.point
    and rows[0].numbers[1] == conjecture.curve
    and rows[0].numbers[2] == rows.size - 1 - size
    and (every id in 0..size { is_row_of(rows[1 + id], conjecture.steps[id], swaps[id]) })
    and are_names(rows, 1 + size, conjecture.origins, size)
}

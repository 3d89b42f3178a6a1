// Splits a figure or a known file into lines, and says on which one a mistake is.

pub data Mistake { line_number: Int, message: Text }

pub fn Mistake.description(self) -> Text { "line {@line_number}: {@message}" }

const endings = ascii_set("\r\n")

inline fn without_mark(line: [u8], number: Int) -> [u8] {
  if number == 1 { line.strip_prefix("\u{feff}") else line } else { line }
}

// Passes on each line with its number, counting from 1. A line ends at a line feed, a carriage
// return, or a carriage return and a line feed together. A byte-order mark at the start is dropped.
pub fn each_line<E>(next_chunk: fn() -> List<u8>? fails E, read_line: fn(Int, [u8]) fails E) {
  var line = List<u8>(), number = 1, last_ending: u8 = '\n'
  while next_chunk() is some(chunk) {
    var rest = chunk[..]
    while rest.find_in(endings) is some(end) {
      line.extend(rest[..end])
      is_second_half = last_ending == '\r' and rest[end] == '\n' and line.is_empty()
      if not is_second_half {
        read_line(number, without_mark(line, number))
        number += 1
      }

      line.clear()
      last_ending = rest[end]
      rest = rest[end + 1..]
    }

    line.extend(rest)
  }

  if not line.is_empty() { read_line(number, without_mark(line, number)) }
}

// The same, for a text that's all in memory.
pub fn each_line_of<E>(text: Str, read_line: fn(Int, Str) fails E) {
  var whole: List<u8>? = copy text.bytes
  each_line(
    () => whole.take(),
    (number, line) => {
      read_line(number, line.utf8() else panic("a line of a text is text"))
    },
  )
}

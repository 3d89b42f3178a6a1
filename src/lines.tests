fn lines_in(text: Str, chunk_size: Size) -> List<Text> {
  var chunks = text.bytes.chunks(chunk_size).map(chunk => copy chunk).reversed()
  var found = List<Text>()
  each_line(
    () => chunks.pop(),
    (number, line) => {
      found.push(line.utf8_lossy())
      expect number == found.size
    },
  )

  found
}

test "a line has one of three endings, wherever the chunks are cut" {
  size = each(1, 2, 3, 99)
  expect lines_in("a\nb\rc\r\nd", size) == ["a", "b", "c", "d"]
  expect lines_in("a\n\rb\r\r\n\nc\r\n", size) == ["a", "", "b", "", "", "c"]
  expect lines_in("", size) == []
}

test "only a byte-order mark at the start is dropped" {
  expect lines_in("\u{feff}a\n\u{feff}b", each(1, 99)) == ["a", "\u{feff}b"]
  expect lines_in("\u{feff}a", each(1, 99)) == ["a"]
}

type Piece = word | line_feed | carriage_return

test "lines end as they would if each ending were a line feed" (pieces: List<Piece>, size: u8) {
  text = pieces.map(piece => ["ω", "\n", "\r"][Int(piece)]).join("")
  plain = text.replace("\r\n", "\n").replace("\r", "\n")
  expect lines_in(text, 1 + size % 8) == plain.lines().map(line => copy line)
}

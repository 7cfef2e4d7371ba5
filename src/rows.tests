test "comments, blank rows and padding are left out" {
  expect parse("# a, note\r\n\r\n,,\r\n a ,,\"b,c\",,\r\n")
    == [Row { line: 4, cells: ["a", "", "b,c"] }]
}

test "a quote that isn't closed is refused with its line" {
  expect parse("a\n\"b") fails Mistake { line: 2, .. }
}

test "a comment never hides a row" {
  expect parse("\u{feff}# known as,\"Sam\na,b\n# or Sami\"\n\"# a, note\",,")
    == [Row { line: 2, cells: ["a", "b"] }]
  expect parse("# a note\ra,b\r") fails Mistake { line: 1, .. }
}

type Piece = Int where 0 <= it < 7

fn cell_from(pieces: [Piece]) -> Text {
  pieces.map(at => ["P1", "~", "é", " ", "#", ",", "\""][at]).join("").trim()
}

test "every row that isn't a comment is read whole, with its line" (
  drawn: List<List<List<Piece>>>,
) {
  line_end = each("\n", ",,\r\n")
  var text = "", expected = List<Row>()
  for at, row in drawn {
    cells = row.map(pieces => cell_from(pieces))
    text += cells.map(cell => "\"{cell.replace("\"", "\"\"")}\"").join(",") + line_end
    last = cells.find_last_where(cell => cell != "") else continue
    if not cells[0].starts_with("#") {
      expected.push(Row { line: at + 1, cells: cells[..last + 1] })
    }
  }

  expect parse(text) == expected
}

test "a row that begins with # is refused just if its whole first cell is a spreadsheet's error" (
  more: List<Piece>,
  rest: List<Piece>,
  is_padded: Bool,
  has_mark: Bool,
) {
  errors = ["#N/A", "#REF!", "#VALUE!", "#NAME?", "#DIV/0!", "#NUM!", "#NULL!"]
  word = errors[each(0..7)]
  cell = each(word, word.lower_ascii(), word[..word.size - 1], word + cell_from(more))
  padded = if is_padded { " {cell}\u{a0}" } else { cell }
  quoted = "\"{padded.replace("\"", "\"\"")}\""
  first = if cell.has(',') or cell.has('"') { quoted } else { each(padded, quoted) }

  // Files that were joined have a byte-order mark partway down.
  row = "{if has_mark { "\u{feff}" } else { "" }}{first}"
  if errors.has(cell) {
    expect parse("a\n{row}{each("", ",{cell_from(rest)}")}") fails Mistake { line: 2, message }
      and message.contains(cell)
  } else {
    expect parse("a\n{row},b") == [Row { line: 1, cells: ["a"] }]
  }
}

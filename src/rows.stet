// Reads the caseworker's CSV files, whose rows differ in length.
import csv
import unicode

pub data Row { line: Int, cells: List<Text> }
pub data Mistake { line: Int, message: Text }

// Leaves out comments, blank rows, and the empty cells with which a spreadsheet pads short rows.
// Each line is read by itself, so that a stray quote can't swallow the rows after it.
// `name_columns` hold names from the records, which may begin with a space or end in a no-break
// one.
pub fn parse(text: Str, name_columns: [Int] = []) -> List<Row> {
  var rows = List<Row>()
  for at, content in text.trim_prefix("\u{feff}").lines() {
    line = at + 1
    if content.has('\r') {
      fail Mistake { line, message: "a CR isn't followed by an LF" }
    }

    refuse_spreadsheet_error(first_cell(content), line)
    if is_comment(content) { continue }

    var reader = csv.reader(content, ',')
    _ = reader.next() catch e {
      fail Mistake { line, message: "{e.kind.message()}, in cell {reader.row.size}" }
    }

    var cells = List.filled_by(reader.row.size, column => {
      cell = reader.row[column]

      // Pasted text may have a no-break space, or an accent that's a character of its own.
      unicode.nfc(if name_columns.has(column) { cell.trim_end() } else { unicode.trim(cell) })
    })

    while cells.last() == "" { _ = cells.pop() }

    // A spreadsheet may have put a comment in quotes.
    if cells.first() is some(first) and not is_comment(first) { rows.push(Row { line, cells }) }
  }

  rows
}

fn is_comment(text: Str) -> Bool { unicode.trim(text).starts_with("#") }

// This cuts out the first cell by itself, since what follows a # needn't be valid CSV.
fn first_cell(content: Str) -> Str {
  first = unicode.trim(content.trim_prefix("\u{feff}").cut(',').0)
  unicode.trim(first.strip_prefix("\"")?.strip_suffix("\"") else first)
}

pub fn refuse_spreadsheet_error(cell: Str, line: Int) {
  if cell is "#N/A" | "#REF!" | "#VALUE!" | "#NAME?" | "#DIV/0!" | "#NUM!" | "#NULL!" {
    fail Mistake {
      line,
      message: "\"{cell}\" is a spreadsheet's error. Put in what the cell should hold",
    }
  }
}

pub fn Row.mistake(self, message: Str) -> Mistake { Mistake { line: @line, message } }

expect parse("# a, note\r\n\r\n,,\r\n a ,,\"b,c\",,\r\n")
  == [Row { line: 4, cells: ["a", "", "b,c"] }]

expect parse("a\n\"b") fails Mistake { line: 2, .. }

test "a comment never hides a row" {
  expect parse("\u{feff}# known as,\"Sam\na,b\n# or Sami\"\n\"# a, note\",,")
    == [Row { line: 2, cells: ["a", "b"] }]
  expect parse("# a note\ra,b\r") fails Mistake { line: 1, .. }
}

type Piece = Int where 0 <= it < 7

fn cell_from(pieces: [Piece]) -> Text {
  pieces.map(at => ["P1", "~", "é", " ", "#", ",", "\""][at]).join("").trim()
}

test "every row that isn't a comment is read whole, with its line" (
  drawn: List<List<List<Piece>>>,
) {
  line_end = each("\n", ",,\r\n")
  var text = "", expected = List<Row>()
  for at, row in drawn {
    cells = row.map(pieces => cell_from(pieces))
    text += cells.map(cell => "\"{cell.replace("\"", "\"\"")}\"").join(",") + line_end
    last = cells.find_last_where(cell => cell != "") else continue
    if not cells[0].starts_with("#") {
      expected.push(Row { line: at + 1, cells: cells[..last + 1] })
    }
  }

  expect parse(text) == expected
}

test "a row that begins with # is refused just if its whole first cell is a spreadsheet's error" (
  more: List<Piece>,
  rest: List<Piece>,
  is_padded: Bool,
  has_mark: Bool,
) {
  errors = ["#N/A", "#REF!", "#VALUE!", "#NAME?", "#DIV/0!", "#NUM!", "#NULL!"]
  word = errors[each(0..7)]
  cell = each(word, word.lower_ascii(), word[..word.size - 1], word + cell_from(more))
  padded = if is_padded { " {cell}\u{a0}" } else { cell }
  quoted = "\"{padded.replace("\"", "\"\"")}\""
  first = if cell.has(',') or cell.has('"') { quoted } else { each(padded, quoted) }

  // Files that were joined have a byte-order mark partway down.
  row = "{if has_mark { "\u{feff}" } else { "" }}{first}"
  if errors.has(cell) {
    expect parse("a\n{row}{each("", ",{cell_from(rest)}")}") fails Mistake { line: 2, message }
      and message.contains(cell)
  } else {
    expect parse("a\n{row},b") == [Row { line: 1, cells: ["a"] }]
  }
}

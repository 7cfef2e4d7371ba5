// Reads the caseworker's CSV files, whose rows differ in length.
import csv

pub data Row { line: Int, cells: List<Text> }
pub data Mistake { line: Int, message: Text }

// Leaves out comments, blank rows, and the empty cells with which a spreadsheet pads short rows.
pub fn parse(text: Str) -> List<Row> {
  var rows = List<Row>(), reader = csv.reader(text, ',')
  loop {
    has_row = reader.next() catch e { fail Mistake { line: e.line, message: "{e.kind.message()}" } }
    if not has_row { return rows }

    var cells = reader.row.map(cell => copy cell.trim())
    while cells.last() == "" { _ = cells.pop() }
    if cells.first() is some(first) and not first.starts_with("#") {
      rows.push(Row { line: reader.line, cells })
    }
  }
}

pub fn Row.mistake(self, message: Str) -> Mistake { Mistake { line: @line, message } }

expect parse("# a, note\r\n\r\n,,\r\n a ,,\"b,c\",,\r\n")
  == [Row { line: 4, cells: ["a", "", "b,c"] }]

expect parse("a\n\"b") fails Mistake { line: 2, .. }

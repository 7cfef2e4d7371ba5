// Reads the caseworker's CSV files, whose rows differ in length.
import csv
import unicode

pub data Row { line: Int, cells: List<Text> }
pub data Mistake { line: Int, message: Text }

// Leaves out comments, blank rows, and the empty cells with which a spreadsheet pads short rows.
// Each line is read by itself, so that a stray quote can't swallow the rows after it.
// `name_columns` hold names from the records, which may begin with a space or end in a no-break
// one.
pub fn parse(text: Str, name_columns: [Int] = []) -> List<Row> {
  var rows = List<Row>()
  for at, content in text.trim_prefix("\u{feff}").lines() {
    line = at + 1
    if content.has('\r') {
      fail Mistake { line, message: "a CR isn't followed by an LF" }
    }

    refuse_spreadsheet_error(first_cell(content), line)
    if is_comment(content) { continue }

    var reader = csv.reader(content, ',')
    _ = reader.next() catch e {
      fail Mistake { line, message: "{e.kind.message()}, in cell {reader.row.size}" }
    }

    var cells = List.filled_by(reader.row.size, column => {
      cell = reader.row[column]

      // Pasted text may have a no-break space, or an accent that's a character of its own.
      unicode.nfc(if name_columns.has(column) { cell.trim_end() } else { unicode.trim(cell) })
    })

    while cells.last() == "" { _ = cells.pop() }

    // A spreadsheet may have put a comment in quotes.
    if cells.first() is some(first) and not is_comment(first) { rows.push(Row { line, cells }) }
  }

  rows
}

fn is_comment(text: Str) -> Bool { unicode.trim(text).starts_with("#") }

// This cuts out the first cell by itself, since what follows a # needn't be valid CSV.
fn first_cell(content: Str) -> Str {
  first = unicode.trim(content.trim_prefix("\u{feff}").cut(',').0)
  unicode.trim(first.strip_prefix("\"")?.strip_suffix("\"") else first)
}

pub fn refuse_spreadsheet_error(cell: Str, line: Int) {
  if cell is "#N/A" | "#REF!" | "#VALUE!" | "#NAME?" | "#DIV/0!" | "#NUM!" | "#NULL!" {
    fail Mistake {
      line,
      message: "\"{cell}\" is a spreadsheet's error. Put in what the cell should hold",
    }
  }
}

pub fn Row.mistake(self, message: Str) -> Mistake { Mistake { line: @line, message } }

// Reads a CSV file that has a header, and keeps each row's line number for messages.
import csv
import ./mistake { Mistake }
import ./padding { is_padding }

pub type Row { pub readonly line: Int, cells: Map<Text, Text> }

// The header has to name each of `columns`. Any others are skipped.
pub fn read(text: Str, columns: [Str]) -> List<Row> {
  check_no_row_is_swallowed(text)
  read_rows(text, columns) catch csv.ParseError(e) {
    fail Mistake { line: e.line, message: "{e.kind.message()}" }
  }
}

// To CSV, two bare ditto marks are the quotes of one cell, whatever rows lie between them. This has
// its own pass, so that it sees the header and rows of the wrong length too.
fn check_no_row_is_swallowed(text: Str) {
  var reader = csv.reader(text, ',')
  loop {
    has_row = reader.next() catch csv.ParseError(_) { return }  // `read_rows` reports it.
    if not has_row { return }
    if reader.row.any(cell => holds_a_row(cell)) or is_several_rows(reader.row) {
      fail Mistake {
        line: reader.line,
        message: `a bare " may have swallowed a row here, so write a ditto mark as """"`,
      }
    }
  }
}

fn holds_a_row(cell: Str) -> Bool {
  may_follow_ditto(cell) and cell.has(',') and (cell.has('\n') or cell.has('\r'))
}

// One row's last ditto mark can also pair with the next row's first, so that the line break and the
// commas fall in different cells. Each of the lines then has enough commas for a whole row.
fn is_several_rows(cells: [Text]) -> Bool {
  outline = with_quotes_as_dittos(cells)
  lines = outline.lines().filter(line => not line.is_empty())
  lines.size > 1 and lines.all(line => line.count(",") >= cells.size - 1)
}

// Returns an outline of the row in which every comma would end a cell, and every line break a row,
// if its quotes were ditto marks.
//
// A cell that can't have been opened by a ditto mark is left blank, since any commas and line
// breaks in it are its own text. The others get their quotes back, so that a line which has only a
// ditto mark isn't taken for an empty one.
fn with_quotes_as_dittos(cells: [Text]) -> Text {
  cells.map(cell => if may_follow_ditto(cell) { "\"{cell}\"" } else { "" }).join(",")
}

// The next thing to be seen after a ditto mark is the end of its cell or of its row.
fn may_follow_ditto(cell: Str) -> Bool {
  for char in cell.chars {
    if char is ',' | '\n' | '\r' { return true }
    if not is_padding(char) { return false }
  }

  false
}

fn read_rows(text: Str, columns: [Str]) -> List<Row> {
  var reader = csv.named_reader(text, ',')
  for column in columns {
    if not reader.names.has(column) {
      fail Mistake { line: reader.line, message: "the header has no column named {column}" }
    }
  }

  var rows = List<Row>()
  while reader.next() {
    var cells = Map<Text, Text>()
    for column in columns {
      cells[column] = reader.get(column) else panic("the header has it")
    }

    rows.push(Row { line: reader.line, cells })
  }

  rows
}

pub fn Row.cell(self, column: Str) -> Str {
  @cells.get(column) else panic("the column was given to `read`")
}

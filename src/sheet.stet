// Reads a CSV file that has a header, and keeps each row's line number for messages.
import csv
import ./notation { Mistake }

pub type Row { pub readonly line: Int, cells: Map<Text, Text> }

// The header has to name each of `columns`. Any others are skipped.
pub fn read(text: Str, columns: [Str]) -> List<Row> {
  read_rows(text, columns) catch csv.ParseError(e) {
    fail Mistake { line: e.line, message: "{e.kind.message()}" }
  }
}

fn read_rows(text: Str, columns: [Str]) -> List<Row> {
  var reader = csv.named_reader(text, ',')
  for column in columns {
    if not reader.names.has(column) {
      fail Mistake { line: reader.line, message: "the header has no column named {column}" }
    }
  }

  var rows = List<Row>()
  while reader.next() {
    var cells = Map<Text, Text>()
    for column in columns {
      cells[column] = reader.get(column) else panic("the header has it")
    }

    rows.push(Row { line: reader.line, cells })
  }

  rows
}

pub fn Row.cell(self, column: Str) -> Str {
  @cells.get(column) else panic("the column was given to `read`")
}

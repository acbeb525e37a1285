// How the scenes read what the command printed, and say what they expect of it.
import unicode
import server/scenarios { CommandResult }

pub fn printed(exit_code: u8, lines: [Str]) -> CommandResult {
  CommandResult { exit_code, stdout: lines.map(line => "{line}\n").join("") }
}

pub fn refused(message: Str) -> CommandResult {
  CommandResult { exit_code: 2, stderr: "chronogram: {message}\n" }
}

// Returns what follows the label on each line that has it.
pub fn labeled(outcome: CommandResult, label: Str) -> List<Text> {
  outcome.stdout.lines().filter_map(line => line.strip_prefix("  {label}: ").map(rest => copy rest))
}

pub fn matches(outcome: CommandResult) -> List<Text> {
  labeled(outcome, "match").map(line => copy line.cut(' ').0)
}

// Returns the column of the screen at which each of a line's words ends.
pub fn word_ends(line: Str) -> List<Int> {
  var ends = List<Int>(), column = 0
  for word in line.split(' ') {
    column += unicode.display_width(word)
    if not word.is_empty() { ends.push(column) }
    column += 1
  }

  ends
}

// ## The worksheet

// `cells` has one for each name, and `ending` is the note and the letter that come after them.
pub data Row { label: Text, old_site: Text, cells: List<Text>, ending: Text }

// The first name is the table's. The last two rows are the totals, and how far off they are.
pub data Worksheet { names: List<Text>, rows: List<Row> }

// Reads the worksheet of a report that has one entry. The conventions' names have to be ASCII.
pub fn Worksheet.of(outcome: CommandResult) -> Worksheet {
  lines = outcome.stdout.lines().filter(line => line.starts_with("    "))
  heading = lines.first() else panic("the report has a worksheet")

  // "old site" is two words, and each cell ends where its column's name does.
  ends = word_ends(heading).split_off(1)
  Worksheet {
    names: heading.words().map(word => copy word).split_off(2),
    rows: lines[1..].map(line => read_row(line, ends)),
  }
}

fn read_row(line: Str, ends: [Int]) -> Row {
  (label, some(old_site)) = line[..ends[0]].cut_last(' ') else panic("a row is indented")
  Row {
    label: label.trim(),
    old_site,
    cells: List.filled_by(ends.size - 1, at => copy line[ends[at]..ends[at + 1]].trim()),
    ending: line[ends[ends.size - 1]..],
  }
}

// Returns each convention's cells, down to its total.
pub fn Worksheet.columns(self) -> Map<Text, List<Text>> {
  var columns = Map<Text, List<Text>>()
  for at in 1..@names.size {
    columns[@names[at]] = @rows[..@rows.size - 1].map(row => row.cells[at])
  }

  columns
}

pub fn Worksheet.totals(self) -> Row {
  @rows.first_where(row => row.label == "total") else panic("a worksheet has totals")
}

// Returns the name at the end of each letter's row, without its code points.
pub fn Worksheet.letter_names(self) -> List<Text> {
  @rows.filter_map(row => {
    if row.ending.cut_text("(in the ligature) ").1 is some(letter) {
      return "(in the ligature) {letter}"
    }

    copy (try (try row.ending.cut_text("U+").1).cut(' ').1)
  })
}

// How the scenes write the editor's files and run the command on them.
import server/scenarios { CommandResult, run_command, write_file }
import ../helpers { file_of }

pub const arguments = "--table letters --conventions conventions records"

// The first three lines of many scenes' conventions, for `write_conventions`.
pub const te_and_madd = "same U+06C3 U+0629;same U+0627+0653 U+0622;ignore U+0020"

// A whole conventions file whose worksheets are narrow enough to write out.
pub const short_conventions = """
  same U+0627+0653 U+0622
  same U+06CC+0654 U+0626
  same U+0644+0627 U+FEFB U+FEFC
  ignore U+0020 U+000A U+0614
  convention usual
  convention madd
  value 2 آ
  """

// Takes the lines with semicolons between them.
pub fn write_conventions(lines: Str) { write_file("conventions", file_of(lines)) }

fn write_records(rows: [Str]) {
  write_file("records", "title,phrase,year,add,subtract\n{rows.join("\n")}\n")
}

pub fn run_full(rows: [Str]) -> CommandResult {
  write_records(rows)
  run_command(arguments)
}

pub fn run_brief(rows: [Str]) -> CommandResult {
  write_records(rows)
  run_command("--brief {arguments}")
}

pub fn run_on(row: Str) -> CommandResult { run_full([row]) }

import ./helpers { refusal }
import ./mistake { Mistake }
import ./padding { is_padding }

fn verdict_on(text: Str) -> Text { refusal(() => read(text, ["a"])) }

test "cells are found by name, and rows know their lines" {
  rows = read("\u{feff}extra,b,a\r\n,\"1\n2\",3\r\n\r\n,4,5\r\n", ["a", "b"])
  expect rows.map(row => "{row.line} {row.cell("a")} {row.cell("b")}") == ["2 3 1\n2", "5 5 4"]
}

expect read(each("", "a,c\n"), ["b"]) fails Mistake {
  line: 1,
  message: "the header has no column named b",
}

expect read(each("a,b\n1\n", "a,b\n1,\"2\n"), ["a"]) fails Mistake { line: 2, .. }

test "any cells that are written read back" (cells: List<(Text, Text)>) {
  var writer = csv.Writer.for_programs(',')
  writer.write_row(["a", "b"])
  for (a, b) in cells { writer.write_row([a, "\r\n{b}"]) }
  text = writer.take_text()
  if cells.any(((a, b)) => is_ruled_out(a) or is_ruled_out("\r\n{b}")) {
    expect verdict_on(text).contains("ditto")
    return
  }

  rows = read(text, ["b", "a"])
  expect rows.map(row => (copy row.cell("a"), copy row.cell("b")))
    == cells.map(((a, b)) => (a, "\r\n{b}"))
}

// README.md's limit on a cell.
fn is_ruled_out(cell: Str) -> Bool {
  chars = cell.char_list().filter(char => char is '\n' | '\r' or not is_padding(char))
  chars.has(',') and (chars.has('\n') or chars.has('\r')) and chars[0] is ',' | '\n' | '\r'
}

test "a cell is refused if it has a comma and a line break, and starts with either" {
  cell = each("", " ", "\t\u{a0} ", "\u{200f}") + each(",\n", "\n,", ",x\ry", "\rx,y", "\r\nx,y")
  (before, after, line) = each(
    ("a,b\n\"x\ny\",", "", 2),    // The row starts on an earlier line than the cell.
    ("a,,\nx,y,z\nx,y,", "", 3),  // Its column has no name.
    ("a,b\nx,y,", ",z", 2),       // Its row is too long.
    ("a,b,c\n", "", 2),           // Its row is too short.
    ("a,", "", 1),                // It's in the header.
  )
  expect verdict_on("{before}\"{cell}\"{after}\n").starts_with("{line}: a bare")
}

test "any other cell of several lines is accepted" {
  cell = each("\n", " \nx", "x,\ny", "x\n,y", "\n\u{60c}x", "\u{60c}\n,", ",\u{2028}", `""` + ",\n")
  expect verdict_on("a,b\n\",\",\"{cell}\"\n") == "accepted"
}

expect verdict_on("b;c\nx;\"y\"\n") == "1: the header has no column named a"

expect read("a,note,note\n", ["a"]) fails Mistake { line: 1, .. }

// A cell as it's typed by hand.
table Typed    | text: Str {
  word         | "x"
  ditto        | `"`
  empty        | ""
  spaced_ditto | `"  `
  padded_ditto | "\"\u{a0}\t"
  marked_ditto | "\"\u{200f}"
  quoted_ditto | `""""`
}

// The first row is the header. Its cells are all spare, so that any of them may be a ditto mark.
fn keeps_every_row_or_refuses(typed: [List<Typed>], line_ending: Str) -> Bool {
  text = typed.map(row => row.map(cell => cell.text).join(",") + line_ending).join("")
  rows = read(text, []) catch Mistake(_) { return true }
  rows.size == typed.size - 1
}

test "no row is lost between ditto marks, wherever they stand in three rows" {
  width = each(2..=4)
  line_ending = each("\n", "\r\n")
  for dittos in 0..1 << (3 * width) {
    typed = List.filled_by(3, row => List.filled_by(width, column => {
      if ((dittos >> (row * width + column)) & 1) == 1 { Typed.ditto } else { Typed.empty }
    }))

    expect keeps_every_row_or_refuses(typed, line_ending)
  }
}

test "no row is lost between ditto marks, however they're typed" (
  first: Typed,
  between: [(Typed, Typed); 2],
  last: Typed,
) {
  var typed: List<List<Typed>> = [[:empty, :empty], [:word, first]]
  for (left, right) in between { typed.push([left, right]) }
  typed.push([:word, last])
  expect keeps_every_row_or_refuses(typed, each("\n", "\r\n", "\n\n"))
}

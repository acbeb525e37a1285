test "cells are found by name, and rows know their lines" {
  rows = read("\u{feff}extra,b,a\r\n,\"1\n2\",3\r\n\r\n,4,5\r\n", ["a", "b"])
  expect rows.map(row => "{row.line} {row.cell("a")} {row.cell("b")}") == ["2 3 1\n2", "5 5 4"]
}

expect read(each("", "a,c\n"), ["b"]) fails Mistake {
  line: 1,
  message: "the header has no column named b",
}

expect read(each("a,b\n1\n", "a,b\n1,\"2\n"), ["a"]) fails Mistake { line: 2, .. }

test "any cells that are written read back" (cells: List<(Text, Text)>) {
  var writer = csv.Writer.for_programs(',')
  writer.write_row(["a", "b"])
  for (a, b) in cells { writer.write_row([a, "\r\n{b}"]) }
  rows = read(writer.take_text(), ["b", "a"])
  expect rows.map(row => (copy row.cell("a"), copy row.cell("b")))
    == cells.map(((a, b)) => (a, "\r\n{b}"))
}

expect read("a,note,note\n", ["a"]) fails Mistake { line: 1, .. }

test "cells are found by name, and rows know their lines" {
  rows = read("\u{feff}extra,b,a\r\n,\"1\n2\",3\r\n\r\n,4,5\r\n", ["a", "b"])
  expect rows.map(row => "{row.line} {row.cell("a")} {row.cell("b")}") == ["2 3 1\n2", "5 5 4"]
}

expect read(each("", "a,c\n"), ["b"]) fails Mistake {
  line: 1,
  message: "the header has no column named b",
}

expect read(each("a,b\n1\n", "a,b\n1,\"2\n"), ["a"]) fails Mistake { line: 2, .. }

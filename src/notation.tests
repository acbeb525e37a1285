expect read_chars("لا", 1) == ['ل', 'ا']
expect read_chars("U+0627+0653", 1) == ['ا', '\u{653}']

expect read_chars(each("U+", "U+0627+", "U+D800", "U+110000", "U+xyz"), 7) fails Mistake {
  line: 7,
  ..,
}

test "code points read back" (first: Char, rest: List<Char>) {
  expect read_chars(code_points([first] + rest), 1) == [first] + rest
}

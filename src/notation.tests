expect read_chars("لا", 1) == ['ل', 'ا']
expect read_chars("U+0627+0653", 1) == ['ا', '\u{653}']

expect read_chars(each("U+", "U+0627+", "U+D800", "U+110000", "U+xyz"), 7) fails Mistake {
  line: 7,
  ..,
}

test "code points read back" (first: Char, rest: List<Char>) {
  expect read_chars(code_points([first] + rest), 1) == [first] + rest
}

expect read_number(each("1273", "۱۲۷۳", "١٢٧٣"), 1) == 1273
expect read_number("4294967295", 1) == 4294967295
expect read_number(each("", "-1", "+1", "1.5", "4294967296"), 7) fails Mistake { line: 7, .. }

expect printable("ب\u{64e}\u{200c}\n\u{1b}") == "ب\u{64e}\u{200c}<U+000A><U+001B>"

test "only the two semicolons separate hints" {
  chars = List.filled_by(0x10000, code => u32(code)).filter_map(code => Char.of(code))
  expect chars.filter(separates_hints) == [';', '؛']
}

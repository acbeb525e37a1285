test "only the two semicolons separate hints" {
  chars = List.filled_by(0x10000, code => u32(code)).filter_map(code => Char.of(code))
  expect chars.filter(separates_hints) == [';', '؛']
}

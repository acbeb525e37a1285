import ./sample

fn sample_alphabet() -> Alphabet { sample.read_rules().alphabet }

test "ignored characters aren't letters" {
  text: List<Char> = ['\u{643}', ' ', '\u{640}', 'x']
  expect sample_alphabet().letters(text).map(written => written.letter) == [['ک'], ['x']]
  expect sample_alphabet().letters(text).map(written => written.chars) == [['\u{643}'], ['x']]
}

test "an ignored mark leaves its letter to be counted" {
  pen_name: Char = '\u{614}'
  text: List<Char> = [pen_name, 'ب', pen_name, ' ', pen_name, 'ا', pen_name, '\u{653}']
  expect sample_alphabet().letters(text).map(written => written.letter) == [['ب'], ['ا', '\u{653}']]
  expect sample_alphabet().letters(text).map(written => written.chars)
    == [['ب', pen_name], ['ا', pen_name, '\u{653}']]
}

test "a hamza on an ignored kashida isn't ignored with it" {
  expect sample_alphabet().letters(['\u{640}', '\u{654}']).map(written => written.letter)
    == [['\u{640}', '\u{654}']]
}

test "any character that the editor hasn't declared is left to be counted" {
  alphabet = sample_alphabet()
  for code in 0..=0xffff {
    char = Char.of(u32(code)) else continue
    if alphabet.encodings.plain_by_char.has(char) or alphabet.ignored.has(char) { continue }
    expect alphabet.letters([char]).map(written => written.letter) == [[char]]
  }
}

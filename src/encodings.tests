const madd: Char = '\u{653}'
const hamza: Char = '\u{654}'
const arabic_ye: Char = '\u{64a}'
const high_hamza: Char = '\u{674}'
const lam_alif: Char = '\u{fefb}'

fn urdu() -> Encodings {
  var encodings = Encodings.new()
  encodings.declare('آ', ['ا', madd])
  encodings.declare(arabic_ye, ['ی'])
  encodings.declare('ئ', ['ی', hamza])
  encodings.declare(high_hamza, [hamza])
  encodings.declare(lam_alif, ['ل', 'ا'])
  encodings
}

test "equivalences combine" {
  text: List<Char> = each(['ئ'], ['ی', hamza], [arabic_ye, hamza], [arabic_ye, high_hamza])
  expect urdu().letters(text) == [['ی', hamza]]
}

test "a mark after a ligature belongs to its last letter" {
  expect urdu().letters([lam_alif, madd]) == [['ل'], ['ا', madd]]
  expect urdu().letters(['ل', 'آ']) == [['ل'], ['ا', madd]]
}

test "nothing is equivalent unless it's declared" {
  expect Encodings.new().letters(['آ', 'ا', madd]) == [['آ'], ['ا', madd]]
}

test "a mark with nothing before it isn't lost" {
  expect urdu().letters([madd, 'ا']) == [[madd], ['ا']]
}

test "declarations that conflict are refused" {
  var encodings = urdu()
  expect encodings.declare('آ', ['ا']) fails :declared_twice('آ')
  expect encodings.declare('ب', ['ب', hamza]) fails :also_plain('ب')
  expect encodings.declare('ی', ['ے']) fails :also_plain('ی')
  expect encodings.declare('ے', [arabic_ye]) fails :also_plain(arabic_ye)
}

test "each letter is traced to what was written" {
  written = urdu().written_letters([lam_alif, arabic_ye, high_hamza, lam_alif, madd])
  expect written.map(letter => letter.chars)
    == [[lam_alif], [], [arabic_ye, high_hamza], [lam_alif], [madd]]
  expect written.map(letter => letter.continues_ligature) == [false, true, false, false, true]
}

test "none of what was written is lost" (choices: List<u8>) {
  alphabet: List<Char> = ['ا', 'آ', 'ئ', ' ', madd, hamza, arabic_ye, high_hamza, lam_alif]
  text = choices.map(choice => alphabet[Int(choice) % alphabet.size])
  expect urdu().written_letters(text).flat_map(letter => letter.chars) == text
}

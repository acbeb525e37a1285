import ./counting { Values }
import ./helpers { file_of, refusal }

fn verdict_on(lines: Str) -> Text { refusal(() => Declarations.read(file_of(lines))) }

test "every kind of line is read" {
  lines = [
    "\u{feff}same U+0627+0653 آ  # madd",
    "ignore U+0020 ،",
    "",
    "convention plain",
    "convention long",
    "  value ۲ آ ء",
    "  hints first_letter",
  ]
  declarations = Declarations.read(lines.join("\r\n"))
  expect declarations.alphabet.encodings.letters(['آ']) == [['ا', '\u{653}']]
  expect declarations.alphabet.ignored.keys() == [' ', '،']

  [plain, long] = declarations.conventions else panic("two were declared")
  expect plain == Definition { name: "plain" }
  expect long.variants.keys() == [['ا', '\u{653}'], ['ء']] and long.variants.values() == [2, 2]
  expect long.hints == :first_letter
}

test "equivalent encodings can't be given different values" {
  expect verdict_on("same k q;convention a;value 20 k;value 20 q") == "accepted"
  expect verdict_on("same k q;convention a;value 20 k;value 30 q")
    == "4: U+006B, in this encoding or another, is already worth 20"
}

test "a digit of any script is refused among a value line's letters" {
  for code in 0..=0x1ffff {
    digit = Char.of(u32(code)) else continue
    if not unicode.is_digit(digit) { continue }
    for word in ["{digit}", code_points([digit])] {
      expect verdict_on("convention a;value 1 k {word} q").starts_with("2: \"{word}\" has a digit")
    }
  }
}

test "the digit is what's reported, wherever it stands and whatever else is wrong" {
  word = each("400", "2q", "U+006B+0032", "2\u{653}", "2\u{64e}", "۲", "3", "M")
  line = each("value 1 {word}", "value 1 k {word} q", "value 1 k, {word} q")
  expect verdict_on("same 2 ۲;same U+0032+0653 M;ignore 3;convention a;{line}")
    .starts_with("5: \"{word}\" has a digit")
}

test "the digits of a code point or a comment aren't letters" {
  expect verdict_on("convention a;value 12 U+0627+0653 k # 2 q") == "accepted"
}

test "a line that stripping would defeat is refused" {
  message = "U+0670 has a vowel mark, and those are stripped"
  expect verdict_on(each("same ا U+0670", "same U+0670 ا", "ignore U+0670")) == "1: {message}"
  expect verdict_on("convention a;value 1 U+0670") == "2: {message}"
}

test "an equivalence that wouldn't hold in a hint is refused" {
  (plain, char) = each(
    ("U+0627", "U+06F1"),       // alif and the Urdu digit one
    ("U+0032", "U+06F1"),       // two different digits
    ("U+0031+0032", "U+246B"),  // a number and its circled form
    ("U+0020", "U+200C"),       // a space and a non-joiner
    ("U+200C", "U+200F"),       // a non-joiner and a direction mark
    ("U+003B", "U+037E"),       // a semicolon and the Greek question mark
  )
  expect verdict_on("same {plain} {char}")
    == "1: {char} can't stand for {plain}, since digits, spaces, direction marks and semicolons "
      + "have their own meanings in hints"
}

test "what has a meaning in hints may stand for its own kind, and a ligature for words" {
  line = each(
    "same 1 ۱",
    "same U+0020 U+00A0",
    "same U+003B ؛",
    "same U+200F U+061C",
    "same U+062C+0020+062C U+FDFB",
  )
  expect verdict_on("{line};convention a") == "accepted"
}

test "lines in the wrong order are refused" {
  expect verdict_on(each("ignore x;same k q", "convention a;same k q"))
    == `2: the "same" lines have to come first`
  expect verdict_on("convention a;ignore x")
    == `2: the "ignore" lines have to come before the conventions`
  expect verdict_on(each("value 1 k", "hints whole"))
    == `1: this has to come after a "convention" line`
}

test "lines that contradict each other are refused" {
  expect verdict_on("same k q;same c q") == "2: U+0071 is already declared"
  expect verdict_on("same k q;same q c")
    == "2: U+0071 can't both have a plain encoding and be in one"
  expect verdict_on("convention a;convention a") == "2: there's already a convention named a"
  expect verdict_on("convention a;hints whole;hints ignored")
    == "3: a already says how to read hints"
  expect verdict_on("same k q;ignore k;convention a;value 1 q")
    == "4: U+0071 is ignored, in whole or in part, so it can't have a value"
  expect verdict_on("ignore U+0614;convention a;value 1 U+0628+0614")
    == "3: U+0628+0614 is ignored, in whole or in part, so it can't have a value"
}

test "malformed lines are refused" {
  expect verdict_on("") == "1: the file declares no convention"
  expect verdict_on(each("same k", "ignore", "convention a b", "value 1", "what"))
    .starts_with("1: expected")
  expect verdict_on("same k la")
    == "1: U+006C+0061 is several characters, so it has to be the first on its line"
  expect verdict_on("ignore U+0627+0653") == "1: U+0627+0653 has a mark, so it can't be ignored"
  expect verdict_on("convention a;value 1 la") == `2: "la" isn't one letter`
  expect verdict_on("convention a;hints half") == "2: hints can be whole, first_letter or ignored"
}

test "a comment ends at a lone carriage return" {
  declarations = Declarations.read("convention a  # the usual way\rconvention b\r")
  expect declarations.conventions.map(convention => convention.name) == ["a", "b"]
}

// The line breaks that Unicode makes mandatory.
table Break           | text: Str {
  lf                  | "\n"
  crlf                | "\r\n"
  cr                  | "\r"
  vertical_tab        | "\u{b}"
  form_feed           | "\u{c}"
  next_line           | "\u{85}"
  line_separator      | "\u{2028}"
  paragraph_separator | "\u{2029}"
}

test "every line is read and numbered, however the lines end" (first: Break, rest: List<Break>) {
  breaks = [first] + rest
  var text = "", names = List<Text>()
  for at, line_break in breaks {
    text.add("convention c{at}  # a comment{line_break.text}")
    names.push("c{at}")
  }

  expect Declarations.read(text).conventions.map(convention => convention.name) == names
  expect verdict_on("{text}what").starts_with("{breaks.size + 1}: expected")
}

test "each convention is read as it's declared" (ways: List<(u32, HintReading)>, letters: u8) {
  var text = "convention first\n"
  var expected: List<Definition> = [Definition { name: "first" }]
  for at, (value, hints) in ways {
    var variants = Values()
    text.add("convention c{at}\nhints {hints.name}\nvalue {value}")
    for letter in "ابجدہوزحطی".char_list().first_items(1 + Int(letters) % 10) {
      text.add(" {letter}")
      variants[[letter]] = value
    }

    text.add("\n")
    expected.push(Definition { name: "c{at}", variants, hints })
  }

  expect Declarations.read(text).conventions == expected
}

test "each combine line is read, whatever blank lines and comments follow it" {
  text =
    "convention a\nconvention b\nconvention combine\ncombine b a # why\n\n# a\ncombine a combine"
  expect Declarations.read(text).combinable.map(names => names.keys())
    == [["b", "a"], ["a", "combine"]]
}

test "a combine line has from two to twelve names" {
  count = each(0..=13)
  declared = List.filled_by(13, at => "convention c{at};").join("")
  names = List.filled_by(count, at => " c{at}").join("")
  expect verdict_on("{declared}combine{names}")
    == if 2 <= count <= 12 { "accepted" } else { `14: a "combine" line needs from 2 to 12 names` }
}

test "a combine line names declared conventions, exactly and once each" {
  name = each("table", "A", "a\u{200c}", "later")
  expect verdict_on("convention a;convention b;combine b {name};convention later")
    == "3: can't combine {name}, which isn't a convention declared above"
  expect verdict_on("convention a;convention b;combine a b a") == "3: can't combine a with itself"
}

test "no other kind of line can follow a combine line" {
  line = each("same k q", "ignore x", "convention c", "value 1 k", "hints whole", "what")
  expect verdict_on("convention a;convention b;combine a b;;{line}")
    == `5: the "combine" lines have to come last`
}

test "a name can have a plus only if nothing is combined" {
  name = each("a+b", "+", "c+")
  expect verdict_on("convention a;convention b;convention {name}") == "accepted"
  expect verdict_on("convention a;convention b;convention {name};combine a b")
    == "4: can't combine conventions, since the name {name} has a \"+\""
}

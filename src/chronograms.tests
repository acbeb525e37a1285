import ./declarations { Declarations }
import ./helpers { refusal }
import ./mistake { Mistake }
import ./notation { code_points }
import ./sample

const header = "title,phrase,year,add,subtract\n"

fn read_by_sample(text: Str) -> List<Chronogram> { read(text, sample.read_rules()) }

test "a row becomes a puzzle, and its phrase is kept as it was written" {
  [chronogram] = read_by_sample("{header}A, ب\u{64e}ا ,۱۲۷۳,\"ج; 12;\",د\u{61b}و\n")
    else panic("there's one row")
  expect chronogram.phrase.written == " ب\u{64e}ا "
  expect chronogram.puzzle(sample.read_rules()) == Puzzle {
    phrase: [['ب'], ['ا']],
    hints: [
      Hint { sign: :add, amount: :letters([['ج']]) },
      Hint { sign: :add, amount: :number(12) },
      Hint { sign: :subtract, amount: :letters([['د']]) },
      Hint { sign: :subtract, amount: :letters([['و']]) },
    ],
    year: 1273,
  }
}

expect read_by_sample(header).is_empty()

expect read_by_sample(
  header + each("A, ,1,,", "A,ب,,,", "A,ب,1273 AH,,", "A,ب,1,99999999999,", "A,ب,\u{202e}12,,")
) fails Mistake { line: 2, .. }

expect read_by_sample("title,phrase,year,add,substract\n") fails Mistake { line: 1, .. }

// Returns a puzzle for each place that the text could have in a cell of hints.
fn puzzles_hinting(text: Str, rules: Rules) -> List<Puzzle> {
  neighbors = ["", "ب", "2", " ", ";", "\u{200f}"]
  var rows = ""
  for before in neighbors {
    for after in neighbors { rows.add("A,ب,1,{before}{text}{after},\n") }
  }

  read(header + rows, rules).map(chronogram => chronogram.puzzle(rules))
}

test "an equivalence that's accepted holds anywhere in a cell of hints" {
  char: Char = each('x', '۱', '\u{a0}', '\u{61b}', '\u{200f}')
  plain = each(
    "\u{200e}",
    "\u{200e}1",
    "1\u{200e}",
    "ا",
    "1",
    "2",
    " ",
    ";",
    "اب",
    "12",
    "ا1",
    "1ا",
    "ا ",
    " ا",
    "ا ب",
    "1 2",
    "ا;ب",
  )
  conventions = "same {code_points(plain.char_list())} {code_points([char])}\nconvention a"
  declarations = Declarations.read(conventions) catch Mistake(_) { return }
  rules = Rules.read("letter,value\n", declarations)
  expect puzzles_hinting("{char}", rules) == puzzles_hinting(plain, rules)
}

// What can stand around a cell's text without being seen.
table Padding      | text: Str {
  space            | " "
  no_break_space   | "\u{a0}"
  arabic_mark      | "\u{61c}"
  left_to_right    | "\u{200e}"
  right_to_left    | "\u{200f}"
  embedding        | "\u{202a}"
  other_embedding  | "\u{202b}"
  end_of_embedding | "\u{202c}"
  override         | "\u{202d}"
  isolate          | "\u{2066}"
  end_of_isolate   | "\u{2069}"
}

test "numbers and blanks are read as they look" (
  number: u32,
  before: List<Padding>,
  after: List<Padding>,
) {
  start = before.map(padding => padding.text).join("")
  end = after.map(padding => padding.text).join("")
  padded = "{start}{number}{end}"
  [chronogram] = read_by_sample("{header}A,ب,{padded},{start};{padded},{padded};{end}")
    else panic("there's one row")
  expect chronogram.year == number
  expect chronogram.hints == [
    RecordedHint { sign: :add, clue: :number(number) },
    RecordedHint { sign: :subtract, clue: :number(number) },
  ]

  expect read_by_sample("{header}A,{start}{end},1,,") fails Mistake {
    message: "the phrase is blank",
    ..,
  }
}

const sign_conventions = """
  same ؟ ?
  same ... U+2026
  same ب. x
  same U+0614 ^
  same U+0654 U+0674
  ignore ؟ . U+0614
  convention a
  """

// A part of a phrase or a hint, in two encodings that `sign_conventions` makes equivalent.
table Part | plain: Str | declared: Str | has_letter: Bool {
  query    | "؟"        | "?"           | false
  ellipsis | "..."      | "\u{2026}"    | false
  pen_name | "\u{614}"  | "^"           | false
  vowel    | "\u{64e}"  | "\u{64e}"     | false
  initial  | "ب."       | "x"           | true
  hamza    | "\u{654}"  | "\u{674}"     | true
}

test "words are refused just if they have no letters, in either encoding" {
  parts = [each(Part.all), each(Part.all)]
  rules = Rules.read("letter,value\nب,0\n", Declarations.read(sign_conventions))
  for words in [parts.map(part => part.plain).join(""), parts.map(part => part.declared).join("")] {
    for row in ["A,{words},1,,", "A,ب,1,{words},", "A,ب,1,,1;{words};ب"] {
      if parts.any(part => part.has_letter) {
        expect read(header + row, rules).size == 1
      } else {
        expect refusal(() => read(header + row, rules)).contains("no letters")
      }
    }
  }
}

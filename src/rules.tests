import ./counting { Puzzle }
import ./helpers { refusal }
import ./mistake { Mistake }
import ./sample

test "a convention changes only the letters that it names" {
  rules = sample.read_rules()
  expect rules.conventions.map(convention => convention.values[['ا', '\u{653}']]) == [1, 2, 1, 1, 1]
  expect rules.conventions.all(convention => convention.values[['غ']] == 1000)
  expect rules.table_values[['ا', '\u{653}']] == 1
}

test "only what the files name is valued, ignored or equivalent" {
  declarations =
    Declarations.read("same k q c\nignore - _\nconvention a\nconvention b\nvalue 3 q z")
  rules = Rules.read("letter,value\nk,20\nb,2\n", declarations)
  expect rules.alphabet.encodings.plain_by_char.keys() == ['q', 'c']
    and rules.alphabet.ignored.keys() == ['-', '_']
  expect rules.table_values.keys() == [['k'], ['b']]
  expect rules.conventions.map(convention => convention.values.values()) == [[20, 2], [3, 2, 3]]
}

test "a table may list equivalent encodings only with the same value" {
  declarations = Declarations.read("same k q\nconvention a")
  expect Rules.read("letter,value\nk,20\nq, 20\n", declarations).table_values.size == 1
  expect Rules.read("letter,value\nk,20\nq,30\n", declarations) fails Mistake { line: 3, .. }
}

test "a ligature's row gives no letter a value" {
  declarations = Declarations.read("same la L M\nconvention a")
  rules = Rules.read("letter,value\nl,30\nL,31\nL,31\nM,5\n", declarations)
  expect rules.table_values.keys() == [['l']] and rules.conventions[0].values.values() == [30]
}

test "a ligature's row is refused if it's spelled out, has a second value or has an ignored part" {
  declarations = Declarations.read("same la L\nsame l-a M\nignore -\nconvention a")
  (row, message) = each(
    ("la,31", `"la" isn't one letter`),
    ("LL,62", `"LL" isn't one letter`),
    ("L,30", "U+004C, in this encoding or another, is already worth 31"),
    ("L,x", `"x" isn't a whole number`),
    ("M,31", "U+004D is ignored, in whole or in part, so it can't have a value"),
  )
  expect refusal(() => Rules.read("letter,value\nL,31\n{row}\n", declarations)) == "3: {message}"
}

test "a row has to have one countable letter and a number" {
  row = each(",1", "ab,1", "a,", "a,-1", "\u{670},1", " ,1")
  expect Rules.read("letter,value\n{row}\n", Declarations.read(sample.conventions)) fails Mistake {
    line: 2,
    ..,
  }
}

test "the table has the value of each of its rows" (values: List<u32>) {
  var text = "letter,value\n", expected = Values()
  for at, value in values {
    letter = Char.of(u32(0x4e00 + at)) else panic("there are thousands of ideographs")
    text.add("{letter},{value}\n")
    expected[[letter]] = value
  }

  expect Rules.read(text, Declarations.read("convention a")).table_values == expected
}

// Words with ligatures, in each way that they're typed, and what the poet's letters are worth.
table Word       | typed: Str      | worth: Int {
  lam_alif       | "\u{fefb}لہ"    | 66
  final_lam_alif | "س\u{fefc}م"    | 131
  lam_madd       | "ا\u{fef5}ن"    | 82
  final_lam_madd | "ل\u{fef6}خرۃ"  | 866
  allah          | "\u{fdf2}"      | 66
  with_its_alif  | "عطا\u{fdf2}"   | 146
  after_its_alif | "عبدا\u{fdf2}"  | 142
  with_no_alif   | "الحمد\u{fdf2}" | 148
  akbar          | "\u{fdf3}"      | 223
  muhammad       | "\u{fdf4}"      | 92
  rasul          | "\u{fdf6}"      | 296
}

test "the sample gives a word with a ligature its true total, or none" {
  word = each(Word.all)
  rules = sample.read_rules()
  phrase = rules.alphabet.letters(word.typed.char_list())
  if rules.conventions[0].total(Puzzle { phrase, hints: [], year: 1 }) is some(total) {
    expect total == word.worth
  }
}

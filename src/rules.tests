import ./counting { Puzzle }
import ./sample

test "a convention changes only the letters that it names" {
  rules = sample.read_rules()
  expect rules.conventions.map(convention => convention.values[['ا', '\u{653}']]) == [1, 2, 1, 1, 1]
  expect rules.conventions.all(convention => convention.values[['غ']] == 1000)
  expect rules.table_values[['ا', '\u{653}']] == 1
}

test "only what the files name is valued, ignored or equivalent" {
  declarations =
    Declarations.read("same k q c\nignore - _\nconvention a\nconvention b\nvalue 3 q z")
  rules = Rules.read("letter,value\nk,20\nb,2\n", declarations)
  expect rules.alphabet.encodings.plain_by_char.keys() == ['q', 'c']
    and rules.alphabet.ignored.keys() == ['-', '_']
  expect rules.table_values.keys() == [['k'], ['b']]
  expect rules.conventions.map(convention => convention.values.values()) == [[20, 2], [3, 2, 3]]
}

test "a ligature's row gives no letter a value" {
  declarations = Declarations.read("same la L M\nconvention a")
  rules = Rules.read("letter,value\nl,30\nL,31\nL,31\nM,5\n", declarations)
  expect rules.table_values.keys() == [['l']] and rules.conventions[0].values.values() == [30]
}

// Words with ligatures, in each way that they're typed, and what the poet's letters are worth.
table Word       | typed: Str      | worth: Int {
  lam_alif       | "\u{fefb}لہ"    | 66
  final_lam_alif | "س\u{fefc}م"    | 131
  lam_madd       | "ا\u{fef5}ن"    | 82
  final_lam_madd | "ل\u{fef6}خرۃ"  | 866
  allah          | "\u{fdf2}"      | 66
  with_its_alif  | "عطا\u{fdf2}"   | 146
  after_its_alif | "عبدا\u{fdf2}"  | 142
  with_no_alif   | "الحمد\u{fdf2}" | 148
  akbar          | "\u{fdf3}"      | 223
  muhammad       | "\u{fdf4}"      | 92
  rasul          | "\u{fdf6}"      | 296
}

test "the sample gives a word with a ligature its true total, or none" {
  word = each(Word.all)
  rules = sample.read_rules()
  phrase = rules.alphabet.letters(word.typed.char_list()).map(written => written.letter)
  if rules.conventions[0].total(Puzzle { phrase, hints: [], year: 1 }) is some(total) {
    expect total == word.worth
  }
}

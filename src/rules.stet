// All that the editor has declared: the table of letters, joined with the conventions file.
import unicode
import ./counting { Convention, Values }
import ./declarations { Declarations, Declared, set_value, without_ignored }
import ./encodings { Encodings, Letter, Written, letters_in }
import ./numbers { read_number }
import ./sheet
import ./verse { Verse, is_mark, without_vowel_marks }

// `declared` has each convention's own lines, which are what a combination is made of.
pub data Rules {
  encodings: Encodings,
  ignored: Set<Char>,
  table_values: Values,
  conventions: List<Convention>,
  declared: List<Declared>,
  combinable: List<Set<Text>>,
}

// `table_text` is the same file that the old module reads.
pub fn Rules.read(table_text: Str, declarations: Declarations) -> Rules {
  claim if succeeds {
    identical(result.encodings, declarations.encodings)
      and identical(result.ignored, declarations.ignored)
  }

  // Every declared convention is tried alone, and no other.
  claim if succeeds {
    result.conventions.size == declarations.conventions.size
      and every at, declared in declarations.conventions {
        is_as_declared(result.conventions[at], declared, result.table_values)
      }
  }

  // Combinations are made of the lines that were read.
  claim if succeeds {
    identical(result.declared, declarations.conventions)
      and identical(result.combinable, declarations.combinable)
      and result.are_as_declared()
  }

  // A ligature's row counts for the old site alone, so its value is kept only to find a second one.
  var table_values = Values(), ligature_values = Values()
  for row in sheet.read(table_text, ["letter", "value"]) {
    chars = row.cell("letter").char_list()
    if declarations.encodings.is_ligature(chars) {
      declarations.check_nothing_is_ignored(chars, row.line)
      set_value(edit ligature_values, chars, read_value(row), row.line)
    } else {
      letter = declarations.countable_letter(chars, row.line)
      set_value(edit table_values, letter, read_value(row), row.line)
    }
  }

  Rules {
    encodings: declarations.encodings,
    ignored: declarations.ignored,
    table_values,
    conventions: declarations.conventions.map(declared => over_table(declared, table_values)),
    declared: declarations.conventions,
    combinable: declarations.combinable,
  }
}

fn read_value(row: sheet.Row) -> u32 { read_number(unicode.trim(row.cell("value")), row.line) }

fn over_table(declared: Declared, table_values: Values) -> Convention {
  claim is_as_declared(result, declared, table_values)

  var values = copy table_values
  for letter, value in declared.variants { values[letter] = value }
  Convention { name: declared.name, values, hints: declared.hints else :whole }
}

// Returns the letters of a stripped text that are to be counted.
pub fn Rules.letters(self, text: [Char]) -> List<Letter> {
  claim result == @counted(letters_in(@encodings.plain_text(text)))

  // No character is lost, added or moved, apart from those that the editor ignores.
  claim @unignored(result.flat_map(letter => letter)) == @unignored(@encodings.plain_text(text))

  proof only_ignored_are_left_out(self, letters_in(@encodings.plain_text(text)))
  @drop_ignored(@encodings.letters(text))
}

fn Rules.drop_ignored(self, letters: [Letter]) -> List<Letter> {
  claim result == @counted(letters)

  letters.filter_map(letter => without_ignored(letter, @ignored))
}

// A text with no letters, such as a ditto mark, stands for something that wasn't recorded.
pub fn Rules.lacks_letters(self, verse: Verse) -> Bool {
  claim result == not @has_letters(verse)

  @letters(verse.stripped).is_empty()
}

// Returns true if a stripped text has a digit that's ignored, or that some convention values.
pub fn Rules.has_known_digit(self, text: [Char]) -> Bool {
  @encodings.letters(text).filter(letter => letter.any(unicode.is_digit)).any(letter => {
    digit = without_ignored(letter, @ignored) else return true
    @conventions.any(convention => convention.values.has(digit))
  })
}

// Returns the characters that the text has for each of those letters.
pub fn Rules.as_written(self, text: [Char]) -> List<Written> {
  written = @encodings.as_written(text)
  var counted = List<Written>()
  for at, letter in @encodings.letters(text) {
    if without_ignored(letter, @ignored) is not none { counted.push(written[at]) }
  }

  counted
}

// ## What the claims mean

// Each convention is its own lines, laid over the table.
pub spec fn Rules.are_as_declared(self) -> Bool {
  @conventions.size == @declared.size and every at, declared in @declared {
    is_as_declared(@conventions[at], declared, @table_values)
  }
}

spec fn is_as_declared(convention: Convention, declared: Declared, table_values: Values) -> Bool {
  convention.name == declared.name
    and convention.hints == (declared.hints else :whole)
    and every letter: Letter {
      convention.values.get(letter) == (declared.variants.get(letter) else table_values.get(letter))
    }
}

// What the poet wrote, without its vowel marks and in its plain encoding.
pub spec fn Rules.plain_form(self, verse: Verse) -> [Char] {
  @encodings.plain_text(without_vowel_marks(verse.written.char_list()))
}

pub spec fn Rules.has_letters(self, verse: Verse) -> Bool {
  any char in @plain_form(verse) { not @ignored.has(char) }
}

pub spec fn Rules.are_letters_of(self, letters: [Letter], verse: Verse) -> Bool {
  letters == @counted(letters_in(@plain_form(verse)))
    and @unignored(letters.flat_map(letter => letter)) == @unignored(@plain_form(verse))
}

pub spec fn Rules.counted(self, letters: [[Char]]) -> [[Char]] {
  letters.filter(letter => @has_unignored_part(letter)).map(letter => @counted_part(letter))
}

spec fn Rules.has_unignored_part(self, letter: [Char]) -> Bool {
  any char in letter { not @ignored.has(char) }
}

spec fn Rules.counted_part(self, letter: [Char]) -> [Char] {
  letter.filter(char => not is_mark(char) or not @ignored.has(char))
}

pub spec fn Rules.unignored(self, text: [Char]) -> [Char] {
  text.filter(char => not @ignored.has(char))
}

proof fn only_ignored_are_left_out(rules: Rules, letters: [[Char]]) {
  claim rules.unignored(rules.counted(letters).flat_map(letter => letter))
    == rules.unignored(letters.flat_map(letter => letter))

  last = letters.last() else return
  earlier = letters[..letters.size - 1]
  only_ignored_are_left_out(rules, earlier)
  only_ignored_marks_are_left_out(rules, last)
  if rules.has_unignored_part(last) {
    prove rules.counted(letters) == rules.counted(earlier) + [rules.counted_part(last)]
  } else {
    prove rules.unignored(last).size == 0
  }
}

proof fn only_ignored_marks_are_left_out(rules: Rules, letter: [Char]) {
  claim rules.unignored(rules.counted_part(letter)) == rules.unignored(letter)

  if letter.size > 0 {
    only_ignored_marks_are_left_out(rules, letter[..letter.size - 1])
  }
}

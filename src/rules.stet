// All that the editor has declared: the table of letters, joined with the conventions file.
import unicode
import ./counting { Convention, Values }
import ./declarations { Declarations, Declared, set_value, without_ignored }
import ./encodings { Encodings, Letter }
import ./notation { read_number }
import ./sheet

pub data Rules {
  encodings: Encodings,
  ignored: Set<Char>,
  table_values: Values,
  conventions: List<Convention>,
}

// `table_text` is the same file that the old module reads.
pub fn Rules.read(table_text: Str, declarations: Declarations) -> Rules {
  var table_values = Values()
  for row in sheet.read(table_text, ["letter", "value"]) {
    letter = declarations.countable_letter(row.cell("letter").char_list(), row.line)
    value = read_number(unicode.trim(row.cell("value")), row.line)
    set_value(edit table_values, letter, value, row.line)
  }

  Rules {
    encodings: declarations.encodings,
    ignored: declarations.ignored,
    table_values,
    conventions: declarations.conventions.map(declared => over_table(declared, table_values)),
  }
}

fn over_table(declared: Declared, table_values: Values) -> Convention {
  claim every letter: Letter {
    result.values.get(letter) == (declared.variants.get(letter) else table_values.get(letter))
  }

  var values = copy table_values
  for letter, value in declared.variants { values[letter] = value }
  Convention { name: declared.name, values, hints: declared.hints else :whole }
}

// Returns the letters of a stripped text that are to be counted.
pub fn Rules.letters(self, text: [Char]) -> List<Letter> {
  @encodings.letters(text).filter_map(letter => without_ignored(letter, @ignored))
}

// Returns the characters that the text has for each of those letters.
pub fn Rules.as_written(self, text: [Char]) -> List<List<Char>> {
  written = @encodings.as_written(text)
  var counted = List<List<Char>>()
  for at, letter in @encodings.letters(text) {
    if without_ignored(letter, @ignored) is not none { counted.push(written[at]) }
  }

  counted
}

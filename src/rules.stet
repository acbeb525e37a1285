// All that the editor has declared: the table of letters, joined with the conventions file.
import unicode
import ./alphabet { Alphabet }
import ./counting { Convention, Values, over_table }
import ./declarations { Declarations }
import ./letter_table

// `combinable` has the names on each `combine` line.
pub data Rules {
  alphabet: Alphabet,
  table_values: Values,
  conventions: List<Convention>,
  combinable: List<Set<Text>>,
}

pub fn Rules.read(table_text: Str, declarations: Declarations) -> Rules {
  claim if succeeds { identical(result.alphabet, declarations.alphabet) }
  claim if succeeds { identical(result.combinable, declarations.combinable) }

  // Every declared convention is tried alone, and no other.
  claim if succeeds {
    result.conventions.size == declarations.conventions.size
      and every at, definition in declarations.conventions {
        identical(result.conventions[at].definition, definition)
      }
  }

  claim if succeeds { result.are_over_the_table() }

  table_values = letter_table.read(table_text, declarations.alphabet)
  Rules {
    alphabet: declarations.alphabet,
    table_values,
    conventions: declarations.conventions.map(definition => over_table(definition, table_values)),
    combinable: declarations.combinable,
  }
}

// Returns true if a stripped text has a digit that's ignored, or that some convention values.
pub fn Rules.has_known_digit(self, text: [Char]) -> Bool {
  @alphabet.encodings.letters(text).filter(letter => letter.any(unicode.is_digit)).any(letter => {
    digit = @alphabet.without_ignored(letter) else return true
    @conventions.any(convention => convention.values.has(digit))
  })
}

// ## What the claims mean

pub spec fn Rules.are_over_the_table(self) -> Bool {
  every convention in @conventions { convention.is_over(@table_values) }
}

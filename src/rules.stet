// All that the editor has declared: the table of letters, joined with the conventions file.
import unicode
import ./alphabet { Alphabet }
import ./counting { Convention, Values }
import ./declarations { Declarations, Declared }
import ./encodings { Letter }
import ./letter_table

// `declared` has each convention's own lines, which are what a combination is made of.
pub data Rules {
  alphabet: Alphabet,
  table_values: Values,
  conventions: List<Convention>,
  declared: List<Declared>,
  combinable: List<Set<Text>>,
}

pub fn Rules.read(table_text: Str, declarations: Declarations) -> Rules {
  claim if succeeds { identical(result.alphabet, declarations.alphabet) }

  // Every declared convention is tried alone, and no other.
  claim if succeeds {
    result.conventions.size == declarations.conventions.size
      and every at, declared in declarations.conventions {
        is_as_declared(result.conventions[at], declared, result.table_values)
      }
  }

  // Combinations are made of the lines that were read.
  claim if succeeds {
    identical(result.declared, declarations.conventions)
      and identical(result.combinable, declarations.combinable)
      and result.are_as_declared()
  }

  table_values = letter_table.read(table_text, declarations.alphabet)
  Rules {
    alphabet: declarations.alphabet,
    table_values,
    conventions: declarations.conventions.map(declared => over_table(declared, table_values)),
    declared: declarations.conventions,
    combinable: declarations.combinable,
  }
}

fn over_table(declared: Declared, table_values: Values) -> Convention {
  claim is_as_declared(result, declared, table_values)

  var values = copy table_values
  for letter, value in declared.variants { values[letter] = value }
  Convention { name: declared.name, values, hints: declared.hints else :whole }
}

// Returns true if a stripped text has a digit that's ignored, or that some convention values.
pub fn Rules.has_known_digit(self, text: [Char]) -> Bool {
  @alphabet.encodings.letters(text).filter(letter => letter.any(unicode.is_digit)).any(letter => {
    digit = @alphabet.without_ignored(letter) else return true
    @conventions.any(convention => convention.values.has(digit))
  })
}

// ## What the claims mean

// Each convention is its own lines, laid over the table.
pub spec fn Rules.are_as_declared(self) -> Bool {
  @conventions.size == @declared.size and every at, declared in @declared {
    is_as_declared(@conventions[at], declared, @table_values)
  }
}

spec fn is_as_declared(convention: Convention, declared: Declared, table_values: Values) -> Bool {
  convention.name == declared.name
    and convention.hints == (declared.hints else :whole)
    and every letter: Letter {
      convention.values.get(letter) == (declared.variants.get(letter) else table_values.get(letter))
    }
}

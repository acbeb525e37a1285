// Checks the letters that the table and the conventions file name, and the values that they give.
import ./alphabet { Alphabet }
import ./counting { Values }
import ./encodings { Letter }
import ./mistake { Mistake }
import ./notation { code_points, text_of }
import ./verse { Verse }

// Returns the letter that these characters encode, if it's one that may be given a value.
pub fn countable_letter(alphabet: Alphabet, chars: [Char], line: Int) -> Letter {
  letter = one_letter(alphabet, chars, line)
  if alphabet.without_ignored(letter) != letter { fail valued_though_ignored(chars, line) }
  letter
}

pub fn one_letter(alphabet: Alphabet, chars: [Char], line: Int) -> Letter {
  check_survives_stripping(chars, line)
  [letter] = alphabet.encodings.letters(chars)
    else fail Mistake { line, message: "\"{text_of(chars)}\" isn't one letter" }
  letter
}

// A line about a vowel mark would silently never apply.
pub fn check_survives_stripping(chars: [Char], line: Int) {
  if Verse.read(text_of(chars)).stripped != chars {
    fail Mistake { line, message: "{code_points(chars)} has a vowel mark, and those are stripped" }
  }
}

pub fn set_value(edit values: Values, letter: Letter, value: u32, line: Int) {
  claim if succeeds { values.get(letter) == value }
  claim every earlier, its_value in old values { values.get(earlier) == its_value }

  if values.get(letter) is some(earlier) and earlier != value {
    fail valued_twice(letter, earlier, line)
  }

  values[letter] = value
}

pub fn valued_though_ignored(chars: [Char], line: Int) -> Mistake {
  Mistake {
    line,
    message: "{code_points(chars)} is ignored, in whole or in part, so it can't have a value",
  }
}

pub fn valued_twice(chars: [Char], earlier: u32, line: Int) -> Mistake {
  Mistake {
    line,
    message: "{code_points(chars)}, in this encoding or another, is already worth {earlier}",
  }
}

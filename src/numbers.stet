// Reads the whole numbers in the editor's files.
import unicode
import ./mistake { Mistake }

pub fn is_number(word: Str) -> Bool {
  not word.is_empty() and word.char_list().all(unicode.is_digit)
}

// The digits may be those of any script.
pub fn read_number(word: Str, line: Int) -> u32 {
  claim if succeeds { spells_number(word, result) }

  if not is_number(word) {
    fail Mistake { line, message: "\"{word}\" isn't a whole number" }
  }

  var number: u32 = 0
  for char in word.chars {
    digit = unicode.digit_value(char) else panic("a number has only digits")
    number = u32.of(Int(number) * 10 + digit)
      else fail Mistake { line, message: "{word} is too large" }
  }

  number
}

// ## What the claims mean

pub spec fn spells_number(word: Str, number: Int) -> Bool {
  is_number(word) and number == decimal_value(word.char_list())
}

spec fn decimal_value(digits: [Char]) -> Int {
  last = digits.last() else return 0
  10 * decimal_value(digits[..digits.size - 1]) + (unicode.digit_value(last) else 0)
}

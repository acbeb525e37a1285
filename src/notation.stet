// How characters and numbers are written in the editor's files and in messages.
import unicode

// Something wrong with one of the editor's files.
pub data Mistake { line: Int, message: Text }

// Reads a word as itself, or as code points if it has the form U+0627+0653.
pub fn read_chars(word: Str, line: Int) -> List<Char> {
  codes = word.strip_prefix("U+") else return word.char_list()
  var chars = List<Char>()
  for code in codes.split('+') {
    chars.push(char_with_code(code) else fail Mistake { line, message: "{word} isn't a character" })
  }

  chars
}

fn char_with_code(hex: Str) -> Char? { Char.of(try u32.of(try hex.parse_digits(16))) }

pub fn code_points(chars: [Char]) -> Text {
  "U+" + chars.map(char => Int(char).hex(4).upper_ascii()).join("+")
}

pub fn text_of(chars: [Char]) -> Text {
  var text = ""
  for char in chars { text.push_char(char) }
  text
}

// Hints are separated by Latin or Urdu semicolons.
pub fn separates_hints(char: Char) -> Bool { char is ';' | '\u{61b}' }

// Programs that edit right-to-left text put these around numbers, where nobody can see them. U+202E
// isn't among them, since it shows digits in reverse.
fn is_direction_mark(char: Char) -> Bool {
  char is '\u{61c}' | '\u{200e}' | '\u{200f}' | '\u{202a}'..='\u{202d}' | '\u{2066}'..='\u{2069}'
}

pub fn is_padding(char: Char) -> Bool { char.is_space() or is_direction_mark(char) }

// Returns the text without the spaces and direction marks at its ends.
pub fn unpadded(text: Str) -> Str { unicode.trim_where(text, is_padding) }

// A cell of hints is split, trimmed and searched for numbers as it's written. Returns true if that
// goes the same way for a character as for its plain encoding.
pub fn are_alike_in_hints(char: Char, plain: [Char]) -> Bool {
  require not plain.is_empty()

  if plain is [other] {
    return separates_hints(char) == separates_hints(other)
      and char.is_space() == other.is_space()
      and is_direction_mark(char) == is_direction_mark(other)
      and unicode.digit_value(char) == unicode.digit_value(other)
  }

  has_separator = separates_hints(char) or plain.any(separates_hints)
  has_padding = is_padding(char) or is_padding(plain[0]) or is_padding(plain[plain.size - 1])
  has_number = unicode.is_digit(char) or plain.all(unicode.is_digit)
  not (has_separator or has_padding or has_number)
}

pub fn is_number(word: Str) -> Bool {
  not word.is_empty() and word.char_list().all(unicode.is_digit)
}

// The digits may be those of any script.
pub fn read_number(word: Str, line: Int) -> u32 {
  claim if succeeds { spells_number(word, result) }

  if not is_number(word) {
    fail Mistake { line, message: "\"{word}\" isn't a whole number" }
  }

  var number: u32 = 0
  for char in word.chars {
    digit = unicode.digit_value(char) else panic("a number has only digits")
    number = u32.of(Int(number) * 10 + digit)
      else fail Mistake { line, message: "{word} is too large" }
  }

  number
}

// Spells out any character that a terminal would act on, and leaves the rest as it is.
pub fn printable(text: Str) -> Text {
  var shown = ""
  for char in text.chars {
    if char.is_unsafe_to_print() {
      shown.add("<{code_points([char])}>")
    } else {
      shown.push_char(char)
    }
  }

  shown
}

// A display would swap a right-to-left name with the next, or with a title, unless a left-to-right
// mark stood between them. The result mustn't go through `printable`, which would spell that out.
pub fn marked_name(name: Str) -> Text {
  if name.bytes.is_ascii() { printable(name) } else { printable(name) + "\u{200e}" }
}

// ## What the claims mean

pub spec fn spells_number(word: Str, number: Int) -> Bool {
  is_number(word) and number == decimal_value(word.char_list())
}

spec fn decimal_value(digits: [Char]) -> Int {
  last = digits.last() else return 0
  10 * decimal_value(digits[..digits.size - 1]) + (unicode.digit_value(last) else 0)
}

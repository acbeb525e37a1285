// The grammar of a cell of hints.
import unicode
import ./padding { is_direction_mark, is_padding, unpadded }

// Hints are separated by Latin or Urdu semicolons.
fn separates_hints(char: Char) -> Bool { char is ';' | '\u{61b}' }

// Blank hints are left out.
pub fn split_hints(cell: Str) -> List<Text> {
  unicode.split_where(cell, separates_hints)
    .map(part => copy unicode.trim(part))
    .filter(hint => not unpadded(hint).is_empty())
}

// A cell of hints is split, trimmed and searched for numbers as it's written. Returns true if that
// goes the same way for a character as for its plain encoding.
pub fn are_alike_in_hints(char: Char, plain: [Char]) -> Bool {
  require not plain.is_empty()

  if plain is [other] {
    return separates_hints(char) == separates_hints(other)
      and char.is_space() == other.is_space()
      and is_direction_mark(char) == is_direction_mark(other)
      and unicode.digit_value(char) == unicode.digit_value(other)
  }

  has_separator = separates_hints(char) or plain.any(separates_hints)
  has_padding = is_padding(char) or is_padding(plain[0]) or is_padding(plain[plain.size - 1])
  has_number = unicode.is_digit(char) or plain.all(unicode.is_digit)
  not (has_separator or has_padding or has_number)
}

// How the editor's files and the messages write characters: as themselves, or as code points.
import ./mistake { Mistake }

// Reads a word as itself, or as code points if it has the form U+0627+0653.
pub fn read_chars(word: Str, line: Int) -> List<Char> {
  codes = word.strip_prefix("U+") else return word.char_list()
  var chars = List<Char>()
  for code in codes.split('+') {
    chars.push(char_with_code(code) else fail Mistake { line, message: "{word} isn't a character" })
  }

  chars
}

fn char_with_code(hex: Str) -> Char? { Char.of(try u32.of(try hex.parse_digits(16))) }

pub fn code_points(chars: [Char]) -> Text {
  "U+" + chars.map(char => Int(char).hex(4).upper_ascii()).join("+")
}

pub fn text_of(chars: [Char]) -> Text {
  var text = ""
  for char in chars { text.push_char(char) }
  text
}

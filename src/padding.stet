// The spaces and direction marks that can stand unseen around a cell's text.
import unicode

// Programs that edit right-to-left text put these around numbers, where nobody can see them. U+202E
// isn't among them, since it shows digits in reverse.
pub fn is_direction_mark(char: Char) -> Bool {
  char is '\u{61c}' | '\u{200e}' | '\u{200f}' | '\u{202a}'..='\u{202d}' | '\u{2066}'..='\u{2069}'
}

pub fn is_padding(char: Char) -> Bool { char.is_space() or is_direction_mark(char) }

// Returns the text without the spaces and direction marks at its ends.
pub fn unpadded(text: Str) -> Str { unicode.trim_where(text, is_padding) }

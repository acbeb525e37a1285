// The poet's text, beside what's left of it after the old module has stripped its vowel marks.
// Nothing can be proved about the Python, so its answer is checked here.
import unicode
import ./old_site { OldSite }

pub type Verse { pub readonly written: Text, pub readonly stripped: List<Char> }
  claim @stripped == without_vowel_marks(@written.char_list())

pub data AlteredText {}

pub fn Verse.read(written: Str) -> Verse {
  claim if succeeds { result.written == written }

  stripped = OldSite.strip_marks(written).char_list()
  if stripped != written.char_list().filter(char => not is_vowel_mark(char)) { fail AlteredText {} }
  Verse { written, stripped }
}

// Returns true for a character that's written on the one before it.
pub fn is_mark(char: Char) -> Bool { unicode.category(char) is :nonspacing_mark }

// The old module has to strip all of these, and nothing else.
pub fn is_vowel_mark(char: Char) -> Bool {
  // Madd and the hamzas are marks too, but they make one letter into another.
  claim if char is '\u{653}' | '\u{654}' | '\u{655}' | '\u{65f}' { not result }

  char is '\u{64b}'..='\u{652}' | '\u{656}'..='\u{658}' | '\u{670}'
}

pub spec fn without_vowel_marks(text: [Char]) -> [Char] {
  text.filter(char => not is_vowel_mark(char))
}

// The poet's text, beside what's left of it after the old module has stripped its vowel marks.
// Nothing can be proved about the Python, so its answer is checked here.
import unicode
import ./old_site { OldSite }

pub type Verse { pub readonly written: Text, pub readonly stripped: List<Char> }
  claim lost_only_vowel_marks(@written.char_list(), @stripped)

pub data AlteredText {}

pub fn Verse.read(written: Str) -> Verse {
  claim if succeeds { result.written == written }

  stripped = OldSite.strip_marks(written).char_list()
  if not lost_only_vowel_marks(written.char_list(), stripped) { fail AlteredText {} }
  Verse { written, stripped }
}

// Returns true for a character that's written on the one before it.
pub fn is_mark(char: Char) -> Bool { unicode.category(char) is :nonspacing_mark }

// Madd and hamza are marks too, but they make one letter into another.
fn may_be_stripped(char: Char) -> Bool { is_mark(char) and char is not '\u{653}'..='\u{655}' }

// Which marks are vowels is up to the old module, as long as it treats each the same throughout.
fn lost_only_vowel_marks(written: [Char], stripped: [Char]) -> Bool {
  claim if result {
    stripped.filter(char => not may_be_stripped(char))
      == written.filter(char => not may_be_stripped(char))
  }

  claim if result {
    every char in stripped { written.has(char) }
  }

  kept = Set.of(stripped)
  proof filter_keeps_letters(written, char => kept.has(char) or not may_be_stripped(char))
  stripped == written.filter(char => kept.has(char) or not may_be_stripped(char))
}

proof fn filter_keeps_letters(text: [Char], keep: fn(Char) -> Bool) {
  require every char in text { keep(char) or may_be_stripped(char) }

  claim text.filter(keep).filter(char => not may_be_stripped(char))
    == text.filter(char => not may_be_stripped(char))

  if text.size > 0 { filter_keeps_letters(text[..text.size - 1], keep) }
}

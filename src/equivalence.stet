// Proves that how a chronogram's phrase and hints are encoded can't change its totals or matches.
part of chronograms

import ./alphabet { Alphabet }
import ./combinations { Members, is_tried, yields_together }
import ./counting { Convention, matching }
import ./encodings { plain_is_unchanged }
import ./verse { without_vowel_marks }

// Writing a declared character for its plain encoding, anywhere, leaves the plain form as it was.
// So does doing that any number of times.
pub proof fn equivalents_have_one_plain_form(
  alphabet: Alphabet,
  one: Verse,
  other: Verse,
  before: [Char],
  char: Char,
  after: [Char],
) {
  require alphabet.encodings.plain_by_char.has(char)
  require one.written.char_list() == before + [char] + after
  require other.written.char_list() == before + alphabet.encodings.plain_by_char[char] + after

  claim alphabet.plain_form(one) == alphabet.plain_form(other)

  plain = alphabet.encodings.plain_by_char[char]
  prove without_vowel_marks(plain) == plain
  prove without_vowel_marks([char]) == [char]
  plain_is_unchanged(alphabet.encodings, plain)
}

pub proof fn equivalents_lack_letters_alike(alphabet: Alphabet, one: Verse, other: Verse) {
  require alphabet.plain_form(one) == alphabet.plain_form(other)

  claim alphabet.lacks_letters(one) == alphabet.lacks_letters(other)
}

pub proof fn equivalents_count_the_same(rules: Rules, one: Chronogram, other: Chronogram) {
  require have_one_plain_form(rules, one, other)

  claim one.puzzle(rules) == other.puzzle(rules)
  claim every convention: Convention {
    convention.total(one.puzzle(rules)) == convention.total(other.puzzle(rules))
  }

  claim identical(
    matching(rules.conventions, one.puzzle(rules)),
    matching(rules.conventions, other.puzzle(rules)),
  )

  spec (puzzle, others) = (one.puzzle(rules), other.puzzle(rules))
  claim every members: Members {
    is_tried(rules, members, puzzle) == is_tried(rules, members, others)
      and yields_together(rules, members, puzzle) == yields_together(rules, members, others)
  }
}

spec fn have_one_plain_form(rules: Rules, one: Chronogram, other: Chronogram) -> Bool {
  rules.alphabet.plain_form(one.phrase) == rules.alphabet.plain_form(other.phrase)
    and one.year == other.year
    and one.hints.size == other.hints.size
    and every at, hint in one.hints { are_one_hint(rules, hint, other.hints[at]) }
}

spec fn are_one_hint(rules: Rules, one: RecordedHint, other: RecordedHint) -> Bool {
  one.sign == other.sign and match (one.clue, other.clue) {
    (:number(a), :number(b)) => a == b
    (:words(a), :words(b)) => rules.alphabet.plain_form(a) == rules.alphabet.plain_form(b)
    else => false
  }
}

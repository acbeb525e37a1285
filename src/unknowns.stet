// Proves that a character which the editor has said nothing about can't pass for zero.
part of chronograms

import ./counting { Convention, all_letters, matching }
import ./encodings { Letter }
import ./verse { is_vowel_mark, without_vowel_marks }

pub proof fn an_unknown_character_is_found(
  rules: Rules,
  chronogram: Chronogram,
  convention: Convention,
  char: Char,
) {
  require is_written_in(char, chronogram)
  require is_left_to_count(char, rules)
  require every letter, _ in convention.values { not letter.has(char) }

  spec puzzle = chronogram.puzzle(rules)
  claim any letter in convention.unknown_letters(puzzle) { letter.has(char) }
  claim convention.total(puzzle) is none
  claim every found in matching(rules.conventions, puzzle) { not identical(found, convention) }

  if chronogram.phrase.written.char_list().has(char) {
    is_in_a_letter(rules, chronogram.phrase, puzzle.phrase, char)
  } else if chronogram.hints.find_where(hint => is_in_hint(char, hint)) is some(at)
      and chronogram.hints[at].clue is :words(verse)
      and puzzle.hints[at].amount is :letters(letters) {
    is_in_a_letter(rules, verse, letters, char)
  }

  prove any letter in all_letters(puzzle) { letter.has(char) }
}

proof fn is_in_a_letter(rules: Rules, verse: Verse, letters: [Letter], char: Char) {
  require verse.written.char_list().has(char), is_left_to_count(char, rules)
  require rules.alphabet.are_letters_of(letters, verse)

  claim any letter in letters { letter.has(char) }

  prove rules.alphabet.plain_form(verse).has(char)
  prove letters.flat_map(letter => letter).has(char)
}

spec fn is_written_in(char: Char, chronogram: Chronogram) -> Bool {
  chronogram.phrase.written.char_list().has(char)
    or any hint in chronogram.hints { is_in_hint(char, hint) }
}

spec fn is_in_hint(char: Char, hint: RecordedHint) -> Bool {
  hint.clue is :words(verse) and verse.written.char_list().has(char)
}

spec fn is_left_to_count(char: Char, rules: Rules) -> Bool {
  not (is_vowel_mark(char)
    or rules.alphabet.encodings.plain_by_char.has(char)
    or rules.alphabet.ignored.has(char))
}

// Finds the letters to count in a text, by the editor's `same` and `ignore` lines.
import ./encodings { Encodings, Letter, WrittenLetter, letters_in }
import ./verse { Verse, is_mark, without_vowel_marks }

pub data Alphabet { encodings: Encodings, ignored: Set<Char> }

pub fn Alphabet.new() -> Alphabet { Alphabet { encodings: Encodings.new(), ignored: Set() } }

// Returns the letters of a stripped text that are to be counted.
pub fn Alphabet.letters(self, text: [Char]) -> List<WrittenLetter> {
  spec letters = result.map(written => written.letter)
  claim letters == @counted(letters_in(@encodings.plain_text(text)))

  // No character is lost, added or moved, apart from those that the editor ignores.
  claim @unignored(letters.flat_map(letter => letter)) == @unignored(@encodings.plain_text(text))

  proof only_ignored_are_left_out(self, letters_in(@encodings.plain_text(text)))
  @drop_ignored(@encodings.written_letters(text))
}

fn Alphabet.drop_ignored(self, letters: [WrittenLetter]) -> List<WrittenLetter> {
  claim result.map(written => written.letter) == @counted(letters.map(written => written.letter))

  var counted = List<WrittenLetter>()
  for written in letters {
    letter = @without_ignored(written.letter) else continue
    counted.push(WrittenLetter { ..written, letter })
  }

  counted
}

// A text with no letters, such as a ditto mark, stands for something that wasn't recorded.
pub fn Alphabet.lacks_letters(self, verse: Verse) -> Bool {
  claim result == not @has_letters(verse)

  verse.stripped.all(char => @encodings.plain(char).all(part => @ignored.has(part)))
}

// Returns the letter without its ignored marks, or none if nothing of it counts. An ignored
// character that bears any other mark is kept, so that the mark is reported and not lost.
pub fn Alphabet.without_ignored(self, letter: Letter) -> Letter? {
  claim (result is not none) == @has_unignored_part(letter)
  claim if result is some(counted) { counted == @counted_part(letter) }

  kept = letter.filter(char => not (is_mark(char) and @ignored.has(char)))
  if kept.all(char => @ignored.has(char)) { none } else { kept }
}

// ## What the claims mean

// What the poet wrote, without its vowel marks and in its plain encoding.
pub spec fn Alphabet.plain_form(self, verse: Verse) -> [Char] {
  @encodings.plain_text(without_vowel_marks(verse.written.char_list()))
}

pub spec fn Alphabet.has_letters(self, verse: Verse) -> Bool {
  any char in @plain_form(verse) { not @ignored.has(char) }
}

pub spec fn Alphabet.are_letters_of(self, letters: [Letter], verse: Verse) -> Bool {
  letters == @counted(letters_in(@plain_form(verse)))
    and @unignored(letters.flat_map(letter => letter)) == @unignored(@plain_form(verse))
}

pub spec fn Alphabet.counted(self, letters: [[Char]]) -> [[Char]] {
  letters.filter(letter => @has_unignored_part(letter)).map(letter => @counted_part(letter))
}

spec fn Alphabet.has_unignored_part(self, letter: [Char]) -> Bool {
  any char in letter { not @ignored.has(char) }
}

spec fn Alphabet.counted_part(self, letter: [Char]) -> [Char] {
  letter.filter(char => not is_mark(char) or not @ignored.has(char))
}

pub spec fn Alphabet.unignored(self, text: [Char]) -> [Char] {
  text.filter(char => not @ignored.has(char))
}

proof fn only_ignored_are_left_out(alphabet: Alphabet, letters: [[Char]]) {
  claim alphabet.unignored(alphabet.counted(letters).flat_map(letter => letter))
    == alphabet.unignored(letters.flat_map(letter => letter))

  last = letters.last() else return
  earlier = letters[..letters.size - 1]
  only_ignored_are_left_out(alphabet, earlier)
  only_ignored_marks_are_left_out(alphabet, last)
  if alphabet.has_unignored_part(last) {
    prove alphabet.counted(letters) == alphabet.counted(earlier) + [alphabet.counted_part(last)]
  } else {
    prove alphabet.unignored(last).size == 0
  }
}

proof fn only_ignored_marks_are_left_out(alphabet: Alphabet, letter: [Char]) {
  claim alphabet.unignored(alphabet.counted_part(letter)) == alphabet.unignored(letter)

  if letter.size > 0 {
    only_ignored_marks_are_left_out(alphabet, letter[..letter.size - 1])
  }
}

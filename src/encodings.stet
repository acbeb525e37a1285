// Turns stripped text into letters, so that encodings which the editor has declared equivalent
// can't be told apart afterwards.
import ./verse { is_mark, is_vowel_mark }

// A character and the marks on it, in its plain encoding.
pub type Letter = List<Char>

// A letter, and the characters that a text has for it. A ligature is given for the first of its
// letters. The others continue it, and have only the marks that follow it, if any.
pub data WrittenLetter { letter: Letter, chars: List<Char>, continues_ligature: Bool }

// The plain encoding of each character that the editor has declared to have one. Replacing single
// characters, and not sequences, is what makes an equivalence hold whatever stands beside it.
pub type Encodings { pub readonly plain_by_char: Map<Char, List<Char>> }
  claim every _, plain in @plain_by_char {
    every char in plain { not @plain_by_char.has(char) }
  }
  // Stripping comes first, so it mustn't touch either side of an equivalence.
  claim every char, plain in @plain_by_char {
    not is_vowel_mark(char) and every part in plain { not is_vowel_mark(part) }
  }

pub type Conflict = declared_twice(Char) | also_plain(Char)

pub fn Encodings.new() -> Encodings { Encodings { plain_by_char: Map() } }

pub fn Encodings.declare(edit self, char: Char, plain: [Char]) {
  require not plain.is_empty()
  proved require not is_vowel_mark(char) and every part in plain { not is_vowel_mark(part) }

  claim if succeeds { @plain_by_char.get(char) == plain }
  claim every earlier, its_plain in old @plain_by_char { @plain_by_char.get(earlier) == its_plain }

  if @plain_by_char.has(char) { fail Conflict.declared_twice(char) }
  if plain.has(char) { fail Conflict.also_plain(char) }
  for _, other in @plain_by_char {
    if other.has(char) { fail Conflict.also_plain(char) }
  }

  if plain.first_where(part => @plain_by_char.has(part)) is some(part) {
    fail Conflict.also_plain(part)
  }

  @plain_by_char[char] = plain
}

pub fn Encodings.plain(self, char: Char) -> List<Char> { @plain_by_char.get(char) else [char] }

// A mark belongs to the letter before it. So alif with madd is never counted as a bare alif.
pub fn Encodings.written_letters(self, text: [Char]) -> List<WrittenLetter> {
  claim result.map(written => written.letter) == letters_in(@plain_text(text))
  claim result.map(written => written.letter).flat_map(letter => letter) == @plain_text(text)

  var letters = List<WrittenLetter>()
  for done, char in text {
    invariant letters.map(written => written.letter) == letters_in(@plain_text(text[..done]))

    plain = @plain(char)
    for at, part in plain {
      invariant letters.map(written => written.letter)
        == letters_in(@plain_text(text[..done]) + plain[..at])

      if not is_mark(part) or letters.is_empty() {
        letters.push(WrittenLetter { letter: [], chars: [], continues_ligature: at > 0 })
      }

      edit last = letters[letters.size - 1]
      last.letter.push(part)
      if at == 0 { last.chars.push(char) }
    }
  }

  letters
}

pub fn Encodings.letters(self, text: [Char]) -> List<Letter> {
  claim result == letters_in(@plain_text(text))

  @written_letters(text).map(written => written.letter)
}

// Returns true for a character that's declared to stand for several letters.
pub fn Encodings.is_ligature(self, char: Char) -> Bool { @letters([char]).size > 1 }

// ## What the claims mean

// The text, with each declared character replaced by its plain encoding.
pub spec fn Encodings.plain_text(self, text: [Char]) -> [Char] {
  text.flat_map(char => if @plain_by_char.has(char) { @plain_by_char[char] } else { [char] })
}

// The text, cut before each character that isn't a mark.
pub spec fn letters_in(text: [Char]) -> [[Char]] {
  claim result.flat_map(letter => letter) == text

  char = text.last() else return []
  earlier = letters_in(text[..text.size - 1])
  if is_mark(char) and earlier.last() is some(letter) {
    earlier[..earlier.size - 1] + [letter + [char]]
  } else {
    earlier + [[char]]
  }
}

// Counting is given nothing of a text but its letters, so equal letters have equal values.
pub proof fn equivalents_are_the_same_letters(
  encodings: Encodings,
  before: [Char],
  char: Char,
  after: [Char],
) {
  require encodings.plain_by_char.has(char)
  require before.size + encodings.plain_by_char[char].size + 1 + after.size <= 1 << 48

  claim encodings.letters(before + [char] + after)
    == encodings.letters(before + encodings.plain_by_char[char] + after)

  plain_is_unchanged(encodings, encodings.plain_by_char[char])
}

pub proof fn plain_is_unchanged(encodings: Encodings, text: [Char]) {
  require every char in text { not encodings.plain_by_char.has(char) }

  claim encodings.plain_text(text) == text

  if text.size > 0 { plain_is_unchanged(encodings, text[..text.size - 1]) }
}

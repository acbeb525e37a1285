// Reads the recorded chronograms.
part equivalence, unknowns

import ./counting { Amount, Hint, Puzzle, Sign }
import ./encodings { WrittenLetter }
import ./hints { split_hints }
import ./mistake { Mistake }
import ./numbers { is_number, read_number, spells_number }
import ./padding { unpadded }
import ./rules { Rules }
import ./sheet
import ./verse { Verse }

pub type Clue = number(u32) | words(Verse)
pub data RecordedHint { sign: Sign, clue: Clue }

pub data Chronogram { line: Int, title: Text, phrase: Verse, hints: List<RecordedHint>, year: u32 }

// Every column is required, so that a misspelled heading can't silently drop the hints.
pub fn read(text: Str, rules: Rules) -> List<Chronogram> {
  claim if succeeds {
    any sheet.read(source, _) returned rows {
      source == text
        and result.size == rows.size
        and every at, row in rows { is_recorded_in(result[at], row) }
    }
  }

  claim if succeeds {
    every chronogram in result { has_letters_throughout(chronogram, rules) }
  }

  rows = sheet.read(text, ["title", "phrase", "year", "add", "subtract"])
  var chronograms = List<Chronogram>()
  for at, row in rows {
    invariant chronograms.size == at
    invariant every done in 0..at { is_recorded_in(chronograms[done], rows[done]) }

    chronograms.push(from_row(row, rules))
  }

  chronograms
}

fn from_row(row: sheet.Row, rules: Rules) -> Chronogram {
  claim if succeeds {
    is_recorded_in(result, row) and has_letters_throughout(result, rules)
  }

  Chronogram {
    line: row.line,
    title: row.cell("title"),
    phrase: read_phrase(row.cell("phrase"), row.line, rules),
    hints: read_hints(:add, row.cell("add"), row.line, rules)
      + read_hints(:subtract, row.cell("subtract"), row.line, rules),
    year: read_number(unpadded(row.cell("year")), row.line),
  }
}

fn read_phrase(cell: Str, line: Int, rules: Rules) -> Verse {
  claim if succeeds {
    result.written == cell and rules.alphabet.has_letters(result)
  }

  if unpadded(cell).is_empty() { fail Mistake { line, message: "the phrase is blank" } }
  phrase = Verse.read(cell)
  if rules.alphabet.lacks_letters(phrase) {
    fail Mistake { line, message: "the phrase has no letters" }
  }

  phrase
}

fn read_hints(sign: Sign, cell: Str, line: Int, rules: Rules) -> List<RecordedHint> {
  claim if succeeds { are_hints_in(result, sign, split_hints(cell)) }
  claim if succeeds { all_words_have_letters(result, rules) }

  texts = split_hints(cell)
  var hints = List<RecordedHint>()
  for hint in texts {
    clue: Clue = if is_number(unpadded(hint)) {
      :number(read_number(unpadded(hint), line))
    } else {
      :words(read_words(hint, line, rules))
    }

    hints.push(RecordedHint { sign, clue })
  }

  hints
}

// Digits among a hint's words are normally unknown letters. If the editor has ignored or valued
// them, nothing would show that a number had been miscounted.
fn read_words(hint: Str, line: Int, rules: Rules) -> Verse {
  claim if succeeds {
    result.written == hint and rules.alphabet.has_letters(result)
  }

  words = Verse.read(hint)
  if rules.alphabet.lacks_letters(words) {
    fail Mistake { line, message: "the hint \"{hint}\" has no letters, and isn't a whole number" }
  }

  if rules.has_known_digit(words.stripped) {
    fail Mistake {
      line,
      message: "\"{hint}\" isn't a whole number, so its digits wouldn't count as one",
    }
  }

  words
}

pub fn Chronogram.puzzle(self, rules: Rules) -> Puzzle {
  claim rules.alphabet.are_letters_of(result.phrase, @phrase) and result.year == @year
  claim result.hints.size == @hints.size
  claim every at, hint in @hints {
    result.hints[at].sign == hint.sign and is_amount_of(result.hints[at].amount, hint.clue, rules)
  }

  plain_puzzle(@written_puzzle(rules))
}

pub fn Chronogram.written_puzzle(self, rules: Rules) -> Puzzle<WrittenLetter> {
  claim result.year == @year

  Puzzle {
    phrase: rules.alphabet.letters(@phrase.stripped),
    hints: @hints.map(hint => Hint { sign: hint.sign, amount: hint.clue.amount(rules) }),
    year: @year,
  }
}

fn Clue.amount(self, rules: Rules) -> Amount<WrittenLetter> {
  claim is_amount_of(plain_amount(result), self, rules)

  match self {
    :number(number) => :number(number)
    :words(verse) => :letters(rules.alphabet.letters(verse.stripped))
  }
}

// Leaves out how each letter was written, so that it can't affect the count.
pub fn plain_puzzle(puzzle: Puzzle<WrittenLetter>) -> Puzzle {
  Puzzle {
    phrase: puzzle.phrase.map(written => written.letter),
    hints: puzzle.hints.map(hint => Hint { sign: hint.sign, amount: plain_amount(hint.amount) }),
    year: puzzle.year,
  }
}

fn plain_amount(amount: Amount<WrittenLetter>) -> Amount {
  match amount {
    :number(number) => :number(number)
    :letters(letters) => :letters(letters.map(written => written.letter))
  }
}

// ## What the claims mean

spec fn is_recorded_in(chronogram: Chronogram, row: sheet.Row) -> Bool {
  added = split_hints(row.cell("add"))
  chronogram.phrase.written == row.cell("phrase")
    and spells_number(unpadded(row.cell("year")), chronogram.year)
    and added.size <= chronogram.hints.size
    and are_hints_in(chronogram.hints[..added.size], :add, added)
    and are_hints_in(chronogram.hints[added.size..], :subtract, split_hints(row.cell("subtract")))
}

spec fn are_hints_in(hints: [RecordedHint], sign: Sign, texts: [Text]) -> Bool {
  hints.size == texts.size and every at, hint in hints {
    hint.sign == sign and match hint.clue {
      :number(number) => spells_number(unpadded(texts[at]), number)
      :words(verse) => verse.written == texts[at] and not is_number(unpadded(texts[at]))
    }
  }
}

pub spec fn has_letters_throughout(chronogram: Chronogram, rules: Rules) -> Bool {
  rules.alphabet.has_letters(chronogram.phrase) and all_words_have_letters(chronogram.hints, rules)
}

spec fn all_words_have_letters(hints: [RecordedHint], rules: Rules) -> Bool {
  every hint in hints {
    if hint.clue is :words(verse) { rules.alphabet.has_letters(verse) }
  }
}

spec fn is_amount_of(amount: Amount, clue: Clue, rules: Rules) -> Bool {
  match (clue, amount) {
    (:number(recorded), :number(counted)) => counted == recorded
    (:words(verse), :letters(letters)) => rules.alphabet.are_letters_of(letters, verse)
    else => false
  }
}

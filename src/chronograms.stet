// Reads the recorded chronograms.
import unicode
import ./counting { Amount, Hint, Puzzle, Sign }
import ./notation { Mistake, is_number, read_number }
import ./rules { Rules }
import ./sheet
import ./verse { Verse }

pub type Clue = number(u32) | words(Verse)
pub data RecordedHint { sign: Sign, clue: Clue }

pub data Chronogram { line: Int, title: Text, phrase: Verse, hints: List<RecordedHint>, year: u32 }

// Every column is required, so that a misspelled heading can't silently drop the hints.
pub fn read(text: Str) -> List<Chronogram> {
  var chronograms = List<Chronogram>()
  for row in sheet.read(text, ["title", "phrase", "year", "add", "subtract"]) {
    chronograms.push(from_row(row))
  }

  chronograms
}

fn from_row(row: sheet.Row) -> Chronogram {
  claim if succeeds { result.phrase.written == row.cell("phrase") }

  if unicode.trim(row.cell("phrase")).is_empty() {
    fail Mistake { line: row.line, message: "the phrase is blank" }
  }

  Chronogram {
    line: row.line,
    title: row.cell("title"),
    phrase: Verse.read(row.cell("phrase")),
    hints: read_hints(:add, row.cell("add"), row.line)
      + read_hints(:subtract, row.cell("subtract"), row.line),
    year: read_number(unicode.trim(row.cell("year")), row.line),
  }
}

// Hints are separated by Latin or Urdu semicolons.
fn read_hints(sign: Sign, cell: Str, line: Int) -> List<RecordedHint> {
  var hints = List<RecordedHint>()
  for part in unicode.split_where(cell, char => char is ';' | '\u{61b}') {
    hint = unicode.trim(part)
    if hint.is_empty() { continue }
    clue: Clue = if is_number(hint) {
      :number(read_number(hint, line))
    } else {
      :words(Verse.read(hint))
    }

    hints.push(RecordedHint { sign, clue })
  }

  hints
}

pub fn Chronogram.puzzle(self, rules: Rules) -> Puzzle {
  claim rules.are_letters_of(result.phrase, @phrase) and result.year == @year
  claim result.hints.size == @hints.size
  claim every at, hint in @hints {
    result.hints[at].sign == hint.sign and is_amount_of(result.hints[at].amount, hint.clue, rules)
  }

  Puzzle {
    phrase: rules.letters(@phrase.stripped),
    hints: @hints.map(hint => Hint { sign: hint.sign, amount: hint.clue.amount(rules) }),
    year: @year,
  }
}

fn Clue.amount(self, rules: Rules) -> Amount {
  claim is_amount_of(result, self, rules)

  match self {
    :number(number) => :number(number)
    :words(verse) => :letters(rules.letters(verse.stripped))
  }
}

// ## What the claims mean

spec fn is_amount_of(amount: Amount, clue: Clue, rules: Rules) -> Bool {
  match (clue, amount) {
    (:number(recorded), :number(counted)) => counted == recorded
    (:words(verse), :letters(letters)) => rules.are_letters_of(letters, verse)
    else => false
  }
}

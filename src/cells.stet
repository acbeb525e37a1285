// What a way of counting makes of each letter and number, which is what the worksheet shows.
import ./counting { Convention, Hint, HintReading, Puzzle, Sign }
import ./encodings { Letter }

// A hint's number stands at its start.
pub type Place = phrase | hint_start | rest_of_hint
pub type Item = number(u32) | letter(Letter)

// One letter or number of a chronogram, which has a row in the worksheet.
pub data Term { item: Item, place: Place, sign: Sign = :add }

pub type Cell = worth(Int) | unknown | not_counted

pub fn terms_of(puzzle: Puzzle) -> List<Term> {
  puzzle.phrase.map(letter => Term { item: :letter(letter), place: :phrase })
    + puzzle.hints.flat_map(hint => terms_of_hint(hint))
}

fn terms_of_hint(hint: Hint) -> List<Term> {
  match hint.amount {
    :number(number) => [Term { item: :number(number), place: :hint_start, sign: hint.sign }]
    :letters(letters) => List.filled_by(letters.size, at => Term {
      item: :letter(letters[at]),
      place: if at == 0 { :hint_start } else { :rest_of_hint },
      sign: hint.sign,
    })
  }
}

pub table is_counted(place: Place, reading: HintReading) -> Bool {
  :phrase       | _                       => true
  :hint_start   | :whole or :first_letter => true
  :rest_of_hint | :whole                  => true
  _             | _                       => false
}

// A letter with no value is unknown even where it wouldn't count.
pub fn Term.cell(self, value: u32?, reading: HintReading) -> Cell {
  known = value else return :unknown
  if is_counted(@place, reading) { :worth(@sign.factor * known) } else { :not_counted }
}

pub fn Term.cell_under(self, convention: Convention) -> Cell {
  value: u32? = match @item {
    :number(number) => number
    :letter(letter) => convention.values.get(letter)
  }

  @cell(value, convention.hints)
}

// What a way of counting makes of each letter and number, which is what the worksheet shows.
import ./counting {
  Convention, Hint, HintReading, Puzzle, Sign, exact_adjustment, exact_sum, yields_year,
}
import ./encodings { Letter, WrittenLetter }

// A hint's number stands at its start.
pub type Place = phrase | hint_start | rest_of_hint
pub type Item<L = Letter> = number(u32) | letter(L)

// One letter or number of a chronogram, which has a row in the worksheet.
pub data Term<L = Letter> { item: Item<L>, place: Place, sign: Sign = :add }

pub type Cell = worth(Int) | unknown | not_counted

pub fn terms_of<L: Copy + Equal>(puzzle: Puzzle<L>) -> List<Term<L>> {
  claim result == terms_in(puzzle)

  puzzle.phrase.map(letter => Term { item: :letter(letter), place: :phrase })
    + puzzle.hints.flat_map(hint => terms_of_hint(hint))
}

fn terms_of_hint<L: Copy + Equal>(hint: Hint<L>) -> List<Term<L>> {
  claim result == terms_in_hint(hint)

  match hint.amount {
    :number(number) => [Term { item: :number(number), place: :hint_start, sign: hint.sign }]
    :letters(letters) => List.filled_by(letters.size, at => Term {
      item: :letter(letters[at]),
      place: if at == 0 { :hint_start } else { :rest_of_hint },
      sign: hint.sign,
    })
  }
}

pub table is_counted(place: Place, reading: HintReading) -> Bool {
  :phrase       | _                       => true
  :hint_start   | :whole or :first_letter => true
  :rest_of_hint | :whole                  => true
  _             | _                       => false
}

// A letter with no value is unknown even where it wouldn't count.
pub fn Term.cell(self, value: u32?, reading: HintReading) -> Cell {
  known = value else return :unknown
  if is_counted(@place, reading) { :worth(@sign.factor * known) } else { :not_counted }
}

pub fn cell_under(term: Term, convention: Convention) -> Cell {
  value: u32? = match term.item {
    :number(number) => number
    :letter(letter) => convention.values.get(letter)
  }

  term.cell(value, convention.reading())
}

// Leaves out how a term's letter was written.
pub fn plain_term(term: Term<WrittenLetter>) -> Term {
  item: Item = match term.item {
    :number(number) => :number(number)
    :letter(written) => :letter(written.letter)
  }

  Term { item, place: term.place, sign: term.sign }
}

// ## What the claims mean

pub spec fn terms_in<L: Copy>(puzzle: Puzzle<L>) -> [Term<L>] {
  terms_at(puzzle.phrase, :phrase, :add) + puzzle.hints.flat_map(hint => terms_in_hint(hint))
}

spec fn terms_in_hint<L: Copy>(hint: Hint<L>) -> [Term<L>] {
  match hint.amount {
    :number(number) => [Term { item: :number(number), place: :hint_start, sign: hint.sign }]
    :letters(letters) => terms_at(letters.first_items(1), :hint_start, hint.sign)
      + terms_at(letters[min(1, letters.size)..], :rest_of_hint, hint.sign)
  }
}

spec fn terms_at<L: Copy>(letters: [L], place: Place, sign: Sign) -> [Term<L>] {
  letters.map(letter => Term { item: :letter(letter), place, sign })
}

pub spec fn column_of(convention: Convention, terms: [Term]) -> [Cell] {
  terms.map(term => cell_under(term, convention))
}

pub spec fn adds_up_to(column: [Cell], year: Int) -> Bool {
  is_known(column) and sum_of(column) == year
}

spec fn is_known(column: [Cell]) -> Bool {
  every cell in column { cell is not :unknown }
}

spec fn sum_of(column: [Cell]) -> Int {
  column.sum(cell => if cell is :worth(value) { value } else { 0 })
}

// So two conventions that have the same column yield the same year.
pub proof fn the_column_decides_a_match(convention: Convention, puzzle: Puzzle) {
  claim yields_year(convention, puzzle)
    == adds_up_to(column_of(convention, terms_in(puzzle)), puzzle.year)

  letters_add_up(convention, puzzle.phrase, :phrase, :add)
  hints_add_up(convention, puzzle.hints)
  columns_join(
    convention,
    terms_at(puzzle.phrase, :phrase, :add),
    puzzle.hints.flat_map(hint => terms_in_hint(hint)),
  )
}

proof fn hints_add_up(convention: Convention, hints: [Hint]) {
  spec column = column_of(convention, hints.flat_map(hint => terms_in_hint(hint)))
  claim is_known(column) == every hint in hints { knows_hint(convention, hint) }
  claim if is_known(column) {
    sum_of(column)
      == hints.sum(hint => exact_adjustment(convention.values, convention.reading(), hint))
  }

  last = hints.last() else return
  earlier = hints[..hints.size - 1]
  hints_add_up(convention, earlier)
  hint_adds_up(convention, last)
  columns_join(convention, earlier.flat_map(hint => terms_in_hint(hint)), terms_in_hint(last))
}

spec fn knows_hint(convention: Convention, hint: Hint) -> Bool {
  if hint.amount is :letters(letters) {
    every letter in letters { convention.values.has(letter) }
  }
}

proof fn hint_adds_up(convention: Convention, hint: Hint) {
  spec column = column_of(convention, terms_in_hint(hint))
  claim is_known(column) == knows_hint(convention, hint)
  claim if is_known(column) {
    sum_of(column) == exact_adjustment(convention.values, convention.reading(), hint)
  }

  :letters(letters) = hint.amount else return
  start = letters.first_items(1)
  rest = letters[min(1, letters.size)..]
  letters_add_up(convention, start, :hint_start, hint.sign)
  letters_add_up(convention, rest, :rest_of_hint, hint.sign)
  columns_join(
    convention,
    terms_at(start, :hint_start, hint.sign),
    terms_at(rest, :rest_of_hint, hint.sign),
  )
}

proof fn letters_add_up(convention: Convention, letters: [Letter], place: Place, sign: Sign) {
  spec column = column_of(convention, terms_at(letters, place, sign))
  spec sum = if is_counted(place, convention.reading()) {
    exact_sum(convention.values, letters)
  } else {
    0
  }

  claim is_known(column) == every letter in letters { convention.values.has(letter) }
  claim sum_of(column) == if sign is :add { sum } else { -sum }

  if letters.size > 0 {
    letters_add_up(convention, letters[..letters.size - 1], place, sign)
  }
}

proof fn columns_join(convention: Convention, first: [Term], second: [Term]) {
  spec (one, other) = (column_of(convention, first), column_of(convention, second))
  claim is_known(column_of(convention, first + second)) == (is_known(one) and is_known(other))
  claim sum_of(column_of(convention, first + second)) == sum_of(one) + sum_of(other)
}

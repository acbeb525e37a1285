// Totals a chronogram's letters under a convention, and finds the conventions that yield its year.
import ./encodings { Letter }

pub type Values = Map<Letter, u32>

// How much of a hint counts. With first_letter, a hint that's a number still counts in full.
pub type HintReading = whole | first_letter | ignored

// A convention's own lines, which say how it differs from the table. A combination has all the
// lines of its members.
pub data Definition { name: Text, variants: Values = Map(), hints: HintReading? = none }

// `values` is the editor's table, with the definition's variants laid over it. It's frozen so that
// each match and each worksheet can share it.
pub data Convention { definition: Definition, values: Frozen<Values> }

pub table Sign | factor: Int {
  add          | 1
  subtract     | -1
}

pub type Amount<L = Letter> = number(u32) | letters(List<L>)
pub data Hint<L = Letter> { sign: Sign, amount: Amount<L> }

// With plain letters, this is all of a chronogram that counting may see. A puzzle of written
// letters is for the old site and the worksheet.
pub data Puzzle<L = Letter> { phrase: List<L>, hints: List<Hint<L>>, year: u32 }

pub fn over_table(take definition: Definition, table_values: Values) -> Convention {
  claim identical(result.definition, definition) and result.is_over(table_values)

  var values = copy table_values
  for letter, value in definition.variants { values[letter] = value }
  Convention { definition, values: Frozen.of(values) }
}

pub fn Convention.name(self) -> Str { @definition.name }

pub fn Convention.reading(self) -> HintReading { @definition.hints else :whole }

// Returns how many of a hint's letters count, from its start.
pub fn HintReading.letters_counted(self, size: Size) -> Size {
  match self {
    :whole => size
    :first_letter => min(size, 1)
    :ignored => 0
  }
}

pub fn Convention.unknown_letters(self, puzzle: Puzzle) -> List<Letter> {
  claim result.is_empty() == knows_every_letter(@values, puzzle)
  claim every letter in all_letters(puzzle) { result.has(letter) == not @values.has(letter) }

  @unknown_among(puzzle.phrase) + puzzle.hints.flat_map(hint => {
    if hint.amount is :letters(letters) { @unknown_among(letters) } else { [] }
  })
}

fn Convention.unknown_among(self, letters: [Letter]) -> List<Letter> {
  letters.filter(letter => not @values.has(letter))
}

// Returns none if a letter is unknown, even in a part of a hint that doesn't count.
pub fn Convention.total(self, puzzle: Puzzle) -> Int? {
  claim (result is not none) == knows_every_letter(@values, puzzle)
  claim if result is some(total) { total == exact_total(self, puzzle) }

  if not @unknown_letters(puzzle).is_empty() { return none }
  sum_known(@values, puzzle.phrase) + adjustment(@values, @reading(), puzzle.hints)
}

// Adds up the letters that have a value. Only `Convention.total` can decide a match.
pub fn sum_known(values: Values, letters: [Letter]) -> Int {
  claim result == exact_sum(values, letters)

  letters.sum(letter => Int(values.get(letter) else 0))
}

pub fn adjustment(values: Values, reading: HintReading, hints: [Hint]) -> Int {
  claim result == hints.sum(hint => exact_adjustment(values, reading, hint))

  var total = 0
  for hint in hints {
    if reading is :ignored { continue }
    amount = match hint.amount {
      :number(number) => Int(number)
      :letters(letters) => sum_known(values, letters[..reading.letters_counted(letters.size)])
    }

    total += hint.sign.factor * amount
  }

  total
}

// Returns every convention that yields the year, in the order that they were declared.
pub fn matching(conventions: [Convention], puzzle: Puzzle) -> List<Convention> {
  claim identical(result, conventions.filter(convention => yields_year(convention, puzzle)))

  var matches = List<Convention>()
  for convention in conventions {
    if convention.total(puzzle) == Int(puzzle.year) { matches.push(convention) }
  }

  matches
}

// ## What the claims mean

// The convention counts by its own lines, and otherwise by the table.
pub spec fn Convention.is_over(self, table_values: Values) -> Bool {
  @name() == @definition.name
    and @reading() == (@definition.hints else :whole)
    and every letter: Letter {
      @values.get(letter) == (@definition.variants.get(letter) else table_values.get(letter))
    }
}

pub spec fn yields_year(convention: Convention, puzzle: Puzzle) -> Bool {
  knows_every_letter(convention.values, puzzle) and exact_total(convention, puzzle) == puzzle.year
}

// The letters of the phrase and then those of the hints, whether or not they count.
pub spec fn all_letters(puzzle: Puzzle) -> [Letter] {
  puzzle.phrase
    + puzzle.hints.flat_map(hint => if hint.amount is :letters(letters) { letters } else { [] })
}

spec fn knows_every_letter(values: Values, puzzle: Puzzle) -> Bool {
  (every letter in puzzle.phrase { values.has(letter) }) and every hint in puzzle.hints {
    if hint.amount is :letters(letters) {
      every letter in letters { values.has(letter) }
    }
  }
}

spec fn exact_total(convention: Convention, puzzle: Puzzle) -> Int {
  exact_sum(convention.values, puzzle.phrase)
    + puzzle.hints.sum(hint => exact_adjustment(convention.values, convention.reading(), hint))
}

pub spec fn exact_sum(values: Values, letters: [Letter]) -> Int {
  letters.sum(letter => Int(values.get(letter) else 0))
}

pub spec fn exact_adjustment(values: Values, reading: HintReading, hint: Hint) -> Int {
  amount = match (reading, hint.amount) {
    (:ignored, _) => 0
    (_, :number(number)) => Int(number)
    (:whole, :letters(letters)) => exact_sum(values, letters)
    (:first_letter, :letters(letters)) => exact_sum(values, letters.first_items(1))
  }

  if hint.sign is :add { amount } else { -amount }
}

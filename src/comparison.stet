// Compares the old site's count with a convention's, and says why they differ.
//
// The table stands between them. Where the old site missed a letter's value in the table, the
// encoding misled it. Where a convention departs from the table, that's a matter of spelling.
import ./counting {
  Convention, Hint, HintReading, Puzzle, Values, adjustment, exact_adjustment, exact_sum, sum_known,
}
import ./encodings { Letter }

// How far each cause moves the old site's sum. A cause that plays no part is none, and one whose
// effects cancel out is 0.
pub data Explanation { old_sum: Int, encoding: Int?, spelling: Int?, hints: Int? }

pub fn is_encoding_accident(table_values: Values, letter: Letter, old_value: Size) -> Bool {
  old_value != Int(table_values.get(letter) else 0)
}

pub fn is_variant(table_values: Values, convention: Convention, letter: Letter) -> Bool {
  convention.values.get(letter) != table_values.get(letter)
}

// `old_values` has what the old site counted for each letter of the phrase.
pub fn explain(
  table_values: Values,
  convention: Convention,
  puzzle: Puzzle,
  old_values: [Size],
) -> Explanation {
  require old_values.size == puzzle.phrase.size

  claim explains(result, table_values, convention, puzzle, old_values)
  claim if convention.total(puzzle) is some(total) {
    result.old_sum + (result.encoding else 0) + (result.spelling else 0) + (result.hints else 0)
      == total
  }

  claim if identical(convention.values, table_values) { result.spelling is none }

  old_sum = old_values.sum()
  phrase_by_table = sum_known(table_values, puzzle.phrase)
  hints_by_table = adjustment(table_values, convention.reading(), puzzle.hints)
  has_accident = any at in 0..old_values.size {
    is_encoding_accident(table_values, puzzle.phrase[at], old_values[at])
  }

  has_hints = not puzzle.hints.is_empty() and convention.reading() != :ignored
  Explanation {
    old_sum,
    encoding: if has_accident { phrase_by_table - old_sum } else { none },
    spelling: spelling_effect(table_values, convention, puzzle),
    hints: if has_hints { hints_by_table } else { none },
  }
}

// This isn't given the encoding or the old site's count, so neither can be blamed on spelling.
fn spelling_effect(table_values: Values, convention: Convention, puzzle: Puzzle) -> Int? {
  claim is_spelling_effect(result, table_values, convention, puzzle)

  effect = sum_known(convention.values, puzzle.phrase)
    - sum_known(table_values, puzzle.phrase)
    + adjustment(convention.values, convention.reading(), puzzle.hints)
    - adjustment(table_values, convention.reading(), puzzle.hints)
  has_variant = counted_letters(puzzle, convention.reading())
    .any(letter => is_variant(table_values, convention, letter))
  prove if not has_variant { effect == 0 } by {
    only_variants_change_the_total(table_values, convention, puzzle)
  }

  if effect != 0 or has_variant { effect } else { none }
}

fn counted_letters(puzzle: Puzzle, reading: HintReading) -> List<Letter> {
  claim result == puzzle.phrase + puzzle.hints.flat_map(hint => counted_in(hint, reading))

  var counted = copy puzzle.phrase
  for hint in puzzle.hints {
    if hint.amount is :letters(letters) {
      counted.extend(letters[..reading.letters_counted(letters.size)])
    }
  }

  counted
}

// ## What the claims mean

// Says how much goes to each cause, and when it's named.
pub spec fn explains(
  explanation: Explanation,
  table_values: Values,
  convention: Convention,
  puzzle: Puzzle,
  old_values: [Size],
) -> Bool {
  explanation.old_sum == old_values.sum()
    and is_encoding_effect(explanation.encoding, table_values, puzzle.phrase, old_values)
    and is_spelling_effect(explanation.spelling, table_values, convention, puzzle)
    and is_hints_effect(explanation.hints, table_values, convention.reading(), puzzle)
}

spec fn is_encoding_effect(
  effect: Int?,
  table_values: Values,
  phrase: [Letter],
  old_values: [Size],
) -> Bool {
  was_counted_right = old_values.size == phrase.size
    and every at, letter in phrase { old_values[at] == Int(table_values.get(letter) else 0) }
  (effect is none) == was_counted_right
    and (effect else 0) == exact_sum(table_values, phrase) - old_values.sum()
}

spec fn is_spelling_effect(
  effect: Int?,
  table_values: Values,
  convention: Convention,
  puzzle: Puzzle,
) -> Bool {
  by_convention = total_by(convention.values, convention.reading(), puzzle)
  by_table = total_by(table_values, convention.reading(), puzzle)
  (effect is not none) == counts_variant(table_values, convention, puzzle)
    and (effect else 0) == by_convention - by_table
}

spec fn is_hints_effect(
  effect: Int?,
  table_values: Values,
  reading: HintReading,
  puzzle: Puzzle,
) -> Bool {
  (effect is none) == (puzzle.hints.size == 0 or reading is :ignored)
    and (effect else 0) == puzzle.hints.sum(hint => exact_adjustment(table_values, reading, hint))
}

spec fn total_by(values: Values, reading: HintReading, puzzle: Puzzle) -> Int {
  exact_sum(values, puzzle.phrase)
    + puzzle.hints.sum(hint => exact_adjustment(values, reading, hint))
}

spec fn counts_variant(table_values: Values, convention: Convention, puzzle: Puzzle) -> Bool {
  differ_on(table_values, convention, puzzle.phrase) or any hint in puzzle.hints {
    differ_on(table_values, convention, counted_in(hint, convention.reading()))
  }
}

spec fn differ_on(table_values: Values, convention: Convention, letters: [Letter]) -> Bool {
  any letter in letters { convention.values.get(letter) != table_values.get(letter) }
}

spec fn counted_in(hint: Hint, reading: HintReading) -> [Letter] {
  match (reading, hint.amount) {
    (:whole, :letters(letters)) => letters
    (:first_letter, :letters(letters)) => letters.first_items(1)
    else => []
  }
}

proof fn only_variants_change_the_total(
  table_values: Values,
  convention: Convention,
  puzzle: Puzzle,
) {
  require not counts_variant(table_values, convention, puzzle)

  claim total_by(convention.values, convention.reading(), puzzle)
    == total_by(table_values, convention.reading(), puzzle)

  prove every hint in puzzle.hints {
    exact_adjustment(convention.values, convention.reading(), hint)
      == exact_adjustment(table_values, convention.reading(), hint)
  }
}

// Equivalent encodings make the same puzzle, and differ only in what the old site counted. That can
// move nothing to spelling or to the hints.
pub proof fn encoding_is_never_blamed_on_spelling(
  table_values: Values,
  convention: Convention,
  puzzle: Puzzle,
  old_values: [Size],
  other_old_values: [Size],
) {
  require old_values.size == other_old_values.size == puzzle.phrase.size

  spec one = explain(table_values, convention, puzzle, old_values)
  spec other = explain(table_values, convention, puzzle, other_old_values)
  claim one.spelling == other.spelling and one.hints == other.hints
}

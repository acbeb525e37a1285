// Compares the old site's count with a convention's, and says why they differ.
//
// The table stands between them. Where the old site missed a letter's value in the table, the
// encoding misled it. Where a convention departs from the table, that's a matter of spelling.
import ./counting { Convention, HintReading, Puzzle, Values, adjustment, sum_known }
import ./encodings { Letter }

// How far each cause moves the old site's sum. A cause that plays no part is none, and one whose
// effects cancel out is 0.
pub data Explanation { old_sum: Int, encoding: Int?, spelling: Int?, hints: Int? }

pub fn is_encoding_accident(table_values: Values, letter: Letter, old_value: Size) -> Bool {
  old_value != Int(table_values.get(letter) else 0)
}

pub fn is_variant(table_values: Values, convention: Convention, letter: Letter) -> Bool {
  convention.values.get(letter) != table_values.get(letter)
}

// `old_values` has what the old site counted for each letter of the phrase.
pub fn explain(
  table_values: Values,
  convention: Convention,
  puzzle: Puzzle,
  old_values: [Size],
) -> Explanation {
  require old_values.size == puzzle.phrase.size

  claim result.old_sum == old_values.sum()
  claim if convention.total(puzzle) is some(total) {
    result.old_sum + (result.encoding else 0) + (result.spelling else 0) + (result.hints else 0)
      == total
  }

  claim (result.encoding is none)
    == every at, letter in puzzle.phrase { old_values[at] == Int(table_values.get(letter) else 0) }

  claim if identical(convention.values, table_values) { result.spelling is none }

  old_sum = old_values.sum()
  phrase_by_table = sum_known(table_values, puzzle.phrase)
  hints_by_table = adjustment(table_values, convention.hints, puzzle.hints)
  has_accident = any at in 0..old_values.size {
    is_encoding_accident(table_values, puzzle.phrase[at], old_values[at])
  }

  has_hints = not puzzle.hints.is_empty() and convention.hints != :ignored
  Explanation {
    old_sum,
    encoding: if has_accident { phrase_by_table - old_sum } else { none },
    spelling: spelling_effect(table_values, convention, puzzle),
    hints: if has_hints { hints_by_table } else { none },
  }
}

// This isn't given the encoding or the old site's count, so neither can be blamed on spelling.
fn spelling_effect(table_values: Values, convention: Convention, puzzle: Puzzle) -> Int? {
  effect = sum_known(convention.values, puzzle.phrase)
    - sum_known(table_values, puzzle.phrase)
    + adjustment(convention.values, convention.hints, puzzle.hints)
    - adjustment(table_values, convention.hints, puzzle.hints)
  has_variant = counted_letters(puzzle, convention.hints)
    .any(letter => is_variant(table_values, convention, letter))
  if effect != 0 or has_variant { effect } else { none }
}

fn counted_letters(puzzle: Puzzle, reading: HintReading) -> List<Letter> {
  var counted = copy puzzle.phrase
  for hint in puzzle.hints {
    if hint.amount is :letters(letters) {
      counted.extend(letters[..reading.letters_counted(letters.size)])
    }
  }

  counted
}

import ./counting { Definition, over_table }

fn values_of(a: u32, b: u32) -> Values {
  var values = Values()
  values[['a']] = a
  values[['b']] = b
  values
}

// The table has a = 1 and b = 2, and the phrase is "ab".
fn explained(convention: Convention, old_values: [Size], hints: [Hint] = []) -> Explanation {
  explain(
    values_of(1, 2),
    convention,
    Puzzle { phrase: [['a'], ['b']], hints, year: 1 },
    old_values,
  )
}

fn counting_as(a: u32, b: u32, hints: HintReading = :whole) -> Convention {
  over_table(Definition { name: "", hints }, values_of(a, b))
}

test "nothing needs explaining where the old site was right" {
  expect explained(counting_as(1, 2), [1, 2])
    == Explanation { old_sum: 3, encoding: none, spelling: none, hints: none }
}

test "one letter can be both an accident and a variant" {
  expect explained(counting_as(1, 400), [1, 0])
    == Explanation { old_sum: 1, encoding: 2, spelling: 398, hints: none }
}

test "causes that cancel out are still given" {
  expect explained(counting_as(2, 1), [3, 0])
    == Explanation { old_sum: 3, encoding: 0, spelling: 0, hints: none }
}

test "a variant in a hint is a matter of spelling, if it counts" {
  hint: Hint = Hint { sign: :subtract, amount: :letters([['a'], ['b']]) }
  puzzle: Puzzle = Puzzle { phrase: [['a']], hints: [hint], year: 1 }
  (reading, spelling, hints): (HintReading, Int?, Int?) =
    each((:whole, -3, -3), (:first_letter, none, -1), (:ignored, none, none))
  expect explain(values_of(1, 2), counting_as(1, 5, reading), puzzle, [1])
    == Explanation { old_sum: 1, encoding: none, spelling, hints }
}

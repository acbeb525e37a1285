import ./sample

const header = "title,phrase,year,add,subtract\n"

test "a row becomes a puzzle, and its phrase is kept as it was written" {
  [chronogram] =
    read("{header}A, ب\u{64e}ا ,۱۲۷۳,\"ج; 12;\",د\u{61b}و\n") else panic("there's one row")
  expect chronogram.phrase.written == " ب\u{64e}ا "
  expect chronogram.puzzle(sample.read_rules()) == Puzzle {
    phrase: [['ب'], ['ا']],
    hints: [
      Hint { sign: :add, amount: :letters([['ج']]) },
      Hint { sign: :add, amount: :number(12) },
      Hint { sign: :subtract, amount: :letters([['د']]) },
      Hint { sign: :subtract, amount: :letters([['و']]) },
    ],
    year: 1273,
  }
}

expect read(header).is_empty()

expect read(
  header + each("A, ,1,,", "A,ب,,,", "A,ب,1273 AH,,", "A,ب,1,99999999999,")
) fails Mistake { line: 2, .. }

expect read("title,phrase,year,add,substract\n") fails Mistake { line: 1, .. }

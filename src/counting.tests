fn letters_of(text: Str) -> List<Letter> { text.char_list().map(char => [char]) }

fn with_madd_as(name: Str, madd: u32, hints: HintReading = :whole) -> Convention {
  var values = Values()
  values[['ا']] = 1
  values[['ب']] = 2
  values[['ج']] = 3
  values[['آ']] = madd
  over_table(Definition { name, hints }, values)
}

fn hinted(sign: Sign, text: Str) -> Hint { Hint { sign, amount: :letters(letters_of(text)) } }

fn names_matching(conventions: [Convention], phrase: Str, year: u32) -> List<Text> {
  puzzle = Puzzle { phrase: letters_of(phrase), hints: [], year }
  matching(conventions, puzzle).map(convention => copy convention.name())
}

test "every convention that yields the year is listed, in order" {
  conventions = [with_madd_as("short", 1), with_madd_as("long", 2), with_madd_as("again", 1)]
  expect names_matching(conventions, "آب", 3) == ["short", "again"]
  expect names_matching(conventions, "آب", 4) == ["long"]
  expect names_matching(conventions, "آب", 5).is_empty()
  expect names_matching([], "آب", 3).is_empty()
}

test "an unknown letter prevents a match, though the rest add up to the year" {
  expect names_matching([with_madd_as("short", 1)], "آبx", 3).is_empty()
}

test "each way of reading hints" {
  hints: List<Hint> = [hinted(:add, "جب"), Hint { sign: :subtract, amount: :number(10) }]
  puzzle = Puzzle { phrase: letters_of("آب"), hints, year: 1 }
  expect with_madd_as("", 1, :whole).total(puzzle) == -2
  expect with_madd_as("", 1, :first_letter).total(puzzle) == -4
  expect with_madd_as("", 1, :ignored).total(puzzle) == 3
}

test "an unknown letter in a hint leaves no total, even where it wouldn't count" {
  convention = with_madd_as("", 1, each(HintReading.all))
  puzzle = Puzzle { phrase: letters_of("آب"), hints: [hinted(:subtract, "بx")], year: 1 }
  expect convention.total(puzzle) is none
  expect convention.unknown_letters(puzzle) == [['x']]
}

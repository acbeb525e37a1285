import ./counting { Definition, Values, over_table }

fn reading_hints(hints: HintReading) -> Convention {
  var values = Values()
  values[['b']] = 2
  over_table(Definition { name: "", hints }, values)
}

test "a reading counts a letter by its place" {
  (reading, expected): (HintReading, List<Cell>) = each(
    (:whole, [:worth(2), :worth(2), :worth(2)]),
    (:first_letter, [:worth(2), :worth(2), :not_counted]),
    (:ignored, [:worth(2), :not_counted, :not_counted]),
  )
  terms: List<Term> = Place.all.map(place => Term { item: :letter(['b']), place })
  expect terms.map(term => cell_under(term, reading_hints(reading))) == expected
}

test "a number that's subtracted is negative" {
  term: Term = Term { item: :number(7), place: :hint_start, sign: :subtract }
  expect cell_under(term, reading_hints(:first_letter)) == :worth(-7)
}

test "an unknown letter is unknown wherever it stands" {
  term: Term = Term { item: :letter(['x']), place: each(Place.all) }
  expect cell_under(term, reading_hints(each(HintReading.all))) == :unknown
}

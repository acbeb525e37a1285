// Compares drawn combinations with the same mixes declared by hand.
import server/scenarios
import ../main { with_sample }
import ./drawn { Glyph }
import ./output { Worksheet, labeled, matches }
import ./running { run_on, te_and_madd, write_conventions }

// A line of a convention. Lines about one subject are alternatives.
table Choice   | line: Str             | subject: Str | says: Int {
  long_madd    | "value 2 آ"           | "madd"       | 2
  madd_apart   | "value 2 U+0627+0653" | "madd"       | 2
  short_madd   | "value 1 آ"           | "madd"       | 1
  small_be     | "value 1 ب"           | "be"         | 1
  large_jim    | "value 4 ج"           | "jim"        | 4
  silent_x     | "value 0 x"           | "x"          | 0
  counted_x    | "value 1 x"           | "x"          | 1
  whole        | "hints whole"         | "hints"      | 0
  first_letter | "hints first_letter"  | "hints"      | 1
  ignored      | "hints ignored"       | "hints"      | 2
}

// Convention n is in a mix if bit n of the mix is set.
fn members_of(mix: Int) -> List<Int> { [0, 1, 2, 3].filter(at => ((mix >> at) & 1) == 1) }

fn name_of(members: [Int]) -> Text { members.map(at => ["z", "b", "y", "a"][at]).join("+") }

// Returns none if the lines clash.
fn declaration(members: [Int], choices: [List<Choice>]) -> Text? {
  var by_subject = Map<Text, Choice>()
  for choice in members.flat_map(at => choices[at]) {
    if by_subject.get_or_insert(choice.subject, choice).says != choice.says { return none }
  }

  "convention {name_of(members)};" + by_subject.map((_, choice) => "{choice.line};").join("")
}

test "combining gives what declaring each mix would" (
  drawn: [(Choice, Choice?); 4],
  lines: [u8; 3],
  phrase: [Glyph; 4],
  words: [Glyph?; 3],
  number: u8?,
  poets_mix: u8,
) with scenarios {
  choices: List<List<Choice>> = drawn.map(((one, more)) => {
    if more is some(other) and other.subject != one.subject { [one, other] } else { [one] }
  })

  allowing = lines.map(line => members_of(15 - Int(line) % 16)).filter(line => line.size >= 2)
  mixes = List
    .filled_by(15, at => members_of(at + 1))
    .filter(mix => mix.size == 1 or allowing.any(line => mix.all(at => line.has(at))))
    .filter(mix => declaration(mix, choices) is not none)
    .sorted_by(mix => (mix.size, mix[..]))
  by_hand = mixes.filter_map(mix => declaration(mix, choices))
  combining = by_hand[..4].join("")
    + allowing.map(line => "combine {name_of(line.reversed()).replace("+", " ")};").join("")
  text = phrase.map(glyph => glyph.text).join("")
  hints =
    "{number.map(amount => "{amount}") else ""},{words.map(glyph => glyph?.text else "").join("")}"

  with_sample(() => {
    write_conventions("{te_and_madd};{by_hand.join("")}")
    columns = Worksheet.of(run_on("A,{text},0,{hints}")).columns()
    cells = columns[name_of(mixes[mixes.size - 1 - Int(poets_mix) % mixes.size])]
    total_at = cells.size - 1
    row = "A,{text},{(cells[total_at].to_int() else 0).abs()},{hints}"
    tried = mixes[4..].filter(mix => mix.all(member => {
      columns[name_of(mix.filter(other => other != member))][..total_at]
        != columns[name_of(mix)][..total_at]
    }))

    names = (mixes[..4] + tried).map(mix => name_of(mix))
    expected = labeled(run_on(row), "match").filter(line => names.has(line.cut(' ').0))

    write_conventions("{te_and_madd};{combining}")
    outcome = run_on(row)
    expect labeled(outcome, "match") == expected
    expect labeled(outcome, "combinations tried")
      == if tried.is_empty() { [] } else { ["{tried.size}"] }
    expect outcome.exit_code == if expected.is_empty() { 1 } else { 0 }
    shown = names.filter(name => not name.contains("+") or matches(outcome).has(name))
    combined = Worksheet.of(outcome).columns()
    expect combined.keys() == shown
    expect combined.values() == shown.map(name => columns[name])
  })
}

import ./declarations { Declarations }
import ./sample

// Takes the file's lines with semicolons between them.
fn rules_of(lines: Str) -> Rules {
  text = "same U+0627+0653 آ;ignore U+0020;{lines}".replace(";", "\n")
  Rules.read(sample.letters, Declarations.read(text))
}

test "a combination is the convention that has all of its members' lines" {
  rules = rules_of(
    "convention z;value 2 آ;convention left-out;value 9 ب;convention a;value 60 ښ;hints ignored;"
      + "convention z+a;value 2 آ;value 60 ښ;hints ignored"
  )
  expect combine(rules, [0, 2]) == rules.conventions[3]
}

test "members clash where their written lines differ" {
  (one, other) = each(
    ("value 2 آ", "value 3 U+0627+0653"),
    ("value 2 آ", "value 1 ا آ"),
    ("hints ignored", "hints first_letter"),
    ("hints whole", "hints first_letter"),
  )
  rules = rules_of("convention a;{one};convention usual;convention b;{other}")
  expect has_clash(rules, [0, 2]) and has_clash(rules, [0, 1, 2])
  expect not has_clash(rules, [0, 1]) and not has_clash(rules, [1, 2])
}

test "members that say the same don't clash" {
  rules =
    rules_of("convention a;value 2 آ;hints ignored;convention b;value 2 U+0627+0653;hints ignored")
  expect not has_clash(rules, [0, 1])
}

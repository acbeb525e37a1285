import ./chronograms
import ./declarations { Declarations }
import ./helpers { file_of }
import ./sample

fn rules_of(lines: Str) -> Rules {
  text = file_of("same U+0627+0653 آ;ignore U+0020;{lines}")
  Rules.read(sample.letters, Declarations.read(text))
}

test "a combination is the convention that has all of its members' lines" {
  rules = rules_of(
    "convention z;value 2 آ;convention left-out;value 9 ب;convention a;value 60 ښ;hints ignored;"
      + "convention z+a;value 2 آ;value 60 ښ;hints ignored"
  )
  expect combine(rules, [0, 2]) == rules.conventions[3]
}

test "members clash where their written lines differ" {
  (one, other) = each(
    ("value 2 آ", "value 3 U+0627+0653"),
    ("value 2 آ", "value 1 ا آ"),
    ("hints ignored", "hints first_letter"),
    ("hints whole", "hints first_letter"),
  )
  rules = rules_of("convention a;{one};convention usual;convention b;{other}")
  expect has_clash(rules, [0, 2]) and has_clash(rules, [0, 1, 2])
  expect not has_clash(rules, [0, 1]) and not has_clash(rules, [1, 2])
}

test "members that say the same don't clash" {
  rules =
    rules_of("convention a;value 2 آ;hints ignored;convention b;value 2 U+0627+0653;hints ignored")
  expect not has_clash(rules, [0, 1])
}

// Takes a row's phrase, year and hints.
fn names_tried(lines: Str, row: Str) -> List<Text> {
  rules = rules_of(lines)
  puzzle = chronograms.read("title,phrase,year,add,subtract\nA,{row}", rules)[0].puzzle(rules)
  to_try(rules, puzzle).map(members => combine(rules, members).definition.name)
}

const four =
  "convention d;value 9 ا;convention c;value 9 ب;convention b;value 9 ج;convention a;value 9 د"

test "fewer members come first, and ties go by the order of declaration" {
  expect names_tried("{four};combine a c b d", "ابجد,1,,")
    == ["d+c", "d+b", "d+a", "c+b", "c+a", "b+a", "d+c+b", "d+c+a", "d+b+a", "c+b+a", "d+c+b+a"]
}

test "only conventions from one line are mixed, and each mix is tried once" {
  expect names_tried(four, "ابجد,1,,").is_empty()
  expect names_tried("{four};combine a b;combine b c;combine c a;combine b a", "ابجد,1,,")
    == ["c+b", "c+a", "b+a"]
}

test "a clash rules out a combination, even over what the chronogram doesn't hold" {
  (one, other) = each(("value 1 غ", "value 1000 غ"), ("hints whole", "hints ignored"))
  lines = "convention a;value 9 ا;{one};convention b;value 9 ب;{other};combine a b"
  expect names_tried(lines, "اب,1,,").is_empty()
}

test "a member that changes no cell is idle" {
  (other, row) = each(
    ("", "اب,1,,"),
    ("value 9 ج", "اب,1,,"),             // Its letter isn't there.
    ("value 2 ب", "اب,1,,"),             // It restates the table.
    ("value 9 ا", "اب,1,,"),             // The other member says the same.
    ("hints ignored", "اب,1,,"),         // There's no hint.
    ("hints first_letter", "ا,1,ب,12"),  // Each hint counts in full anyway.
    ("hints first_letter", "ا,1,بx,"),   // What it would skip is unknown.
  )
  expect names_tried("convention a;value 9 ا;convention b;{other};combine a b", row).is_empty()
}

test "a member that changes a cell isn't idle, even if the total stays" {
  (other, row) = each(
    ("value 9 ب", "اب,1,,ب"),
    ("value 0 x", "اx,1,,"),
    ("value 9 ب", "ابx,1,,"),
    ("hints ignored", "ا,1,0,"),
    ("hints first_letter", "ا,1,بء,"),
  )
  expect names_tried("convention a;value 9 ا;convention b;{other};combine a b", row) == ["a+b"]
}

test "in a part of a hint that isn't counted, a member matters only if it makes a letter known" {
  lines = "convention head;hints first_letter;convention alif;value 9 ا;convention x;value 9 x;"
    + "combine head alif x"
  expect names_tried(lines, "ب,1,با,").is_empty()
  expect names_tried(lines, "ب,1,بx,") == ["head+x"]

  // Without x, head is idle. So a combination can be tried though a part of it isn't.
  expect names_tried(lines, "ا,1,بx,") == ["head+x", "alif+x", "head+alif+x"]
}

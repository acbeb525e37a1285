import server/scenarios { run_command, write_file }
import ./old_site { OldSite }
import ./sample
import ./scenes/output { labeled, matches, refused }
import ./scenes/running { arguments, run_on, short_conventions }

// Runs a scene on a machine that has the sample's table and conventions.
pub fn with_sample(scene: fn()) {
  files: List<(Str, [u8])> = [
    ("letters", sample.letters.bytes),
    ("conventions", sample.conventions.bytes),
  ]
  scenarios.run(main, autostart: false, files: files, scene)
}

test "every matching convention is shown" with scenarios {
  with_sample(() => {
    outcome = run_on("Ghalib,آہ غالب بمرد,1285,,")
    expect matches(outcome) == ["usual", "full-te", "hamza-alif", "hint-head"]
    expect outcome.exit_code == 0
      and outcome.stdout.ends_with("\n1 of 1 chronogram matched, 0 only by combination.\n")
  })
}

test "no match is left out, however many there are" with scenarios {
  with_sample(() => {
    names = List.filled_by(300, at => "c{at}")
    write_file("conventions", names.map(name => "convention {name}\n").join(""))
    expect matches(run_on("A,ب,2,,")) == names
  })
}

test "each entry has its record as it was written, its sums and its verdict" with scenarios {
  with_sample(() => {
    write_file("conventions", "convention a")
    expect run_on("First,ب\u{64e},4,ج\u{650},1\nSecond,x,7,,").stdout.lines() == [
      "Line 2: First",
      "  phrase: ب\u{64e}",
      "  add: ج\u{650}",
      "  subtract: 1",
      "  year: 4",
      "              old site  table   a",
      "    phrase           2      2   2    U+0628 ب",
      "    add                     3   3    U+062C ج",
      "    subtract               -1  -1",
      "    total            2      4   4",
      "    off by          -2      0   0",
      "  match: a (old site 2, hints +2)",
      "",
      "Line 3: Second",
      "  phrase: x",
      "  year: 7",
      "            old site  table  a",
      "    phrase         0      ?  ?  unknown  U+0078 x",
      "    total          0      ?  ?",
      "    off by        -7      ?  ?",
      "  unknown letter: U+0078 x rules out every convention",
      "  no convention yields 7",
      "",
      "1 of 2 chronograms matched.",
    ]
  })
}

test "every hint is listed and counted, even if it's repeated" (amounts: List<u8>) with scenarios {
  hints = (amounts + amounts).map(amount => "{amount}") + ["جا"]
  total = 2 * amounts.sum(amount => Int(amount)) + 4
  with_sample(() => {
    outcome = run_on("A,ب,{2 + total},{hints.join("؛")},")
    expect labeled(outcome, "add") == hints
    expect labeled(outcome, "match")[0] == "usual (old site 2, hints +{total})"
  })
}

test "the old site's sum includes what its table gives to a mark" with scenarios {
  with_sample(() => {
    write_file("letters", sample.letters + "\u{654},1\n")
    expect labeled(run_on("A,و\u{654},6,,"), "match")[0]
      == "usual (old site 7, encoding accident -1)"
  })
}

test "a match says why the old site missed it" with scenarios {
  with_sample(() => {
    expect labeled(run_on("A,باغ و بہار,1217,,"), "match")[0] == "usual (old site 1217)"
    expect labeled(run_on("A,خا\u{643} مصل\u{649},791,,"), "match")[0]
      == "usual (old site 761, encoding accident +30)"
    expect labeled(run_on("A,رستخیز,1273,,جا"), "match")[0] == "usual (old site 1277, hints -4)"
    expect labeled(run_on("A,آب,4,,"), "match")
      == ["long-madd (old site 3, spelling convention +1)"]
    expect labeled(run_on("A,رحم\u{629},650,2,"), "match")
      == ["full-te (old site 248, encoding accident +5, spelling convention +395, hints +2)"]
  })
}

test "a direction mark beside a number doesn't hide the match" with scenarios {
  with_sample(() => {
    row = each("A,رستخیز,1273,,\u{200f}۴", "A,رستخیز,\u{200e}1273,,4", "A,رستخیز,1273,\u{200f},4")
    expect labeled(run_on(row), "match").first() == "usual (old site 1277, hints -4)"
    expect labeled(run_on(row), "add").is_empty()
  })
}

test "one chronogram with no match makes the exit code 1" with scenarios {
  with_sample(() => {
    outcome = run_on("A,باغ,1004,,\nB,باغ,1003,,")
    expect outcome.stdout.contains("  no convention yields 1004\n")
    expect outcome.exit_code == 1
      and outcome.stdout.ends_with("\n1 of 2 chronograms matched, 0 only by combination.\n")
  })
}

test "an unknown letter is reported once, and prevents a match" with scenarios {
  with_sample(() => {
    outcome = run_on(each("A,ښباغښ,1003,,", "A,باغ,1003,ښ,", "A,باغ,1003,,ښ"))
    expect labeled(outcome, "unknown letter") == ["U+069A ښ rules out every convention"]
    expect matches(outcome).is_empty() and outcome.exit_code == 1
  })
}

test "every unknown letter is reported, with its marks" with scenarios {
  with_sample(() => {
    outcome = run_on("A,\u{671}با\u{65f},3,ښ,و\u{659}")
    expect labeled(outcome, "unknown letter").map(line => copy line.cut(' ').0)
      == ["U+0671", "U+0627+065F", "U+069A", "U+0648+0659"]
  })
}

test "a letter rules out only the conventions that don't know it" with scenarios {
  with_sample(() => {
    write_file("conventions", "convention a\nconvention pashto\nvalue 60 ښ\nconvention b")
    outcome = run_on("A,ښا,61,,")
    expect labeled(outcome, "unknown letter") == ["U+069A ښ rules out a, b"]
    expect matches(outcome) == ["pashto"]
  })
}

test "the phrase is printed as it was written, but can't forge a line" with scenarios {
  with_sample(() => {
    phrase = " خا\u{643}\u{650}\u{200c} ا\u{653}\u{fefb}"
    expect labeled(run_on("A,{phrase},1,,"), "phrase") == [phrase]
    expect matches(run_on("\"A\n  match: x\",\"ب\n  match: x\",1,,")).is_empty()
  })
}

test "a mistake in any file is located, and nothing is counted" with scenarios {
  with_sample(() => {
    expect run_command(arguments) == refused("records: no such file or folder")
    expect run_on("A,ب,2,,\nB,ب,soon,,") == refused(`records:3: "soon" isn't a whole number`)
    write_file("letters", "letter,value\nاب,3")
    expect run_on("") == refused(`letters:2: "اب" isn't one letter`)
    write_file("conventions", "\nhints whole")
    expect run_on("") == refused(`conventions:2: this has to come after a "convention" line`)
  })
}

test "two pairs on one value line are refused" with scenarios {
  with_sample(() => {
    write_file("conventions", "{short_conventions}\nconvention pairs\nvalue 1 ء 2 آ")
    expect run_on("Water,آب,3,,")
      == refused(`conventions:9: "2" has a digit, but a "value" line takes just one number`)
  })
}

test "a hint's digits can't be lost to a line that ignores them or values them" with scenarios {
  with_sample(() => {
    (ignored, rows, message) = each(
      ("۱ ۲", "", `the hint "۱۲۔" has no letters, and isn't a whole number`),
      ("", "۱,0\n۲,0\n", `"۱۲۔" isn't a whole number, so its digits wouldn't count as one`),
    )
    write_file("conventions", "ignore U+0020 ۔ {ignored}\nconvention a")
    write_file("letters", sample.letters + rows)
    expect matches(run_on("A,رستخیز ۱۲,1265,,۱۲")) == ["a"]
    expect run_on("A,رستخیز,1277,,۱۲۔") == refused("records:2: {message}")
    expect run_on("A,رستخیز,1273,,جا۱۲")
      == refused(`records:2: "جا۱۲" isn't a whole number, so its digits wouldn't count as one`)
  })
}

test "a hint with no letters is refused, however hints are read" with scenarios {
  (cells, hint) = each(("؟,", "؟"), (`,"ب؛ """`, `"`), ("\u{64e},", "\u{64e}"))
  reading = each("whole", "first_letter", "ignored")
  with_sample(() => {
    write_file("conventions", "ignore U+0020 U+061F U+0022\nconvention a\nhints {reading}")
    expect run_on("Good,باغ,1003,,\nSign,باغ,1003,{cells}")
      == refused("records:3: the hint \"{hint}\" has no letters, and isn't a whole number")
  })
}

test "a phrase with no letters is refused" with scenarios {
  with_sample(() => {
    expect run_on("A,\u{64e} ؟,1003,1003,") == refused("records:2: the phrase has no letters")
    expect run_on("A, ,1003,1003,") == refused("records:2: the phrase is blank")
  })
}

test "real zeros, blank hints and unknown signs aren't refused" with scenarios {
  with_sample(() => {
    zeros = run_on("A,باغ,1001,0; ;ء,ب؟")
    expect labeled(zeros, "add") == ["0", "ء"] and zeros.exit_code == 0
    expect labeled(zeros, "match")[0] == "usual (old site 1003, hints -2)"
    expect matches(run_on("A,ء,0,,"))[0] == "usual"
    expect labeled(run_on("A,?,0,?,"), "unknown letter") == ["U+003F ? rules out every convention"]
  })
}

test "an ignored sign beside a word, or an ignored digit in a phrase, counts for nothing"
    with scenarios {
  with_sample(() => {
    expect run_on(`A,"باغ "" ؟",1007,جا، ؟,`).exit_code == 0
    write_file("conventions", "ignore U+0020 ۴\nconvention a")
    expect matches(run_on("A,باغ ۴,1003,,")) == ["a"]
  })
}

test "only semicolons separate hints" with scenarios {
  (between, hints) = each((";", 2), ("؛", 2), ("،", 1), ("\n", 1))
  with_sample(() => {
    expect labeled(run_on("A,باغ,1010,\"جا{between}دل\","), "add").size == hints
  })
}

test "a value for a lone madd or hamza doesn't apply to one on a letter" with scenarios {
  with_sample(() => {
    write_file(
      "conventions",
      "same U+0627+0653 آ\nsame U+0648+0654 ؤ\nconvention a\nvalue 1 U+0653 U+0654",
    )
    expect matches(run_on("A,ا\u{653}و\u{654},7,,")) == ["a"]
  })
}

test "he and a hamza that stands alone are two letters" with scenarios {
  with_sample(() => {
    expect matches(run_on("A,نالہء دل,121,,")) == ["hamza-alif"]
    expect matches(run_on("A,نال\u{6c2} دل,121,,")).is_empty()
  })
}

test "a stripper that changes letters stops the command" with scenarios {
  with_sample(() => {
    OldSite.strip_marks.answer_next("x")
    expect run_on("A,ب,2,,")
      == refused("conventions: the old module did more than strip vowel marks")
  })
}

// ## A model of the sample conventions, which shares nothing with the code

// A piece of a phrase. `old_site` is what the old site made of it, and `by_table` what it's worth.
table Piece      | text: Str         | old_site: Int | by_table: Int {
  be             | "ب"               | 2             | 2
  be_with_vowel  | "ب\u{651}\u{650}" | 2             | 2
  urdu_kaf       | "\u{6a9}"         | 20            | 20
  arabic_kaf     | "\u{643}"         | 0             | 20
  madd           | "\u{622}"         | 1             | 1
  madd_apart     | "ا\u{64e}\u{653}" | 1             | 1
  ye_hamza       | "\u{626}"         | 10            | 10
  ye_hamza_apart | "\u{64a}\u{654}"  | 0             | 10
  he_high_hamza  | "\u{647}\u{674}"  | 0             | 5
  urdu_te        | "\u{6c3}"         | 5             | 5
  arabic_te      | "\u{629}"         | 0             | 5
  hamza          | "ء"               | 0             | 0
  lam_alif       | "\u{fefb}"        | 0             | 31
  gap            | " \u{200c}"       | 0             | 0
  unknown        | "ښ"               | 0             | 0
}

table Way    | label: Str {
  usual      | "usual"
  long_madd  | "long-madd"
  full_te    | "full-te"
  hamza_alif | "hamza-alif"
  hint_head  | "hint-head"
}

table spelled(way: Way, piece: Piece) -> Int {
  :long_madd  | :madd or :madd_apart   => 1
  :full_te    | :urdu_te or :arabic_te => 395
  :hamza_alif | :hamza                 => 1
  _           | _                      => 0
}

fn is_only_gaps(pieces: [Piece]) -> Bool {
  not pieces.is_empty() and pieces.all(piece => piece is :gap)
}

// A mix is one convention, or a combination.
fn spelling(mix: [Way], pieces: [Piece]) -> Int {
  pieces.sum(piece => mix.sum(way => spelled(way, piece)))
}

fn counted_part(mix: [Way], hint: [Piece]) -> List<Piece> {
  letters = hint.filter(piece => piece != :gap)
  if mix.has(:hint_head) { copy letters.first_items(1) } else { letters }
}

fn model_hint(mix: [Way], hint: [Piece]) -> Int {
  counted_part(mix, hint)
    .sum(piece => if mix.has(:hint_head) and piece is :lam_alif { 30 } else { piece.by_table })
}

fn model_total(mix: [Way], phrase: [Piece], hint: [Piece], sign: Int) -> Int {
  phrase.sum(piece => piece.by_table)
    + spelling(mix, phrase)
    + sign * (model_hint(mix, hint) + spelling(mix, counted_part(mix, hint)))
}

fn model_line(mix: [Way], phrase: [Piece], hint: [Piece], sign: Int) -> Text {
  name = mix.map(way => way.label).join("+")
  var line = "{name} (old site {phrase.sum(piece => piece.old_site)}"
  encoding = phrase.sum(piece => piece.by_table - piece.old_site)
  if encoding != 0 { line.add(", encoding accident {with_sign(encoding)}") }
  in_phrase = spelling(mix, phrase)
  in_hint = spelling(mix, counted_part(mix, hint))
  if in_phrase + in_hint > 0 {
    line.add(", spelling convention {with_sign(in_phrase + sign * in_hint)}")
  }

  if not hint.is_empty() {
    line.add(", hints {with_sign(sign * model_hint(mix, hint))}")
  }

  line + ")"
}

const sample_combinations: List<List<Way>> = [
  [:long_madd, :full_te],
  [:long_madd, :hamza_alif],
  [:long_madd, :hint_head],
  [:full_te, :hamza_alif],
  [:full_te, :hint_head],
  [:hamza_alif, :hint_head],
  [:long_madd, :full_te, :hamza_alif],
  [:long_madd, :full_te, :hint_head],
  [:long_madd, :hamza_alif, :hint_head],
  [:full_te, :hamza_alif, :hint_head],
  [:long_madd, :full_te, :hamza_alif, :hint_head],
]

fn is_idle(way: Way, mix: [Way], phrase: [Piece], hint: [Piece]) -> Bool {
  if way != :hint_head {
    return spelling([way], phrase + counted_part(mix, hint)) == 0
  }

  letters = hint.filter(piece => piece != :gap)
  first = letters.first() else return true
  first != :lam_alif and letters[1..].all(piece => piece is :unknown)
}

fn with_sign(number: Int) -> Text {
  if number > 0 { "+{number}" } else { "{number}" }
}

test "the command agrees with the model" (
  first: Piece,
  rest: List<Piece>,
  hint: List<Piece>,
  is_added: Bool,
  poets_way: Way,
  poets_other_ways: Set<Way>,
) with scenarios {
  phrase = [first] + rest
  sign = if is_added { 1 } else { -1 }
  poets_mix = Way.all.filter(way => way == poets_way or poets_other_ways.has(way))
  year = model_total(poets_mix, phrase, hint, sign).abs()
  hint_text = hint.map(piece => piece.text).join("")
  hint_cells = if is_added { "{hint_text}," } else { ",{hint_text}" }
  has_unknown = phrase.has(:unknown) or hint.has(:unknown)
  alone: List<List<Way>> = Way.all.map(way => [way])
  tried = sample_combinations.filter(mix => not mix.any(way => is_idle(way, mix, phrase, hint)))
  expected = (alone + tried)
    .filter(mix => not has_unknown and model_total(mix, phrase, hint, sign) == year)
    .map(mix => model_line(mix, phrase, hint, sign))

  with_sample(() => {
    outcome = run_on("A,{phrase.map(piece => piece.text).join("")},{year},{hint_cells}")
    if is_only_gaps(phrase) or is_only_gaps(hint) {
      expect outcome.exit_code == 2 and outcome.stdout.is_empty()
      expect outcome.stderr.contains("records:2: ") and outcome.stderr.contains("no letters")
      return
    }

    expect labeled(outcome, "match") == expected
    expect labeled(outcome, "combinations tried")
      == if tried.is_empty() { [] } else { ["{tried.size}"] }
    expect labeled(outcome, "unknown letter").is_empty() == not has_unknown
    expect outcome.exit_code == if expected.is_empty() { 1 } else { 0 }
  })
}

test "any text in the editor's files is counted or refused" (
  phrase: Text,
  declaration: Text,
  row: Text,
) with scenarios {
  with_sample(() => {
    expect run_on("A,\"ب{phrase.replace("\"", "\"\"")}\",2,,").exit_code is 0 | 1
    write_file("letters", sample.letters + row)
    expect run_command(arguments).exit_code is 0 | 1 | 2
    write_file("conventions", "same {declaration}\n{sample.conventions}")
    expect run_command(arguments).exit_code is 0 | 1 | 2
  })
}

// A piece of a hint, for conventions that say something about each of them.
table HintPiece | text: Str {
  one           | "1"
  urdu_two      | "۲"
  other_one     | "۱"
  with_digit    | "⑴"
  letter        | "ب"
  vowel         | "\u{64e}"
  pen_name      | "\u{614}"
  space         | " "
  comma         | "،"
  minus         | "-"
  direction     | "\u{200f}"
}

table Digits | lines: Str                   | rows: Str {
  unknown    | "convention a"               | ""
  ignored    | "ignore 1 ۲\nconvention a"   | ""
  valued     | "convention b\nconvention a" | "1,1\n۲,0\n"
}

test "a hint with a digit is a number, has an unknown letter or is refused" (
  before: List<HintPiece>,
  after: List<HintPiece>,
  digits: Digits,
) with scenarios {
  digit: HintPiece = each(:one, :urdu_two, :other_one, :with_digit)
  hint = (before + [digit] + after).map(piece => piece.text).join("")
  with_sample(() => {
    ignored = "ignore U+0020 U+0614 U+200F ، - ( )"
    write_file("conventions", "same 1 ۱\nsame (1) ⑴\n{ignored}\n{digits.lines}")
    write_file("letters", sample.letters + digits.rows)
    outcome = run_on("A,ب,2,{hint},")
    is_number = labeled(outcome, "add").any(shown => shown.to_int() is not none)
    if is_number or outcome.stderr.ends_with(" is too large\n") { return }
    if digits is :unknown {
      expect not labeled(outcome, "unknown letter").is_empty() and matches(outcome).is_empty()
    } else {
      expect outcome.exit_code == 2 and outcome.stderr.contains("isn't a whole number")
    }
  })
}

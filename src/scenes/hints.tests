// How a cell of hints is read, and which hints are refused.
import server/scenarios { write_file }
import ../main { with_sample }
import ../sample
import ./output { labeled, matches, printed, refused }
import ./running { run_full, run_on, write_conventions }

test "every hint is listed and counted, even if it's repeated" (amounts: List<u8>) with scenarios {
  hints = (amounts + amounts).map(amount => "{amount}") + ["جا"]
  total = 2 * amounts.sum(amount => Int(amount)) + 4
  with_sample(() => {
    outcome = run_on("A,ب,{2 + total},{hints.join("؛")},")
    expect labeled(outcome, "add") == hints
    expect labeled(outcome, "match")[0] == "usual (old site 2, hints +{total})"
  })
}

test "only semicolons separate hints" with scenarios {
  (between, hints) = each((";", 2), ("؛", 2), ("،", 1), ("\n", 1))
  with_sample(() => {
    expect labeled(run_on("A,باغ,1010,\"جا{between}دل\","), "add").size == hints
  })
}

test "each hint has its own first letter, and a comma doesn't start one" with scenarios {
  rows = ["Two hints,باغ,1006,جا؛ دل,\u{200f}۴", "One hint,باغ,1006,جا، دل,"]
  with_sample(() => {
    write_conventions(
      "ignore U+0020 U+060C;convention usual;convention head;hints first_letter;convention bare;hints ignored"
    )
    expect run_full(rows) == printed(0, [
      "Line 2: Two hints",
      "  phrase: باغ",
      "  add: جا",
      "  add: دل",
      "  subtract: 4",
      "  year: 1006",
      "              old site  table  usual  head  bare",
      "    phrase           2      2      2     2     2    U+0628 ب",
      "                     1      1      1     1     1    U+0627 ا",
      "                  1000   1000   1000  1000  1000    U+063A غ",
      "    add                     3      3     3     .    U+062C ج",
      "                            1      1     .     .    U+0627 ا",
      "    add                     4      4     4     .    U+062F د",
      "                           30     30     .     .    U+0644 ل",
      "    subtract               -4     -4    -4     .",
      "    total         1003   1037   1037  1006  1003",
      "    off by          -3     31     31     0    -3",
      "  match: head (old site 1003, hints +3)",
      "",
      "Line 3: One hint",
      "  phrase: باغ",
      "  add: جا، دل",
      "  year: 1006",
      "            old site  table  usual  head  bare",
      "    phrase         2      2      2     2     2    U+0628 ب",
      "                   1      1      1     1     1    U+0627 ا",
      "                1000   1000   1000  1000  1000    U+063A غ",
      "    add                   3      3     3     .    U+062C ج",
      "                          1      1     .     .    U+0627 ا",
      "                          4      4     .     .    U+062F د",
      "                         30     30     .     .    U+0644 ل",
      "    total       1003   1041   1041  1006  1003",
      "    off by        -3     35     35     0    -3",
      "  match: head (old site 1003, hints +3)",
      "",
      "2 of 2 chronograms matched.",
    ])
  })
}

test "a direction mark beside a number doesn't hide the match" with scenarios {
  with_sample(() => {
    row = each("A,رستخیز,1273,,\u{200f}۴", "A,رستخیز,\u{200e}1273,,4", "A,رستخیز,1273,\u{200f},4")
    expect labeled(run_on(row), "match").first() == "usual (old site 1277, hints -4)"
    expect labeled(run_on(row), "add").is_empty()
  })
}

test "a hint with no letters is refused, however hints are read" with scenarios {
  (cells, hint) = each(("؟,", "؟"), (`,"ب؛ """`, `"`), ("\u{64e},", "\u{64e}"))
  reading = each("whole", "first_letter", "ignored")
  with_sample(() => {
    write_file("conventions", "ignore U+0020 U+061F U+0022\nconvention a\nhints {reading}")
    expect run_on("Good,باغ,1003,,\nSign,باغ,1003,{cells}")
      == refused("records:3: the hint \"{hint}\" has no letters, and isn't a whole number")
  })
}

test "real zeros, blank hints and unknown signs aren't refused" with scenarios {
  with_sample(() => {
    zeros = run_on("A,باغ,1001,0; ;ء,ب؟")
    expect labeled(zeros, "add") == ["0", "ء"] and zeros.exit_code == 0
    expect labeled(zeros, "match")[0] == "usual (old site 1003, hints -2)"
    expect matches(run_on("A,ء,0,,"))[0] == "usual"
    expect labeled(run_on("A,?,0,?,"), "unknown letter") == ["U+003F ? rules out every convention"]
  })
}

// ## Digits

test "a hint's digits can't be lost to a line that ignores them or values them" with scenarios {
  with_sample(() => {
    (ignored, rows, message) = each(
      ("۱ ۲", "", `the hint "۱۲۔" has no letters, and isn't a whole number`),
      ("", "۱,0\n۲,0\n", `"۱۲۔" isn't a whole number, so its digits wouldn't count as one`),
    )
    write_file("conventions", "ignore U+0020 ۔ {ignored}\nconvention a")
    write_file("letters", sample.letters + rows)
    expect matches(run_on("A,رستخیز ۱۲,1265,,۱۲")) == ["a"]
    expect run_on("A,رستخیز,1277,,۱۲۔") == refused("records:2: {message}")
    expect run_on("A,رستخیز,1273,,جا۱۲")
      == refused(`records:2: "جا۱۲" isn't a whole number, so its digits wouldn't count as one`)
  })
}

test "an ignored digit is refused among a hint's words, though a phrase may have one"
    with scenarios {
  with_sample(() => {
    write_conventions("ignore U+0020 ۴;convention usual")
    expect run_full(["In the phrase,باغ ۴,1003,,", "Among words,باغ,1007,جا ۴,"])
      == refused(`records:3: "جا ۴" isn't a whole number, so its digits wouldn't count as one`)
  })
}

// A piece of a hint, for conventions that say something about each of them.
table HintPiece | text: Str {
  one           | "1"
  urdu_two      | "۲"
  other_one     | "۱"
  with_digit    | "⑴"
  letter        | "ب"
  vowel         | "\u{64e}"
  pen_name      | "\u{614}"
  space         | " "
  comma         | "،"
  minus         | "-"
  direction     | "\u{200f}"
}

table Digits | lines: Str                   | rows: Str {
  unknown    | "convention a"               | ""
  ignored    | "ignore 1 ۲\nconvention a"   | ""
  valued     | "convention b\nconvention a" | "1,1\n۲,0\n"
}

test "a hint with a digit is a number, has an unknown letter or is refused" (
  before: List<HintPiece>,
  after: List<HintPiece>,
  digits: Digits,
) with scenarios {
  digit: HintPiece = each(:one, :urdu_two, :other_one, :with_digit)
  hint = (before + [digit] + after).map(piece => piece.text).join("")
  with_sample(() => {
    ignored = "ignore U+0020 U+0614 U+200F ، - ( )"
    write_file("conventions", "same 1 ۱\nsame (1) ⑴\n{ignored}\n{digits.lines}")
    write_file("letters", sample.letters + digits.rows)
    outcome = run_on("A,ب,2,{hint},")
    is_number = labeled(outcome, "add").any(shown => shown.to_int() is not none)
    if is_number or outcome.stderr.ends_with(" is too large\n") { return }
    if digits is :unknown {
      expect not labeled(outcome, "unknown letter").is_empty() and matches(outcome).is_empty()
    } else {
      expect outcome.exit_code == 2 and outcome.stderr.contains("isn't a whole number")
    }
  })
}

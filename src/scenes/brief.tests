// Reports with --brief.
import server/scenarios { CommandResult, run_command }
import ../main { with_sample }
import ./drawn { Glyph, NamePart }
import ./output { labeled, matches, printed, refused }
import ./running { arguments, run_brief, te_and_madd, write_conventions }

const three_conventions =
  "{te_and_madd};convention usual;convention madd;value 2 آ;convention head;hints first_letter"

test "a brief report has one line for each chronogram that adds up" with scenarios {
  with_sample(() => {
    write_conventions("same U+06A9 U+0643;same U+06CC U+064A U+0649;{three_conventions}")
    outcome = run_brief([
      "Bagh o Bahar,باغ و بہار,1217,,",
      "The death of Hafiz,خا\u{643}\u{650} مصل\u{649},791,,",
      "The uprising of 1857,رستخیز,1273,,جا",
      "The sun,آفتاب\u{650} شرق,1085,,",
    ])
    expect outcome == printed(0, [
      "Line 2: 1217 by usual, madd, head: Bagh o Bahar",
      "Line 3: 791 by usual, madd, head: The death of Hafiz",
      "Line 4: 1273 by usual, madd: The uprising of 1857",
      "Line 5: 1085 by madd: The sun",
      "4 of 4 chronograms matched.",
    ])
    expect run_command("--table letters --conventions conventions --brief records") == outcome
    expect run_brief([]) == printed(0, ["0 of 0 chronograms matched."])
  })
}

test "a brief report keeps the full entry of a chronogram with no match" with scenarios {
  rows = ["Garden,باغ,1003,,", "One short,باغ,1004,,", "Garden and four,باغ,1007,4,"]
  with_sample(() => {
    write_conventions(three_conventions)
    expect run_brief(rows) == printed(1, [
      "Line 2: 1003 by usual, madd, head: Garden",
      "Line 3: One short",
      "  phrase: باغ",
      "  year: 1004",
      "            old site  table  usual  madd  head",
      "    phrase         2      2      2     2     2    U+0628 ب",
      "                   1      1      1     1     1    U+0627 ا",
      "                1000   1000   1000  1000  1000    U+063A غ",
      "    total       1003   1003   1003  1003  1003",
      "    off by        -1     -1     -1    -1    -1",
      "  no convention yields 1004",
      "",
      "Line 4: 1007 by usual, madd, head: Garden and four",
      "2 of 3 chronograms matched.",
    ])
  })
}

test "a brief report keeps the full entry of one that matches only by combination" with scenarios {
  conventions =
    "convention usual;convention madd;value 2 آ;convention te;value 400 ۃ;combine madd te"
  rows = ["Te alone,آفتاب رحمة,1132,,", "Both,آفتاب رحمة,1133,,"]
  with_sample(() => {
    write_conventions("{te_and_madd};{conventions}")
    expect run_brief(rows) == printed(0, [
      "Line 2: 1132 by te: Te alone",
      "Line 3: Both",
      "  phrase: آفتاب رحمة",
      "  year: 1133",
      "            old site  table  usual  madd    te  madd+te",
      "    phrase         1      1      1     2     1        2  spelling            U+0622 آ",
      "                  80     80     80    80    80       80                      U+0641 ف",
      "                 400    400    400   400   400      400                      U+062A ت",
      "                   1      1      1     1     1        1                      U+0627 ا",
      "                   2      2      2     2     2        2                      U+0628 ب",
      "                 200    200    200   200   200      200                      U+0631 ر",
      "                   8      8      8     8     8        8                      U+062D ح",
      "                  40     40     40    40    40       40                      U+0645 م",
      "                   0      5      5     5   400      400  encoding, spelling  U+0629 ة",
      "    total        732    737    737   738  1132     1133",
      "    off by      -401   -396   -396  -395    -1        0",
      "  match: madd+te (old site 732, encoding accident +5, spelling convention +396)",
      "  combinations tried: 1",
      "",
      "2 of 2 chronograms matched, 1 only by combination.",
    ])
  })
}

test "a brief line names the combinations that match too" with scenarios {
  conventions = "convention usual;convention up;value 1 ء;convention down;value 0 آ;combine up down"
  with_sample(() => {
    write_conventions("{te_and_madd};{conventions}")
    expect run_brief(["They cancel,آب ء,3,,"]) == printed(0, [
      "Line 2: 3 by usual, up+down: They cancel",
      "1 of 1 chronogram matched, 0 only by combination.",
    ])
  })
}

test "a brief line writes its numbers, names and title as the full entry does" with scenarios {
  rows = [",باغ,۱۰۰۳,,", "\"Two\nlines\",باغ,1003,,", "باغ: a garden,باغ,1003,,"]
  with_sample(() => {
    write_conventions(three_conventions)
    expect run_brief(rows) == printed(0, [
      "Line 2: 1003 by usual, madd, head: ",
      "Line 3: 1003 by usual, madd, head: Two<U+000A>lines",
      "Line 5: 1003 by usual, madd, head: باغ: a garden",
      "3 of 3 chronograms matched.",
    ])
    write_conventions("{te_and_madd};convention عام;convention a\u{202e}")
    expect run_brief(["A,ب,2,,"]) == printed(0, [
      "Line 2: 2 by عام\u{200e}, a<U+202E>\u{200e}: A",
      "1 of 1 chronogram matched.",
    ])
  })
}

test "a brief report doesn't hide a letter that only some conventions know" with scenarios {
  conventions =
    "convention a;convention pashto;value 60 ښ;value 0 U+001B;convention b;value 0 U+001B"
  rows = ["In the phrase,ښا,61,,", "In a hint,ب,2,\u{1b},", "Nowhere,ب,2,,"]
  with_sample(() => {
    write_conventions("{te_and_madd};{conventions}")
    expect run_brief(rows) == printed(0, [
      "Line 2: 61 by pashto: In the phrase",
      "  unknown letter: U+069A ښ rules out a, b",
      "Line 3: 2 by pashto, b: In a hint",
      "  unknown letter: U+001B <U+001B> rules out a",
      "Line 4: 2 by a, pashto, b: Nowhere",
      "3 of 3 chronograms matched.",
    ])
  })
}

test "a brief report gives an unknown letter in a hint that wouldn't be counted" with scenarios {
  rows = ["In the phrase,ښا,61,,", "In a hint,ب,62,ښ,", "Nowhere,ب,2,,"]
  with_sample(() => {
    write_conventions("convention usual;convention pashto;value 60 ښ;convention bare;hints ignored")
    expect run_brief(rows) == printed(0, [
      "Line 2: 61 by pashto: In the phrase",
      "  unknown letter: U+069A ښ rules out usual, bare",
      "Line 3: 62 by pashto: In a hint",
      "  unknown letter: U+069A ښ rules out usual, bare",
      "Line 4: 2 by usual, pashto, bare: Nowhere",
      "3 of 3 chronograms matched.",
    ])
  })
}

test "a mistake in a file leaves a brief report empty too" with scenarios {
  with_sample(() => {
    write_conventions(three_conventions)
    expect run_brief(["Garden,باغ,1003,,", "No year,باغ,,,"])
      == refused(`records:3: "" isn't a whole number`)
  })
}

test "--brief is in the help, takes no value and is off unless it's given" with scenarios {
  with_sample(() => {
    expect run_command("--help").stdout.contains("\n  --brief  ")
    write_conventions(three_conventions)
    expect run_brief(["Garden,باغ,1003,,"]).stdout.lines().size == 2
    with_value = run_command("--brief=yes {arguments}")
    expect with_value.exit_code == 2 and with_value.stdout.is_empty()
    expect run_command(arguments) == printed(0, [
      "Line 2: Garden",
      "  phrase: باغ",
      "  year: 1003",
      "            old site  table  usual  madd  head",
      "    phrase         2      2      2     2     2    U+0628 ب",
      "                   1      1      1     1     1    U+0627 ا",
      "                1000   1000   1000  1000  1000    U+063A غ",
      "    total       1003   1003   1003  1003  1003",
      "    off by         0      0      0     0     0",
      "  match: usual (old site 1003)",
      "  match: madd (old site 1003)",
      "  match: head (old site 1003)",
      "",
      "1 of 1 chronogram matched.",
    ])
  })
}

// ## Any brief report, compared with the full one

// Returns what a brief report makes of a full entry, going by its text alone.
fn shortened(entry: Str) -> Text {
  full = CommandResult { exit_code: 0, stdout: entry }
  if matches(full).all(name => name.contains("+")) { return "{entry}\n\n" }

  (place, some(title)) = entry.lines()[0].cut_text(": ") else panic("an entry has a heading")
  names = matches(full).map(name => if name.bytes.is_ascii() { name } else { "{name}\u{200e}" })
  "{place}: {labeled(full, "year")[0]} by {names.join(", ")}: {title}\n"
    + labeled(full, "unknown letter").map(rest => "  unknown letter: {rest}\n").join("")
}

// Its year is near the table's total, so that it may match alone, by combination or not at all.
data DrawnRecord { title: NamePart?, phrase: [Glyph; 3], excess: u8 }

fn DrawnRecord.row(self) -> Text {
  year = @phrase.sum(glyph => [1, 2, 3, 0][Int(glyph)]) + Int(@excess) % 3
  "{@title?.text else ""},{@phrase.map(glyph => glyph.text).join("")},{year},,"
}

test "a brief report is the full one with its plain matches shortened" (drawn: List<DrawnRecord>)
    with scenarios {
  conventions = "convention usual;convention madd;value 2 آ;convention جیم;value 4 ج;"
    + "convention be;value 1 ب;convention x;value 0 x;"
    + each("", "combine madd جیم be x")
  rows = drawn.map(record => record.row())
  with_sample(() => {
    write_conventions("{te_and_madd};{conventions}")
    brief = run_brief(rows + rows.first_items(1))
    full = run_command(arguments)
    parts = full.stdout.split_text("\n\n").list()
    (entries, closing_line) = (parts[..parts.size - 1], parts[parts.size - 1])
    expect full.exit_code is 0 | 1 and entries.size == rows.size + min(rows.size, 1)
    expect brief == CommandResult { ..full, stdout: entries.map(shortened).join("") + closing_line }
  })
}

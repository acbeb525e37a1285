// Characters that stand for several letters.
import server/scenarios { write_file }
import ../main { with_sample }
import ../sample
import ./output { labeled, matches, printed, refused }
import ./running { run_full, run_on, short_conventions, write_conventions }

// ## What the sample makes of them

test "the sample doesn't guess whether the ligature of Allah holds an alif" with scenarios {
  with_sample(() => {
    outcome = run_on(each("A,عبدا\u{fdf2},143,,", "A,الحمد\u{fdf2},149,,", "A,عطا\u{fdf2},146,,"))
    expect matches(outcome).is_empty() and outcome.exit_code == 1
    expect labeled(outcome, "unknown letter") == ["U+FDF2 \u{fdf2} rules out every convention"]
  })
}

test "the sample offers both readings of that ligature" with scenarios {
  (start, rows) = each(
    ("same U+0627+0644", "A,\u{fdf2},66,,\nB,عطا\u{fdf2},146,,"),
    ("same U+0644+0644", "A,\u{fdf2},65,,\nB,عبدا\u{fdf2},142,,\nC,الحمد\u{fdf2},148,,"),
  )
  with_sample(() => {
    write_file("conventions", sample.conventions.replace("# {start}", start))
    expect run_on(rows).exit_code == 0
  })
}

test "a ligature has one row if it's unknown, or else one for each letter" with scenarios {
  with_sample(() => {
    write_file("conventions", "convention usual")
    expect run_on("A,عبدا\u{fdf2},143,,").stdout.lines()[8..13] == [
      "                   0      ?      ?  unknown  U+FDF2 \u{fdf2}",
      "    total         77      ?      ?",
      "    off by       -66      ?      ?",
      "  unknown letter: U+FDF2 \u{fdf2} rules out every convention",
      "  no convention yields 143",
    ]

    write_file("conventions", "same U+0644+0644+06C1 U+FDF2\nconvention usual")
    expect run_on("A,عبدا\u{fdf2},142,,").stdout.lines()[8..14] == [
      "                   0     30     30  encoding  U+FDF2 \u{fdf2}",
      "                   0     30     30  encoding  (in the ligature) ل",
      "                   0      5      5  encoding  (in the ligature) ہ",
      "    total         77    142    142",
      "    off by       -65      0      0",
      "  match: usual (old site 77, encoding accident +65)",
    ]
  })
}

test "the sample reads U+06D3 as one letter, and offers to read it as two" with scenarios {
  with_sample(() => {
    expect labeled(run_on("A,گ\u{6d3},30,,"), "match")[0] == "usual (old site 30)"
    as_two = sample.conventions
      .replace("same U+06D2+0654 \u{6d3}\n", "")
      .replace("# same U+06CC", "same U+06CC")
    write_file("conventions", as_two)
    expect labeled(run_on("A,گ\u{6d3},40,,"), "match")[0]
      == "usual (old site 30, encoding accident +10)"
    expect labeled(run_on("A,گے\u{654},30,,"), "unknown letter").size == 1
  })
}

// ## A row of the table for a character that stands for several letters

const ye_as_two = "same U+06CC+0654+06D2 U+06D3\n{short_conventions}"

test "such a row counts for the old site alone, on the first letter" with scenarios {
  with_sample(() => {
    write_file("conventions", ye_as_two)
    expect run_on("Went,گ\u{6d3},40,,") == printed(0, [
      "Line 2: Went",
      "  phrase: گ\u{6d3}",
      "  year: 40",
      "            old site  table  usual  madd",
      "    phrase        20     20     20    20            U+06AF گ",
      "                  10     10     10    10            U+06D3 \u{6d3}",
      "                   0     10     10    10  encoding  (in the ligature) ے",
      "    total         30     40     40    40",
      "    off by       -10      0      0     0",
      "  match: usual (old site 30, encoding accident +10)",
      "  match: madd (old site 30, encoding accident +10)",
      "",
      "1 of 1 chronogram matched.",
    ])
  })
}

test "two characters for the same letters may have different rows" with scenarios {
  rows = ["Two rows,\u{fefb} ب\u{fefc},64,,"]
  with_sample(() => {
    write_file("letters", sample.letters + "\u{fefb},31\n\u{fefc},5\n")
    write_conventions("same U+0644+0627 U+FEFB U+FEFC;ignore U+0020;convention usual")
    expect run_full(rows) == printed(0, [
      "Line 2: Two rows",
      "  phrase: \u{fefb} ب\u{fefc}",
      "  year: 64",
      "            old site  table  usual",
      "    phrase        31     30     30  encoding  U+FEFB \u{fefb}",
      "                   0      1      1  encoding  (in the ligature) ا",
      "                   2      2      2            U+0628 ب",
      "                   5     30     30  encoding  U+FEFC \u{fefc}",
      "                   0      1      1  encoding  (in the ligature) ا",
      "    total         38     64     64",
      "    off by       -26      0      0",
      "  match: usual (old site 38, encoding accident +26)",
      "",
      "1 of 1 chronogram matched.",
    ])
  })
}

test "a convention can't value such a character" with scenarios {
  with_sample(() => {
    write_file("conventions", "{ye_as_two}\nvalue 20 U+06D3")
    expect run_on("Went,گ\u{6d3},40,,") == refused("conventions:9: \"\u{6d3}\" isn't one letter")
  })
}

// ## What the worksheet calls a ligature's letters

test "a mark after a ligature isn't named in place of its last letter" with scenarios {
  rows = ["Mubtala,مبت\u{fefc}\u{614},473,,", "In a hint,ب,34,\u{fefb}\u{653}\u{614},"]
  with_sample(() => {
    write_file("conventions", short_conventions)
    expect run_full(rows) == printed(0, [
      "Line 2: Mubtala",
      "  phrase: مبت\u{fefc}\u{614}",
      "  year: 473",
      "            old site  table  usual  madd",
      "    phrase        40     40     40    40            U+0645 م",
      "                   2      2      2     2            U+0628 ب",
      "                 400    400    400   400            U+062A ت",
      "                   0     30     30    30  encoding  U+FEFC \u{fefc}",
      "                   0      1      1     1  encoding  (in the ligature) ا",
      "    total        442    473    473   473",
      "    off by       -31      0      0     0",
      "  match: usual (old site 442, encoding accident +31)",
      "  match: madd (old site 442, encoding accident +31)",
      "",
      "Line 3: In a hint",
      "  phrase: ب",
      "  add: \u{fefb}\u{653}\u{614}",
      "  year: 34",
      "            old site  table  usual  madd",
      "    phrase         2      2      2     2            U+0628 ب",
      "    add                  30     30    30            U+FEFB \u{fefb}",
      "                          1      1     2  spelling  (in the ligature) ا\u{653}",
      "    total          2     33     33    34",
      "    off by       -32     -1     -1     0",
      "  match: madd (old site 2, spelling convention +1, hints +31)",
      "",
      "2 of 2 chronograms matched.",
    ])
  })
}

test "what the old site gave to a mark after a ligature stays on the last letter" with scenarios {
  with_sample(() => {
    write_file("conventions", short_conventions)
    write_file("letters", sample.letters + "\u{653},7\n\u{fefb},31\n")
    expect run_on("A,\u{fefb}\u{653},31,,").stdout.lines()[4..7] == [
      "    phrase        31     30     30    30  encoding            U+FEFB \u{fefb}",
      "                   7      1      1     2  encoding, spelling  (in the ligature) ا\u{653}",
      "    total         38     31     31    32",
    ]
  })
}

// What an entry shows: its record, its matches and why the old site missed them.
import server/scenarios { write_file }
import ../main { with_sample }
import ../sample
import ./output { labeled, matches, printed }
import ./running { run_full, run_on, write_conventions }

test "each entry has its record as it was written, its sums and its verdict" with scenarios {
  with_sample(() => {
    write_file("conventions", "convention a")
    expect run_on("First,ب\u{64e},4,ج\u{650},1\nSecond,x,7,,").stdout.lines() == [
      "Line 2: First",
      "  phrase: ب\u{64e}",
      "  add: ج\u{650}",
      "  subtract: 1",
      "  year: 4",
      "              old site  table   a",
      "    phrase           2      2   2    U+0628 ب",
      "    add                     3   3    U+062C ج",
      "    subtract               -1  -1",
      "    total            2      4   4",
      "    off by          -2      0   0",
      "  match: a (old site 2, hints +2)",
      "",
      "Line 3: Second",
      "  phrase: x",
      "  year: 7",
      "            old site  table  a",
      "    phrase         0      ?  ?  unknown  U+0078 x",
      "    total          0      ?  ?",
      "    off by        -7      ?  ?",
      "  unknown letter: U+0078 x rules out every convention",
      "  no convention yields 7",
      "",
      "1 of 2 chronograms matched.",
    ]
  })
}

test "the phrase is printed as it was written, but can't forge a line" with scenarios {
  with_sample(() => {
    phrase = " خا\u{643}\u{650}\u{200c} ا\u{653}\u{fefb}"
    expect labeled(run_on("A,{phrase},1,,"), "phrase") == [phrase]
    expect matches(run_on("\"A\n  match: x\",\"ب\n  match: x\",1,,")).is_empty()
  })
}

test "every matching convention is shown" with scenarios {
  with_sample(() => {
    outcome = run_on("Ghalib,آہ غالب بمرد,1285,,")
    expect matches(outcome) == ["usual", "full-te", "hamza-alif", "hint-head"]
    expect outcome.exit_code == 0
      and outcome.stdout.ends_with("\n1 of 1 chronogram matched, 0 only by combination.\n")
  })
}

test "no match is left out, however many there are" with scenarios {
  with_sample(() => {
    names = List.filled_by(300, at => "c{at}")
    write_file("conventions", names.map(name => "convention {name}\n").join(""))
    expect matches(run_on("A,ب,2,,")) == names
  })
}

test "a match says why the old site missed it" with scenarios {
  with_sample(() => {
    expect labeled(run_on("A,باغ و بہار,1217,,"), "match")[0] == "usual (old site 1217)"
    expect labeled(run_on("A,خا\u{643} مصل\u{649},791,,"), "match")[0]
      == "usual (old site 761, encoding accident +30)"
    expect labeled(run_on("A,رستخیز,1273,,جا"), "match")[0] == "usual (old site 1277, hints -4)"
    expect labeled(run_on("A,آب,4,,"), "match")
      == ["long-madd (old site 3, spelling convention +1)"]
    expect labeled(run_on("A,رحم\u{629},650,2,"), "match")
      == ["full-te (old site 248, encoding accident +5, spelling convention +395, hints +2)"]
  })
}

test "a letter that the table lacks is all spelling, and causes that cancel are given"
    with scenarios {
  rows = ["Only a convention values it,ا\u{654}ب,3,,", "They cancel,اب,3,,"]
  with_sample(() => {
    write_conventions("convention seat;value 1 U+0627+0654;convention swap;value 2 ا;value 1 ب")
    expect run_full(rows) == printed(0, [
      "Line 2: Only a convention values it",
      "  phrase: ا\u{654}ب",
      "  year: 3",
      "            old site  table  seat  swap",
      "    phrase         1      ?     1     ?  encoding, spelling  U+0627+0654 ا\u{654}",
      "                   2      2     2     1  spelling            U+0628 ب",
      "    total          3      ?     3     ?",
      "    off by         0      ?     0     ?",
      "  unknown letter: U+0627+0654 ا\u{654} rules out swap",
      "  match: seat (old site 3, encoding accident -1, spelling convention +1)",
      "",
      "Line 3: They cancel",
      "  phrase: اب",
      "  year: 3",
      "            old site  table  seat  swap",
      "    phrase         1      1     1     2  spelling  U+0627 ا",
      "                   2      2     2     1  spelling  U+0628 ب",
      "    total          3      3     3     3",
      "    off by         0      0     0     0",
      "  match: seat (old site 3)",
      "  match: swap (old site 3, spelling convention 0)",
      "",
      "2 of 2 chronograms matched.",
    ])
  })
}

test "the old site's sum includes what its table gives to a mark" with scenarios {
  with_sample(() => {
    write_file("letters", sample.letters + "\u{654},1\n")
    expect labeled(run_on("A,و\u{654},6,,"), "match")[0]
      == "usual (old site 7, encoding accident -1)"
  })
}

// What counts as a letter, and what becomes of one that has no value.
import server/scenarios { write_file }
import ../main { with_sample }
import ./output { labeled, matches, printed, refused }
import ./running { run_full, run_on, write_conventions }

test "a phrase with no letters is refused" with scenarios {
  with_sample(() => {
    expect run_on("A,\u{64e} ؟,1003,1003,") == refused("records:2: the phrase has no letters")
    expect run_on("A, ,1003,1003,") == refused("records:2: the phrase is blank")
  })
}

test "an ignored sign beside a word, or an ignored digit in a phrase, counts for nothing"
    with scenarios {
  with_sample(() => {
    expect run_on(`A,"باغ "" ؟",1007,جا، ؟,`).exit_code == 0
    write_file("conventions", "ignore U+0020 ۴\nconvention a")
    expect matches(run_on("A,باغ ۴,1003,,")) == ["a"]
  })
}

test "an ignored mark goes, but a hamza on an ignored kashida is unknown" with scenarios {
  rows = [
    "Marks that go,م\u{64f}ح\u{640}م\u{651}\u{64e}د\u{614},92,,",
    "A hamza on a kashida,ب\u{640}\u{654},2,,",
  ]
  with_sample(() => {
    write_conventions("ignore U+0640 U+0614;convention usual")
    expect run_full(rows) == printed(1, [
      "Line 2: Marks that go",
      "  phrase: م\u{64f}ح\u{640}م\u{651}\u{64e}د\u{614}",
      "  year: 92",
      "            old site  table  usual",
      "    phrase        40     40     40    U+0645 م",
      "                   8      8      8    U+062D ح",
      "                  40     40     40    U+0645 م",
      "                   4      4      4    U+062F+0614 د\u{614}",
      "    total         92     92     92",
      "    off by         0      0      0",
      "  match: usual (old site 92)",
      "",
      "Line 3: A hamza on a kashida",
      "  phrase: ب\u{640}\u{654}",
      "  year: 2",
      "            old site  table  usual",
      "    phrase         2      2      2           U+0628 ب",
      "                   0      ?      ?  unknown  U+0640+0654 \u{640}\u{654}",
      "    total          2      ?      ?",
      "    off by         0      ?      ?",
      "  unknown letter: U+0640+0654 \u{640}\u{654} rules out every convention",
      "  no convention yields 2",
      "",
      "1 of 2 chronograms matched.",
    ])
  })
}

test "a value for a lone madd or hamza doesn't apply to one on a letter" with scenarios {
  with_sample(() => {
    write_file(
      "conventions",
      "same U+0627+0653 آ\nsame U+0648+0654 ؤ\nconvention a\nvalue 1 U+0653 U+0654",
    )
    expect matches(run_on("A,ا\u{653}و\u{654},7,,")) == ["a"]
  })
}

test "he and a hamza that stands alone are two letters" with scenarios {
  with_sample(() => {
    expect matches(run_on("A,نالہء دل,121,,")) == ["hamza-alif"]
    expect matches(run_on("A,نال\u{6c2} دل,121,,")).is_empty()
  })
}

// ## Unknown letters

test "an unknown letter is reported once, and prevents a match" with scenarios {
  with_sample(() => {
    outcome = run_on(each("A,ښباغښ,1003,,", "A,باغ,1003,ښ,", "A,باغ,1003,,ښ"))
    expect labeled(outcome, "unknown letter") == ["U+069A ښ rules out every convention"]
    expect matches(outcome).is_empty() and outcome.exit_code == 1
  })
}

test "every unknown letter is reported, with its marks" with scenarios {
  with_sample(() => {
    outcome = run_on("A,\u{671}با\u{65f},3,ښ,و\u{659}")
    expect labeled(outcome, "unknown letter").map(line => copy line.cut(' ').0)
      == ["U+0671", "U+0627+065F", "U+069A", "U+0648+0659"]
  })
}

test "a letter rules out only the conventions that don't know it" with scenarios {
  with_sample(() => {
    write_file("conventions", "convention a\nconvention pashto\nvalue 60 ښ\nconvention b")
    outcome = run_on("A,ښا,61,,")
    expect labeled(outcome, "unknown letter") == ["U+069A ښ rules out a, b"]
    expect matches(outcome) == ["pashto"]
  })
}

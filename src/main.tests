import server/scenarios { run_command, write_file }
import ./old_site { OldSite }
import ./sample
import ./scenes/output { labeled, matches, refused }
import ./scenes/running { arguments, run_on, short_conventions }

// Runs a scene on a machine that has the sample's table and conventions.
pub fn with_sample(scene: fn()) {
  files: List<(Str, [u8])> = [
    ("letters", sample.letters.bytes),
    ("conventions", sample.conventions.bytes),
  ]
  scenarios.run(main, autostart: false, files: files, scene)
}

test "every matching convention is shown" with scenarios {
  with_sample(() => {
    outcome = run_on("Ghalib,آہ غالب بمرد,1285,,")
    expect matches(outcome) == ["usual", "full-te", "hamza-alif", "hint-head"]
    expect outcome.exit_code == 0
      and outcome.stdout.ends_with("\n1 of 1 chronogram matched, 0 only by combination.\n")
  })
}

test "no match is left out, however many there are" with scenarios {
  with_sample(() => {
    names = List.filled_by(300, at => "c{at}")
    write_file("conventions", names.map(name => "convention {name}\n").join(""))
    expect matches(run_on("A,ب,2,,")) == names
  })
}

test "each entry has its record as it was written, its sums and its verdict" with scenarios {
  with_sample(() => {
    write_file("conventions", "convention a")
    expect run_on("First,ب\u{64e},4,ج\u{650},1\nSecond,x,7,,").stdout.lines() == [
      "Line 2: First",
      "  phrase: ب\u{64e}",
      "  add: ج\u{650}",
      "  subtract: 1",
      "  year: 4",
      "              old site  table   a",
      "    phrase           2      2   2    U+0628 ب",
      "    add                     3   3    U+062C ج",
      "    subtract               -1  -1",
      "    total            2      4   4",
      "    off by          -2      0   0",
      "  match: a (old site 2, hints +2)",
      "",
      "Line 3: Second",
      "  phrase: x",
      "  year: 7",
      "            old site  table  a",
      "    phrase         0      ?  ?  unknown  U+0078 x",
      "    total          0      ?  ?",
      "    off by        -7      ?  ?",
      "  unknown letter: U+0078 x rules out every convention",
      "  no convention yields 7",
      "",
      "1 of 2 chronograms matched.",
    ]
  })
}

test "the old site's sum includes what its table gives to a mark" with scenarios {
  with_sample(() => {
    write_file("letters", sample.letters + "\u{654},1\n")
    expect labeled(run_on("A,و\u{654},6,,"), "match")[0]
      == "usual (old site 7, encoding accident -1)"
  })
}

test "a match says why the old site missed it" with scenarios {
  with_sample(() => {
    expect labeled(run_on("A,باغ و بہار,1217,,"), "match")[0] == "usual (old site 1217)"
    expect labeled(run_on("A,خا\u{643} مصل\u{649},791,,"), "match")[0]
      == "usual (old site 761, encoding accident +30)"
    expect labeled(run_on("A,رستخیز,1273,,جا"), "match")[0] == "usual (old site 1277, hints -4)"
    expect labeled(run_on("A,آب,4,,"), "match")
      == ["long-madd (old site 3, spelling convention +1)"]
    expect labeled(run_on("A,رحم\u{629},650,2,"), "match")
      == ["full-te (old site 248, encoding accident +5, spelling convention +395, hints +2)"]
  })
}

test "one chronogram with no match makes the exit code 1" with scenarios {
  with_sample(() => {
    outcome = run_on("A,باغ,1004,,\nB,باغ,1003,,")
    expect outcome.stdout.contains("  no convention yields 1004\n")
    expect outcome.exit_code == 1
      and outcome.stdout.ends_with("\n1 of 2 chronograms matched, 0 only by combination.\n")
  })
}

test "an unknown letter is reported once, and prevents a match" with scenarios {
  with_sample(() => {
    outcome = run_on(each("A,ښباغښ,1003,,", "A,باغ,1003,ښ,", "A,باغ,1003,,ښ"))
    expect labeled(outcome, "unknown letter") == ["U+069A ښ rules out every convention"]
    expect matches(outcome).is_empty() and outcome.exit_code == 1
  })
}

test "every unknown letter is reported, with its marks" with scenarios {
  with_sample(() => {
    outcome = run_on("A,\u{671}با\u{65f},3,ښ,و\u{659}")
    expect labeled(outcome, "unknown letter").map(line => copy line.cut(' ').0)
      == ["U+0671", "U+0627+065F", "U+069A", "U+0648+0659"]
  })
}

test "a letter rules out only the conventions that don't know it" with scenarios {
  with_sample(() => {
    write_file("conventions", "convention a\nconvention pashto\nvalue 60 ښ\nconvention b")
    outcome = run_on("A,ښا,61,,")
    expect labeled(outcome, "unknown letter") == ["U+069A ښ rules out a, b"]
    expect matches(outcome) == ["pashto"]
  })
}

test "the phrase is printed as it was written, but can't forge a line" with scenarios {
  with_sample(() => {
    phrase = " خا\u{643}\u{650}\u{200c} ا\u{653}\u{fefb}"
    expect labeled(run_on("A,{phrase},1,,"), "phrase") == [phrase]
    expect matches(run_on("\"A\n  match: x\",\"ب\n  match: x\",1,,")).is_empty()
  })
}

test "a mistake in any file is located, and nothing is counted" with scenarios {
  with_sample(() => {
    expect run_command(arguments) == refused("records: no such file or folder")
    expect run_on("A,ب,2,,\nB,ب,soon,,") == refused(`records:3: "soon" isn't a whole number`)
    write_file("letters", "letter,value\nاب,3")
    expect run_on("") == refused(`letters:2: "اب" isn't one letter`)
    write_file("conventions", "\nhints whole")
    expect run_on("") == refused(`conventions:2: this has to come after a "convention" line`)
  })
}

test "two pairs on one value line are refused" with scenarios {
  with_sample(() => {
    write_file("conventions", "{short_conventions}\nconvention pairs\nvalue 1 ء 2 آ")
    expect run_on("Water,آب,3,,")
      == refused(`conventions:9: "2" has a digit, but a "value" line takes just one number`)
  })
}

test "a phrase with no letters is refused" with scenarios {
  with_sample(() => {
    expect run_on("A,\u{64e} ؟,1003,1003,") == refused("records:2: the phrase has no letters")
    expect run_on("A, ,1003,1003,") == refused("records:2: the phrase is blank")
  })
}

test "an ignored sign beside a word, or an ignored digit in a phrase, counts for nothing"
    with scenarios {
  with_sample(() => {
    expect run_on(`A,"باغ "" ؟",1007,جا، ؟,`).exit_code == 0
    write_file("conventions", "ignore U+0020 ۴\nconvention a")
    expect matches(run_on("A,باغ ۴,1003,,")) == ["a"]
  })
}

test "a value for a lone madd or hamza doesn't apply to one on a letter" with scenarios {
  with_sample(() => {
    write_file(
      "conventions",
      "same U+0627+0653 آ\nsame U+0648+0654 ؤ\nconvention a\nvalue 1 U+0653 U+0654",
    )
    expect matches(run_on("A,ا\u{653}و\u{654},7,,")) == ["a"]
  })
}

test "he and a hamza that stands alone are two letters" with scenarios {
  with_sample(() => {
    expect matches(run_on("A,نالہء دل,121,,")) == ["hamza-alif"]
    expect matches(run_on("A,نال\u{6c2} دل,121,,")).is_empty()
  })
}

test "a stripper that changes letters stops the command" with scenarios {
  with_sample(() => {
    OldSite.strip_marks.answer_next("x")
    expect run_on("A,ب,2,,")
      == refused("conventions: the old module did more than strip vowel marks")
  })
}

test "any text in the editor's files is counted or refused" (
  phrase: Text,
  declaration: Text,
  row: Text,
) with scenarios {
  with_sample(() => {
    expect run_on("A,\"ب{phrase.replace("\"", "\"\"")}\",2,,").exit_code is 0 | 1
    write_file("letters", sample.letters + row)
    expect run_command(arguments).exit_code is 0 | 1 | 2
    write_file("conventions", "same {declaration}\n{sample.conventions}")
    expect run_command(arguments).exit_code is 0 | 1 | 2
  })
}

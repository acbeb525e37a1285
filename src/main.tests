import server/scenarios { CommandResult, run_command, write_file }
import ./old_site { OldSite }
import ./sample

const arguments = "--table letters --conventions conventions records"

fn with_sample(scene: fn()) {
  files: List<(Str, [u8])> = [
    ("letters", sample.letters.bytes),
    ("conventions", sample.conventions.bytes),
  ]
  scenarios.run(main, autostart: false, files: files, scene)
}

fn run_on(rows: Str) -> CommandResult {
  write_file("records", "title,phrase,year,add,subtract\n{rows}\n")
  run_command(arguments)
}

// Returns what follows the label on each line that has it.
fn labeled(outcome: CommandResult, label: Str) -> List<Text> {
  outcome.stdout.lines().filter_map(line => line.strip_prefix("  {label}: ").map(rest => copy rest))
}

fn matches(outcome: CommandResult) -> List<Text> {
  labeled(outcome, "match").map(line => copy line.cut(' ').0)
}

test "every matching convention is shown" with scenarios {
  with_sample(() => {
    outcome = run_on("Ghalib,آہ غالب بمرد,1285,,")
    expect matches(outcome) == ["usual", "full-te", "hamza-alif", "hint-head"]
    expect outcome.exit_code == 0 and outcome.stdout.ends_with("\n1 of 1 chronogram matched.\n")
  })
}

test "a match says why the old site missed it" with scenarios {
  with_sample(() => {
    expect labeled(run_on("A,باغ و بہار,1217,,"), "match")[0] == "usual (old site 1217)"
    expect labeled(run_on("A,خا\u{643} مصل\u{649},791,,"), "match")[0]
      == "usual (old site 761, encoding accident +30)"
    expect labeled(run_on("A,رستخیز,1273,,جا"), "match")[0] == "usual (old site 1277, hints -4)"
    expect labeled(run_on("A,آب,4,,"), "match")
      == ["long-madd (old site 3, spelling convention +1)"]
    expect labeled(run_on("A,رحم\u{629},650,2,"), "match")
      == ["full-te (old site 248, encoding accident +5, spelling convention +395, hints +2)"]
  })
}

test "one chronogram with no match makes the exit code 1" with scenarios {
  with_sample(() => {
    outcome = run_on("A,باغ,1004,,\nB,باغ,1003,,")
    expect outcome.stdout.contains("  no convention yields 1004\n")
    expect outcome.exit_code == 1 and outcome.stdout.ends_with("\n1 of 2 chronograms matched.\n")
  })
}

test "an unknown letter is reported once, and prevents a match" with scenarios {
  with_sample(() => {
    outcome = run_on(each("A,ښباغښ,1003,,", "A,باغ,1003,ښ,", "A,باغ,1003,,ښ"))
    expect labeled(outcome, "unknown letter") == ["U+069A ښ rules out every convention"]
    expect matches(outcome).is_empty() and outcome.exit_code == 1
  })
}

test "a letter rules out only the conventions that don't know it" with scenarios {
  with_sample(() => {
    write_file("conventions", "convention a\nconvention pashto\nvalue 60 ښ\nconvention b")
    outcome = run_on("A,ښا,61,,")
    expect labeled(outcome, "unknown letter") == ["U+069A ښ rules out a, b"]
    expect matches(outcome) == ["pashto"]
  })
}

test "the phrase is printed as it was written, but can't forge a line" with scenarios {
  with_sample(() => {
    phrase = " خا\u{643}\u{650}\u{200c} ا\u{653}\u{fefb}"
    expect labeled(run_on("A,{phrase},1,,"), "phrase") == [phrase]
    expect matches(run_on("\"A\n  match: x\",\"ب\n  match: x\",1,,")).is_empty()
  })
}

fn refused(message: Str) -> CommandResult {
  CommandResult { exit_code: 2, stderr: "chronogram: {message}\n" }
}

test "a mistake in any file is located, and nothing is counted" with scenarios {
  with_sample(() => {
    expect run_command(arguments) == refused("records: no such file or folder")
    expect run_on("A,ب,2,,\nB,ب,soon,,") == refused(`records:3: "soon" isn't a whole number`)
    write_file("letters", "letter,value\nاب,3")
    expect run_on("") == refused(`letters:2: "اب" isn't one letter`)
    write_file("conventions", "\nhints whole")
    expect run_on("") == refused(`conventions:2: this has to come after a "convention" line`)
  })
}

test "a stripper that changes letters stops the command" with scenarios {
  with_sample(() => {
    OldSite.strip_marks.answer_next("x")
    expect run_on("A,ب,2,,")
      == refused("conventions: the old module did more than strip vowel marks")
  })
}

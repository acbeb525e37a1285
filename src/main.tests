// The command's exit codes, and its refusal of files. Its other scenes are in scenes/, by subject.
import server/scenarios { run_command, write_file }
import ./old_site { OldSite }
import ./sample
import ./scenes/output { refused }
import ./scenes/running { arguments, run_on, short_conventions }

// Runs a scene on a machine that has the sample's table and conventions.
pub fn with_sample(scene: fn()) {
  files: List<(Str, [u8])> = [
    ("letters", sample.letters.bytes),
    ("conventions", sample.conventions.bytes),
  ]
  scenarios.run(main, autostart: false, files: files, scene)
}

test "one chronogram with no match makes the exit code 1" with scenarios {
  with_sample(() => {
    outcome = run_on("A,باغ,1004,,\nB,باغ,1003,,")
    expect outcome.stdout.contains("  no convention yields 1004\n")
    expect outcome.exit_code == 1
      and outcome.stdout.ends_with("\n1 of 2 chronograms matched, 0 only by combination.\n")
  })
}

test "a mistake in any file is located, and nothing is counted" with scenarios {
  with_sample(() => {
    expect run_command(arguments) == refused("records: no such file or folder")
    expect run_on("A,ب,2,,\nB,ب,soon,,") == refused(`records:3: "soon" isn't a whole number`)
    write_file("letters", "letter,value\nاب,3")
    expect run_on("") == refused(`letters:2: "اب" isn't one letter`)
    write_file("conventions", "\nhints whole")
    expect run_on("") == refused(`conventions:2: this has to come after a "convention" line`)
  })
}

test "two pairs on one value line are refused" with scenarios {
  with_sample(() => {
    write_file("conventions", "{short_conventions}\nconvention pairs\nvalue 1 ء 2 آ")
    expect run_on("Water,آب,3,,")
      == refused(`conventions:9: "2" has a digit, but a "value" line takes just one number`)
  })
}

test "a stripper that changes letters stops the command" with scenarios {
  with_sample(() => {
    OldSite.strip_marks.answer_next("x")
    expect run_on("A,ب,2,,")
      == refused("conventions: the old module did more than strip vowel marks")
  })
}

test "any text in the editor's files is counted or refused" (
  phrase: Text,
  declaration: Text,
  row: Text,
) with scenarios {
  with_sample(() => {
    expect run_on("A,\"ب{phrase.replace("\"", "\"\"")}\",2,,").exit_code is 0 | 1
    write_file("letters", sample.letters + row)
    expect run_command(arguments).exit_code is 0 | 1 | 2
    write_file("conventions", "same {declaration}\n{sample.conventions}")
    expect run_command(arguments).exit_code is 0 | 1 | 2
  })
}

// Whatever a convention is named, its name keeps its place and can't act on a terminal.
import server/scenarios { run_command, write_file }
import ../main { with_sample }
import ./drawn { NamePart }
import ./output { matches, printed, refused, word_ends }
import ./running { arguments, run_brief, run_on, te_and_madd, write_conventions }

test "an Urdu name is followed by a left-to-right mark in the heading, and not below it"
    with scenarios {
  with_sample(() => {
    write_file("conventions", "convention عام\nconvention خاص\nvalue 2 ا\nconvention tables\n")
    expect run_on("Garden,باغ,1004,,").stdout.lines() == [
      "Line 2: Garden",
      "  phrase: باغ",
      "  year: 1004",
      "            old site  table   عام\u{200e}   خاص\u{200e}  tables",
      "    phrase         2      2     2     2       2            U+0628 ب",
      "                   1      1     1     2       1  spelling  U+0627 ا",
      "                1000   1000  1000  1000    1000            U+063A غ",
      "    total       1003   1003  1003  1004    1003",
      "    off by        -1     -1    -1     0      -1",
      "  match: خاص (old site 1003, spelling convention +1)",
      "",
      "1 of 1 chronogram matched.",
    ]
  })
}

test "a direction mark in a convention's name is spelled out in the heading too" with scenarios {
  with_sample(() => {
    write_file("conventions", "convention a\nconvention a\u{200e}")
    outcome = run_on("A,ب,2,,")
    expect outcome.stdout.lines()[3] == "            old site  table  a  a<U+200E>\u{200e}"
    expect matches(outcome) == ["a", "a<U+200E>"]
  })
}

test "an Urdu name in a brief line is followed by a left-to-right mark" with scenarios {
  conventions = "convention عام;convention up;value 1 ء;convention مد;value 0 آ;combine up مد"
  with_sample(() => {
    write_conventions("{te_and_madd};{conventions}")
    expect run_brief(["1857 uprising,باغ,1003,,", "غدر,آب ء,3,,"]) == printed(0, [
      "Line 2: 1003 by عام\u{200e}, up, مد\u{200e}: 1857 uprising",
      "Line 3: 3 by عام\u{200e}, up+مد\u{200e}: غدر",
      "2 of 2 chronograms matched, 0 only by combination.",
    ])
  })
}

test "a convention can't be named table" with scenarios {
  with_sample(() => {
    write_file("conventions", "convention table\n")
    expect run_on("Garden,باغ,1003,,")
      == refused("conventions:1: the name table is reserved for the editor's table")
    write_file("conventions", "convention Table\nconvention tables\nconvention stable\n")
    expect matches(run_on("Garden,باغ,1003,,")) == ["Table", "tables", "stable"]
  })
}

// ## Conventions with any names

// Returns true if a space follows text that may run right to left. Only then can a display join two
// cells of a line that starts in Latin letters, and swap them.
fn may_be_reordered(line: Str) -> Bool {
  var may_run_leftward = false
  for char in line.chars {
    if char == ' ' and may_run_leftward { return true }
    if Int(char) > 127 { may_run_leftward = true }
    if char is 'a'..='z' | 'A'..='Z' | '\u{200e}' { may_run_leftward = false }
  }

  false
}

test "each column stands under its own name" (drawn: List<(NamePart, NamePart)>) with scenarios {
  var shown_by_name = Map<Text, Text>()
  for (first, second) in drawn {
    shown_by_name[first.text + second.text] = first.shown + second.shown
  }

  shown_by_name["a"] = "a"

  with_sample(() => {
    write_file("conventions", shown_by_name.map((name, _) => "convention {name}\n").join(""))
    lines = run_on("A,غ,1000,,").stdout.lines().map(line => copy line)
    (heading, totals) = (lines[3], lines[5])
    expect not may_be_reordered(heading)
    expect heading.replace("\u{200e}", "").words().map(word => copy word)[3..]
      == shown_by_name.values()
    expect word_ends(heading)[1..] == word_ends(totals)[1..]
  })
}

test "no name in a brief line can change places with another, or with the title" (
  drawn: List<(NamePart, NamePart)>,
) with scenarios {
  names = Set.of(drawn.map(((first, second)) => first.text + second.text) + ["a"]).keys()
  with_sample(() => {
    write_file("conventions", names.map(name => "convention {name}\n").join(""))
    heading = copy run_on("1857 uprising,غ,1000,,").stdout.lines()[3]
    line = copy run_command("--brief {arguments}").stdout.lines()[0]
    expect not may_be_reordered(line)
    expect line == "Line 2: 1000 by {heading.words().list()[3..].join(", ")}: 1857 uprising"
  })
}

test "nothing from the editor's files can act on a terminal" with scenarios {
  part = each(NamePart.all)
  text = "ب{part.text}ب"
  with_sample(() => {
    write_file("conventions", "convention {text}\nconvention {text}2\nvalue 1 x")
    outcome = run_on("{text},{text},1,{text},{text}\nB,x,1,,")
    expect matches(outcome) == ["ب{part.shown}ب2"]
    expect outcome.stdout.char_list().filter(char => char != '\n' and char.is_unsafe_to_print())
      == "\u{200e}".repeat(4).char_list()  // There are two headings, with two names in each.
  })
}

// chronogram --table LETTERS --conventions CONVENTIONS [--brief] CHRONOGRAMS
//
// Lists the conventions under which each chronogram's letters add up to its recorded year.
import cli
import glue
import io
import system
import ./chronograms { Chronogram, has_letters_throughout }
import ./declarations { Declarations }
import ./display { printable }
import ./findings { Finding, has_match, needs_combination }
import ./mistake { Mistake }
import ./old_site { OldTable }
import ./report
import ./rules { Rules }
import ./verse { AlteredText }

// Lists the conventions under which each chronogram yields its recorded year.
data Options {
  chronograms: cli.File,  // CSV with the columns title, phrase, year, add and subtract
  letters: cli.File,      // CSV with the columns letter and value
  conventions: cli.File,  // the declared encodings and conventions
  brief: Bool,            // give one line to each chronogram that a convention matches alone
}

Options is cli.Cli {
  chronograms as "CHRONOGRAMS", letters as "--table FILE", conventions as "--conventions FILE"
}

type Failure { message: Text }

fn read_file<T: Owned>(
  file: cli.File,
  parse: fn(Str) -> T fails Mistake | AlteredText | glue.LibraryError,
) -> T {
  text = io.read_text(file.path()) catch e { fail Failure { message: "{e.unquoted()}" } }

  parse(text) catch e {
    message = match e {
      Mistake(mistake) => "{file.text()}:{mistake.line}: {mistake.message}"
      AlteredText(_) => "{file.text()}: the old module did more than strip vowel marks"
      glue.LibraryError(error) => "{file.text()}: the old module can't read it: {error.message}"
    }

    fail Failure { message }
  }
}

// Returns true if every chronogram has a match.
fn print_reports(rules: Rules, old_table: OldTable, records: [Chronogram], is_brief: Bool) -> Bool {
  claim result == every chronogram in records { has_match(chronogram.puzzle(rules), rules) }

  // Each chronogram gets an entry, and then there's the summary.
  claim Console.print.calls.size == records.size + 1

  // The entries come in the file's order. What's found for each doesn't depend on `is_brief`.
  claim before report.describe(chronogram, _, finding, is_shortened) {
    is_shortened == is_brief
      and last Finding.of(counted, counted_by, _) returned found
      and identical(counted, chronogram)
      and identical(counted_by, rules)
      and identical(found, finding)
  }

  claim before Console.print(text) {
    if records.get(Console.print.calls.size) is some(next) {
      last report.describe(chronogram, _, _, _) returned entry
        and identical(chronogram, next)
        and text == entry
    } else {
      last closing_line returned line and text == line
    }
  }

  // The closing line doesn't depend on it either.
  claim before closing_line(matched, only_by_combination, size, has_combinations) {
    matched == records.count(chronogram => has_match(chronogram.puzzle(rules), rules))
      and only_by_combination
        == records.count(chronogram => needs_combination(chronogram.puzzle(rules), rules))
      and size == records.size
      and has_combinations == not rules.combinable.is_empty()
  }

  var matched = 0, only_by_combination = 0
  for at, chronogram in records {
    invariant every done in records[..at] { done.puzzle(rules) returns _ }

    // The count falls behind for good at the first chronogram that has no match.
    invariant matched <= at
      and (matched == at) == every done in records[..at] { has_match(done.puzzle(rules), rules) }
    invariant matched == records[..at].count(done => has_match(done.puzzle(rules), rules))
    invariant only_by_combination
      == records[..at].count(done => needs_combination(done.puzzle(rules), rules))

    finding = Finding.of(chronogram, rules, old_table)
    if not finding.matches.is_empty() { matched += 1 }
    if finding.is_only_by_combination() { only_by_combination += 1 }
    Console.print(report.describe(chronogram, rules, finding, is_brief))
  }

  Console.print(
    closing_line(matched, only_by_combination, records.size, not rules.combinable.is_empty())
  )
  matched == records.size
}

fn closing_line(
  matched: Int,
  only_by_combination: Int,
  size: Size,
  has_combinations: Bool,
) -> Text {
  var summary = "{matched.with_commas()} of {size.with_noun("chronogram", "chronograms")} matched"
  if has_combinations {
    summary.add(", {only_by_combination.with_commas()} only by combination")
  }

  "{summary}."
}

fn run(options: Options) -> Bool {
  // All the chronograms that were read are reported, and their verdict is the answer.
  claim before print_reports(_, _, reported) {
    any read_file<List<Chronogram>>(_, _) returned records { reported == records }
  }

  // Nothing is counted, under the rules that count it, whose phrase or words have no letters.
  claim before print_reports(counted_by, _, reported) {
    every chronogram in reported { has_letters_throughout(chronogram, counted_by) }
  }

  claim if succeeds { last print_reports returned verdict and result == verdict }

  declarations = read_file(options.conventions, text => Declarations.read(text))
  (rules, old_table) =
    read_file(options.letters, text => (Rules.read(text, declarations), OldTable.parse(text)))
  records = read_file(options.chronograms, text => chronograms.read(text, rules))
  print_reports(rules, old_table, records, options.brief)
}

fn main() -> u8 {
  // Exit codes 0 and 1 are verdicts, so they mean that the whole report was written.
  claim if result <= 1 {
    after run(_) returned _ { Stdout.flush returned :done }
  }

  options = cli.read<Options>("chronogram") catch e { return cli.report(e) }
  all_matched = run(options) catch failure {
    return io.report(2, "chronogram: {system.unquoted_line(printable(failure.message))}")
  }

  if Stdout.flush() is not :done {
    return io.report(3, "chronogram: the report couldn't be written in full")
  }

  if all_matched { 0 } else { 1 }
}

// Words what was found for one chronogram.
import ./chronograms { Chronogram, RecordedHint }
import ./comparison { Explanation }
import ./counting { Convention, Puzzle }
import ./display { marked_name, printable }
import ./encodings { Letter }
import ./findings { Finding, Match }
import ./notation { code_points, text_of }
import ./rules { Rules }
import ./worksheet

// Printing adds a line break, so only a full entry is followed by a blank line.
pub fn describe(chronogram: Chronogram, rules: Rules, finding: Finding, is_brief: Bool) -> Text {
  // A chronogram that needs an editor's eye is never shortened.
  claim entry_lines called == not (is_brief and finding.is_matched_alone())

  if is_brief and finding.is_matched_alone() {
    return brief_lines(chronogram, rules, finding).join("\n")
  }

  entry_lines(chronogram, rules, finding).map(line => line + "\n").join("")
}

// An unknown letter is always reported, even if it rules out only some of the conventions.
fn brief_lines(chronogram: Chronogram, rules: Rules, finding: Finding) -> List<Text> {
  claim result.first() == brief_line(chronogram, finding)
  claim every line in unknown_letter_lines(rules.conventions, finding.puzzle) {
    result.has(printable(line))
  }

  [brief_line(chronogram, finding)]
    + unknown_letter_lines(rules.conventions, finding.puzzle).map(line => printable(line))
}

// The title comes last, so that right-to-left text in it can't reorder the rest.
fn brief_line(chronogram: Chronogram, finding: Finding) -> Text {
  names = finding.matches.map(found => marked_name(found.convention.name())).join(", ")
  "Line {chronogram.line}: {chronogram.year} by {names}: {printable(chronogram.title)}"
}

fn entry_lines(chronogram: Chronogram, rules: Rules, finding: Finding) -> List<Text> {
  claim every found in finding.matches { result.has(printable(match_line(found))) }

  var lines = heading(chronogram).map(line => printable(line))
  for line in worksheet.lines(rules, finding) { lines.push("    {line}") }
  lines.append(unknown_letter_lines(rules.conventions, finding.puzzle).map(line => printable(line)))
  for found in finding.matches { lines.push(printable(match_line(found))) }
  if finding.matches.is_empty() { lines.push("  no convention yields {chronogram.year}") }
  if finding.combinations_tried > 0 {
    lines.push("  combinations tried: {finding.combinations_tried}")
  }

  lines
}

fn heading(chronogram: Chronogram) -> List<Text> {
  var lines: List<Text> = [
    "Line {chronogram.line}: {chronogram.title}",
    "  phrase: {chronogram.phrase.written}",
  ]

  for hint in chronogram.hints { lines.push("  {hint.sign.name}: {hint_text(hint)}") }
  lines.push("  year: {chronogram.year}")
  lines
}

fn hint_text(hint: RecordedHint) -> Text {
  match hint.clue {
    :number(number) => "{number}"
    :words(verse) => verse.written
  }
}

// Returns a line for each letter that some convention has no value for.
fn unknown_letter_lines(conventions: [Convention], puzzle: Puzzle) -> List<Text> {
  var ruled_out = Map<Letter, Set<Text>>()
  for convention in conventions {
    for letter in convention.unknown_letters(puzzle) {
      _ = ruled_out.get_or_insert(letter, Set()).add(convention.name())
    }
  }

  ruled_out.map((letter, names) => {
    which = if names.size == conventions.size {
      "every convention"
    } else {
      names.keys().join(", ")
    }

    "  unknown letter: {code_points(letter)} {text_of(letter)} rules out {which}"
  })
}

fn match_line(found: Match) -> Text {
  "  match: {found.convention.name()} ({causes(found.explanation)})"
}

fn causes(explanation: Explanation) -> Text {
  var parts: List<Text> = ["old site {explanation.old_sum}"]
  if explanation.encoding is some(amount) { parts.push("encoding accident {signed(amount)}") }
  if explanation.spelling is some(amount) { parts.push("spelling convention {signed(amount)}") }
  if explanation.hints is some(amount) { parts.push("hints {signed(amount)}") }
  parts.join(", ")
}

fn signed(amount: Int) -> Text {
  if amount > 0 { "+{amount}" } else { "{amount}" }
}

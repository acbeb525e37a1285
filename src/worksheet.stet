// Lays out a chronogram's sums letter by letter, with a column for each way of counting.
//
// The letters come last in their rows, so that right-to-left text can't reorder the numbers.
import unicode
import ./cells { Place, Term }
import ./comparison { is_encoding_accident, is_variant }
import ./counting { Convention, Definition, Hint, Sign, over_table }
import ./declarations { table_column }
import ./display { marked_name, printable }
import ./encodings { Letter, WrittenLetter }
import ./findings { Finding }
import ./notation { code_points, text_of }
import ./rules { Rules }

const unknown = "?"
const not_counted = "."

type Row {
  label: Text,
  old_site: Text = "",
  cells: List<Text>,
  note: Text = "",
  written: Text = "",
}

// The lines are ready to print. `printable` would spell out the marks that the heading needs.
pub fn lines(rules: Rules, finding: Finding) -> List<Text> {
  columns = [over_table(Definition { name: table_column }, rules.table_values)]
    + rules.conventions
    + finding.matches.filter(found => found.is_combination).map(found => found.convention)
  names = columns.map(column => printable(column.name()))
  var rows =
    [Row { label: "", old_site: "old site", cells: names }] + phrase_rows(rules, columns, finding)
  for hint in finding.written.hints { rows.append(hint_rows(hint, rules, columns)) }
  rows.append(total_rows(columns, finding))

  alignments = [unicode.Align.left] + List.filled(columns.size + 1, unicode.Align.right)
  cells = rows.map(row => [row.label, row.old_site] + row.cells + [row.note, row.written])
  var aligned = unicode.format_table(cells, alignments).lines().map(line => copy line)
  aligned[0] = keep_names_in_order(aligned[0], columns)
  aligned
}

// The names' marks go in after the layout, since `format_table` drops them.
fn keep_names_in_order(heading: Str, columns: [Convention]) -> Text {
  var marked = "", rest = heading
  for column in columns {
    name = printable(column.name())
    (before, some(after)) = rest.cut_text(name) else panic("the heading has every name")
    marked.add("{before}{marked_name(column.name())}")
    rest = after
  }

  marked + rest
}

fn phrase_rows(rules: Rules, columns: [Convention], finding: Finding) -> List<Row> {
  var rows = List<Row>()
  for at, written in finding.written.phrase {
    letter = written.letter
    old_value = finding.old_values[at]
    rows.push(Row {
      label: if at == 0 { "phrase" } else { "" },
      old_site: "{old_value}",
      cells: cells_of(Term { item: :letter(letter), place: :phrase }, columns),
      note: note(rules, letter, is_encoding_accident(rules.table_values, letter, old_value)),
      written: identify(written),
    })
  }

  rows
}

// The old site knew nothing of hints, so its column is blank.
fn hint_rows(hint: Hint<WrittenLetter>, rules: Rules, columns: [Convention]) -> List<Row> {
  match hint.amount {
    :number(number) => [
      Row {
        label: hint.sign.name,
        cells: cells_of(
          Term { item: :number(number), place: :hint_start, sign: hint.sign },
          columns,
        ),
      },
    ]
    :letters(letters) => word_rows(hint.sign, letters, rules, columns)
  }
}

fn word_rows(
  sign: Sign,
  letters: [WrittenLetter],
  rules: Rules,
  columns: [Convention],
) -> List<Row> {
  var rows = List<Row>()
  for at, written in letters {
    letter = written.letter
    place: Place = if at == 0 { :hint_start } else { :rest_of_hint }
    rows.push(Row {
      label: if at == 0 { sign.name } else { "" },
      cells: cells_of(Term { item: :letter(letter), place, sign }, columns),
      note: note(rules, letter, false),
      written: identify(written),
    })
  }

  rows
}

fn total_rows(columns: [Convention], finding: Finding) -> List<Row> {
  old_sum = finding.old_values.sum()
  year = Int(finding.puzzle.year)
  totals = columns.map(column => column.total(finding.puzzle))
  [
    Row { label: "total", old_site: "{old_sum}", cells: totals.map(total => less(total, 0)) },
    Row {
      label: "off by",
      old_site: "{old_sum - year}",
      cells: totals.map(total => less(total, year)),
    },
  ]
}

fn less(total: Int?, amount: Int) -> Text {
  if total is some(known) { "{known - amount}" } else { unknown }
}

fn cells_of(term: Term, columns: [Convention]) -> List<Text> {
  columns.map(column => match term.cell_under(column) {
    :worth(value) => "{value}"
    :unknown => unknown
    :not_counted => not_counted
  })
}

// Says why a row's numbers differ.
fn note(rules: Rules, letter: Letter, is_accident: Bool) -> Text {
  if not rules.conventions.any(convention => convention.values.has(letter)) { return "unknown" }

  var reasons = List<Text>()
  if is_accident { reasons.push("encoding") }
  if rules.conventions.any(convention => is_variant(rules.table_values, convention, letter)) {
    reasons.push("spelling")
  }

  reasons.join(", ")
}

// Encodings of one letter look alike, so the code points are given too.
fn identify(written: WrittenLetter) -> Text {
  if written.continues_ligature {
    return "(in the ligature) {printable(text_of(written.letter))}"
  }

  "{code_points(written.chars)} {printable(text_of(written.chars))}"
}

// Lays out a chronogram's sums letter by letter, with a column for each way of counting.
//
// The letters come last in their rows, so that right-to-left text can't reorder the numbers.
import unicode
import ./cells { Term, cell_under, plain_term }
import ./comparison { is_encoding_accident, is_variant }
import ./counting { Convention, Definition, over_table }
import ./declarations { table_column }
import ./display { marked_name, printable }
import ./encodings { Letter, WrittenLetter }
import ./findings { ComparedTerm, Finding }
import ./notation { code_points, text_of }
import ./rules { Rules }

const unknown = "?"
const not_counted = "."

type Row {
  label: Text,
  old_site: Text = "",
  cells: List<Text>,
  note: Text = "",
  written: Text = "",
}

// The lines are ready to print. `printable` would spell out the marks that the heading needs.
pub fn lines(rules: Rules, finding: Finding) -> List<Text> {
  columns = [over_table(Definition { name: table_column }, rules.table_values)]
    + rules.conventions
    + finding.matches.filter(found => found.is_combination).map(found => found.convention)
  names = columns.map(column => printable(column.name()))
  var rows: List<Row> = [Row { label: "", old_site: "old site", cells: names }]
  for at, compared in finding.terms {
    label = if at == 0 { "phrase" } else { hint_label(compared.term) }
    rows.push(term_row(label, compared, rules, columns))
  }

  rows.append(total_rows(columns, finding))

  alignments = [unicode.Align.left] + List.filled(columns.size + 1, unicode.Align.right)
  cells = rows.map(row => [row.label, row.old_site] + row.cells + [row.note, row.written])
  var aligned = unicode.format_table(cells, alignments).lines().map(line => copy line)
  aligned[0] = keep_names_in_order(aligned[0], columns)
  aligned
}

// The names' marks go in after the layout, since `format_table` drops them.
fn keep_names_in_order(heading: Str, columns: [Convention]) -> Text {
  var marked = "", rest = heading
  for column in columns {
    name = printable(column.name())
    (before, some(after)) = rest.cut_text(name) else panic("the heading has every name")
    marked.add("{before}{marked_name(column.name())}")
    rest = after
  }

  marked + rest
}

fn hint_label(term: Term<WrittenLetter>) -> Str {
  if term.place is :hint_start { term.sign.name } else { "" }
}

fn term_row(label: Str, compared: ComparedTerm, rules: Rules, columns: [Convention]) -> Row {
  cells = cells_of(plain_term(compared.term), columns)
  match compared.term.item {
    :number(_) => Row { label, cells }
    :letter(written) => Row {
      label,
      old_site: if compared.old_value is some(value) { "{value}" } else { "" },
      cells,
      note: note(rules, written.letter, compared.old_value),
      written: identify(written),
    }
  }
}

fn total_rows(columns: [Convention], finding: Finding) -> List<Row> {
  old_sum = finding.terms.filter_map(compared => compared.old_value).sum()
  year = Int(finding.puzzle.year)
  totals = columns.map(column => column.total(finding.puzzle))
  gaps = totals.map(total => total.map(known => known - year))
  [
    Row { label: "total", old_site: "{old_sum}", cells: totals.map(number_or_unknown) },
    Row { label: "off by", old_site: "{old_sum - year}", cells: gaps.map(number_or_unknown) },
  ]
}

fn number_or_unknown(number: Int?) -> Text {
  if number is some(known) { "{known}" } else { unknown }
}

fn cells_of(term: Term, columns: [Convention]) -> List<Text> {
  columns.map(column => match cell_under(term, column) {
    :worth(value) => "{value}"
    :unknown => unknown
    :not_counted => not_counted
  })
}

// Says why a row's numbers differ.
fn note(rules: Rules, letter: Letter, old_value: Size?) -> Text {
  if not rules.conventions.any(convention => convention.values.has(letter)) { return "unknown" }

  var reasons = List<Text>()
  if old_value is some(value) and is_encoding_accident(rules.table_values, letter, value) {
    reasons.push("encoding")
  }

  if rules.conventions.any(convention => is_variant(rules.table_values, convention, letter)) {
    reasons.push("spelling")
  }

  reasons.join(", ")
}

// Encodings of one letter look alike, so the code points are given too.
fn identify(written: WrittenLetter) -> Text {
  if written.continues_ligature {
    return "(in the ligature) {printable(text_of(written.letter))}"
  }

  "{code_points(written.chars)} {printable(text_of(written.chars))}"
}

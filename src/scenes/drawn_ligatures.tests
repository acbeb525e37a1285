// Compares drawn ligatures, under drawn declarations, with their letters spelled out.
import server/scenarios { write_file }
import ../main { with_sample }
import ./output { Worksheet }
import ./running { run_on }

// A character, and what it may be declared to stand for.
table Sort       | text: Str  | plain: Str  | is_ligature: Bool {
  lam            | "ل"        | "ل"         | false
  alif           | "ا"        | "ا"         | false
  madd           | "\u{653}"  | "\u{653}"   | false
  pen_name       | "\u{614}"  | "\u{614}"   | false
  kashida        | "\u{640}"  | "\u{640}"   | false
  alif_madd      | "\u{622}"  | "ا\u{653}"  | false
  high_hamza     | "\u{674}"  | "\u{654}"   | false
  ye_hamza       | "\u{6d3}"  | "ی\u{654}ے" | true
  lam_alif       | "\u{fefb}" | "لا"        | true
  final_lam_alif | "\u{fefc}" | "لا"        | true
  muhammad       | "\u{fdf4}" | "محمد"      | true
  with_sign      | "\u{e000}" | "لا\u{614}" | true
  kashida_first  | "\u{e001}" | "\u{640}ل"  | true
  kashida_last   | "\u{e002}" | "ل\u{640}"  | true
  mark_first     | "\u{e003}" | "\u{654}ا"  | true
}

// What the editor says of those characters. All but `undeclared` stand for their plain encodings.
data Setting { undeclared: Set<Sort>, ignores_pen_name: Bool, ignores_kashida: Bool }

fn Setting.plain(self, sort: Sort) -> Text {
  if @undeclared.has(sort) { sort.text } else { sort.plain }
}

fn Setting.ignores(self, char: Char) -> Bool {
  (@ignores_pen_name and char == '\u{614}') or (@ignores_kashida and char == '\u{640}')
}

fn Setting.conventions(self) -> Text {
  var lines =
    Sort.all.filter(sort => @plain(sort) != sort.text).map(sort => "same {sort.plain} {sort.text}")
  if @ignores_pen_name { lines.push("ignore U+0614") }
  if @ignores_kashida { lines.push("ignore U+0640") }
  lines.join("\n") + "\nconvention a"
}

fn table_of(values: Map<Sort, u8>) -> Text {
  "letter,value\nب,2\n" + values.map((sort, value) => "{sort.text},{value}\n").join("")
}

// Returns the text in its plain encoding, without its ignored marks.
fn Setting.as_counted(self, text: Str) -> Text {
  var plain = copy text
  for sort in Sort.all { plain = plain.replace(sort.text, @plain(sort)) }
  if @ignores_pen_name { plain.replace("\u{614}", "") } else { plain }
}

test "the old site's sum is the site's own, whatever is declared" (
  setting: Setting,
  values: Map<Sort, u8>,
  phrase: List<Sort>,
) with scenarios {
  var usable = copy values
  usable.retain((sort, _) => not setting.plain(sort).char_list().any(char => setting.ignores(char)))
  var of_letters = copy usable
  of_letters.retain((sort, _) => not sort.is_ligature or setting.undeclared.has(sort))
  row = "A,{phrase.map(sort => sort.text).join("")}ب,0,,"

  with_sample(() => {
    write_file("conventions", setting.conventions())
    write_file("letters", table_of(values))
    expect run_on(row).stderr.contains("is ignored") == (usable.size < values.size)

    write_file("letters", table_of(usable))
    totals = Worksheet.of(run_on(row)).totals()
    expect totals.old_site == "{phrase.sum(sort => Int(usable.get(sort) else 0)) + 2}"

    // No other sum depends on a ligature's row, or on whether it's spelled out.
    write_file("letters", table_of(of_letters))
    spelled_out = phrase.map(sort => setting.plain(sort)).join("")
    expect Worksheet.of(run_on("A,{spelled_out}ب,0,,")).totals().cells == totals.cells
  })
}

test "each letter's row names the letter that it counts" (setting: Setting, sorts: List<Sort>)
    with scenarios {
  text = sorts.map(sort => sort.text).join("") + "ب"
  spelled_out = setting.as_counted(text)
  with_sample(() => {
    write_file("conventions", setting.conventions())
    write_file("letters", table_of(Map()))
    letters = Worksheet.of(run_on("A,{spelled_out},0,{spelled_out},")).letter_names()
    names = Worksheet.of(run_on("A,{text},0,{text},")).letter_names()
    expect names.size == letters.size and letters.last() == "ب"
    for at, name in names {
      if name.strip_prefix("(in the ligature) ") is some(letter) {
        expect letter == letters[at]
      } else {
        expect setting.as_counted(name).starts_with(letters[at])
      }
    }
  })
}

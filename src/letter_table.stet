// Reads the editor's table of letters, which is the same file that the old module reads.
import unicode
import ./alphabet { Alphabet }
import ./counting { Values }
import ./letter_checks { countable_letter, set_value, valued_though_ignored, valued_twice }
import ./numbers { read_number }
import ./sheet { Row }

// A ligature's row counts for the old site alone, so it's checked and then left out.
pub fn read(text: Str, alphabet: Alphabet) -> Values {
  var values = Values(), seen_ligatures = Map<Char, u32>()
  for row in sheet.read(text, ["letter", "value"]) {
    match row.cell("letter").char_list() {
      [char] if alphabet.encodings.is_ligature(char) =>
        check_ligature(char, row, alphabet, edit seen_ligatures)
      chars => {
        letter = countable_letter(alphabet, chars, row.line)
        set_value(edit values, letter, read_value(row), row.line)
      }
    }
  }

  values
}

// `seen` has the value that each ligature got from an earlier row.
fn check_ligature(ligature: Char, row: Row, alphabet: Alphabet, edit seen: Map<Char, u32>) {
  if alphabet.encodings.plain(ligature).any(char => alphabet.ignored.has(char)) {
    fail valued_though_ignored([ligature], row.line)
  }

  value = read_value(row)
  earlier = seen.get_or_insert(ligature, value)
  if earlier != value { fail valued_twice([ligature], earlier, row.line) }
}

fn read_value(row: Row) -> u32 { read_number(unicode.trim(row.cell("value")), row.line) }

// Reads the editor's conventions file. README.md describes its lines.
import unicode
import ./alphabet { Alphabet }
import ./counting { Definition, HintReading }
import ./hints { are_alike_in_hints }
import ./letter_checks { check_survives_stripping, countable_letter, one_letter, set_value }
import ./mistake { Mistake }
import ./notation { code_points, read_chars }
import ./numbers { read_number }

// The name of the worksheet's column for the editor's table.
pub const table_column = "table"

// This goes between the names of a combination's members.
pub const joiner = "+"

const max_combined = 12

// `combinable` has the names on each `combine` line.
pub data Declarations {
  alphabet: Alphabet,
  conventions: List<Definition>,
  combinable: List<Set<Text>> = [],
}

pub fn Declarations.read(text: Str) -> Declarations {
  claim if succeeds { have_own_names(result.conventions) }
  claim if succeeds { value_no_digit(result.conventions) }

  var declarations = Declarations { alphabet: Alphabet.new(), conventions: [] }
  for index, line in split_lines(text.trim_prefix("\u{feff}")) {
    declarations.add_line(unicode.words(line.cut('#').0), index + 1)
  }

  if declarations.conventions.is_empty() {
    fail Mistake { line: 1, message: "the file declares no convention" }
  }

  declarations
}

// Any line break has to end a comment, or the comment would hide the declarations after it.
fn split_lines(text: Str) -> List<Text> {
  unicode.split_where(text.replace("\r\n", "\n"), is_line_break).map(line => copy line)
}

fn is_line_break(char: Char) -> Bool {
  char is '\n' | '\u{b}' | '\u{c}' | '\r' | '\u{85}' | '\u{2028}' | '\u{2029}'
}

fn Declarations.add_line(edit self, words: [Str], line: Int) {
  match words {
    [] => {}
    ["combine", ..] => @add_combinable(words[1..], line)
    _ if not @combinable.is_empty() => fail Mistake {
      line,
      message: "the \"combine\" lines have to come last",
    }
    ["same", plain, _, ..] => for word in words[2..] { @add_encoding(word, plain, line) }
    ["ignore", _, ..] => for word in words[1..] { @add_ignored(word, line) }
    ["convention", name] => @add_convention(name, line)
    ["value", value, _, ..] => @add_variants(words[2..], value, line)
    ["hints", reading] => @set_hints(reading, line)
    else => fail Mistake {
      line,
      message: "expected \"same PLAIN CHARACTER...\", \"ignore CHARACTER...\", "
        + "\"convention NAME\", \"value NUMBER LETTER...\", \"hints READING\" "
        + "or \"combine NAME NAME...\"",
    }
  }
}

fn Declarations.add_encoding(edit self, word: Str, plain_word: Str, line: Int) {
  // A later declaration would change which letters the earlier lines name.
  if not (@alphabet.ignored.is_empty() and @conventions.is_empty()) {
    fail Mistake { line, message: "the \"same\" lines have to come first" }
  }

  chars = read_chars(word, line)
  plain = read_chars(plain_word, line)
  check_survives_stripping(chars, line)
  check_survives_stripping(plain, line)
  [char] = chars else fail Mistake {
    line,
    message: "{code_points(chars)} is several characters, so it has to be the first on its line",
  }

  if not are_alike_in_hints(char, plain) {
    fail Mistake {
      line,
      message: "{code_points(chars)} can't stand for {code_points(plain)}, since digits, spaces, "
        + "direction marks and semicolons have their own meanings in hints",
    }
  }

  @alphabet.encodings.declare(char, plain) catch conflict {
    message = match conflict {
      :declared_twice(twice) => "{code_points([twice])} is already declared"
      :also_plain(both) => "{code_points([both])} can't both have a plain encoding and be in one"
    }

    fail Mistake { line, message }
  }
}

fn Declarations.add_ignored(edit self, word: Str, line: Int) {
  if not @conventions.is_empty() {
    fail Mistake { line, message: "the \"ignore\" lines have to come before the conventions" }
  }

  letter = one_letter(@alphabet, read_chars(word, line), line)
  if letter.size > 1 {
    fail Mistake { line, message: "{code_points(letter)} has a mark, so it can't be ignored" }
  }

  _ = @alphabet.ignored.add(letter[0])
}

fn Declarations.add_convention(edit self, name: Str, line: Int) {
  if name == table_column {
    fail Mistake { line, message: "the name {name} is reserved for the editor's table" }
  }

  if @conventions.any(convention => convention.name == name) {
    fail Mistake { line, message: "there's already a convention named {name}" }
  }

  @conventions.push(Definition { name })
}

fn Declarations.add_variants(edit self, words: [Str], value: Str, line: Int) {
  claim if succeeds and value_no_digit(old @conventions) { value_no_digit(@conventions) }

  // The whole line is searched first, so that no other mistake hides a second number.
  var named = List<List<Char>>()
  for word in words {
    invariant every earlier in named { not @has_digit(earlier) }

    chars = read_chars(word, line)
    if @has_digit(chars) {
      fail Mistake {
        line,
        message: "\"{word}\" has a digit, but a \"value\" line takes just one number",
      }
    }

    named.push(chars)
  }

  for chars in named {
    invariant if value_no_digit(old @conventions) { value_no_digit(@conventions) }

    @add_variant(chars, value, line)
  }
}

fn Declarations.has_digit(self, chars: [Char]) -> Bool {
  @alphabet.encodings.letters(chars).any(letter => letter.any(unicode.is_digit))
}

fn Declarations.add_variant(edit self, chars: [Char], value: Str, line: Int) {
  claim if succeeds and value_no_digit(old @conventions) and not @has_digit(chars) {
    value_no_digit(@conventions)
  }

  letter = countable_letter(@alphabet, chars, line)
  edit convention = @conventions.last() else fail outside_convention(line)
  set_value(edit convention.variants, letter, read_number(value, line), line)
}

fn Declarations.set_hints(edit self, word: Str, line: Int) {
  edit convention = @conventions.last() else fail outside_convention(line)
  if convention.hints is not none {
    fail Mistake { line, message: "{convention.name} already says how to read hints" }
  }

  convention.hints = HintReading.from_name(word)
    else fail Mistake { line, message: "hints can be whole, first_letter or ignored" }
}

fn Declarations.add_combinable(edit self, names: [Str], line: Int) {
  if not (2 <= names.size <= max_combined) {
    fail Mistake { line, message: "a \"combine\" line needs from 2 to {max_combined} names" }
  }

  var combinable = Set<Text>()
  for name in names {
    if not @conventions.any(convention => convention.name == name) {
      fail Mistake {
        line,
        message: "can't combine {name}, which isn't a convention declared above",
      }
    }

    if not combinable.add(name) {
      fail Mistake { line, message: "can't combine {name} with itself" }
    }
  }

  // Such a name could pass for a combination's, whether or not it's on this line.
  if @conventions.first_where(convention => convention.name.contains(joiner)) is some(joined) {
    fail Mistake {
      line,
      message: "can't combine conventions, since the name {joined.name} has a \"{joiner}\"",
    }
  }

  @combinable.push(combinable)
}

fn outside_convention(line: Int) -> Mistake {
  Mistake { line, message: "this has to come after a \"convention\" line" }
}

// ## What the claims mean

// No convention shares its name with another, or with the table's column.
spec fn have_own_names(conventions: [Definition]) -> Bool {
  every at, convention in conventions {
    convention.name != table_column
      and every earlier in 0..at { conventions[earlier].name != convention.name }
  }
}

// No number on a convention's lines has been taken for a letter, in any encoding.
spec fn value_no_digit(conventions: [Definition]) -> Bool {
  every convention in conventions {
    every letter, _ in convention.variants { not letter.any(unicode.is_digit) }
  }
}

// Makes text from the editor's files safe to print.
import ./notation { code_points }

// Spells out any character that a terminal would act on, and leaves the rest as it is.
pub fn printable(text: Str) -> Text {
  var shown = ""
  for char in text.chars {
    if char.is_unsafe_to_print() {
      shown.add("<{code_points([char])}>")
    } else {
      shown.push_char(char)
    }
  }

  shown
}

// A display would swap a right-to-left name with the next, or with a title, unless a left-to-right
// mark stood between them. The result mustn't go through `printable`, which would spell that out.
pub fn marked_name(name: Str) -> Text {
  if name.bytes.is_ascii() { printable(name) } else { printable(name) + "\u{200e}" }
}

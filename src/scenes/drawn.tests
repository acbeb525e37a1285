// Pieces of text that the scenes of several files draw from.

// A part of a name or a title, and how a report shows it.
pub table NamePart | text: Str  | shown: Str {
  latin            | "table"    | "table"
  digit            | "1"        | "1"
  bracket          | "("        | "("
  urdu             | "عام"      | "عام"
  arabic_digit     | "\u{662}"  | "\u{662}"
  hebrew           | "\u{5d0}"  | "\u{5d0}"
  wide             | "\u{4e00}" | "\u{4e00}"
  vowel            | "\u{64e}"  | "\u{64e}"
  left_to_right    | "\u{200e}" | "<U+200E>"
  right_to_left    | "\u{200f}" | "<U+200F>"
  override         | "\u{202e}" | "<U+202E>"
  isolate          | "\u{2067}" | "<U+2067>"
  escape           | "\u{1b}"   | "<U+001B>"
}

// A letter of a phrase or a hint. The sample has no value for x.
pub table Glyph | text: Str {
  madd          | "آ"
  be            | "ب"
  jim           | "ج"
  x             | "x"
}

import ./chronograms
import ./declarations { Declarations }
import ./old_site { OldTable }
import ./sample

const conventions = """
  same ۃ U+0629
  same لا U+FEFB
  convention usual
  convention head
  value 400 ۃ
  hints first_letter
  convention bare
  value 60 ښ
  hints ignored
  """

fn worksheet_for(row: Str) -> List<Text> {
  rules = Rules.read(sample.letters, Declarations.read(conventions))
  chronogram = chronograms.read("title,phrase,year,add,subtract\n{row}", rules)[0]
  lines(rules, Finding.of(chronogram, rules, OldTable.parse(sample.letters)))
}

test "each letter and hint has a row, which says why its numbers differ" {
  expect worksheet_for("A,\u{fefb}\u{629}\u{64e},430,2,جد") == [
    "          old site  table  usual  head  bare",
    "phrase           0     30     30    30    30  encoding            U+FEFB \u{fefb}",
    "                 0      1      1     1     1  encoding            (in the ligature) ا",
    "                 0      5      5   400     5  encoding, spelling  U+0629 \u{629}",
    "add                     2      2     2     .",
    "subtract               -3     -3    -3     .                      U+062C ج",
    "                       -4     -4     .     .                      U+062F د",
    "total            0     31     31   430    36",
    "off by        -430   -399   -399     0  -394",
  ]
}

test "a column with an unknown letter has no total" {
  expect worksheet_for("A,بښ,62,,") == [
    "        old site  table  usual  head  bare",
    "phrase         2      2      2     2     2            U+0628 ب",
    "               0      ?      ?     ?    60  spelling  U+069A ښ",
    "total          2      ?      ?     ?    62",
    "off by       -60      ?      ?     ?     0",
  ]
}

test "an unknown letter is marked even where its hint wouldn't count" {
  expect worksheet_for("A,ب,2,x,")[2]
    == "add                   ?      ?     ?     ?  unknown  U+0078 x"
}

import ./declarations { Declarations }
import ./helpers { refusal }
import ./mistake { Mistake }
import ./sample

fn alphabet_of(conventions: Str) -> Alphabet { Declarations.read(conventions).alphabet }

test "a table may list equivalent encodings only with the same value" {
  alphabet = alphabet_of("same k q\nconvention a")
  expect read("letter,value\nk,20\nq, 20\n", alphabet).size == 1
  expect read("letter,value\nk,20\nq,30\n", alphabet) fails Mistake { line: 3, .. }
}

test "a ligature's row is refused if it's spelled out, has a second value or has an ignored part" {
  alphabet = alphabet_of("same la L\nsame l-a M\nignore -\nconvention a")
  (row, message) = each(
    ("la,31", `"la" isn't one letter`),
    ("LL,62", `"LL" isn't one letter`),
    ("L,30", "U+004C, in this encoding or another, is already worth 31"),
    ("L,x", `"x" isn't a whole number`),
    ("M,31", "U+004D is ignored, in whole or in part, so it can't have a value"),
  )
  expect refusal(() => read("letter,value\nL,31\n{row}\n", alphabet)) == "3: {message}"
}

test "a row has to have one countable letter and a number" {
  row = each(",1", "ab,1", "a,", "a,-1", "\u{670},1", " ,1")
  expect read("letter,value\n{row}\n", alphabet_of(sample.conventions)) fails Mistake {
    line: 2,
    ..,
  }
}

test "the table has the value of each of its rows" (values: List<u32>) {
  var text = "letter,value\n", expected = Values()
  for at, value in values {
    letter = Char.of(u32(0x4e00 + at)) else panic("there are thousands of ideographs")
    text.add("{letter},{value}\n")
    expected[[letter]] = value
  }

  expect read(text, alphabet_of("convention a")) == expected
}

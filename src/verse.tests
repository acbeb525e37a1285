test "the old module strips vowel marks, and the text is kept as it was written" {
  verse = Verse.read("م\u{64f}ح\u{64e}م\u{651}\u{64e}د")
  expect verse.written == "م\u{64f}ح\u{64e}م\u{651}\u{64e}د"
  expect verse.stripped == "محمد".char_list()
}

test "madd and hamza stay" {
  expect Verse.read("ا\u{64e}\u{653}و\u{654}").stripped == ['ا', '\u{653}', 'و', '\u{654}']
}

test "the old module's answer is accepted for any text" (text: Text) {
  expect Verse.read(text).written == text
}

test "an answer that drops, adds, changes or moves a letter is refused" {
  answer = each("ا\u{653}", "اب", "ا\u{653}بب", "ا\u{653}پ", "با\u{653}", "ا\u{653}ب\u{650}")
  OldSite.strip_marks.answer_next(answer)
  expect Verse.read("ا\u{653}ب\u{64e}") fails AlteredText {}
}

// Tanwin (three), zabar, pesh, zer, tashdid, jazm, khari zer, ulta pesh, the mark of nasalization
// and khara zabar.
const vowel_marks: Str =
  "\u{64b}\u{64c}\u{64d}\u{64e}\u{64f}\u{650}\u{651}\u{652}\u{656}\u{657}\u{658}\u{670}"

test "of all characters, just twelve are vowel marks" {
  var found = ""
  for code in 0..=0x10ffff {
    if Char.of(u32(code)) is some(char) and is_vowel_mark(char) { found.push_char(char) }
  }

  expect found == vowel_marks
  expect Verse.read("ب{vowel_marks}").stripped == ['ب']
}

test "an answer that keeps a vowel mark is refused" {
  for mark in vowel_marks.chars {
    OldSite.strip_marks.answer_next("ب{mark}")
    expect Verse.read("ب{mark}") fails AlteredText {}
  }
}

test "an answer that strips any other mark is refused" {
  for mark in "\u{614}\u{653}\u{654}\u{655}\u{659}\u{65e}\u{65f}\u{6e4}".chars {
    expect Verse.read("ا{mark}").stripped == ['ا', mark]
    OldSite.strip_marks.answer_next("ا")
    expect Verse.read("ا{mark}") fails AlteredText {}
  }
}

expect "\u{301}\u{614}\u{653}\u{654}\u{65f}\u{6e4}\u{8f0}".char_list().all(is_mark)
expect not "ءاۓ\u{640}\u{674}\u{200c} ".char_list().any(is_mark)

test "the old module strips vowel marks, and the text is kept as it was written" {
  verse = Verse.read("م\u{64f}ح\u{64e}م\u{651}\u{64e}د")
  expect verse.written == "م\u{64f}ح\u{64e}م\u{651}\u{64e}د"
  expect verse.stripped == "محمد".char_list()
}

test "madd and hamza stay" {
  expect Verse.read("ا\u{64e}\u{653}و\u{654}").stripped == ['ا', '\u{653}', 'و', '\u{654}']
}

test "the old module's answer is accepted for any text" (text: Text) {
  expect Verse.read(text).written == text
}

test "an answer that drops, adds, changes or moves a letter is refused" {
  answer = each("ا\u{653}", "اب", "ا\u{653}بب", "ا\u{653}پ", "با\u{653}", "ا\u{653}ب\u{650}")
  OldSite.strip_marks.answer_next(answer)
  expect Verse.read("ا\u{653}ب\u{64e}") fails AlteredText {}
}

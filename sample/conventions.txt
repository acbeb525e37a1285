# How to count the letters in letters.csv. Anything after a # is a comment.

# Encodings. Each line gives a plain encoding, and then the characters that stand for it.
same U+06A9 U+0643         # Urdu and Arabic kaf
same U+06CC U+064A U+0649  # Urdu ye, Arabic ye and alif maksura
same U+06C1 U+0647         # gol he and Arabic he
same U+06C3 U+0629         # Urdu and Arabic te marbuta
same U+0654 U+0674         # hamza above and high hamza

# A letter followed by madd or hamza, and the two as one character.
same U+0627+0653 آ
same U+0648+0654 ؤ
same U+06CC+0654 ئ
same U+06D2+0654 ۓ
same U+06C1+0654 U+06C2 U+06C0

# U+06D3 is often typed for two letters: ye with hamza, and then bari ye (20 in all). If the whole
# archive uses it so, remove its line above, and take the first # off this one.
# same U+06CC+0654+06D2 U+06D3

# Ligatures, as in text that was copied from a PDF.
same U+0644+0627 U+FEFB U+FEFC
same U+0644+0627+0653 U+FEF5 U+FEF6

# The ligature of Allah holds an alif in some words and not in others, so it's left as an unknown
# letter. If the whole archive uses it in one way, take the first # off one of these lines.
# same U+0627+0644+0644+06C1 U+FDF2  # with the alif (66)
# same U+0644+0644+06C1 U+FDF2       # without it (65)

ignore U+0020 U+00A0 U+000A U+000D         # spaces and line breaks
ignore U+0640 U+200C U+200D U+200E U+200F  # kashida, joiners and direction marks
ignore U+060C U+061B U+061F U+06D4 ! " '   # punctuation
ignore U+0610 U+0611 U+0612 U+0613 U+0614  # honorifics, and the sign over a pen name

# Conventions. Each starts from the table, and reads hints whole unless it says otherwise.
convention usual

convention long-madd   # alif with madd is two alifs
  value 2 آ

convention full-te     # te marbuta is a te, and not a he
  value 400 ۃ

convention hamza-alif  # a hamza that stands alone is an alif
  value 1 ء

convention hint-head   # a hint stands for its first letter
  hints first_letter

# A poet's choices are independent, so any two or more of these are tried together too.
combine long-madd full-te hamza-alif hint-head

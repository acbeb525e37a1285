# Notes

## Rules that must always hold
1. The poet's text is never altered to make a sum fit. Only vowel marks are left out of the count.
2. Encodings that the editor declares equivalent have the same value, wherever they stand. They get
   the same totals and matches, and are refused alike. The one exception is that the table may have a
   row for a character that stands for several letters, and not for those letters spelled out.
3. An unknown letter is reported and prevents a match. It never passes for zero. That holds in a
   brief report too.
4. Every declared convention that yields the recorded year is shown, and no other is shown as a match.
5. An encoding accident is never blamed on the poet's spelling, and the causes that are given
   account for the whole gap between the old site's sum and the year.
6. No match rests on a phrase, or a hint of words, that has no letters.
7. Each column of the worksheet stands under its own name.
8. A combination gets the same total and causes as one convention with all its members' lines, in
   whatever order they're named.
9. If an allowed combination without a clash yields the year, it's shown, or a smaller part that
   counts alike is. No other mix ever matches.
10. A conventions file with no `combine` line gives a report with no trace of combinations.
11. `--brief` changes no chronogram's matches, nor the closing line, nor the exit code.
12. Every chronogram appears in a brief report exactly once, in the file's order.
13. No row is lost between two bare ditto marks without a refusal.
14. The old site's sum is what the site gives with the same table, whatever is declared.
15. Each letter's row in the worksheet names the letter that it counts.

## Other rules
- Each declared convention is tried as a whole. Conventions are mixed only as a `combine` line allows,
  since enough mixing would make almost any year fit.
- A combination isn't tried if its members' written lines clash, or if leaving one member out would
  change no cell of its column. Any other is tried, even where something already matches.
- The `combine` lines come last, and each names two to twelve different declared conventions. If a
  convention's name has a `+`, the first `combine` line is the one that's refused.
- Names are compared exactly, so lookalikes are accepted, such as `table` followed by U+200C.
- A convention for adjustments says how the hints that are recorded with a chronogram are read: in
  full, by their first letters, or not at all.
- A letter rules out only the conventions, and the combinations, that have no value for it.
- No encodings are equivalent, and nothing but vowel marks is skipped, unless the editor says so.
  Even a space is an unknown letter until it's ignored.
- An ignored sign beside a word counts for nothing, even if it's a ditto mark or `؟`. So does an ignored
  digit in a phrase.
- Only semicolons separate hints. A line break or `،` doesn't.
- Spaces and direction marks around a year or a hint's number are skipped, whether or not they're
  ignored, and a phrase or a hint with nothing else is blank. That leaves out U+202E, which shows
  digits in reverse.
- The vowel marks are the old module's: U+064B to U+0652, U+0656 to U+0658 and U+0670. The command
  stops if it strips more or fewer. They include tashdid and khara zabar, so a doubled letter counts
  once, and no convention can count either. A declaration that has one is refused.
- Any other mark is part of the letter before it, unless it's ignored. If that whole letter has no
  value it's unknown, and isn't counted as the bare letter.
- A value for a lone madd or hamza mark is accepted, but doesn't apply to one that's on a letter.
- ہء is two letters, even where it was typed for ۂ.
- An unknown letter in a hint prevents a match even if the convention wouldn't count that letter.
- A hint with no letters is refused even if no convention counts hints. A letter that's worth 0 or
  is unknown is still a letter, and a blank hint is skipped.
- A hint that has a digit but isn't a whole number, such as `۴، ۵` or `-4`, never gives a total. Its
  digits are unknown letters, and if the editor has ignored or valued one, the file is refused.
- An equivalence is between one character and a plain encoding, and never between two sequences. A
  character can be declared once, and can't also be part of a plain encoding.
- A `same` line can't cross between letters, digits, spaces, direction marks and semicolons, and a
  digit can be equivalent only to the same digit. A plain encoding of several characters can't be a
  number, hold a semicolon, or start or end with a space or a direction mark.
- The table, or one convention, is refused if it gives two values to a letter in any of its encodings,
  or gives one to an ignored character or to several letters that are spelled out.
- A row for a character that stands for several letters is refused if the character has another value
  or any ignored part. Two such characters may differ in value, even if they stand for the same
  letters. No convention can value one.
- A letter that only a convention values is worth 0 by the table when a match is explained, so its
  whole value is put down to spelling. That holds even if the old site counted its base, since the
  share of spelling mustn't depend on how a letter was typed. So with `value 1 U+0627+0654`, the old
  site's 1 for the alif is explained as "encoding accident -1, spelling convention +1".
- A cause is given even if its effects cancel out, as in "spelling convention 0".
- Years are compared as they're recorded, with no conversion between calendars and no near misses.
- A year, a value or a hint's number can be from 0 to 4,294,967,295. A blank phrase is refused.
- A line of the conventions file ends at any of Unicode's line breaks, including a lone CR.
- A CSV file needs all of its columns, and any others are skipped. No two may have the same name.
- A row is refused if each of its lines would be a whole row with the quotes taken as ditto marks.
- The limit on cells that may have come from ditto marks holds in the header too. Its spaces are any of
  Unicode's, such as a tab or U+00A0, and a direction mark is skipped as a space is. The refusal gives
  the line where the cell's row starts.
- Characters that a terminal would act on, such as line breaks and direction marks, are shown as
  `<U+200F>`. Otherwise a phrase is printed exactly as it was recorded.
- In the worksheet, each letter of a ligature after its first reads `(in the ligature)`, and then the
  letter as it's counted: with a madd or hamza that follows, and without ignored marks.
- In the worksheet's heading and in a brief line, and nowhere else, one real U+200E follows each name
  that has a character outside ASCII, even if that character is spelled out. It takes no width. A
  combination's name is one name.
- With `--brief`, a chronogram that a declared convention matches alone gets one line, which names all
  its matches. One with no match, or that matches only by combination, keeps its full entry.
- If an unknown letter rules out some conventions while another matches, its `unknown letter:` line
  follows the brief line.

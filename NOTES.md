# Notes

## Rules that must always hold
1. The poet's text is never altered to make a sum fit. Only vowel marks, and what the editor ignores,
   are left out of the count.
2. Encodings that the editor declares equivalent have the same value, wherever they stand. They get
   the same totals and matches, and are refused alike. The one exception is that the table may have a
   row for a ligature, and not for its letters spelled out.
3. An unknown letter is reported, even in a brief report, and never passes for zero. It rules out just
   the conventions and combinations that have no value for it, even from a part of a hint that they
   wouldn't count.
4. Every declared convention that yields the recorded year is shown. So is every allowed combination
   without a clash that does, or else a smaller part that counts alike. Nothing else is shown as a match.
5. An encoding accident is never blamed on the poet's spelling, and the causes that are given
   account for the whole gap between the old site's sum and the year.
6. No match rests on a phrase, or a hint of words, that has no letters. Its file is refused, even if no
   convention counts hints. A letter that's unknown or worth 0 is still a letter.
7. A combination gets the same total and causes as one convention with all its members' lines, in
   whatever order they're named. With no `combine` line, a report has no trace of combinations.
8. A report has every chronogram exactly once, in the file's order. `--brief` changes no chronogram's
   matches, nor the closing line, nor the exit code.
9. No row is lost between two bare ditto marks without a refusal.
10. The old site's sum is what the site gives with the same table, whatever is declared.
11. Each column of the worksheet stands under its own name, and each letter's row names the letter that
    it counts.

## Other rules
### Letters
- No encodings are equivalent, and nothing but vowel marks is skipped, unless the editor says so. Even a
  space is an unknown letter until it's ignored, and ہء is two letters even where it was typed for ۂ.
- An ignored sign beside a word counts for nothing, even if it's a ditto mark or `؟`. So does an ignored
  digit in a phrase.
- The vowel marks are U+064B to U+0652, U+0656 to U+0658 and U+0670. They include tashdid and khara
  zabar, so a doubled letter counts once, and no convention can count either. A declaration that has one
  is refused.
- Any other mark is part of the letter before it, unless it's ignored. If that whole letter has no value
  it's unknown, even if the bare letter or the lone mark has one.

### Numbers and hints
- A year, a value or a hint's number can be from 0 to 4,294,967,295.
- Years are compared as they're recorded, with no conversion between calendars and no near misses.
- Spaces and direction marks around a year or a hint's number are skipped, whether or not they're
  ignored. That leaves out U+202E, which shows digits in reverse. A hint with nothing else is blank and
  is skipped, and a blank phrase is refused.
- A hint that has a digit but isn't a whole number, such as `۴، ۵` or `-4`, never gives a total. Its
  digits are unknown letters, and if the editor has ignored or valued one, the file is refused.

### The editor's files
- A CSV file needs all of its columns, and any others are skipped. No two may have the same name.
- The refusal for ditto marks applies to the header too, and gives the line where the row starts. The
  spaces that it skips are any of Unicode's, such as a tab or U+00A0.
- A line of the conventions file ends at any of Unicode's line breaks, including a lone CR.
- An equivalence is between one character and a plain encoding, and never between two sequences. A
  character can be declared once, and can't also be part of a plain encoding.
- A `same` line can't cross between letters, digits, spaces, direction marks and semicolons, and a
  digit can be equivalent only to the same digit. A plain encoding of several characters can't be a
  number, hold a semicolon, or start or end with a space or a direction mark.
- The table, or one convention, is refused if it gives two values to a letter in any of its encodings,
  or gives one to an ignored character or to several letters that are spelled out.
- A ligature's row is refused if the ligature has another value or any ignored part. Two ligatures may
  differ in value, even if they stand for the same letters. No convention can value one.
- No two conventions may have the same name. Names are compared exactly, so lookalikes are accepted,
  such as `table` followed by U+200C.
- A `combine` line names each convention at most once. If a convention's name has a `+`, the first
  `combine` line is the one that's refused.

### The report
- A letter that only a convention values is worth 0 by the table when a match is explained, so its
  whole value is put down to spelling. That holds even if the old site counted its base, since the
  share of spelling mustn't depend on how a letter was typed. So with `value 1 U+0627+0654`, the old
  site's 1 for the alif is explained as "encoding accident -1, spelling convention +1".
- A cause is given even if its effects cancel out, as in "spelling convention 0".
- Characters that a terminal would act on, such as line breaks and direction marks, are shown as
  `<U+200F>`. Otherwise a phrase is printed exactly as it was recorded.
- In the worksheet, each letter of a ligature after its first reads `(in the ligature)`, and then the
  letter as it's counted: with a madd or hamza that follows, and without ignored marks.
- In the worksheet's heading and in a brief line, and nowhere else, one real U+200E follows each name
  that has a character outside ASCII, even if that character is spelled out. It takes no width. A
  combination's name is one name.

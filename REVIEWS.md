# Reviews

## 2027-01-08, at feab8f6
**No bug was found.**

### What was tried, on the built program
- 16,000 drawn chronograms under 400 drawn conventions files, against a model written for this review.
  Cells, matches and their order, combinations tried, old sums, the sum of the causes, the number of
  unknown letters, the closing line and the exit code all agreed. So did each brief report.
- Every code point in a phrase and in a title, and some 15,000 odd characters as conventions' names.
- Years of 0, the largest and one more, negative totals, Urdu digits, cells of several lines, byte-order
  marks, spare columns, repeated rows, and a title that looks like a line of the report.
- Files that were empty, doubled, cut short, linked, piped in or replaced during a run. The report
  piped back in, a full disk, closed output and a reader that waited 40 s.
- Size: 105,000 chronograms took 4 s brief, and a phrase of a million letters took 4 s. 10,000
  chronograms, each touched by eight of twelve combined conventions, took 8 s.

### For the owner to decide
Each of these follows the written rules, but could mislead an editor. They use the sample's files
unless they say otherwise.

1. **Should the sample stop guessing at ۓ (U+06D3), as it did for ﷲ?** It's often typed for ئے, yet
   گئے totals 40 and گۓ totals 30, with no note of an encoding or a spelling. ہوۓ misses 31 likewise.
   The sample follows Unicode and the table here. An editor who declares `same U+06CC+0654+06D2 ۓ`
   instead has the table refused until its row for ۓ is removed. Then the report gives the old site's
   sum for گۓ as 20, though the site gave 30.
2. **Should a ditto mark or a `؟` beside a word be reported?** Alone, it's refused as standing for
   something that wasn't recorded. Beside a word it counts for nothing. The phrases `باغ "  "` and
   `باغ ۔۔۔ ؟` match 1003, and باغ with `جا، ؟` in `add` matches 1007, though `جا؛ ؟` is refused.
   A brief report doesn't show the sign at all.
3. **Should a line break or `،` between hints be read as a separator, or refused?** Take باغ, 1010,
   with جا and دل in `add`. With `؛` between them, hint-head matches. With a line break they're one
   hint, and nothing matches. With `،`, hint-head matches 1006. There's no warning.
4. **Should a convention be able to count tashdid or khara zabar?** NOTES.md says that none can. So
   محمّد misses 132 and رحمٰن misses 299, and the worksheet has no row for the mark.
5. **Should digits that are ignored be refused in a phrase, as they are in a hint?** With spaces and
   `۴` ignored, the phrase `باغ ۴` matches 1003.
6. **Should README.md list exit code 101?** If the Python process is killed during a run, the report
   stops short, with a message and that code. It gives only 3 for a report that's incomplete.

The open question in NOTES.md still stands: a brief line is followed by its `unknown letter:` lines.

## 2027-01-08, at 33f516f
**One small bug was found.** It's in the worksheet, and changes no total or match.

### The bug: after a ligature, an ignored sign is shown as the letter that counts
**Input:** the sample's table and conventions, and the row `Mubtala,مبتﻼؔ,473,,`. Its phrase is
U+0645 U+0628 U+062A U+FEFC U+0614: a pen name that ends in the lam-alif ligature, and then the sign
over a pen name. The sample declares that ligature, and ignores that sign.

**The right answer:** the row that's worth 1 names the alif. Without the sign it does, as
`(in the ligature) ا`. SPEC.md has sums compared letter by letter, and README.md says that ignored
signs aren't letters.

**What the program did:** no row names the alif. The sign alone is shown as worth 1, and as an
encoding accident, so an editor would think that `ignore` had failed. With four columns left out:

    old site  table  usual
           0     30     30  encoding  U+FEFC ﻼ
           0      1      1  encoding  U+0614 ؔ

The same happens in a hint, and with a madd after the ligature (U+FEFB U+0653). With
`same محمد U+FDF4` added, the phrase U+FDF4 U+0610 shows the honorific as worth 4, and no د.

### What was tried, on the built program
- 3,000 runs with one of the sample's three files damaged at random. Each was refused with a file
  and a line, or gave every row the old sum that legacy/abjad.py gives. None panicked.
- 150 headings of Urdu names, digits, brackets and combinations, laid out by FriBidi. Each name kept
  its column.
- Repeated and misused options, odd file names, UTF-16, CR line ends, tables that Python can't read,
  closed input, an empty or hostile environment, a linked or moved program, a missing main.foreign,
  16 runs at once, and a run suspended for 70 s.
- Ties and size: 4,095 matches for one chronogram, 4,096 conventions, 20,000 `same` lines and 50,000
  hints each took under a second. 10,000 lines of verse under 455 `combine` lines of twelve took 6 s.
  A million chronograms took 19 s and 880 MB, brief.

### For the owner to decide
These follow the written rules too, and are numbered on from the last review's.

7. **Should a row that's swallowed by two ditto marks be reported?** In a file typed by hand, two bare
   `"` are CSV's quotes, and all between them is one cell. In a spare column, nothing shows it. Here C
   is never counted, and the report ends "2 of 2 chronograms matched", with exit code 0:

       title,phrase,year,add,subtract,source
       A,باغ,1003,,,Diwan
       B,جا,4,,,"
       C,دل,99,,,"

8. **Should a brief line have a U+200E after each Urdu name, as the heading does?** The ticket puts the
   title last so that it can't disturb the rest, but after an Urdu name it does. With the conventions
   عام and خاص and the title غدر, FriBidi puts the title straight after `by`, and then the names. The
   title `1857 uprising` is split, so the line shows `1003 by 1857`, the names, and then `uprising`.
9. **Should a value for a madd or a hamza by itself be refused, as one for a vowel mark is?** A
   convention's `value 1 U+0653 U+0654` is accepted, but does nothing for a mark that's on a letter: آب
   still totals 3. So is a row of the table for U+0653, though the old site did count that.
10. **Should a digit be refused as a letter on a `value` line?** `value 1 U+0621 2 U+0622`, meant as two
    pairs, gives 1 to the hamza, to the digit 2 and to آ, with no warning.
11. **Should README.md warn that ہء is often typed for ۂ?** نالہء دل matches 121 by hamza-alif, with
    "spelling convention +1", while نالۂ دل is 120 under every convention. It's like item 1.

# Years Hidden in Verse

In an Urdu chronogram, the values of a phrase's letters add up to a year. This command counts each
recorded chronogram under every convention that the editor declares, alone and in the combinations
that the editor allows, and lists those that yield its year. Where the site's older calculator
(legacy/abjad.py) missed the year, it says whether the cause was an encoding accident, a spelling
convention or a hint. It still calls that module, in a sandbox, to strip vowel marks and to get the
old sums.

Building it takes Python 3.11 or later and a C compiler. Keep tmp/main.foreign beside the program.

    stet build
    tmp/main --table sample/letters.csv --conventions sample/conventions.txt sample/chronograms.csv

This entry was typed with Arabic kaf and alif maksura, which the old site counted as zero:

    Line 3: The death of Hafiz
      phrase: خاكِ مصلى
      year: 791
                old site  table  usual  long-madd  full-te  hamza-alif  hint-head
        phrase       600    600    600        600      600         600        600            U+062E خ
                       1      1      1          1        1           1          1            U+0627 ا
                       0     20     20         20       20          20         20  encoding  U+0643 ك
                      40     40     40         40       40          40         40            U+0645 م
                      90     90     90         90       90          90         90            U+0635 ص
                      30     30     30         30       30          30         30            U+0644 ل
                       0     10     10         10       10          10         10  encoding  U+0649 ى
        total        761    791    791        791      791         791        791
        off by       -30      0      0          0        0           0          0
      match: usual (old site 761, encoding accident +30)
      match: long-madd (old site 761, encoding accident +30)
      match: full-te (old site 761, encoding accident +30)
      match: hamza-alif (old site 761, encoding accident +30)
      match: hint-head (old site 761, encoding accident +30)

The `table` column is the editor's table with encodings made the same and hints read whole. It's
there for comparison, and only declared conventions and their combinations can match. `?` is a letter
with no value, and `.` a part of a hint that the convention doesn't count.

The exit code is 0 if every chronogram has a match, 1 if some have none, and 2 if a file or an
option can't be used, in which case nothing is counted. It's 3 if the report couldn't be written in
full, as on a full disk.

## A brief report
With `--brief`, a chronogram that some declared convention matches alone takes one line: its line in
the file, its year, the names of all its matches, including any combinations, and its title. One with
no match keeps its full entry. So does one that matches only by combination, since that fit may be
chance. The order, the closing line and the exit code are the same as without it.

    tmp/main --brief --table sample/letters.csv --conventions sample/conventions.txt sample/chronograms.csv

Here `...` stands for the rest of a full entry:

    Line 2: 1217 by usual, long-madd, full-te, hamza-alif, hint-head: Bagh o Bahar
    Line 3: 791 by usual, long-madd, full-te, hamza-alif, hint-head: The death of Hafiz
    Line 4: 1273 by usual, long-madd, full-te, hamza-alif: The uprising of 1857
    Line 5: The death of Humayun
      ...
      no convention yields 963

    Line 6: 1085 by long-madd: Made up: a long madd
    Line 7: Made up: a Pashto letter
      ...
      no convention yields 1003

    Line 8: Made up: a long madd and a full te
      ...
      combinations tried: 1

    5 of 7 chronograms matched, 1 only by combination.

An unknown letter is always reported. So if one rules out some conventions while another matches, its
line follows the brief one. With a convention `pashto` that values ښ, and a `usual` that doesn't:

    Line 2: 61 by pashto: A Pashto word
      unknown letter: U+069A ښ rules out usual

## The editor's files
All three are UTF-8. Numbers are whole, and may be in Urdu digits.

In both CSV files, **write a ditto mark as `""""`**, as a spreadsheet does when it saves one. Two bare
`"` are the quotes of one cell, which swallows the rows between them. So a file is refused if a cell,
in any column, holds both a comma (U+002C) and a line break (LF or CR), and starts with one of those
after any spaces or direction marks. It's also refused if one row would be several whole rows with its
quotes taken as ditto marks. Any other cell may have several lines.

**The table** is the one that the old module reads: CSV with the columns `letter` and `value`. It may
have a row for a character that's declared to stand for several letters. That counts toward the old
site's sum alone, on the first of those letters, and everything else counts the letters themselves.

**The chronograms** are CSV with the columns `title`, `phrase`, `year`, `add` and `subtract`. The
last two hold the hints, if any. Each is words or a number, with `;` or `؛` between them.
The file is refused if a phrase, or a hint that's neither blank nor a number, has no letters once
vowel marks and ignored characters are out, as with a lone `؟` or a ditto mark under the sample.

**The conventions file** has `same` lines, then `ignore` lines, then the conventions, and then any
`combine` lines. A character is written as itself or as `U+0643`, and a sequence as itself or as
`U+0627+0653`. `#` starts a comment.

| Line | Meaning |
|-|-|
| `same PLAIN CHARACTER...` | Each character is another encoding of PLAIN, which may be a sequence. |
| `ignore CHARACTER...` | These spaces, signs or marks aren't letters. |
| `convention NAME` | Starts a convention, which counts by the table apart from the lines below it. The name `table` is reserved. |
| `value NUMBER LETTER...` | In this convention, these letters have this value. A line has one number, so it's refused if there's a digit among its letters, even as a code point. Only the table may value digits. |
| `hints READING` | This convention reads hints `whole` (the default), by their `first_letter`, or has them `ignored`. A hint that's a number counts in full unless it's ignored. |
| `combine NAME NAME...` | Any two or more of these conventions may be combined. A line has up to twelve. If the file has such a line, no convention's name may have a `+`. |

The ligature of Allah, ﷲ (U+FDF2), holds an alif in عطاﷲ but not in عبداﷲ, and the text can't settle
which. So the sample leaves it as an unknown letter, and offers two `same` lines in a comment: with
the alif (66) and without it (65). One reading holds for a whole run, so an archive that uses both
needs those words spelled out.

Likewise, ۓ (U+06D3) is often typed for the two letters ئے. The sample reads it as one letter (10), as
Unicode does, and offers the other reading (20) in a comment. Under that, گۓ is 40, which is explained
as `old site 30, encoding accident +10`, and ے followed by U+0654 is unknown until it has its own row.
Here too, one reading holds for a whole run.

## Combinations
A poet's choices are independent, so the sample ends with
`combine long-madd full-te hamza-alif hint-head`. A combination counts as one convention would that
had all its members' `value` and `hints` lines. Each is tried, even where something already matches,
unless:
- **Its members clash.** Two give different values to one letter, or have different `hints` lines.
  Only written lines clash, but those include one that restates the table or says `hints whole`.
- **A member is idle** in this chronogram. Leaving it out would change no letter's or number's cell
  in the combination's column.

A combination that yields the year gets a column and a `match:` line, after the declared
conventions. Those with fewer members come first, and members are named and ordered as they were
declared. The entry for آفتاب رحمة, 1133, ends:

      match: long-madd+full-te (old site 732, encoding accident +5, spelling convention +396)
      combinations tried: 1

More tries make a chance fit likelier, so their number is given whenever there are any. It includes
those that an unknown letter rules out, though the lines about unknown letters name only declared
conventions. If the file has a `combine` line, the report's closing line also counts the chronograms
that no convention matched alone: `5 of 7 chronograms matched, 1 only by combination.`

## How far it's checked
The proofs cover the counting. **The steps before and after it are only tested,** and every rule
below relies on them:
- **Reading:** the options, which files are accepted, the CSV and that ditto marks lose none of its
  rows, the table's rows, the lines of the conventions file, and that all that was read reaches the count.
- **Telling what's in a cell:** where each hint starts and ends, whether it's blank, a number or
  refused for its digits, and that equivalent encodings agree on those.
- **Kinds of character:** which are marks, vowel marks, digits, spaces or direction marks.
- **The old site's sums,** and its value for each letter.
- **What's printed:** that an entry shows every match and unknown letter that was found, a brief line's
  text, the worksheet and its headings, the names and order of combinations, and all wording.
- **Which exit code** goes with a success, a missing match or a refused file.

**Proved** of the text:
- Each row that's read becomes one chronogram, with its phrase as written, its year and its hints.
- The letters that are counted are those that were written, in their plain encodings, without vowel
  marks or ignored characters. Nothing else is lost, added or moved.
- Any other mark stays with the letter before it. A madd or a hamza (U+0653 to U+0655, U+065F) is
  never taken for a vowel mark.
- In a phrase or a hint's words, encodings that are declared equivalent give the same letters, totals
  and matches, and the same combinations are tried (src/equivalence.stet).
- No match rests on a phrase, or a hint of words, that has no letters.

**Proved** of the matches:
- Each convention counts by its own lines, and otherwise by the table. It matches exactly when it has
  a value for every letter and its total, with the hints, is the year.
- A letter that a convention has no value for, in the phrase or a hint, is found as unknown and leaves
  that convention with no total (src/unknowns.stet).
- No two conventions have the same name, and none is named `table`.
- No convention's own lines give a value to a digit, in any encoding.
- A combination counts as one convention with all its members' lines would, whatever their order.
- A combination is tried, once, if a `combine` line allows it and it has no clash or idle member. It
  matches exactly when it yields the year. No other mix is tried or matches.
- No match is lost to an idle member. If a combination that's skipped for one would yield the year, a
  part of it that counts every letter and number alike matches (src/mixing.stet).

**Proved** of the causes:
- A match's causes add up to the gap between the old site's sum and the year.
- An encoding accident is a cause exactly when the old site and the table differ on a letter of the
  phrase. Its share is the phrase's sum by the table, less the old site's.
- Spelling is a cause exactly when the convention departs from the table on a letter that it counts.
  Its share is what those departures change.
- The hints' share is their value by the table, as the convention reads them.
- Nothing that the old site counted can change the share of spelling or of the hints.

**Proved** of the report, brief or full:
- Each chronogram that reaches the count gets one entry, in order, and then comes the closing line.
- `--brief` doesn't change how a chronogram is counted. It chooses the short form exactly when a
  declared convention matches alone.
- The numbers that go into the closing line are right: how many chronograms there are, how many match,
  and how many do so only by combination.
- The outcome is a success exactly when every chronogram has a match, alone or by combination.
- Once counting has begun, the exit code is 0 or 1 only if the whole report was written.

**Checked on every call:** that Python's stripping took out all twelve vowel marks (NOTES.md lists
them) and changed nothing else, and that Python gave one old value for each letter. Otherwise the
command stops.

**The tests** compare the command with an independent model, drawn combinations with the same mixes
declared by hand, brief reports with full ones, and the built program with the old module and with
Python's Unicode normal forms. Drawn ligatures are compared with their letters spelled out. The old
module's stripping is tried on every code point, and ditto marks in every cell of small sheets.

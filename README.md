# Years Hidden in Verse

An Urdu chronogram is a phrase whose letters, each worth a number, add up to the year of an event.
This command is for the editor of a poetry site. It counts each recorded chronogram letter by letter,
lists every way of counting that yields its year, and says why the site's older calculator missed it.

A plain sum can miss the year for three reasons, which the command tells apart:
- **A hint** is the poet's instruction to add or subtract some words or a number. It's recorded beside
  the phrase.
- **A convention** is a named way of counting that the editor declares. Poets differ on what some
  letters are worth, and on how much of a hint counts. One counts آ as 1, and another as 2.
- **An encoding accident** is a letter that was typed with other characters than the editor's table
  uses, such as Arabic kaf for Urdu kaf. The old site miscounted it, usually as zero, through no fault
  of the poet's.

The poet's text is never altered to make a sum fit. A letter that a convention has no value for is
reported as unknown, and that convention can't match. The command still calls the old calculator
(legacy/abjad.py), in a sandbox, to strip vowel marks and to get the old site's sums.

## Running it
You need Stet, Python 3.11 or later and a C compiler. In this folder, run:

    stet build
    tmp/main --table sample/letters.csv --conventions sample/conventions.txt sample/chronograms.csv

**The sample exits with 1 on purpose,** because two of its seven chronograms have no match. If you move
the program, keep the folder tmp/main.foreign beside it.

The report has an entry for each chronogram, and then a closing line that counts the matches. This
phrase was typed with Arabic kaf and alif maksura, which the old site counted as zero:

    Line 3: The death of Hafiz
      phrase: خاكِ مصلى
      year: 791
                old site  table  usual  long-madd  full-te  hamza-alif  hint-head
        phrase       600    600    600        600      600         600        600            U+062E خ
                       1      1      1          1        1           1          1            U+0627 ا
                       0     20     20         20       20          20         20  encoding  U+0643 ك
                      40     40     40         40       40          40         40            U+0645 م
                      90     90     90         90       90          90         90            U+0635 ص
                      30     30     30         30       30          30         30            U+0644 ل
                       0     10     10         10       10          10         10  encoding  U+0649 ى
        total        761    791    791        791      791         791        791
        off by       -30      0      0          0        0           0          0
      match: usual (old site 761, encoding accident +30)
      match: long-madd (old site 761, encoding accident +30)
      match: full-te (old site 761, encoding accident +30)
      match: hamza-alif (old site 761, encoding accident +30)
      match: hint-head (old site 761, encoding accident +30)

The grid is the entry's worksheet. It has a column for the old site, one for the table, and one for
each convention. The `table` column is the editor's table with encodings made the same and hints read
whole. It's there for comparison, and can't match. A `?` marks a letter with no value, and a `.` marks
a part of a hint that the convention doesn't count. Each `match:` line gives the old site's sum, and
how far each cause moves it.

| Exit code | Meaning |
|-|-|
| 0 | Every chronogram has a match. |
| 1 | Some chronogram has no match. |
| 2 | A file or an option can't be used, or main.foreign is missing. A message says why, and nothing is counted. |
| 3 | The report couldn't be written in full, as on a full disk. |
| 101 | The Python process died, or the command met a bug of its own. There's a message, and the report stops short. |
| 102 | Memory ran out. |
| 141 | The report was piped to a program that stopped reading, such as `head`. There's no message. |

## The three files
All three are UTF-8, and sample/ has one of each. Numbers are whole, and may be in Urdu digits.

**The table** gives each letter its usual value. It's the file that the old calculator reads, which is
CSV with the columns `letter` and `value`.

**The chronograms** are CSV with the columns `title`, `phrase`, `year`, `add` and `subtract`. The last
two hold the hints, if there are any. Each hint is words or a number, and only `;` or `؛` separates one
from the next. The file is refused if a phrase, or a hint that's neither blank nor a number, has no
letters once vowel marks and ignored characters are out. Under the sample, a lone `؟` has none.

**The conventions file** has `same` lines, then `ignore` lines, then the conventions, and then any
`combine` lines. A character is written as itself or as `U+0643`, and a sequence as itself or as
`U+0627+0653`. A `#` starts a comment.

| Line | Meaning |
|-|-|
| `same PLAIN CHARACTER...` | Each character is another encoding of PLAIN, which may be a sequence. |
| `ignore CHARACTER...` | These spaces, signs or marks aren't letters. |
| `convention NAME` | Starts a convention, which counts by the table apart from the lines below it. The name `table` is reserved. |
| `value NUMBER LETTER...` | In this convention, these letters have this value. A line has one number, so it's refused if there's a digit among its letters, even as a code point. Only the table may value digits. |
| `hints READING` | This convention reads hints `whole` (the default), by their `first_letter`, or has them `ignored`. A hint that's a number counts in full unless it's ignored. |
| `combine NAME NAME...` | Any two or more of these conventions may be combined. A line has up to twelve. If the file has such a line, no convention's name may have a `+`. |

## Combinations
A poet may follow several conventions at once, so the sample ends with
`combine long-madd full-te hamza-alif hint-head`. Conventions are mixed only as such a line allows,
since enough mixing would make almost any year fit. A combination counts as one convention would that
had all its members' `value` and `hints` lines. Each is tried, even where something already matches,
unless one of these holds:
- **Its members clash.** Two give different values to one letter, or have different `hints` lines.
  Only written lines clash, but those include one that restates the table or says `hints whole`.
- **A member is idle** in this chronogram. Leaving it out would change no letter's or number's cell
  in the combination's column.

A combination that yields the year gets a column and a `match:` line, after the declared
conventions. Those with fewer members come first, and members are named and ordered as they were
declared. The entry for آفتاب رحمة, 1133, ends:

      match: long-madd+full-te (old site 732, encoding accident +5, spelling convention +396)
      combinations tried: 1

More tries make a chance fit likelier, so their number is given whenever there are any. It includes
those that an unknown letter rules out, though the lines about unknown letters name only declared
conventions. If the file has a `combine` line, the report's closing line also counts the chronograms
that no convention matched alone: `5 of 7 chronograms matched, 1 only by combination.`

## A brief report
With `--brief`, a chronogram that some declared convention matches alone takes one line. That gives its
line in the file, its year, the names of all its matches, including any combinations, and its title. One
with no match keeps its full entry. So does one that matches only by combination, since that fit may be
chance. The order, the closing line and the exit code are the same as without it.

    tmp/main --brief --table sample/letters.csv --conventions sample/conventions.txt sample/chronograms.csv

Here `...` stands for the rest of a full entry:

    Line 2: 1217 by usual, long-madd, full-te, hamza-alif, hint-head: Bagh o Bahar
    Line 3: 791 by usual, long-madd, full-te, hamza-alif, hint-head: The death of Hafiz
    Line 4: 1273 by usual, long-madd, full-te, hamza-alif: The uprising of 1857
    Line 5: The death of Humayun
      ...
      no convention yields 963

    Line 6: 1085 by long-madd: Made up: a long madd
    Line 7: Made up: a Pashto letter
      ...
      no convention yields 1003

    Line 8: Made up: a long madd and a full te
      ...
      combinations tried: 1

    5 of 7 chronograms matched, 1 only by combination.

An unknown letter is always reported. So if one rules out some conventions while another matches, its
line follows the brief one. With a convention `pashto` that values ښ, and a `usual` that doesn't:

    Line 2: 61 by pashto: A Pashto word
      unknown letter: U+069A ښ rules out usual

## Rare matters
### Ditto marks
In both CSV files, **write a ditto mark as `""""`**, as a spreadsheet does when it saves one. Two bare
`"` are the quotes of one cell, which swallows the rows between them. So a file is refused if a cell,
in any column, holds both a comma (U+002C) and a line break (LF or CR), and starts with one of those
after any spaces or direction marks. It's also refused if a row has several lines, and each would be a
whole row with the quotes taken as ditto marks. Any other cell may have several lines.

### Ligatures
A ligature is one character that a `same` line declares to stand for several letters. The table may
have a row for it. That row counts toward the old site's sum alone, on the first of those letters, and
everything else counts the letters themselves.

The ligature of Allah, ﷲ (U+FDF2), holds an alif in عطاﷲ but not in عبداﷲ, and the text can't settle
which. So the sample leaves it as an unknown letter, and offers two `same` lines in a comment: with
the alif (66) and without it (65). One reading holds for a whole run, so an archive that uses both
needs those words spelled out.

Likewise, ۓ (U+06D3) is often typed for the two letters ئے. The sample reads it as one letter (10), as
Unicode does, and offers the other reading (20) in a comment. Under that, گۓ is 40, which is explained
as `old site 30, encoding accident +10`, and ے followed by U+0654 is unknown until it has its own row.
Here too, one reading holds for a whole run.

## How far it's checked
**The counting is proved,** from the rows that have been read to the findings that are printed:
- The letters that are counted are those that were written, in their plain encodings, without vowel
  marks or ignored characters. In a phrase or a hint's words, encodings that are declared equivalent
  give the same totals and matches.
- A convention matches exactly when it has a value for every letter and its total, with the hints, is
  the year. So does a combination that's tried, and those that are tried are the ones described above.
  If one that's skipped for an idle member would match, a part of it matches.
- A match's causes add up to the gap between the old site's sum and the year. Nothing that the old site
  counted can change the share of spelling or of the hints.
- Each chronogram gets one entry, in order, and `--brief` doesn't change how it's counted. The numbers
  that go into the closing line are right. Once counting has begun, the exit code is 0 or 1 only if the
  whole report was written.

**The rest is only tested,** and the proofs rely on it. That covers reading the options and the three
files, including ditto marks and where each hint starts and ends. It also covers which characters are
marks, digits or spaces, the old site's sums, all the text that's printed, and which exit code goes with
which outcome. Some of the tests compare the command with an independent model, or with the old
calculator.

**Two things are checked on every call to Python.** The command stops unless the stripping took out the
vowel marks and changed nothing else, and unless there's one old value for each letter.

To run the proofs and the tests, use `stet prove --thorough` and `stet test --thorough --scripts`.
`stet prove --list-claims` lists all that's proved, and NOTES.md has the finer rules.

# Years Hidden in Verse

In an Urdu chronogram, the values of a phrase's letters add up to a year. This command counts each
recorded chronogram under every convention that the editor declares, and lists those that yield its
year. Where the site's older calculator (legacy/abjad.py) missed the year, it says whether the cause
was an encoding accident, a spelling convention or a hint. It still calls that module, in a sandbox,
to strip vowel marks and to get the old sums.

Building it takes Python 3.11 or later and a C compiler. Keep tmp/main.foreign beside the program.

    stet build
    tmp/main --table sample/letters.csv --conventions sample/conventions.txt sample/chronograms.csv

This entry was typed with Arabic kaf and alif maksura, which the old site counted as zero:

    Line 3: The death of Hafiz
      phrase: خاكِ مصلى
      year: 791
                old site  table  usual  long-madd  full-te  hamza-alif  hint-head
        phrase       600    600    600        600      600         600        600            U+062E خ
                       1      1      1          1        1           1          1            U+0627 ا
                       0     20     20         20       20          20         20  encoding  U+0643 ك
                      40     40     40         40       40          40         40            U+0645 م
                      90     90     90         90       90          90         90            U+0635 ص
                      30     30     30         30       30          30         30            U+0644 ل
                       0     10     10         10       10          10         10  encoding  U+0649 ى
        total        761    791    791        791      791         791        791
        off by       -30      0      0          0        0           0          0
      match: usual (old site 761, encoding accident +30)
      match: long-madd (old site 761, encoding accident +30)
      match: full-te (old site 761, encoding accident +30)
      match: hamza-alif (old site 761, encoding accident +30)
      match: hint-head (old site 761, encoding accident +30)

The `table` column is the editor's table with encodings made the same and hints read whole. It's
there for comparison, and only declared conventions can match. `?` is a letter with no value, and
`.` a part of a hint that the convention doesn't count.

The exit code is 0 if every chronogram has a match, 1 if some have none, and 2 if a file or an
option can't be used, in which case nothing is counted.

## The editor's files
All three are UTF-8. Numbers are whole, and may be in Urdu digits.

**The table** is the one that the old module reads: CSV with the columns `letter` and `value`.

**The chronograms** are CSV with the columns `title`, `phrase`, `year`, `add` and `subtract`. The
last two hold the hints, if any. Each is words or a number, with `;` or `؛` between them.

**The conventions file** has `same` lines, then `ignore` lines, and then the conventions. A character
is written as itself or as `U+0643`, and a sequence as itself or as `U+0627+0653`. `#` starts a comment.

| Line | Meaning |
|-|-|
| `same PLAIN CHARACTER...` | Each character is another encoding of PLAIN, which may be a sequence. |
| `ignore CHARACTER...` | These spaces, signs or marks aren't letters. |
| `convention NAME` | Starts a convention, which counts by the table apart from the lines below it. |
| `value NUMBER LETTER...` | In this convention, these letters have this value. |
| `hints READING` | This convention reads hints `whole` (the default), by their `first_letter`, or has them `ignored`. A hint that's a number counts in full unless it's ignored. |

## How far it's checked
**Proved:**
- Putting a declared encoding in place of its plain one, anywhere in a stripped text, gives the same
  letters. Counting is given only letters, so the two have the same value.
- Given a chronogram's letters, the matches are exactly the conventions that have a value for every
  letter and whose total, with the hints, is the year.
- A convention has no total if it lacks a value for any letter of the phrase or a hint, and each such
  letter is in its list of unknown ones.
- The old site's values, the encoding, the spelling and the hints add up to a convention's total. An
  encoding accident is named exactly when the old site's value for some letter isn't the table's, and
  a convention that has the table's values is never said to differ in spelling.

**Checked on every call:** that Python's stripping took out only marks, and never a madd or a hamza,
and that it added and moved nothing. Otherwise the command stops.

**Only tested:** reading the three files, leaving out ignored characters, where one letter ends and
the next begins, the old module and its sums, and all that's printed, including the phrase as it was
written. Tests compare the command with an independent model, and the built program with the old
module and with Python's Unicode normal forms.

# Years Hidden in Verse

In an Urdu chronogram, the values of a phrase's letters add up to a year. This command counts each
recorded chronogram under every convention that the editor declares, alone and in the combinations
that the editor allows, and lists those that yield its year. Where the site's older calculator
(legacy/abjad.py) missed the year, it says whether the cause was an encoding accident, a spelling
convention or a hint. It still calls that module, in a sandbox, to strip vowel marks and to get the
old sums.

Building it takes Python 3.11 or later and a C compiler. Keep tmp/main.foreign beside the program.

    stet build
    tmp/main --table sample/letters.csv --conventions sample/conventions.txt sample/chronograms.csv

This entry was typed with Arabic kaf and alif maksura, which the old site counted as zero:

    Line 3: The death of Hafiz
      phrase: خاكِ مصلى
      year: 791
                old site  table  usual  long-madd  full-te  hamza-alif  hint-head
        phrase       600    600    600        600      600         600        600            U+062E خ
                       1      1      1          1        1           1          1            U+0627 ا
                       0     20     20         20       20          20         20  encoding  U+0643 ك
                      40     40     40         40       40          40         40            U+0645 م
                      90     90     90         90       90          90         90            U+0635 ص
                      30     30     30         30       30          30         30            U+0644 ل
                       0     10     10         10       10          10         10  encoding  U+0649 ى
        total        761    791    791        791      791         791        791
        off by       -30      0      0          0        0           0          0
      match: usual (old site 761, encoding accident +30)
      match: long-madd (old site 761, encoding accident +30)
      match: full-te (old site 761, encoding accident +30)
      match: hamza-alif (old site 761, encoding accident +30)
      match: hint-head (old site 761, encoding accident +30)

The `table` column is the editor's table with encodings made the same and hints read whole. It's
there for comparison, and only declared conventions and their combinations can match. `?` is a letter
with no value, and `.` a part of a hint that the convention doesn't count.

The exit code is 0 if every chronogram has a match, 1 if some have none, and 2 if a file or an
option can't be used, in which case nothing is counted. It's 3 if the report couldn't be written in
full, as on a full disk.

## A brief report
With `--brief`, a chronogram that some declared convention matches alone takes one line: its line in
the file, its year, the names of all its matches, including any combinations, and its title. One with
no match keeps its full entry. So does one that matches only by combination, since that fit may be
chance. The order, the closing line and the exit code are the same as without it.

    tmp/main --brief --table sample/letters.csv --conventions sample/conventions.txt sample/chronograms.csv

Here `...` stands for the rest of a full entry:

    Line 2: 1217 by usual, long-madd, full-te, hamza-alif, hint-head: Bagh o Bahar
    Line 3: 791 by usual, long-madd, full-te, hamza-alif, hint-head: The death of Hafiz
    Line 4: 1273 by usual, long-madd, full-te, hamza-alif: The uprising of 1857
    Line 5: The death of Humayun
      ...
      no convention yields 963

    Line 6: 1085 by long-madd: Made up: a long madd
    Line 7: Made up: a Pashto letter
      ...
      no convention yields 1003

    Line 8: Made up: a long madd and a full te
      ...
      combinations tried: 1

    5 of 7 chronograms matched, 1 only by combination.

An unknown letter is always reported. So if one rules out some conventions while another matches, its
line follows the brief one. With a convention `pashto` that values ښ, and a `usual` that doesn't:

    Line 2: 61 by pashto: A Pashto word
      unknown letter: U+069A ښ rules out usual

## The editor's files
All three are UTF-8. Numbers are whole, and may be in Urdu digits.

**The table** is the one that the old module reads: CSV with the columns `letter` and `value`.

**The chronograms** are CSV with the columns `title`, `phrase`, `year`, `add` and `subtract`. The
last two hold the hints, if any. Each is words or a number, with `;` or `؛` between them.
The file is refused if a phrase, or a hint that's neither blank nor a number, has no letters once
vowel marks and ignored characters are out, as with a lone `؟` or a ditto mark under the sample.

**The conventions file** has `same` lines, then `ignore` lines, then the conventions, and then any
`combine` lines. A character is written as itself or as `U+0643`, and a sequence as itself or as
`U+0627+0653`. `#` starts a comment.

| Line | Meaning |
|-|-|
| `same PLAIN CHARACTER...` | Each character is another encoding of PLAIN, which may be a sequence. |
| `ignore CHARACTER...` | These spaces, signs or marks aren't letters. |
| `convention NAME` | Starts a convention, which counts by the table apart from the lines below it. The name `table` is reserved. |
| `value NUMBER LETTER...` | In this convention, these letters have this value. |
| `hints READING` | This convention reads hints `whole` (the default), by their `first_letter`, or has them `ignored`. A hint that's a number counts in full unless it's ignored. |
| `combine NAME NAME...` | Any two or more of these conventions may be combined. A line has up to twelve. If the file has such a line, no convention's name may have a `+`. |

The ligature of Allah, ﷲ (U+FDF2), holds an alif in عطاﷲ but not in عبداﷲ, and the text can't settle
which. So the sample leaves it as an unknown letter, and offers two `same` lines in a comment: with
the alif (66) and without it (65). One reading holds for a whole run, so an archive that uses both
needs those words spelled out.

## Combinations
A poet's choices are independent, so the sample ends with
`combine long-madd full-te hamza-alif hint-head`. A combination counts as one convention would that
had all its members' `value` and `hints` lines. Each is tried, even where something already matches,
unless:
- **Its members clash.** Two give different values to one letter, or have different `hints` lines.
  Only written lines clash, but those include one that restates the table or says `hints whole`.
- **A member is idle** in this chronogram. Leaving it out would change no letter's or number's cell
  in the combination's column.

A combination that yields the year gets a column and a `match:` line, after the declared
conventions. Those with fewer members come first, and members are named and ordered as they were
declared. The entry for آفتاب رحمة, 1133, ends:

      match: long-madd+full-te (old site 732, encoding accident +5, spelling convention +396)
      combinations tried: 1

More tries make a chance fit likelier, so their number is given whenever there are any. It includes
those that an unknown letter rules out, though the lines about unknown letters name only declared
conventions. If the file has a `combine` line, the report's closing line also counts the chronograms
that no convention matched alone: `5 of 7 chronograms matched, 1 only by combination.`

## How far it's checked
**Proved,** for files that are accepted:
- Each row of the chronograms file becomes one chronogram, with its phrase as it was written, its
  year, and each hint that was found in its cells. Parsing the CSV, splitting a cell into hints,
  and skipping the spaces and direction marks around a number are only tested.
- The letters of a phrase or a hint are exactly what was written, once the vowel marks are out,
  declared encodings are made plain, and ignored characters are left out. Nothing else is lost, added
  or moved, and a mark stays with the letter before it. Which characters are marks, vowel marks or
  digits is only tested, but a madd or a hamza (U+0653 to U+0655, U+065F) is never a vowel mark.
- Writing a declared encoding for its plain one, anywhere in a phrase or in a hint's words, changes
  no convention's total and no match, nor which combinations are tried, nor whether that text has
  letters (src/equivalence.stet). That it can't change where a hint starts and ends, or whether it's
  blank, is a number or is refused for its digits, is only tested.
- Every phrase, and every hint of words, that's counted has a letter, so no match rests on one that
  has none. The message and the exit code of that refusal are only tested.
- The conventions that are tried alone are the ones that were read, each laid over the table. Their
  matches are exactly those that have a value for every letter and whose total, with the hints, is
  the year. Handing the rules from their reader to the count is only tested.
- The combinations that are tried are exactly those that one `combine` line allows, with no clash and
  no idle member, and each is tried once. Those that yield the year match, and no other mix does.
  With no `combine` line, none is tried. Their names and their order are only tested.
- A combination has each value and reading of hints that any member's lines give, whatever their
  order, and otherwise follows the table. It's totaled and explained as any convention is.
- If an allowed combination with no clash yields the year, then it matches, or a part of it does that
  has the same cells (src/mixing.stet).
- No two conventions have the same name, and none is named `table`. That each name is printed over
  its own column is only tested.
- A convention has no total if it lacks a value for any letter of the phrase or a hint, and each such
  letter is in its list of unknown ones. So a written character that it doesn't know, and that isn't
  a vowel mark, declared or ignored, is in that list and prevents its match (src/unknowns.stet).
  Printing the list is only tested.
- Each match's causes add up to the gap between the old site's sum and the year. The encoding's share
  is the phrase by the table, less the old sum. The hints' share is their value by the table, as the
  convention reads them. The spelling's is what the convention's own values change.
- An encoding accident is named exactly when the old site's value for some letter isn't the table's,
  and spelling exactly when the convention departs from the table on a letter that it counts. Nothing
  that the old site counted can change the share of spelling or of the hints. Getting the old site's
  value for each letter is only tested.
- A report, brief or full, has one entry for each chronogram, in the file's order, and then the
  closing line. A line is made for every match in a full entry. The entries' text is only tested.
- In a brief report, a full entry is made for exactly the chronograms that no declared convention
  matches alone. Reading `--brief`, and the names that a brief line gives, are only tested.
- Brief or full, the matches are found in the same way, and the closing line's numbers count the
  chronograms that match and those that do only by combination. The run counts as a success exactly
  when every chronogram has a match, alone or by combination. The closing line's wording, and turning
  that success into an exit code, are only tested.
- Once counting has begun, the exit code is 0 or 1 only if the whole report was written.

**Checked on every call:** that Python's stripping took out all twelve vowel marks (NOTES.md lists
them) and changed nothing else, and that Python gave one old value for each letter. Otherwise the
command stops.

**Also only tested:** which files are accepted, that a hint's digits count only as a whole number,
reading the lines of the conventions file and the rows of the table, the old module and its sums, and
the worksheet. Tests compare the command with an independent model, drawn combinations with the same
mixes declared by hand, brief reports with full ones, and the built program with the old module and
with Python's Unicode normal forms. The old module's stripping is tried on every code point.

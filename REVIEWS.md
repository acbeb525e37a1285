# Reviews

## 2027-01-08, at feab8f6
**No bug was found.**

### What was tried, on the built program
- 16,000 drawn chronograms under 400 drawn conventions files, against a model written for this review.
  Cells, matches and their order, combinations tried, old sums, the sum of the causes, the number of
  unknown letters, the closing line and the exit code all agreed. So did each brief report.
- Every code point in a phrase and in a title, and some 15,000 odd characters as conventions' names.
- Years of 0, the largest and one more, negative totals, Urdu digits, cells of several lines, byte-order
  marks, spare columns, repeated rows, and a title that looks like a line of the report.
- Files that were empty, doubled, cut short, linked, piped in or replaced during a run. The report
  piped back in, a full disk, closed output and a reader that waited 40 s.
- Size: 105,000 chronograms took 4 s brief, and a phrase of a million letters took 4 s. 10,000
  chronograms, each touched by eight of twelve combined conventions, took 8 s.

### For the owner to decide
Each of these follows the written rules, but could mislead an editor. They use the sample's files
unless they say otherwise.

1. **Should the sample stop guessing at ۓ (U+06D3), as it did for ﷲ?** It's often typed for ئے, yet
   گئے totals 40 and گۓ totals 30, with no note of an encoding or a spelling. ہوۓ misses 31 likewise.
   The sample follows Unicode and the table here. An editor who declares `same U+06CC+0654+06D2 ۓ`
   instead has the table refused until its row for ۓ is removed. Then the report gives the old site's
   sum for گۓ as 20, though the site gave 30.
2. **Should a ditto mark or a `؟` beside a word be reported?** Alone, it's refused as standing for
   something that wasn't recorded. Beside a word it counts for nothing. The phrases `باغ "  "` and
   `باغ ۔۔۔ ؟` match 1003, and باغ with `جا، ؟` in `add` matches 1007, though `جا؛ ؟` is refused.
   A brief report doesn't show the sign at all.
3. **Should a line break or `،` between hints be read as a separator, or refused?** Take باغ, 1010,
   with جا and دل in `add`. With `؛` between them, hint-head matches. With a line break they're one
   hint, and nothing matches. With `،`, hint-head matches 1006. There's no warning.
4. **Should a convention be able to count tashdid or khara zabar?** NOTES.md says that none can. So
   محمّد misses 132 and رحمٰن misses 299, and the worksheet has no row for the mark.
5. **Should digits that are ignored be refused in a phrase, as they are in a hint?** With spaces and
   `۴` ignored, the phrase `باغ ۴` matches 1003.
6. **Should README.md list exit code 101?** If the Python process is killed during a run, the report
   stops short, with a message and that code. It gives only 3 for a report that's incomplete.

The open question in NOTES.md still stands: a brief line is followed by its `unknown letter:` lines.

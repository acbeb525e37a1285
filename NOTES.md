# Notes

## Open questions about the spec
- **May conventions be mixed?** It's taken that they may not. Only the conventions that the editor
  declares are tried, each as a whole, since enough mixing would make almost any year fit.
- **What is a convention for adjustments?** The hints are recorded with each chronogram, and a
  convention says how they're read: in full, by their first letters, or not at all.
- **Does a letter that only some conventions value prevent every match?** It's taken to prevent a
  match only under the conventions that have no value for it.

## Rules that must always hold
1. The poet's text is never altered to make a sum fit. Only vowel marks are left out of the count.
2. Encodings that the editor declares equivalent have the same value, wherever they stand.
3. An unknown letter is reported and prevents a match. It never passes for zero.
4. Every convention that yields the recorded year is shown, and no other is shown as a match.
5. An encoding accident is never blamed on the poet's spelling, and the causes that are given
   account for the whole gap between the old site's sum and the year.

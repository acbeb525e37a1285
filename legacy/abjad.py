"""The site's older chronogram calculator.

    python3 abjad.py LETTERS.csv PHRASE

It looks up one code point at a time, and counts whatever isn't in the table as zero.
"""
import csv
import io
import re
import sys

# Tanwin, zabar, pesh, zer, tashdid and jazm; khari zer, ulta pesh and the mark of nasalization; and
# khara zabar. Madd and hamza (U+0653 to U+0655) stay, since they're parts of letters.
VOWEL_MARKS = re.compile("[\u064b-\u0652\u0656-\u0658\u0670]")


def strip_marks(text):
    """Returns the text without its vowel marks."""
    return VOWEL_MARKS.sub("", text)


def parse_table(text):
    """Reads the editor's table, which is CSV with the columns letter and value."""
    rows = csv.DictReader(io.StringIO(text.lstrip("\ufeff\r\n"), newline=""))
    return {row["letter"]: int(row["value"]) for row in rows}


def total(text, table):
    """Adds up the values of the text's letters."""
    return sum(table.get(letter, 0) for letter in strip_marks(text))


if __name__ == "__main__":
    if len(sys.argv) != 3:
        sys.exit("usage: abjad.py LETTERS.csv PHRASE")
    with open(sys.argv[1], encoding="utf-8", newline="") as file:
        print(total(sys.argv[2], parse_table(file.read())))

#!/usr/bin/env python3
"""Runs the built program, $PROGRAM, with the real Python module behind it."""
import os
import random
import re
import signal
import subprocess
import sys
import time
import unicodedata
import unittest
from pathlib import Path

PROJECT = Path(__file__).resolve().parent.parent
SAMPLE = PROJECT / "sample"
sys.dont_write_bytecode = True
sys.path.insert(0, str(PROJECT / "legacy"))
import abjad

TABLE = abjad.parse_table((SAMPLE / "letters.csv").read_text(encoding="utf-8"))


def command(records, conventions=SAMPLE / "conventions.txt", flags=()):
    return [os.environ["PROGRAM"], "--table", SAMPLE / "letters.csv", "--conventions", conventions, *flags, records]


def run(records, stdout=subprocess.PIPE, **options):
    return subprocess.run(command(records, **options), stdout=stdout, stderr=subprocess.PIPE, encoding="utf-8")


def write_records(rows):
    Path("records.csv").write_text("title,phrase,year,add,subtract\n" + "".join(rows), encoding="utf-8")
    return "records.csv"


def run_on_rows(rows, **options):
    return run(write_records(rows), **options)


def start_long_report():
    """Returns the command once its report has begun. The report is too long to fit in the pipe."""
    records = write_records(["A,ب,2,,\n"] * 20_000)
    process = subprocess.Popen(command(records), stdout=subprocess.PIPE, stderr=subprocess.PIPE, bufsize=0)
    process.stdout.readline()
    return process


def run_on(phrases, year=1):
    return run_on_rows(f"A,{phrase},{year},,\n" for phrase in phrases)


def totals(outcome):
    """Returns the cells of each row of totals. The old site's is first."""
    return [row.split() for row in re.findall(r"^    total (.*)$", outcome.stdout, re.MULTILINE)]


# Each of twelve combined conventions adds its own power of two to one of these letters.
VARIANTS = "پچڈژگںڑٹھےۃء"


def run_with_twelve(rows):
    lines = [f"convention c{at}\nvalue {TABLE[letter] + 2**at} {letter}\n" for at, letter in enumerate(VARIANTS)]
    names = " ".join(f"c{at}" for at in range(12))
    Path("twelve.txt").write_text(f"{''.join(lines)}combine {names}\n", encoding="utf-8")
    return run_on_rows(rows, conventions="twelve.txt")


class Command(unittest.TestCase):
    def test_sample(self):
        outcome = run(SAMPLE / "chronograms.csv")
        self.assertEqual((outcome.returncode, outcome.stderr), (1, ""))
        self.assertIn("  match: usual (old site 761, encoding accident +30)\n", outcome.stdout)
        self.assertIn("  match: long-madd (old site 1084, spelling convention +1)\n", outcome.stdout)
        both = "  match: long-madd+full-te (old site 732, encoding accident +5, spelling convention +396)\n"
        self.assertIn(both + "  combinations tried: 1\n", outcome.stdout)
        self.assertTrue(outcome.stdout.endswith("\n5 of 7 chronograms matched, 1 only by combination.\n"))

    def test_a_brief_report_on_a_large_archive(self):
        # Each thousand has one with no match, and one that matches only by combination.
        special = {0: "آۃ,9", 500: "آۃ,402"}
        rows = [f"T{at},{special.get(at % 1000, 'آب,4')},,\n" for at in range(10_000)]
        full, brief = run_on_rows(rows), run_on_rows(rows, flags=["--brief"])
        *entries, closing_line = full.stdout.split("\n\n")
        self.assertEqual(closing_line, "9,990 of 10,000 chronograms matched, 10 only by combination.\n")
        expected = [
            f"{entry}\n\n" if at % 500 == 0 else f"Line {at + 2}: 4 by long-madd: T{at}\n"
            for at, entry in enumerate(entries)
        ]
        self.assertEqual((brief.returncode, brief.stderr), (1, ""))
        self.assertEqual(brief.stdout.split("\n"), ("".join(expected) + closing_line).split("\n"))

    def test_a_file_that_is_not_utf8(self):
        Path("old.csv").write_bytes("title,phrase,year,add,subtract\nA,باغ,1003,,\n".encode("cp1256"))
        outcome = run("old.csv")
        self.assertEqual((outcome.returncode, outcome.stdout), (2, ""))
        self.assertIn("UTF-8", outcome.stderr)

    @unittest.skipUnless(os.path.exists("/dev/full"), "there's no device that's always full")
    def test_a_report_that_is_lost_to_a_full_disk(self):
        for rows in ["A,ب,3,,\n", "A,ب,2,,\n", "A,ب,3,,\n" * 2000]:
            Path("records.csv").write_text("title,phrase,year,add,subtract\n" + rows, encoding="utf-8")
            with open("/dev/full", "w") as full:
                outcome = run("records.csv", stdout=full)
            self.assertEqual(outcome.returncode, 3)
            self.assertEqual(outcome.stderr, "chronogram: the report couldn't be written in full\n")

    @unittest.skipUnless(os.path.exists("/dev/full"), "there's no device that's always full")
    def test_a_brief_report_that_is_lost_to_a_full_disk(self):
        with open("/dev/full", "w") as full:
            self.assertEqual(run_on_rows(["A,ب,2,,\n"], stdout=full, flags=["--brief"]).returncode, 3)

    def test_a_report_whose_reader_goes_away(self):
        with start_long_report() as process:
            process.stdout.close()
            # A shell shows this signal as the exit code 141.
            self.assertEqual((process.stderr.read(), process.wait()), (b"", -signal.SIGPIPE))

    @unittest.skipUnless(os.path.exists("/proc/thread-self/children"), "a process's children can't be listed")
    def test_a_report_whose_python_process_dies(self):
        with start_long_report() as process:
            for children in Path(f"/proc/{process.pid}/task").glob("*/children"):
                for child in children.read_text().split():
                    os.kill(int(child), signal.SIGKILL)
            report, message = process.communicate()
        self.assertEqual(process.returncode, 101)
        self.assertIn(b"src/old_site", message)
        self.assertNotIn(b"chronograms matched", report)

    def test_an_archive_has_the_old_sums_and_counts_the_same_in_any_normal_form(self):
        rng = random.Random(1)
        # A hamza on anything but its usual seats is an unknown letter, so this makes some of those.
        alphabet = [*TABLE, *"  \u0643\u064a\u0629\ufefb\u064e\u0651\u0654"]
        phrases = ["ب" + "".join(rng.choices(alphabet, k=30)) for _ in range(3000)]
        counted = totals(run_on(phrases))
        self.assertEqual([int(row[0]) for row in counted], [abjad.total(phrase, TABLE) for phrase in phrases])
        for form in ["NFC", "NFKD"]:
            recoded = totals(run_on(unicodedata.normalize(form, phrase) for phrase in phrases))
            self.assertEqual([row[1:] for row in recoded], [row[1:] for row in counted])

    def test_an_archive_has_the_old_sums_when_a_row_stands_for_two_letters(self):
        sample = (SAMPLE / "conventions.txt").read_text(encoding="utf-8")
        as_two = sample.replace("same U+06D2+0654 \u06d3\n", "").replace("# same U+06CC", "same U+06CC")
        Path("as_two.txt").write_text(as_two, encoding="utf-8")
        rng = random.Random(1)
        phrases = ["\u06d3" + "".join(rng.choices([*TABLE, *" \ufefb\u0614"], k=30)) for _ in range(3000)]
        counted = totals(run_on_rows((f"A,{phrase},1,,\n" for phrase in phrases), conventions="as_two.txt"))
        self.assertEqual([int(row[0]) for row in counted], [abjad.total(phrase, TABLE) for phrase in phrases])
        spelled_out = totals(run_on(phrase.replace("\u06d3", "\u0626\u06d2") for phrase in phrases))
        self.assertEqual([row[1:] for row in counted], [row[1:] for row in spelled_out])

    def test_ditto_marks_far_apart_in_a_large_archive(self):
        rows = ["A,ب,2,,\n"] * 100_000
        rows[10] = rows[-10] = '",ب,2,,\n'
        outcome = run_on_rows(rows)
        self.assertEqual((outcome.returncode, outcome.stdout), (2, ""))
        self.assertRegex(outcome.stderr, "records.csv:12: .*ditto")

    def test_every_arabic_character_that_the_sample_lacks_is_reported(self):
        # The conventions file names a character as itself, or by its code point. Comments don't count.
        conventions = re.sub("#.*", "", (SAMPLE / "conventions.txt").read_text(encoding="utf-8"))
        codes = [*range(0x600, 0x700), *range(0x750, 0x780), *range(0x8A0, 0x900), *range(0xFB50, 0xFF00)]
        unknown = [
            chr(code)
            for code in codes
            if not (0x64B <= code <= 0x652 or 0x656 <= code <= 0x658 or code == 0x670)
            and chr(code) not in TABLE and chr(code) not in conventions and f"+{code:04X}" not in conventions
        ]
        for row in ["A,ب{},2,,\n", "A,ب,2,ء{},\n", "A,ب,2,,ء{}\n"]:
            outcome = run_on_rows(row.format(char) for char in unknown)
            reported = re.findall(r"^  unknown letter: \S*(\w{4}) .* every convention$", outcome.stdout, re.MULTILINE)
            self.assertEqual("".join(chr(int(code, 16)) for code in reported), "".join(unknown))
            self.assertNotIn("  match: ", outcome.stdout)

    def test_large_counts_in_the_summary(self):
        outcome = run_on_rows(["A,ا,1,,\n", "A,آۃ,402,,\n"] * 1000)
        self.assertTrue(outcome.stdout.endswith("\n2,000 of 2,000 chronograms matched, 1,000 only by combination.\n"))

    def test_an_archive_that_a_few_of_twelve_conventions_touch_takes_seconds(self):
        rng = random.Random(1)
        rows, names = [], []
        for _ in range(10_000):
            members = sorted(rng.sample(range(12), 4))
            phrase = "".join(rng.choices("ابجدہوزحطی", k=20) + [VARIANTS[at] for at in members])
            rows.append(f"A,{phrase},{abjad.total(phrase, TABLE) + sum(2**at for at in members)},,\n")
            names.append("+".join(f"c{at}" for at in members))
        start = time.monotonic()
        outcome = run_with_twelve(rows)
        self.assertLess(time.monotonic() - start, 30)
        self.assertEqual(re.findall(r"^  match: (\S+)", outcome.stdout, re.MULTILINE), names)
        self.assertEqual(outcome.stdout.count("  combinations tried: 11\n"), 10_000)

    def test_a_phrase_that_all_twelve_conventions_touch(self):
        outcome = run_with_twelve([f"A,{VARIANTS},{abjad.total(VARIANTS, TABLE) + 4095},,\n"])
        self.assertEqual(outcome.returncode, 0)
        self.assertIn("spelling convention +4095)\n  combinations tried: 4083\n", outcome.stdout)

    def test_a_very_long_phrase(self):
        outcome = run_on(["با\u064eغ " * 30_000], year=1003 * 30_000)
        self.assertEqual(outcome.returncode, 0)
        self.assertEqual(totals(outcome), [["30090000"] * 7])


unittest.main()

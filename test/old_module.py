#!/usr/bin/env python3
"""Pins down what the site's older module does, including the faults that the command explains."""
import sys
import unittest
from pathlib import Path

PROJECT = Path(__file__).resolve().parent.parent
sys.dont_write_bytecode = True
sys.path.insert(0, str(PROJECT / "legacy"))
import abjad

TABLE = abjad.parse_table((PROJECT / "sample/letters.csv").read_text(encoding="utf-8"))


class OldModule(unittest.TestCase):
    def test_known_chronograms(self):
        self.assertEqual(abjad.total("باغ و بہار", TABLE), 1217)
        self.assertEqual(abjad.total("آہ غالب بمرد", TABLE), 1285)

    def test_vowel_marks_are_stripped(self):
        self.assertEqual(abjad.strip_marks("م\u064fح\u064eم\u0651\u064eد"), "محمد")

    def test_just_twelve_characters_are_stripped(self):
        changed = [code for code in range(sys.maxunicode + 1) if abjad.strip_marks(chr(code)) != chr(code)]
        self.assertEqual(changed, [*range(0x64B, 0x653), 0x656, 0x657, 0x658, 0x670])
        self.assertEqual(abjad.strip_marks("".join(map(chr, changed))), "")

    def test_madd_and_hamza_stay(self):
        self.assertEqual(abjad.strip_marks("ا\u0653و\u0654"), "ا\u0653و\u0654")

    def test_another_encoding_silently_counts_as_zero(self):
        self.assertEqual(abjad.total("خا\u06a9", TABLE), 621)
        self.assertEqual(abjad.total("خا\u0643", TABLE), 601)

    def test_a_table_from_a_spreadsheet(self):
        self.assertEqual(abjad.parse_table("\ufeffletter,value\r\nب,۲\r\n"), {"ب": 2})


unittest.main()

"""The Python side of old_site.stet."""
from __future__ import annotations

import abjad


def strip_marks(text: str) -> str:
    return abjad.strip_marks(text)


class OldTable:
    def __init__(self, values: dict[str, int]):
        self.values = values

    @staticmethod
    def parse(text: str) -> OldTable:
        return OldTable(abjad.parse_table(text))

    def totals(self, texts: list[str]) -> list[int]:
        return [abjad.total(text, self.values) for text in texts]

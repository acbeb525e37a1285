"""The Python side of old_site.stet."""
import abjad


def strip_marks(text: str) -> str:
    return abjad.strip_marks(text)

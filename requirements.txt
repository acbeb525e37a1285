# files: legacy/abjad.py

// Helpers for the tests of several modules.
import ./mistake { Mistake }
import ./verse { AlteredText }

// Makes a file from its lines, which have semicolons between them so that a case fits on one line.
pub fn file_of(lines: Str) -> Text { lines.replace(";", "\n") }

// Returns the line and message of the mistake that a reader finds, or else "accepted".
pub fn refusal<T: Owned>(read: fn() -> T fails Mistake | AlteredText) -> Text {
  _ = read() catch Mistake(mistake) { return "{mistake.line}: {mistake.message}" }
  "accepted"
}

// The files in sample/, for the tests of several modules.
import ./declarations { Declarations }
import ./rules { Rules }

pub const letters: Str = embed "../sample/letters.csv"
pub const conventions: Str = embed "../sample/conventions.txt"

pub fn read_rules() -> Rules { Rules.read(letters, Declarations.read(conventions)) }

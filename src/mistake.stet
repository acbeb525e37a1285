// Something wrong with one of the editor's files.
pub data Mistake { line: Int, message: Text }

// A mistake in an input file.
pub data Problem { line: Int, message: Text }

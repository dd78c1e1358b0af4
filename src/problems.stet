// A mistake in an input file.
pub data Problem { line: Int, message: Text }

// What's wrong with a row of appointments, from code that needn't know where the row is.
pub data Fault { message: Text }

pub fn Fault.at(take self, line: Int) -> Problem { Problem { line, message: @message } }

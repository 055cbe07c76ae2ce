// Says things on standard error, under the program's name.
import io
import system

pub fn warn(message: Str) { io.print_error("fade: {message}") }

// It stays one line, even if the message has a name that the user typed.
pub fn print_error(message: Str) { Log.line("fade: {system.unquoted_line(message)}") }

// How the commands speak to the user.
import printf
import system

// The command can't be carried out, and has changed nothing.
pub data Refusal { reason: Text }

// File names may hold anything, so they're made safe for a terminal.
pub fn print(line: Str) { Console.print(printf.replace_control_chars(line)) }

pub fn complain(message: Str) { Log.line("dates-back: {system.unquoted_line(message)}") }

// dates-back: restores the dates and modes that files lost in a careless copy.
import cli
import io
import printf
import system
import ./scan

// Restores the dates and modes that files lost in a careless copy, from older backups.
type Command =
  | plan(folder: cli.File, backup: Backups)  // list the repairs, and change nothing

type Backups = List<cli.File> where it.size > 0

Command is cli.Cli

// The command can't be carried out, and has changed nothing.
data Refusal { reason: Text }

Refusal is Shown {
  fn text(self) -> Text { @reason }
}

fn open_backups(folder: Path, backups: [cli.File]) -> List<io.Folder> {
  var opened = List<io.Folder>()
  for backup in backups {
    opened.push(io.Folder.open_to_read(backup.path()))
    if io.is_within(backup.path(), folder) or io.is_within(folder, backup.path()) {
      fail Refusal { reason: "{backup.text()}: a backup can't overlap the folder to repair" }
    }
  }

  opened
}

fn plan(path: Path, backups: [cli.File]) -> List<Text> {
  found = scan.scan(io.Folder.open_to_read(path), open_backups(path, backups))
  var saved = Set<[u8; 32]>()
  for backup in found.backups { saved.extend(backup.files.filter_map(file => file.digest)) }
  for file in found.moved.files {
    is_saved = file.digest is some(digest) and saved.has(digest)
    print("{file.path}: {if is_saved { "in a backup" } else { "no match" }}")
  }

  found.problems
}

// File names may hold anything, so they're made safe for a terminal.
fn print(line: Str) { Console.print(printf.replace_control_chars(line)) }

fn complain(message: Str) { Log.line("dates-back: {system.unquoted_line(message)}") }

// Returns the problems that it met and went past.
fn run(command: Command) -> List<Text> {
  match command {
    :plan(folder, backups) => plan(folder.path(), backups)
  }
}

fn main() -> u8 {
  command = cli.read<Command>("dates-back") catch e { return cli.report(e) }
  problems = run(command) catch e {
    complain(match e {
      io.Error(error) => error.unquoted()
      Refusal(refusal) => refusal.reason
    })

    return 2
  }

  for problem in problems { complain(problem) }
  if problems.is_empty() { 0 } else { 1 }
}

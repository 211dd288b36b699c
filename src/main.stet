// dates-back: restores the dates and modes that files lost in a careless copy.
import cli
import io
import printf
import system { FileTime }
import zone { Zone }
import ./bursts { Span }
import ./plans
import ./report
import ./scan { Scan }

// Restores the dates and modes that files lost in a careless copy, from older backups.
type Command =
  | plan(folder: cli.File, backup: Backups, Dates)  // list the repairs, and change nothing

type Backups = List<cli.File> where it.size > 0

data Dates {
  from: Moment?,   // when the move began, such as 2026-03-14T15:00:00+01:00, if you know better
  until: Moment?,  // when it ended, up to the end of that second
}
  where (from is none) == (until is none), "--from and --until go together",
    not (from is some(first) and until is some(last) and first > last), "--from is after --until"

Command is cli.Cli
Dates is cli.Cli

fn Dates.span(self) -> Span? {
  last_second = FileTime.of(try @until).seconds
  Span { first: FileTime.of(try @from), last: FileTime.from_seconds(last_second, 999_999_999) }
}

// The command can't be carried out, and has changed nothing.
data Refusal { reason: Text }

fn open_backups(folder: Path, backups: [cli.File]) -> List<io.Folder> {
  var opened = List<io.Folder>()
  for backup in backups {
    opened.push(io.Folder.open_to_read(backup.path()))
    if io.is_within(backup.path(), folder) or io.is_within(folder, backup.path()) {
      fail Refusal { reason: "{backup.text()}: a backup can't overlap the folder to repair" }
    }
  }

  opened
}

// Returns the move that the backups point to, or else says why there's none.
fn detect_move(found: Scan, local: Zone) -> Span? {
  match plans.find_move(found.moved, found.backups) {
    :found(move) => return move
    :no_burst => print("No move found: the backups don't contradict any burst of dates.")
    :doubtful(span) => {
      print("No move found. The backups contradict the dates {report.show_span(span, local)},")
      print("but more files than those have older dates. If that was a move, add:")
      print("  {report.as_options(span, local)}")
    }
  }

  none
}

fn plan(path: Path, backups: [cli.File], given: Span?, local: Zone) -> List<Text> {
  found = scan.scan(io.Folder.open_to_read(path), open_backups(path, backups))
  move = given else detect_move(found, local) else return found.problems
  planned = plans.make(found.moved, found.backups, move)
  for line in report.lines(planned, local) { print(line) }
  print("")
  print(report.summary(planned, "would be repaired", planned.verdicts.count(v => v.is_repair())))
  found.problems
}

// File names may hold anything, so they're made safe for a terminal.
fn print(line: Str) { Console.print(printf.replace_control_chars(line)) }

fn complain(message: Str) { Log.line("dates-back: {system.unquoted_line(message)}") }

// Returns the problems that it met and went past.
fn run(command: Command) -> List<Text> {
  local = zone.local(system.time_zone())
  match command {
    :plan(folder, backups, dates) => plan(folder.path(), backups, dates.span(), local)
  }
}

fn main() -> u8 {
  command = cli.read<Command>("dates-back") catch e { return cli.report(e) }
  problems = run(command) catch e {
    complain(match e {
      io.Error(error) => error.unquoted()
      zone.UnknownZone(unknown) => "{unknown}"
      Refusal(refusal) => refusal.reason
    })

    return 2
  }

  for problem in problems { complain(problem) }
  if problems.is_empty() { 0 } else { 1 }
}

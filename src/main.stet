// dates-back: restores the dates and modes that files lost in a careless copy.
import cli
import file_details
import io
import system { FileTime }
import zone
import ./bursts { Move, Span }
import ./commands
import ./messages { Refusal, complain }
import ./planning { Request }
import ./record_files
import ./tree { Mode }

// No file's bytes change: the program sets metadata and saves its record, and writes nothing else.
claim never uses files except [
  files.read,
  file_details.set_metadata,
  record_files.save,
  io.Folder.open_to_edit,
  io.Folder.lock,
  io.Folder.sync_all,
]

// Only apply and undo save a record, so their claims cover every save.
claim never uses record_files.save except [commands.apply, commands.undo]

// Restores the dates and modes that files lost in a careless copy, from older backups.
type Command =
  // list the repairs, and change nothing
  | plan(folder: cli.File, backup: Backups, Planning, Known)
  | apply(folder: cli.File, backup: Backups, Applying, Known)  // make the repairs
  | undo(folder: cli.File, Undoing)                            // take the repairs back

type Backups = List<cli.File> where it.size > 0

// What the user knows of the move.
data Known {
  from: List<Moment>,   // when the move or a batch of it began, such as 2026-03-14T15:00:00+01:00
  until: List<Moment>,  // when that ended, up to the end of that second
  moved_mode: Octal?,   // the mode that the move gave, such as 644
}
  where from.size == until.size, "each --from needs an --until of its own",
    (every at, first in from { first <= until[at] }), "--from is after --until"

type Octal = Text
  where it.size == 3 and it.bytes.all(digit => digit is '0'..='7'),
    "has to be three octal digits, such as 644"

data Planning {
  record: cli.File?,  // an undo record to go on from, as apply would
  only: List<Text>,   // list just this file or folder, whose path is relative to FOLDER
}

data Applying {
  record: cli.File,       // where to save the undo record, or one to go on from
  skip_unreadable: Bool,  // repair even if some files or folders can't be read
  only: List<Text>,       // repair just this file or folder, whose path is relative to FOLDER
}

data Undoing {
  record: cli.File,  // the record that apply saved
}

Command is cli.Cli
Planning is cli.Cli { record as "--record FILE", only as "--only PATH" }
Undoing is cli.Cli { record as "--record FILE" }
Applying is cli.Cli { record as "--record FILE", only as "--only PATH" }
Known is cli.Cli { moved_mode as "--moved-mode MODE" }

fn Known.move(self) -> Move? {
  Move.named(List.filled_by(@from.size, at => Span {
    first: FileTime.of(@from[at]),
    last: FileTime.from_seconds(FileTime.of(@until[at]).seconds, 999_999_999),
  }))
}

fn Known.mode(self) -> Mode? {
  digits = try @moved_mode
  Mode(digits.parse_digits(8) else panic("it's three octal digits"))
}

fn Known.request(self, only: [Text]) -> Request { Request { only, move: @move(), mode: @mode() } }

// Returns the problems that it met and went past.
fn run(command: Command) -> List<Text> {
  local = zone.local(system.time_zone())
  match command {
    :plan(folder, backups, options, known) => commands.plan(
      folder.path(),
      backups,
      options.record?.path(),
      known.request(options.only),
      local,
    )
    :apply(folder, backups, options, known) => commands.apply(
      folder.path(),
      backups,
      options.record.path(),
      options.skip_unreadable,
      known.request(options.only),
      local,
    )
    :undo(folder, options) => commands.undo(folder.path(), options.record.path(), local)
  }
}

fn main() -> u8 {
  command = cli.read<Command>("dates-back") catch e { return cli.report(e) }
  problems = run(command) catch e {
    complain(match e {
      io.Error(error) => error.unquoted()
      zone.UnknownZone(unknown) => "{unknown}"
      Refusal(refusal) => refusal.reason
    })

    return 2
  }

  for problem in problems { complain(problem) }
  if problems.is_empty() { 0 } else { 1 }
}

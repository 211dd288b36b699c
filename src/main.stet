// dates-back: restores the dates and modes that files lost in a careless copy.
import cli
import file_details
import io
import system { FileTime }
import zone
import ./bursts { Move, Span }
import ./commands { Refusal, complain }

// No file's bytes change: the program sets metadata and saves its record, and writes nothing else.
claim never uses files except [
  files.read,
  file_details.set_metadata,
  commands.save_record,
  io.Folder.open_to_edit,
  io.Folder.lock,
  io.Folder.sync_all,
]

// Only apply and undo save a record, so their claims cover every save.
claim never uses commands.save_record except [commands.apply, commands.undo]

// Restores the dates and modes that files lost in a careless copy, from older backups.
type Command =
  // list the repairs, and change nothing
  | plan(folder: cli.File, backup: Backups, Planning, Dates)
  | apply(folder: cli.File, backup: Backups, Applying, Dates)  // make the repairs
  | undo(folder: cli.File, Undoing)                            // take the repairs back

type Backups = List<cli.File> where it.size > 0

data Dates {
  from: List<Moment>,   // when the move or a batch of it began, such as 2026-03-14T15:00:00+01:00
  until: List<Moment>,  // when that ended, up to the end of that second
}
  where from.size == until.size, "each --from needs an --until of its own",
    (every at, first in from { first <= until[at] }), "--from is after --until"

data Planning {
  record: cli.File?,  // an undo record to go on from, as apply would
}

data Applying {
  record: cli.File,       // where to save the undo record, or one to go on from
  skip_unreadable: Bool,  // repair even if some files or folders can't be read
}

data Undoing {
  record: cli.File,  // the record that apply saved
}

Command is cli.Cli
Planning is cli.Cli { record as "--record FILE" }
Undoing is cli.Cli { record as "--record FILE" }
Applying is cli.Cli { record as "--record FILE" }
Dates is cli.Cli

fn Dates.move(self) -> Move? {
  Move.named(List.filled_by(@from.size, at => Span {
    first: FileTime.of(@from[at]),
    last: FileTime.from_seconds(FileTime.of(@until[at]).seconds, 999_999_999),
  }))
}

// Returns the problems that it met and went past.
fn run(command: Command) -> List<Text> {
  local = zone.local(system.time_zone())
  match command {
    :plan(folder, backups, options, dates) =>
      commands.plan(folder.path(), backups, options.record?.path(), dates.move(), local)
    :apply(folder, backups, options, dates) => commands.apply(
      folder.path(),
      backups,
      options.record.path(),
      options.skip_unreadable,
      dates.move(),
      local,
    )
    :undo(folder, options) => commands.undo(folder.path(), options.record.path(), local)
  }
}

fn main() -> u8 {
  command = cli.read<Command>("dates-back") catch e { return cli.report(e) }
  problems = run(command) catch e {
    complain(match e {
      io.Error(error) => error.unquoted()
      zone.UnknownZone(unknown) => "{unknown}"
      Refusal(refusal) => refusal.reason
    })

    return 2
  }

  for problem in problems { complain(problem) }
  if problems.is_empty() { 0 } else { 1 }
}

// dates-back: restores the dates and modes that files lost in a careless copy.
import cli
import file_details
import io
import system { FileTime }
import zone
import ./bursts { Move }
import ./commands { Refusal, complain }

// No file's bytes change: the program sets metadata and saves its record, and writes nothing else.
claim never uses files except [
  files.read,
  file_details.set_metadata,
  commands.save_record,
  io.Folder.open_to_edit,
  io.Folder.lock,
  io.Folder.sync_all,
]

// Only apply and undo save a record, so their claims cover every save.
claim never uses commands.save_record except [commands.apply, commands.undo]

// Restores the dates and modes that files lost in a careless copy, from older backups.
type Command =
  // list the repairs, and change nothing
  | plan(folder: cli.File, backup: Backups, Planning, Dates)
  | apply(folder: cli.File, backup: Backups, Applying, Dates)  // make the repairs
  | undo(folder: cli.File, Undoing)                            // take the repairs back

type Backups = List<cli.File> where it.size > 0

data Dates {
  from: Moment?,   // when the move began, such as 2026-03-14T15:00:00+01:00, if you know better
  until: Moment?,  // when it ended, up to the end of that second
}
  where (from is none) == (until is none), "--from and --until go together",
    not (from is some(first) and until is some(last) and first > last), "--from is after --until"

data Planning {
  record: cli.File?,  // an undo record to go on from, as apply would
}

data Applying {
  record: cli.File,       // where to save the undo record, or one to go on from
  skip_unreadable: Bool,  // repair even if some files or folders can't be read
}

data Undoing {
  record: cli.File,  // the record that apply saved
}

Command is cli.Cli
Planning is cli.Cli { record as "--record FILE" }
Undoing is cli.Cli { record as "--record FILE" }
Applying is cli.Cli { record as "--record FILE" }
Dates is cli.Cli

fn Dates.move(self) -> Move? {
  last_second = FileTime.of(try @until).seconds
  Move { first: FileTime.of(try @from), last: FileTime.from_seconds(last_second, 999_999_999) }
}

// Returns the problems that it met and went past.
fn run(command: Command) -> List<Text> {
  local = zone.local(system.time_zone())
  match command {
    :plan(folder, backups, options, dates) =>
      commands.plan(folder.path(), backups, options.record?.path(), dates.move(), local)
    :apply(folder, backups, options, dates) => commands.apply(
      folder.path(),
      backups,
      options.record.path(),
      options.skip_unreadable,
      dates.move(),
      local,
    )
    :undo(folder, options) => commands.undo(folder.path(), options.record.path(), local)
  }
}

fn main() -> u8 {
  command = cli.read<Command>("dates-back") catch e { return cli.report(e) }
  problems = run(command) catch e {
    complain(match e {
      io.Error(error) => error.unquoted()
      zone.UnknownZone(unknown) => "{unknown}"
      Refusal(refusal) => refusal.reason
    })

    return 2
  }

  for problem in problems { complain(problem) }
  if problems.is_empty() { 0 } else { 1 }
}

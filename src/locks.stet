// Decides what counts as locked, and so gains no right.
//
// Files and folders have one rule. Something is locked if it lacks a right that the move gave, or
// one that a finished repair left it with. The move's rights are those of the mode that the user
// named. Failing that, they're those that the moved files show, or the moved folders, along with
// those that the record has kept from earlier runs.
//
// They differ in what the record has to keep, since a file's repairs show the mode that it had,
// but any new file redates a folder, repaired or not. `for_files` and `for_folders` say how.
import ./bursts { Move }
import ./earlier_runs
import ./records { Record, changes_in, folder_changes_in }
import ./tree { File, Folder, Mode }

// What a run knows of the rights that the move gave, to files or to folders. The record keeps both.
pub data Rights {
  // Whatever lacks one of these is locked. A later run asks for them too, if it has the same spans.
  required: Mode = 0,
  // The move gave these, but may not show that for long. They last through any spans that overlap.
  shown: Mode = 0,
}

// `granted` has the rights that finished repairs left this file or folder with.
pub fn Rights.is_locked(self, mode: Mode, granted: Mode) -> Bool {
  ((@required | granted) & ~mode) != 0
}

// Whether these have every right to read or write that was `seen`, or every right if none was.
pub spec fn takes_in(rights: Mode, seen: [Mode]) -> Bool {
  (every mode in seen { (mode & ~rights & 0o666) == 0 })
    and if seen.is_empty() { (rights & 0o777) == 0o777 }
}

// What lacks a right that `other` has also lacks a required one, if those take in the other's.
pub proof fn lacks_a_required_right(mode: Mode, other: Mode, required: Mode) {
  claim if (other & ~required & 0o666) == 0 and (other & ~mode & 0o666) != 0 {
    (required & ~mode) != 0
  }
}

pub fn for_files(files: [File], move: Move, named: Mode?, usual: Mode, record: Record?) -> Rights {
  claim if named is some(mode) {
    result.required == mode
  } else {
    takes_in(result.required, earlier_runs.modes_of_move(files, move, changes_in(record)))
  }

  claim if named is none and record is some(known) and known.move.spans == move.spans {
    (known.file_rights & ~result.required & 0o777) == 0
  }

  kept = kept_for_files(record, move)
  required = named else given_by_move(
    earlier_runs.modes_of_move(files, move, changes_in(record)),
    known: usual | kept.shown | kept.required,
  )

  // The record's changes show the modes of the files that are redated, but a further batch isn't.
  Rights { required, shown: if move.further.is_empty() { kept.shown } else { required } }
}

// `named` is the mode that the move gave to folders, and `usual` has the rights of their usual
// ones.
pub fn for_folders(
  folders: [Folder],
  move: Move,
  named: Mode?,
  usual: Mode,
  record: Record?,
) -> Rights {
  claim if named is some(mode) {
    result.required == mode
  } else {
    near = move.within_two_seconds()
    takes_in(result.required, earlier_runs.modes_of_move(folders, near, folder_changes_in(record)))
  }

  claim if named is none and record is some(known) and known.move.spans == move.spans {
    (known.folder_rights & ~result.required) == 0
  }

  kept = kept_for_folders(record, move)
  seen = earlier_runs.modes_of_move(folders, move.within_two_seconds(), folder_changes_in(record))
  given = named else given_by_move(seen, known: usual | kept.shown)
  required = named else (given | kept.required)

  // Any folder may lose the move's date before the next run, so all that they show is kept.
  Rights { required, shown: if seen.is_empty() { kept.shown } else { given } }
}

// A repair that `--only` leaves out isn't recorded, so it won't show its file's mode to a later
// run. Returns the rights for the record to keep, given those files' modes. Folders have no need of
// this.
pub fn Rights.with_unrecorded(self, modes: [Mode]) -> Rights {
  claim result.required == @required and (@shown & ~result.shown) == 0
  claim if modes.is_empty() { result == self }

  var shown = @shown
  for mode in modes { shown |= mode & @required & 0o666 }
  Rights { ..self, shown }
}

// Returns the rights that the move seems to have given, which are the `known` ones and those in the
// modes that it was `seen` to leave. Most of them may have been locked since, so a single one can
// show that it gave a right to read or write. That doesn't go for running, or one program would
// make every script look locked. If nothing shows what the move gave, it may have given every
// right.
fn given_by_move(seen: [Mode], known: Mode) -> Mode {
  claim (known & ~result & 0o777) == 0
  claim every mode in seen { (mode & ~result & 0o666) == 0 }
  claim if seen.is_empty() { result == 0o777 }

  var rights: Mode = if seen.is_empty() { 0o777 } else { known & 0o777 }
  for mode in seen { rights |= mode & 0o666 }

  rights
}

test "one file shows that the move gave a right to read or write, but not to run" {
  expect given_by_move([0o600, 0o600, 0o644], known: 0o600) == 0o644
  expect given_by_move([0o644, 0o644, 0o4755], known: 0o644) == 0o644
  expect given_by_move([0o2755], known: 0o2755) == 0o755
}

fn kept_for_files(record: Record?, move: Move) -> Rights {
  earlier = record else return Rights {}
  kept = Rights { required: earlier.file_rights, shown: earlier.shown_rights }
  if move.spans == earlier.move.spans { return kept }

  // With other spans, only the files that are left give the usual mode, and those may all be
  // locked. Folders need no such step, since their usual mode's rights are among the shown ones.
  Rights { ..kept, shown: kept.shown | earlier.usual_mode }.carried(from: earlier.move, to: move)
}

fn kept_for_folders(record: Record?, move: Move) -> Rights {
  earlier = record else return Rights {}
  kept = Rights { required: earlier.folder_rights, shown: earlier.shown_folder_rights }
  kept.carried(from: earlier.move, to: move)
}

// Returns the part that still holds for a later run's move.
fn Rights.carried(self, from: Move, to: Move) -> Rights {
  Rights {
    required: if to.has_spans_of(from) { @required } else { 0 },
    shown: if to.overlaps(from) { @shown } else { 0 },
  }
}

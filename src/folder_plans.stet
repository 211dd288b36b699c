// Decides what happens to each folder. Nothing here bears on the move, or on what any file gets.
import system { FileTime }
import ./backups { Backup }
import ./bursts { Move }
import ./earlier_runs { Past, Redatings }
import ./folders { Match, Verdict }
import ./locks { Rights }
import ./modes
import ./order
import ./origins
import ./records { Change, Record, folder_changes_in }
import ./tree { FileId, Folder, Mode, Tree }

// The verdicts on all of the folders, and what they were judged by.
pub data FolderPlan {
  usual_mode: Mode?,
  rights: Rights,
  verdicts: List<Verdict>,
  still_waiting: Set<Text>,  // to lose a right that this run won't take
}

pub type FolderEvidence {
  move: Move,
  named_mode: Mode?,  // the mode that the move gave to files, if the user has named it
  folders: List<Folder>,
  matches: Map<Text, List<Match>>,  // by path
  in_backups: Set<FileId>,
}

// `usable` has a Backup for each of `saved`.
pub fn FolderEvidence.new(
  moved: Tree,
  saved: [Tree],
  usable: [Backup],
  move: Move,
  named_mode: Mode?,
) -> FolderEvidence {
  by_backup = origins.match_folders(moved, saved, usable, move)
  var matches = Map<Text, List<Match>>(), in_backups = Set<FileId>()
  for at, backup in usable {
    for path, folder in by_backup[at] {
      found = Match { backup: backup.name, saved: folder, has_mode: backup.has_modes }
      matches.get_or_insert(path, []).push(found)
    }

    in_backups.extend(saved[at].folders.map(folder => folder.id))
    if saved[at].top is some(top) { in_backups.add(top) }
  }

  FolderEvidence { move, named_mode, folders: moved.folders, matches, in_backups }
}

spec fn gains_no_right(verdict: Verdict) -> Bool {
  (verdict.state().mode & ~verdict.folder.mode & 0o777) == 0
}

// A new date is older, and is that of a match with the same names.
spec fn has_fair_date(verdict: Verdict) -> Bool {
  date = verdict.state().date
  date == verdict.folder.date
    or (date < verdict.folder.date and any found in verdict.matches {
      folders.has_same_names(verdict.folder, found) and found.saved.date == date
    })
}

// `record` is that of the earlier runs, if this one goes on from them.
pub fn FolderEvidence.plan(self, record: Record?) -> FolderPlan {
  claim result.verdicts.map(verdict => verdict.folder) == @folders
  claim every verdict in result.verdicts {
    has_fair_date(verdict) and if not @matches.has(verdict.folder.path) { not verdict.is_repair() }
  }

  // A folder that changed since the move keeps its date. So does any other that's outside it,
  // unless an earlier run gave it that date.
  claim every verdict in result.verdicts {
    now = verdict.folder
    verdict.state().date == now.date
      or (not bursts.is_well_after(now.date, @move.last)
        and (bursts.is_near(now.date, @move)
          or earlier_runs.is_redated(now, folder_changes_in(record))))
  }

  // If the move's mode is named, a folder that lacks one of its rights gains no right.
  claim if @named_mode is some(mode) {
    every verdict in result.verdicts {
      if (folders.mode_for_folders(mode) & ~verdict.folder.mode) != 0 { gains_no_right(verdict) }
    }
  }

  // If it isn't, that goes for one that lacks a right to read or write that a moved folder has or
  // had.
  claim if @named_mode is none {
    shown_modes =
      earlier_runs.modes_of_move(@folders, @move.within_two_seconds(), folder_changes_in(record))
    every verdict in result.verdicts {
      if shown_modes.is_empty()
          or any other in shown_modes { (other & ~verdict.folder.mode & 0o666) != 0 } {
        gains_no_right(verdict)
      }
    }
  }

  // Named or not, a folder gains no right if it lacks one from a finished repair, or one of the
  // plan's.
  claim every verdict in result.verdicts {
    mode = verdict.folder.mode
    if (result.rights.required & ~mode) != 0 or (verdict.granted & ~mode) != 0 {
      gains_no_right(verdict)
    }
  }

  // The plan's take in the record's, so what one run counted as locked stays so.
  claim if @named_mode is none and record is some(known) and known.move.spans == @move.spans {
    (known.folder_rights & ~result.rights.required) == 0
  }

  // A folder is dated when a name is put in it, which is a little before or after a file is.
  near = @move.within_two_seconds()
  changes = folder_changes_in(record)
  named = @named_mode.map(folders.mode_for_folders)
  unrepaired = earlier_runs.before_repairs(@folders, near, changes)
  usual_mode = named else @usual_mode(unrepaired, near, record)

  // Unlike the files' usual mode, that leaves out any further batch, which bears on locks too.
  usual_rights = (usual_mode else 0) | modes.usual_mode(unrepaired, near)
  rights = locks.for_folders(@folders, @move, named, usual_rights, record)
  past = Past.new(@folders, changes, Map())
  verdicts = @folders.map(folder => @decide(folder, near, usual_mode, rights, past))
  FolderPlan { usual_mode, rights, still_waiting: still_waiting(verdicts, changes), verdicts }
}

// This run may lack the backup that showed a folder's mode, and then it can't finish that repair.
fn still_waiting(verdicts: [Verdict], changes: [Change]) -> Set<Text> {
  closings = changes.filter(change => not change.is_undone and order.takes_a_right(change))
  too_open = Set.of(closings.map(change => (change.path, change.before.mode)))
  undecided = verdicts.filter(verdict => {
    verdict.mode_from.is_empty() and too_open.has((verdict.folder.path, verdict.folder.mode))
  })

  Set.of(undecided.map(verdict => verdict.folder.path))
}

// Returns the commonest mode that the moved folders had, leaving out any further batch's.
fn FolderEvidence.usual_mode(self, unrepaired: [Folder], near: Move, record: Record?) -> Mode? {
  known = record?.usual_folder_mode
  if known is not none and record?.move.spans == @move.spans { return known }
  moved = unrepaired.filter(folder => near.has(folder.date))
  if moved.is_empty() { known } else { modes.usual_mode(moved, near) }
}

fn FolderEvidence.decide(
  self,
  folder: Folder,
  near: Move,
  usual_mode: Mode?,
  rights: Rights,
  past: Past,
) -> Verdict {
  claim result.folder == folder and has_fair_date(result)
  claim result.state().date == folder.date or false_date(folder, near, past.redatings) is not none
  claim if (rights.required & ~folder.mode) != 0 or (result.granted & ~folder.mode) != 0 {
    gains_no_right(result)
  }

  // That covers these two, but the proof of `plan` needs them spelled out.
  claim if (rights.required & 0o777) == 0o777 { gains_no_right(result) }
  claim every other: Mode {
    if (other & ~rights.required & 0o666) == 0 and (other & ~folder.mode & 0o666) != 0 {
      gains_no_right(result)
    }
  }

  is_moved = near.has(folder.date)
  if @in_backups.has(folder.id) { return Verdict { folder, is_moved, is_in_backup: true } }
  matches = @matches.get(folder.path) else return Verdict { folder, is_moved }
  has_same_names = matches.any(found => found.saved.digest == folder.digest)
  granted = past.granted(folder, is_as_moved: is_moved and has_same_names)

  // As for a file, a mode that was kept as deliberate is only judged again if the move's is named.
  is_locked = rights.is_locked(folder.mode, granted)
    or (@named_mode is none and past.redatings.has_kept_mode(folder))
  mode_from = folders.showing_modes(matches, usual_mode)
  has_own_date = not is_moved and past.is_lookalike(folder)
  Verdict {
    folder,
    is_moved,
    matches,
    date_from: if not has_own_date and false_date(folder, near, past.redatings) is some(date) {
      folders.choose_date(folder, date, matches)
    } else {
      none
    },
    mode: folders.choose_mode(folder.mode, is_locked, mode_from),
    mode_from,
    granted,
  }
}

// Returns the date that the move or an earlier run gave the folder, if it still has that.
fn false_date(folder: Folder, near: Move, redatings: Redatings) -> FileTime? {
  if near.has(folder.date) { return folder.date }
  if folder.date > near.last { return none }
  min(try redatings.given_date(folder), folder.date)
}

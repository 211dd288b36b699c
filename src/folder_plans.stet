// Decides what happens to each folder. Nothing here bears on the move, or on what any file gets.
import ./backups { Backup }
import ./bursts { Move }
import ./folders { Match, Verdict }
import ./modes { Baseline }
import ./origins
import ./plans
import ./tree { FileId, Folder, Mode, Tree }

pub data FolderPlan { verdicts: List<Verdict> }

pub type FolderEvidence {
  move: Move,
  named_mode: Mode?,  // the mode that the move gave to files, if the user has named it
  folders: List<Folder>,
  matches: Map<Text, List<Match>>,  // by path
  in_backups: Set<FileId>,
}

// `usable` has a Backup for each of `saved`.
pub fn FolderEvidence.new(
  moved: Tree,
  saved: [Tree],
  usable: [Backup],
  move: Move,
  named_mode: Mode?,
) -> FolderEvidence {
  var matches = Map<Text, List<Match>>(), in_backups = Set<FileId>()
  for at, backup in usable {
    for path, folder in origins.find_matches(moved, saved[at], backup.homes, move) {
      found = Match { backup: backup.name, saved: folder, has_mode: backup.has_modes }
      matches.get_or_insert(path, []).push(found)
    }

    in_backups.extend(saved[at].folders.map(folder => folder.id))
    if saved[at].top is some(top) { in_backups.add(top) }
  }

  FolderEvidence { move, named_mode, folders: moved.folders, matches, in_backups }
}

pub fn FolderEvidence.plan(self) -> FolderPlan {
  // A folder is dated when a name is put in it, which is a little before or after a file is.
  near = @move.within_two_seconds()
  named = @named_mode.map(folders.mode_for_folders)
  usual_mode = named else commonest_mode(@folders, near)
  seen = plans.modes_of_move(@folders, near, [])
  rights = named else Baseline.new(modes.usual_mode(@folders, near), seen, usual_mode else 0).rights
  verdicts = @folders.map(folder => @decide(folder, near.has(folder.date), usual_mode, rights))
  FolderPlan { verdicts }
}

// Returns the commonest mode of the moved folders, leaving out any further batch's.
fn commonest_mode(all: [Folder], near: Move) -> Mode? {
  moved = all.filter(folder => near.has(folder.date))
  if moved.is_empty() { none } else { modes.usual_mode(moved, near) }
}

// A folder that lacks any of `rights` has been locked.
fn FolderEvidence.decide(
  self,
  folder: Folder,
  is_moved: Bool,
  usual_mode: Mode?,
  rights: Mode,
) -> Verdict {
  if @in_backups.has(folder.id) { return Verdict { folder, is_moved, is_in_backup: true } }
  matches = @matches.get(folder.path) else return Verdict { folder, is_moved }
  is_locked = (rights & ~folder.mode) != 0
  mode_from = folders.showing_modes(matches, usual_mode)
  Verdict {
    folder,
    is_moved,
    matches,
    date_from: if is_moved { folders.choose_date(folder, folder.date, matches) } else { none },
    mode: folders.choose_mode(folder.mode, is_locked, mode_from),
    mode_from,
  }
}

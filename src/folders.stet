// The rules for which date and mode a folder gets back.
import system { FileTime }
import ./records { State }
import ./tree { Folder, Mode }

// The folder that a moved one was in a backup.
pub data Match { backup: Text, saved: Folder, has_mode: Bool = true }

pub type Choice =
  | as_it_is
  | locked(Mode)  // someone has taken access away, and this mode from the backups would give some
  | restore(Mode)

pub data Verdict {
  folder: Folder,
  is_moved: Bool,
  matches: List<Match> = [],
  date_from: Match? = none,
  mode: Choice = :as_it_is,
  mode_from: List<Match> = [],
  granted: Mode = 0,           // the rights that finished repairs left it with
  is_in_backup: Bool = false,  // a mount shows it there too, so a repair would change the backup
}

pub fn Verdict.is_repair(self) -> Bool { @date_from is not none or @mode is :restore(_) }

pub fn Verdict.is_mode_kept(self) -> Bool { @mode is :locked(_) }

// The date and the mode that the folder should end up with.
pub fn Verdict.state(self) -> State {
  State {
    date: @date_from?.saved.date else @folder.date,
    mode: if @mode is :restore(mode) { mode } else { @folder.mode },
  }
}

pub spec fn has_same_names(folder: Folder, found: Match) -> Bool {
  folder.digest is not none and found.saved.digest == folder.digest
}

// Returns the oldest match with the same names, if it's older than the folder's false date.
pub fn choose_date(folder: Folder, false_date: FileTime, matches: [Match]) -> Match? {
  claim if result is some(chosen) {
    matches.has(chosen) and has_same_names(folder, chosen) and chosen.saved.date < false_date
  }

  claim every found in matches {
    if has_same_names(folder, found) and found.saved.date < false_date {
      result is some(chosen) and chosen.saved.date <= found.saved.date
    }
  }

  if folder.digest is none { return none }
  matches
    .filter(found => found.saved.digest == folder.digest and found.saved.date < false_date)
    .min_by(found => found.saved.date)
}

// A match with the usual mode may be a careless copy itself, so it says nothing.
pub fn showing_modes(matches: [Match], usual: Mode?) -> List<Match> {
  matches.filter(found => found.has_mode and found.saved.mode != usual)
}

pub fn choose_mode(now: Mode, is_locked: Bool, matches: [Match]) -> Choice {
  claim if matches.is_empty() { result is :as_it_is }
  claim if result is :locked(_) { is_locked }
  claim if result is :restore(mode) and is_locked { (mode & ~now & 0o777) == 0 }

  // It gains no right that any match lacks, and never becomes set-user-ID.
  claim if result is :restore(mode) {
    (mode & ~now & 0o4000) == 0
      and every found in matches { (mode & ~found.saved.mode & ~(now & 0o500) & 0o777) == 0 }
  }

  // It stays sticky, and its owner can still list and enter it.
  claim if result is :restore(mode) { (now & ~mode & 0o1500) == 0 }

  if matches.is_empty() { return :as_it_is }
  var shared: Mode = now | 0o3777
  for found in matches { shared &= found.saved.mode }

  // A sticky bit withholds a right, so one match is enough for it.
  sticky: Mode = if matches.any(found => (found.saved.mode & 0o1000) != 0) { 0o1000 } else { 0 }
  mode = shared | sticky | (now & 0o1500)
  if mode == now { return :as_it_is }
  if is_locked and (mode & ~now & 0o777) != 0 { :locked(mode) } else { :restore(mode) }
}

// Returns the mode that a move gave to folders, if it gave this one to files.
pub fn mode_for_folders(file_mode: Mode) -> Mode { file_mode | ((file_mode & 0o444) >> 2) }

test mode_for_folders {
  0o644 => 0o755
  0o660 => 0o770
  0o602 => 0o702
  0o711 => 0o711
}

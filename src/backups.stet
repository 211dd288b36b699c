// Decides which of a backup's files and dates can be used as evidence.
import system { FileTime }
import ./bursts { Move }
import ./neighbors { Homes }
import ./tree { Digest, File, Mode, Tree }

const seconds_per_day = 86_400
const start_of_1980 = 315_532_800

// Unix writes 1970 for a date that it doesn't know, zip and FAT write 1980, and others write an
// earlier year. A day either way allows for time zones.
pub fn is_placeholder(date: FileTime) -> Bool {
  date.seconds <= seconds_per_day
    or start_of_1980 - seconds_per_day <= date.seconds <= start_of_1980 + seconds_per_day
}

expect is_placeholder(FileTime.from_seconds(each(-11_644_473_600, 0, 3600, start_of_1980 - 3600)))
expect not is_placeholder(FileTime.from_seconds(each(200_000_000, 1_700_000_000)))

// Returns the oldest real date that any backup gives for each digest.
pub fn oldest_dates(trees: [Tree]) -> Map<Digest, FileTime> {
  var oldest = Map<Digest, FileTime>()
  for backup in trees {
    for file in backup.files {
      if file.digest is some(digest) and not is_placeholder(file.date) {
        edit date = oldest.get_or_insert(digest, file.date)
        date = min(date, file.date)
      }
    }
  }

  oldest
}

// FAT, exFAT and many shares store no modes, and show every file with the same executable one, less
// the rights to write if it's marked read-only. A handful of files like that could be real
// programs.
fn has_modes(files: [File]) -> Bool {
  if files.size < 5 { return true }
  shown = files.map(file => file.mode).max() else panic("there are some files")
  (shown & 0o100) == 0 or files.any(file => file.mode != shown and file.mode != (shown & ~0o222))
}

pub data Backup {
  name: Text,
  files: List<File>,  // only those with a real date from before the move, oldest first
  copy_dates: Set<FileTime>,
  has_modes: Bool,
  homes: Homes,
}

pub fn Backup.new(saved: Tree, moved: [File], move: Move) -> Backup {
  // A disk gives no modes if it shows them all as its mount's, less the rights to write for some.
  claim every mount: Mode {
    if saved.files.size >= 5
        and (mount & 0o100) != 0
        and every file in saved.files { file.mode == mount or file.mode == (mount & 0o7555) } {
      not result.has_modes
    }
  }

  // One does give them if it has a file that can't be run, or two writable ones that differ.
  claim every file in saved.files {
    if (file.mode & 0o100) == 0 or any other in saved.files {
      other.mode != file.mode and (other.mode & file.mode & 0o200) != 0
    } {
      result.has_modes
    }
  }

  dated = saved.files.filter(file => not is_placeholder(file.date))
  files = dated.filter(file => file.date < move.first).sorted_by(file => file.date)

  // A burst may run on into the move. But later files may also outnumber a slow one, and hide it.
  var copy_dates = bursts.copy_dates(files)
  if dated.size > files.size { copy_dates.add_all(bursts.copy_dates(dated)) }

  Backup {
    name: saved.name,
    copy_dates,
    has_modes: has_modes(saved.files),
    homes: Homes.new(moved, files),
    files,
  }
}

// Finds the copies in a backup that each moved file may have come from.
import system { FileTime }
import ./backups { Backup }
import ./neighbors { Place }
import ./tree { Digest, File, join_path }

// What ties a file to a copy, besides their contents. A lower rank is better.
pub table Clue | rank: Int | words: Str {
  same_path    | 0         | "same path"
  moved_folder | 0         | "same name, in a moved folder"
  renamed      | 1         | "renamed within its folder"
  same_name    | 2         | "same name, in another folder"
  contents     | 3         | "under another name and folder"
  duplicate    | 4         | "saved as another file"
}

// A file in a backup that's evidence about a moved file.
pub data Lead {
  backup: Text,
  backup_date: FileTime,  // that of its newest file
  saved: File,
  clue: Clue,
  likeness: Int? = none,  // a percentage for an earlier version, and none for an identical copy
  neighbors: Int = 0,  // the other files that their two folders share
  has_copy_date: Bool = false,  // as its own backup shows. Rules should ask dates.is_copy_date
  has_mode: Bool = true,  // false if the backup's disk stores no modes
}

pub fn Lead.new(backup: Backup, saved: File, clue: Clue, neighbors: Int) -> Lead {
  Lead {
    backup: backup.name,
    backup_date: backup.files[backup.files.size - 1].date,
    saved,
    clue,
    neighbors,
    has_copy_date: backup.copy_dates.has(saved.date),
    has_mode: backup.has_modes,
  }
}

// A copy's position in the backup's files, so that a smaller one is older.
data Pairing { saved_at: Size, clue: Clue, neighbors: Int = 0 }

// Finds a copy by its digest and some part of its path.
type Index = Map<(Digest, Text), Size>

// Returns the leads for each moved file, in the same order: the copy that fits it best, and then
// the oldest copy if that's another. Each is a lookup, since thousands of files may be identical.
// All empty files are, so only a path can match one of those.
pub fn find_leads(moved: [File], backup: Backup) -> List<List<Lead>> {
  var pairings: List<Pairing?> = List.filled(moved.size, none)
  taken = pair_by_path(moved, backup, edit pairings)
  pair_the_rest(moved, backup, taken, edit pairings)

  oldest = index_by(backup.files, Set(), _ => "")
  List.filled_by(moved.size, at => {
    var found = List<Pairing>()
    if pairings[at] is some(best) { found.push(best) }
    if moved[at].size > 0
        and look_up(oldest, moved[at], "") is some(saved_at)
        and found.all(best => best.saved_at != saved_at) {
      found.push(Pairing { saved_at, clue: :duplicate })
    }

    found.map(
      pairing => Lead.new(backup, backup.files[pairing.saved_at], pairing.clue, pairing.neighbors)
    )
  })
}

// Keeps the oldest copy for each key, apart from those that are `taken`.
fn index_by(saved: [File], taken: Set<Size>, key: fn(File) -> Text) -> Index {
  var index = Index()
  for at, file in saved {
    if file.digest is some(digest) and not taken.has(at) {
      _ = index.get_or_insert((digest, key(file)), at)
    }
  }

  index
}

fn look_up(index: Index, file: File, key: Str) -> Size? { index.get((try file.digest, Text(key))) }

// The ways to pair by path, from the surest. A file's neighbors outrank its own path, in case
// folders have swapped names.
type Round = path_and_neighbors | neighbors | path

// Pairs the files that kept their names, each with a copy of its own. Returns the copies it took.
fn pair_by_path(moved: [File], backup: Backup, edit pairings: List<Pairing?>) -> Set<Size> {
  by_path = index_by(backup.files, Set(), file => file.path)
  var taken = Set<Size>()
  for round in Round.all {
    for at, file in moved {
      if pairings[at] is not none { continue }
      places = match round {
        :path_and_neighbors =>
          backup.homes.places(file).filter(place => place.folder == file.folder())
        :neighbors => backup.homes.places(file)
        :path => [Place { folder: file.folder(), neighbors: 0 }]
      }

      free = places.filter_map(place => {
        saved_at = try look_up(by_path, file, join_path(place.folder, file.name()))
        if taken.has(saved_at) { return none }
        clue = if place.folder == file.folder() { Clue.same_path } else { Clue.moved_folder }
        Pairing { saved_at, clue, neighbors: place.neighbors }
      })

      pairings[at] = free.min_by(pairing => pairing.saved_at)
      if pairings[at] is some(pairing) { taken.add(pairing.saved_at) }
    }
  }

  taken
}

// Pairs the files that were renamed or moved alone with the copies that are left.
fn pair_the_rest(moved: [File], backup: Backup, taken: Set<Size>, edit pairings: List<Pairing?>) {
  by_folder = index_by(backup.files, taken, file => file.folder())
  by_name = index_by(backup.files, taken, file => file.name())
  by_contents = index_by(backup.files, taken, _ => "")
  for at, file in moved {
    if pairings[at] is not none or file.size == 0 { continue }
    renamed = backup.homes.places(file).filter_map(place => {
      saved_at = try look_up(by_folder, file, place.folder)
      Pairing { saved_at, clue: :renamed, neighbors: place.neighbors }
    })

    pairings[at] = renamed.min_by(pairing => pairing.saved_at)
      else look_up(by_name, file, file.name())
        .map(saved_at => Pairing { saved_at, clue: :same_name })
      else look_up(by_contents, file, "").map(saved_at => Pairing { saved_at, clue: :contents })
  }
}

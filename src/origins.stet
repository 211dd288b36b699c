// Finds the folder of a backup that each moved folder matches.
import ./backups
import ./bursts { Move }
import ./neighbors { Homes }
import ./tree { Digest, File, Folder, Tree, join_path, split_path }

// Returns the match of each moved folder that has one, by its path.
pub fn find_matches(moved: Tree, saved: Tree, homes: Homes, move: Move) -> Map<Text, Folder> {
  claim every _, found in result {
    found.date < move.first and not backups.is_placeholder(found.date)
  }

  sources = confirmed_sources(moved.files, saved.files, homes)
  taken = Set.of(sources.values())
  by_path = Map.of(saved.folders, folder => (folder.path, folder))

  // Where to look for each folder's subfolders in the backup, from the likeliest place.
  var places = Map<Text, List<Text>>(), matches = Map<Text, Folder>()
  places[""] = [sources.get("") else "", ""]
  for folder in moved.folders {
    (parent, name) = split_path(folder.path)

    // A parent that couldn't be looked at isn't listed, so nothing shows that it was renamed.
    above = places.get(parent) else [parent]
    own_paths = above.map(place => join_path(place, name)).filter(path => by_path.has(path))
    source: List<Text> = if sources.get(folder.path) is some(path) { [path] } else { [] }
    var here = List<Text>()

    // The backup's top isn't among its folders, so it's never a match.
    if (source + own_paths).filter_map(path => by_path.get(path)).first() is some(found) {
      here.push(found.path)
      if found.date < move.first and not backups.is_placeholder(found.date) {
        matches[folder.path] = found
      }
    }

    places[folder.path] =
      Set.of(here + source + own_paths.filter(path => not taken.has(path))).keys()
  }

  matches
}

// Returns the folder that each one's files came from, if it has copies of most of that one's files.
// Otherwise a few files were only moved out of it.
fn confirmed_sources(moved: [File], saved: [File], homes: Homes) -> Map<Text, Text> {
  here = holdings(moved)
  there = holdings(saved)
  var positions = Map<Digest, List<Size>>()
  for at, (_, digest) in there {
    if digest is some(known) { positions.get_or_insert(known, []).push(at) }
  }

  // Thousands of folders may have come from one, so it's their files that are gone through.
  Map.of_pairs(homes.sources.filter_map((folder, source) => {
    (start, end) = range_below(there, source)
    (from, to) = range_below(here, folder)
    var copied = 0
    for digest in Set.of(here[from..to].filter_map(file => file.1)) {
      found = positions.get(digest) else continue
      copied += found.partition_point(at => at < end) - found.partition_point(at => at < start)
    }

    if copied > (end - start) / 2 { (folder, source) } else { none }
  }))
}

// Files in order of path, so that those below any one folder are together.
type Holdings = List<(Text, Digest?)>

fn holdings(files: [File]) -> Holdings {
  var found = files.map(file => (file.path, file.digest))
  found.sort_with((a, b) => a.0 < b.0)
  found
}

// Returns where the files below a folder start and end. "0" is the character after "/".
fn range_below(files: Holdings, folder: Str) -> (Size, Size) {
  if folder.is_empty() { return (0, files.size) }
  (first, past) = ("{folder}/", "{folder}0")
  (files.partition_point(file => file.0 < first), files.partition_point(file => file.0 < past))
}

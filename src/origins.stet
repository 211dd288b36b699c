// Finds the folder of a backup that each moved folder matches.
import ./backups
import ./bursts { Move }
import ./inventories { Inventory }
import ./neighbors { Homes }
import ./tree { Digest, Folder, Tree, join_path, split_path }

// Returns the match of each moved folder that has one, by its path.
pub fn find_matches(moved: Tree, saved: Tree, homes: Homes, move: Move) -> Map<Text, Folder> {
  claim every _, found in result {
    found.date < move.first and not backups.is_placeholder(found.date)
  }

  // A folder came from another if it has most of that one's files. Otherwise a few were only moved.
  inventory = Inventory.new(moved.files, saved.files)
  var sources = copy homes.sources
  sources.retain((folder, source) => inventory.has_most_of(folder, source))
  taken = Set.of(sources.values())
  by_path = Map.of(saved.folders, folder => (folder.path, folder))

  // Where to look for each folder's subfolders in the backup, from the likeliest place.
  var places = Map<Text, List<Text>>(), matches = Map<Text, Folder>()
  places[""] = [sources.get("") else "", ""]
  for folder in moved.folders {
    (parent, name) = split_path(folder.path)

    // A parent that couldn't be looked at isn't listed, so nothing shows that it was renamed.
    above = places.get(parent) else [parent]
    own_paths = above.map(place => join_path(place, name)).filter(path => by_path.has(path))
    source: List<Text> = if sources.get(folder.path) is some(path) { [path] } else { [] }
    var here = List<Text>()

    // The backup's top isn't among its folders, so it's never a match.
    likeliest = (source + own_paths).first_where(path => by_path.has(path))
    origin = origin_of(folder.path, likeliest, own_paths.first_items(1) + [folder.path], inventory)
    if origin is some(path) and by_path.get(path) is some(found) {
      here.push(found.path)
      if found.date < move.first and not backups.is_placeholder(found.date) {
        matches[folder.path] = found
      }
    }

    places[folder.path] =
      Set.of(here + source + own_paths.filter(path => not taken.has(path))).keys()
  }

  matches
}

// `matches` has those of each of `saved`. A backup that lacks a folder can't show that files were
// only moved into it, but one in which it has kept its path and most of its files can.
pub fn drop_strangers(moved: Tree, saved: [Tree], edit matches: List<Map<Text, Folder>>) {
  renamed = Set.of(matches.flat_map(found => {
    found.filter_map((path, folder) => if folder.path != path { Text(path) } else { none })
  }))

  var kept = Map<Text, Set<Digest>>()
  for at, found in matches {
    disputed = found.filter_map((path, folder) => if folder.path == path and renamed.has(path) {
      Text(path)
    } else {
      none
    })

    if disputed.is_empty() { continue }
    inventory = Inventory.new(moved.files, saved[at].files)
    for path in disputed {
      if inventory.has_most_of(path, path) {
        kept.get_or_insert(path, Set()).extend(inventory.kept_by(path))
      }
    }
  }

  for at, edit found in matches {
    if not found.any((path, folder) => folder.path != path and kept.has(path)) { continue }
    inventory = Inventory.new(moved.files, saved[at].files)
    found.retain((path, folder) => {
      own = kept.get(path) else return true
      folder.path == path or inventory.was_made_of(folder.path, own)
    })
  }
}

// Returns the saved folder that `folder` was. That's the `likeliest`, unless it still has most of
// the files at one of its `own_paths`. The last of those has the last word.
fn origin_of(folder: Str, likeliest: Text?, own_paths: [Text], inventory: Inventory) -> Text? {
  var origin = likeliest
  for path in own_paths {
    is_kept = match origin {
      some(rival) => rival != path and inventory.is_still(folder, path, rival)
      none => inventory.has_most_of(folder, path)
    }

    if is_kept { origin = path }
  }

  origin
}

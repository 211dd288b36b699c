// Finds the folder of a backup that each moved folder matches.
import ./backups { Backup }
import ./bursts { Move }
import ./inventories { Inventory }
import ./neighbors { Homes }
import ./renames
import ./tree { Digest, Folder, Tree, join_path, split_path }

// The match in one backup of each moved folder that has one, by its path.
pub type Matches = Map<Text, Folder>

// Returns the matches in each of `saved`. `usable` has a Backup for each.
pub fn match_folders(moved: Tree, saved: [Tree], usable: [Backup], move: Move) -> List<Matches> {
  listing = inventories.listing_of(moved.files)
  all_inventories = saved.map(backup => Inventory.new(listing, backup.files))
  var matches = List.filled_by(
    saved.size,
    at => find_matches(moved, saved[at], usable[at].homes, all_inventories[at], move),
  )

  drop_strangers(edit matches, all_inventories)
  matches
}

fn find_matches(
  moved: Tree,
  saved: Tree,
  homes: Homes,
  inventory: Inventory,
  move: Move,
) -> Matches {
  claim every _, found in result {
    found.date < move.first and not backups.is_placeholder(found.date)
  }

  sources = renames.sure_sources(homes, inventory)
  taken = Set.of(sources.values())
  by_path = Map.of(saved.folders, folder => (folder.path, folder))

  // Where to look for each folder's subfolders in the backup, from the likeliest place.
  var places = Map<Text, List<Text>>(), matches = Matches()
  places[""] = [sources.get("") else "", ""]
  for folder in moved.folders {
    (parent, name) = split_path(folder.path)

    // A parent that couldn't be looked at isn't listed, so nothing shows that it was renamed.
    above = places.get(parent) else [parent]
    own_paths = above.map(place => join_path(place, name)).filter(path => by_path.has(path))
    source: List<Text> = if sources.get(folder.path) is some(path) { [path] } else { [] }
    var here = List<Text>()

    // The backup's top isn't among its folders, so it's never a match.
    likeliest = (source + own_paths).first_where(path => by_path.has(path))
    origin =
      renames.origin_of(folder.path, likeliest, own_paths.first_items(1) + [folder.path], inventory)
    if origin is some(path) and by_path.get(path) is some(found) {
      here.push(found.path)
      if found.date < move.first and not backups.is_placeholder(found.date) {
        matches[folder.path] = found
      }
    }

    places[folder.path] =
      Set.of(here + source + own_paths.filter(path => not taken.has(path))).keys()
  }

  matches
}

// A backup that lacks a folder can't show that files were only moved into it, but one in which it
// has kept its path and most of its files can. Both lists have an item for each backup.
fn drop_strangers(edit matches: List<Matches>, all_inventories: [Inventory]) {
  renamed = Set.of(matches.flat_map(found => {
    found.filter_map((path, folder) => if folder.path != path { Text(path) } else { none })
  }))

  var kept = Map<Text, Set<Digest>>()
  for at, found in matches {
    inventory = all_inventories[at]
    for path, folder in found {
      if folder.path == path and renamed.has(path) and inventory.has_most_of(path, path) {
        kept.get_or_insert(path, Set()).extend(inventory.kept_by(path))
      }
    }
  }

  if kept.is_empty() { return }
  for at, edit found in matches {
    found.retain((path, folder) => {
      own = kept.get(path) else return true
      folder.path == path or all_inventories[at].was_made_of(folder.path, own)
    })
  }
}

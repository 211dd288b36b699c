// Judges whether a moved folder was renamed from one of a backup's, or only had files moved into
// it.
//
// There are two tests. Both start from where the folder's files came from, and under both it's no
// rename if the folder still has most of its own. They differ in how much more they ask for.
// - A folder takes its match's mode on no other evidence. So it needs most of that one's files, of
//   any date, and there must be no tie.
// - An edited file only uses a rename to choose among versions that have its name, and its folder
//   may have few unedited files left. So one neighbor will do, unless the other folder is still
//   there. Like all else about files, that only goes by the copies from before the move, and by
//   each moved file's first name.
import ./backups { Backup }
import ./inventories { Inventory }
import ./neighbors { Homes, Place }
import ./tree { File }

// ---- For a folder's own match ----

// Returns the saved folder that each moved one has most of the files of, if they came from there.
pub fn sure_sources(homes: Homes, inventory: Inventory) -> Map<Text, Text> {
  var sources = copy homes.sources
  sources.retain((folder, source) => inventory.has_most_of(folder, source))
  sources
}

// Returns the saved folder that `folder` was. That's the `likeliest`, unless it still has most of
// the files at one of its `own_paths`. The last of those has the last word.
pub fn origin_of(folder: Str, likeliest: Text?, own_paths: [Text], inventory: Inventory) -> Text? {
  var origin = likeliest
  for path in own_paths {
    is_kept = match origin {
      some(rival) => rival != path and inventory.is_still(folder, path, rival)
      none => inventory.has_most_of(folder, path)
    }

    if is_kept { origin = path }
  }

  origin
}

// ---- For an edited file's versions ----

// What has become of a backup's folders.
pub type Renames {
  pairs: Set<(Text, Text)>,  // an edited file's folder, and the one that it was renamed from
  left: Set<Text>,           // the folders whose files have gone to another
}

pub fn Renames.new(moved: [File], edited: [File], backup: Backup) -> Renames {
  sources = backup.homes.sources
  var pairs = Set.of(edited.flat_map(file => {
    backup.homes.places(file).map(place => (Text(file.folder()), place.folder))
  }))

  pairs.retain(((folder, home)) => folder != home)
  if not pairs.is_empty() {
    listing = inventories.listing_of(moved)
    inventory = Inventory.new(listing, backup.files)
    pairs.retain(((folder, home)) => {
      is_home_still_there = sources.get(home) == home
      not inventory.is_still(folder, folder, home)
        and (not is_home_still_there or inventory.has_most_of(folder, home))
    })
  }

  left = sources.filter_map((folder, source) => if folder != source { Text(source) } else { none })
  Renames { pairs, left: Set.of(left) }
}

// Whether an edited file's folder was renamed from the backup's `home`.
pub fn Renames.came_from(self, folder: Str, home: Str) -> Bool {
  @pairs.has((Text(folder), Text(home)))
}

// Whether the backup's folder at this path was another one than is there now. `places` are where
// the present one's files belong.
pub fn Renames.was_another(self, folder: Str, places: [Place]) -> Bool {
  @left.has(folder) or places.any(place => @came_from(folder, place.folder))
}

// Finds the earlier version, in a backup, of a file that was edited and so has no identical copy.
import ./backups { Backup }
import ./matching { Clue, Lead }
import ./sketches { Sketch }
import ./tree { Digest, File, FileId, join_path }

// A file that's still in its place needs little to show that it's the same one. A renamed one has
// only its contents. Both are percentages.
const min_likeness_in_place = 25
const min_likeness_elsewhere = 50

// These keep the search quick when thousands of files share some phrases.
const max_files_per_feature = 16
const max_compared = 8

pub type Sketches = Map<FileId, Sketch>

// Returns the files in a backup that may be earlier versions of those in `edited`, and so need a
// sketch. A file whose contents are still there under another name hasn't been edited.
pub fn candidates(moved: [File], edited: [File], backup: Backup) -> List<File> {
  if edited.is_empty() { return [] }
  kept = contents_of(moved)
  names = Set.of(edited.map(file => Text(file.name())))
  backup.files.filter(
    saved => saved.size > 0 and (not is_among(saved, kept) or names.has(saved.name()))
  )
}

fn contents_of(files: [File]) -> Set<Digest> { Set.of(files.filter_map(file => file.digest)) }

fn is_among(file: File, contents: Set<Digest>) -> Bool {
  file.digest is some(digest) and contents.has(digest)
}

// Returns the best earlier version of each file in `edited`, which are some of those in `moved`.
pub fn find_leads(
  moved: [File],
  edited: [File],
  backup: Backup,
  sketches: Sketches,
) -> List<Lead?> {
  by_path = Map.of(backup.files, saved => (saved.path, saved))
  lost = lost_files(moved, backup)
  by_feature = index_features(lost, sketches)
  edited.map(file => {
    sketch = try sketches.get(file.id)
    in_place = usual_paths(file, backup).filter_map(path => {
      saved = try by_path.get(path)
      earlier = try sketches.get(saved.id)
      likeness = sketch.likeness(earlier)
      is_version =
        likeness.of_smaller >= min_likeness_in_place or (sketch.is_packed and earlier.is_packed)
      if is_version { lead_of(file, saved, likeness.of_larger, backup) } else { none }
    })

    elsewhere = shortlist(sketch, by_feature).filter_map(at => {
      likeness = sketch.likeness(try sketches.get(lost[at].id)).of_larger
      if likeness < min_likeness_elsewhere { return none }
      lead_of(file, lost[at], likeness, backup)
    })

    (in_place + elsewhere).max_by(lead => (-lead.clue.rank, lead.likeness else 0, lead.saved.date))
  })
}

// Returns the paths that a file would have in the backup if it had kept its name.
fn usual_paths(file: File, backup: Backup) -> List<Text> {
  backup.homes.places(file).map(place => join_path(place.folder, file.name())) + [file.path]
}

// Returns the backup's files that no moved file accounts for, by its contents or by its path.
fn lost_files(moved: [File], backup: Backup) -> List<File> {
  kept = contents_of(moved)
  occupied = Set.of(moved.flat_map(file => usual_paths(file, backup)))
  backup.files.filter(saved => not is_among(saved, kept) and not occupied.has(saved.path))
}

// Maps each feature to the positions of the newest files that have it.
fn index_features(files: [File], sketches: Sketches) -> Map<u32, List<Size>> {
  var index = Map<u32, List<Size>>()
  for at, file in reverse files {
    sketch = sketches.get(file.id) else continue
    if sketch.is_packed { continue }
    for feature in sketch.features {
      edit holders = index.get_or_insert(feature, [])
      if holders.size < max_files_per_feature { holders.push(at) }
    }
  }

  index
}

// Returns the positions of the files that share the most features with this sketch. A rare
// feature counts for more.
fn shortlist(sketch: Sketch, by_feature: Map<u32, List<Size>>) -> List<Size> {
  var hits = Map<Size, Int>()
  for feature in sketch.features {
    holders = by_feature.get(feature) else continue
    for at in holders {
      hits.get_or_insert(at, 0) += max_files_per_feature / holders.size
    }
  }

  hits.entry_list().sorted_by(hit => -hit.value).first_items(max_compared).map(hit => hit.key)
}

fn lead_of(file: File, saved: File, likeness: Int, backup: Backup) -> Lead {
  place = backup.homes.places(file).first_where(place => place.folder == saved.folder())
  clue = if saved.path == file.path {
    Clue.same_path
  } else {
    clue_of(in_place: place is not none, has_name: saved.name() == file.name())
  }

  Lead { ..Lead.new(backup, saved, clue, place?.neighbors else 0), likeness }
}

table clue_of(in_place: Bool, has_name: Bool) -> Clue {
  true  | true  => :moved_folder
  true  | false => :renamed
  false | true  => :same_name
  false | false => :contents
}

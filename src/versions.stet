// Finds the earlier version, in a backup, of a file that was edited and so has no identical copy.
import system { FileTime }
import ./backups { Backup }
import ./matching { Clue, Lead }
import ./neighbors { Place }
import ./renames { Renames }
import ./sketches { Sketch }
import ./tree { Digest, File, FileId, join_path }

// A file that's still in its place needs little to show that it's the same one. A renamed one has
// only its contents. Both are percentages.
const min_likeness_in_place = 25
const min_likeness_elsewhere = 50

// These keep the search quick when thousands of files share some phrases.
const max_files_per_feature = 16
const max_compared = 8

pub type Sketches = Map<FileId, Sketch>

// Returns the files in a backup that may be earlier versions of those in `edited`, and so need a
// sketch. A file whose contents are still there under another name hasn't been edited.
pub fn candidates(moved: [File], edited: [File], backup: Backup) -> List<File> {
  if edited.is_empty() { return [] }
  kept = contents_of(moved)
  names = Set.of(edited.map(file => Text(file.name())))
  backup.files.filter(
    saved => saved.size > 0 and (not is_among(saved, kept) or names.has(saved.name()))
  )
}

fn contents_of(files: [File]) -> Set<Digest> { Set.of(files.filter_map(file => file.digest)) }

fn is_among(file: File, contents: Set<Digest>) -> Bool {
  file.digest is some(digest) and contents.has(digest)
}

// Where a version is, as seen from the edited file. The rank only decides between packed files.
table Standing | rank: Int {
  followed     | 0  // in the folder that the file's own was renamed from
  at_path      | 1
  by_neighbors | 2  // in a folder that some files were only moved from
  ceded        | 3  // at the file's path, but in what was then another folder
  elsewhere    | 4
  rival_only   | 5  // elsewhere, and only counts if one in the file's place gives way to it
}

// What may be an earlier version of an edited file.
pub type Version {
  lead: Lead,
  standing: Standing,
  is_packed: Bool = false,
  is_intact: Bool = false,  // the moved folder still has these contents
  is_rival: Bool = false,   // it's otherwise gone, and mostly like the edited file
}

fn Version.likeness(self) -> Int { @lead.likeness else panic("a version has a likeness") }

pub fn Version.is_in_place(self) -> Bool { @standing is not :elsewhere | :rival_only }

// Whether this has the other's path, in its backup or an older one.
fn Version.leads_up_to(self, other: Version) -> Bool {
  @lead.saved.path == other.lead.saved.path and @lead.backup_date <= other.lead.backup_date
}

// What another backup has in the file's place is just that file at another time.
fn Version.displaces(self, other: Version) -> Bool {
  @is_rival
    and @likeness() > other.likeness()
    and @lead.saved.path != other.lead.saved.path
    and (not @is_in_place() or @lead.backup == other.lead.backup)
}

fn Version.merit(self) -> (Int, Int, Int, FileTime) {
  (-@lead.clue.rank, if @is_packed { -@standing.rank } else { 0 }, @likeness(), @lead.saved.date)
}

// Returns each backup's best version of one file. They're weighed together, since it may only be
// another backup that shows one to be some other file's.
pub fn choose(versions: [Version]) -> List<Lead> {
  is_renamed = versions.any(version => version.standing is :followed)
  var counted = versions.filter(version => {
    version.standing is not :rival_only and not (is_renamed and version.standing is :ceded)
  })

  // A version that's still intact may only have had the file's name before a renumbering.
  intact =
    counted.filter(version => version.is_intact).sorted_by(version => version.lead.backup_date)
  for _, doubtful in Map.of(intact, version => (version.lead.saved.path, version)) {
    rivals = versions.filter(version => version.displaces(doubtful))
    closest = rivals.map(rival => rival.likeness()).max() else continue
    counted.retain(version => {
      version.is_in_place() and (not version.leads_up_to(doubtful) or version.likeness() >= closest)
    })

    counted.append(rivals)
  }

  by_backup = counted.group_by(version => version.lead.backup).values()
  by_backup.filter_map(found => found.max_by(version => version.merit())?.lead)
}

// Returns the versions of each file in `edited`, which are some of those in `moved`. `copies` has
// the identical copies of each moved file, in all of the backups.
pub fn find(
  moved: [File],
  copies: [List<Lead>],
  edited: [File],
  backup: Backup,
  sketches: Sketches,
) -> List<List<Version>> {
  if edited.is_empty() { return [] }
  by_path = Map.of(backup.files, saved => (saved.path, saved))
  renames = Renames.new(moved, edited, backup)
  losses = Losses.new(moved, copies, backup, sketches)
  (lost, replaced) = (Pool.new(losses.lost, sketches), Pool.new(losses.replaced, sketches))
  edited.map(file => {
    sketch = sketches.get(file.id) else return []
    places = backup.homes.places(file)
    var found = usual_paths(file, backup).filter_map(path => {
      saved = try by_path.get(path)
      earlier = try sketches.get(saved.id)
      likeness = sketch.likeness(earlier)
      is_packed = sketch.is_packed and earlier.is_packed
      if likeness.of_smaller < min_likeness_in_place and not is_packed { return none }
      lead = lead_of(file, saved, likeness.of_larger, backup)
      heirs = losses.heirs.get(path)
      Version {
        standing: standing_of(file, lead, places, renames),
        lead,
        is_packed,
        is_intact: heirs is none,
        is_rival: not is_packed
          and likeness.of_larger >= min_likeness_elsewhere
          and heirs is some(ids)
          and ids.all(id => id == file.id),
      }
    })

    elsewhere = lost.versions(file, sketch, backup, sketches)
    if elsewhere.max_by(version => version.merit()) is some(best) { found.push(best) }
    gone = elsewhere + replaced.versions(file, sketch, backup, sketches)
    if gone.max_by(version => version.likeness()) is some(closest) {
      found.push(Version { ..closest, standing: :rival_only })
    }

    found
  })
}

fn standing_of(file: File, lead: Lead, places: [Place], renames: Renames) -> Standing {
  if lead.clue is not :same_path {
    is_followed = renames.came_from(file.folder(), lead.saved.folder())
    return if is_followed { :followed } else { :by_neighbors }
  }

  if lead.neighbors == 0 and renames.was_another(file.folder(), places) { :ceded } else { :at_path }
}

// Returns the paths that a file would have in the backup if it had kept its name.
fn usual_paths(file: File, backup: Backup) -> List<Text> {
  var paths = backup.homes.places(file).map(place => join_path(place.folder, file.name()))
  _ = paths.push_unique(file.path)
  paths
}

// The files of a backup whose contents are no longer in the moved folder.
data Losses {
  // by path, the moved files that are in each one's place and may well have been edited from it
  heirs: Map<Text, List<FileId>>,
  lost: List<File>,      // nothing is in their places
  replaced: List<File>,  // something is, but no heir
}

fn Losses.new(moved: [File], copies: [List<Lead>], backup: Backup, sketches: Sketches) -> Losses {
  kept = contents_of(moved)
  missing = backup.files.filter(saved => not is_among(saved, kept))
  var in_place = Map.of(missing, saved => (saved.path, List<Size>()))
  for at, file in moved {
    for path in usual_paths(file, backup) {
      if edit in_place.get(path) is some(files) { files.push(at) }
    }
  }

  var losses = Losses { heirs: Map(), lost: [], replaced: [] }
  for saved in missing {
    files = in_place.get(saved.path) else panic("it's missing")
    heirs = files.filter(at => is_heir(moved[at], copies[at], saved, sketches))
    losses.heirs[saved.path] = heirs.map(at => moved[at].id)
    if files.is_empty() {
      losses.lost.push(saved)
    } else if heirs.is_empty() {
      losses.replaced.push(saved)
    }
  }

  losses
}

// A file that has no sketch is judged by where its identical copies are.
fn is_heir(file: File, copies: [Lead], saved: File, sketches: Sketches) -> Bool {
  if sketches.get(file.id) is some(ours) and sketches.get(saved.id) is some(theirs) {
    return ours.likeness(theirs).of_larger >= min_likeness_elsewhere
  }

  copies.is_empty() or copies.any(lead => lead.saved.path == saved.path or lead.clue is :same_path)
}

// Files that are gone, and can be looked up by what they were like.
type Pool { files: [File], by_feature: Map<u32, List<Size>> }

fn Pool.new(files: [File], sketches: Sketches) -> Pool {
  Pool { files, by_feature: index_features(files, sketches) }
}

fn Pool.versions(
  self,
  file: File,
  sketch: Sketch,
  backup: Backup,
  sketches: Sketches,
) -> List<Version> {
  shortlist(sketch, @by_feature).filter_map(at => {
    likeness = sketch.likeness(try sketches.get(@files[at].id)).of_larger
    if likeness < min_likeness_elsewhere { return none }
    Version {
      lead: lead_of(file, @files[at], likeness, backup),
      standing: :elsewhere,
      is_rival: true,
    }
  })
}

// Maps each feature to the positions of the newest files that have it.
fn index_features(files: [File], sketches: Sketches) -> Map<u32, List<Size>> {
  var index = Map<u32, List<Size>>()
  for at, file in reverse files {
    sketch = sketches.get(file.id) else continue
    if sketch.is_packed { continue }
    for feature in sketch.features {
      edit holders = index.get_or_insert(feature, [])
      if holders.size < max_files_per_feature { holders.push(at) }
    }
  }

  index
}

// Returns the positions of the files that share the most features with this sketch. A rare
// feature counts for more.
fn shortlist(sketch: Sketch, by_feature: Map<u32, List<Size>>) -> List<Size> {
  var hits = Map<Size, Int>()
  for feature in sketch.features {
    holders = by_feature.get(feature) else continue
    for at in holders {
      hits.get_or_insert(at, 0) += max_files_per_feature / holders.size
    }
  }

  hits.entry_list().sorted_by(hit => -hit.value).first_items(max_compared).map(hit => hit.key)
}

fn lead_of(file: File, saved: File, likeness: Int, backup: Backup) -> Lead {
  place = backup.homes.places(file).first_where(place => place.folder == saved.folder())
  clue = if saved.path == file.path {
    Clue.same_path
  } else {
    clue_of(in_place: place is not none, has_name: saved.name() == file.name())
  }

  Lead { ..Lead.new(backup, saved, clue, place?.neighbors else 0), likeness }
}

table clue_of(in_place: Bool, has_name: Bool) -> Clue {
  true  | true  => :moved_folder
  true  | false => :renamed
  false | true  => :same_name
  false | false => :contents
}

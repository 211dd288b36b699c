// Finds the earlier version, in a backup, of a file that was edited and so has no identical copy.
import system { FileTime }
import ./backups { Backup }
import ./matching { Clue, Lead }
import ./neighbors { Place }
import ./renames { Renames }
import ./sketches { Sketch }
import ./tree { Digest, File, FileId, join_path }

// A file that's still in its place needs little to show that it's the same one. A renamed one has
// only its contents. Both are percentages.
const min_likeness_in_place = 25
const min_likeness_elsewhere = 50

// These keep the search quick when thousands of files share some phrases.
const max_files_per_feature = 16
const max_compared = 8

pub type Sketches = Map<FileId, Sketch>

// Returns the files in a backup that may be earlier versions of those in `edited`, and so need a
// sketch. A file whose contents are still there under another name hasn't been edited.
pub fn candidates(moved: [File], edited: [File], backup: Backup) -> List<File> {
  if edited.is_empty() { return [] }
  kept = contents_of(moved)
  names = Set.of(edited.map(file => Text(file.name())))
  backup.files.filter(
    saved => saved.size > 0 and (not is_among(saved, kept) or names.has(saved.name()))
  )
}

fn contents_of(files: [File]) -> Set<Digest> { Set.of(files.filter_map(file => file.digest)) }

fn is_among(file: File, contents: Set<Digest>) -> Bool {
  file.digest is some(digest) and contents.has(digest)
}

// Where a version is, as seen from the edited file. The rank only decides between packed files.
table Standing | rank: Int {
  followed     | 0  // in the folder that the file's own was renamed from
  at_path      | 1
  by_neighbors | 2  // in a folder that some files were only moved from
  ceded        | 3  // at the file's path, but in what was then another folder
  elsewhere    | 4
}

// What has become of a version's contents decides its part in a renumbering. There, an intact
// version may only have had the file's name, and a rival may be the file's true one.
type Role =
  | intact    // the moved folder still has these contents, so it gives way to a more alike rival
  | rival     // it's otherwise gone, and mostly like the edited file
  | reserve   // likewise, but it only counts if an intact one gives way to it
  | ordinary  // it's none of those, so it counts but displaces nothing

// What may be an earlier version of an edited file.
pub type Version { lead: Lead, standing: Standing, role: Role, is_packed: Bool = false }

fn Version.likeness(self) -> Int { @lead.likeness else panic("a version has a likeness") }

pub fn Version.is_in_place(self) -> Bool { @standing is not :elsewhere }

// Whether this has the other's path, in its backup or an older one.
fn Version.leads_up_to(self, other: Version) -> Bool {
  @lead.saved.path == other.lead.saved.path and @lead.backup_date <= other.lead.backup_date
}

// What another backup has in the file's place is just that file at another time.
fn Version.displaces(self, other: Version) -> Bool {
  @role is :rival | :reserve
    and @likeness() > other.likeness()
    and @lead.saved.path != other.lead.saved.path
    and (not @is_in_place() or @lead.backup == other.lead.backup)
}

fn Version.merit(self) -> (Int, Int, Int, FileTime) {
  (-@lead.clue.rank, if @is_packed { -@standing.rank } else { 0 }, @likeness(), @lead.saved.date)
}

// Returns each backup's best version of one file. They're weighed together, since it may only be
// another backup that shows one to be some other file's.
pub fn choose(versions: [Version]) -> List<Lead> {
  // 1. If any backup shows that the folder was renamed, what was at the file's path is another's.
  is_renamed = versions.any(version => version.standing is :followed)
  var counted = versions.filter(version => {
    version.role is not :reserve and not (is_renamed and version.standing is :ceded)
  })

  // 2. Intact versions give way to their rivals.
  for doubtful in latest_intact(counted) { give_way(edit counted, doubtful, versions) }

  // 3. The rest compete within each backup.
  by_backup = counted.group_by(version => version.lead.backup).values()
  by_backup.filter_map(found => found.max_by(version => version.merit())?.lead)
}

// Returns just the latest intact version at each path, which is the one that a rival has to beat.
// An earlier draft may be less alike only for being older, so beating that would show nothing.
fn latest_intact(versions: [Version]) -> List<Version> {
  intact = versions.filter(version => version.role is :intact)
  var latest = Map<Text, Version>()
  for version in take intact.sorted_by(version => version.lead.backup_date) {
    latest[version.lead.saved.path] = version
  }

  latest.values()
}

// If any of `all` displace the `doubtful` version, they count in its stead. They also replace the
// drafts at its path that are less alike than the closest of them, and whatever was found
// elsewhere.
fn give_way(edit counted: List<Version>, doubtful: Version, all: [Version]) {
  rivals = all.filter(version => version.displaces(doubtful))
  closest = rivals.map(rival => rival.likeness()).max() else return
  counted.retain(version => {
    version.is_in_place() and (not version.leads_up_to(doubtful) or version.likeness() >= closest)
  })

  counted.append(rivals)
}

// Returns the versions of each file in `edited`, which are some of those in `moved`. `copies` has
// the identical copies of each moved file, in all of the backups.
pub fn find(
  moved: [File],
  copies: [List<Lead>],
  edited: [File],
  backup: Backup,
  sketches: Sketches,
) -> List<List<Version>> {
  if edited.is_empty() { return [] }
  by_path = Map.of(backup.files, saved => (saved.path, saved))
  renames = Renames.new(moved, edited, backup)
  losses = Losses.new(moved, copies, backup, sketches)
  (lost, replaced) = (Pool.new(losses.lost, sketches), Pool.new(losses.replaced, sketches))
  edited.map(file => {
    sketch = sketches.get(file.id) else return []
    places = backup.homes.places(file)
    var found = usual_paths(file, backup).filter_map(path => {
      saved = try by_path.get(path)
      earlier = try sketches.get(saved.id)
      likeness = sketch.likeness(earlier)
      is_packed = sketch.is_packed and earlier.is_packed
      if likeness.of_smaller < min_likeness_in_place and not is_packed { return none }
      lead = lead_of(file, saved, likeness.of_larger, backup)
      is_close = not is_packed and likeness.of_larger >= min_likeness_elsewhere
      Version {
        standing: standing_of(file, lead, places, renames),
        role: losses.role_of(saved, file, is_close),
        lead,
        is_packed,
      }
    })

    elsewhere = lost.versions(file, sketch, backup, sketches)
    if elsewhere.max_by(version => version.merit()) is some(best) { found.push(best) }
    gone = elsewhere + replaced.versions(file, sketch, backup, sketches)
    if gone.max_by(version => version.likeness()) is some(closest) {
      found.push(Version { ..closest, role: :reserve })
    }

    found
  })
}

fn standing_of(file: File, lead: Lead, places: [Place], renames: Renames) -> Standing {
  if lead.clue is not :same_path {
    is_followed = renames.came_from(file.folder(), lead.saved.folder())
    return if is_followed { :followed } else { :by_neighbors }
  }

  if lead.neighbors == 0 and renames.was_another(file.folder(), places) { :ceded } else { :at_path }
}

// Returns the paths that a file would have in the backup if it had kept its name.
fn usual_paths(file: File, backup: Backup) -> List<Text> {
  var paths = backup.homes.places(file).map(place => join_path(place.folder, file.name()))
  _ = paths.push_unique(file.path)
  paths
}

// The files of a backup whose contents are no longer in the moved folder.
data Losses {
  // by path, the moved files that are in each one's place and may well have been edited from it
  heirs: Map<Text, List<FileId>>,
  lost: List<File>,      // nothing is in their places
  replaced: List<File>,  // something is, but no heir
}

fn Losses.new(moved: [File], copies: [List<Lead>], backup: Backup, sketches: Sketches) -> Losses {
  kept = contents_of(moved)
  missing = backup.files.filter(saved => not is_among(saved, kept))
  var in_place = Map.of(missing, saved => (saved.path, List<Size>()))
  for at, file in moved {
    for path in usual_paths(file, backup) {
      if edit in_place.get(path) is some(files) { files.push(at) }
    }
  }

  var losses = Losses { heirs: Map(), lost: [], replaced: [] }
  for saved in missing {
    files = in_place.get(saved.path) else panic("it's missing")
    heirs = files.filter(at => is_heir(moved[at], copies[at], saved, sketches))
    losses.heirs[saved.path] = heirs.map(at => moved[at].id)
    if files.is_empty() {
      losses.lost.push(saved)
    } else if heirs.is_empty() {
      losses.replaced.push(saved)
    }
  }

  losses
}

// Returns the role of a version that's in a file's own place. It `is_close` if they're mostly
// alike.
fn Losses.role_of(self, saved: File, file: File, is_close: Bool) -> Role {
  heirs = @heirs.get(saved.path) else return :intact
  if is_close and heirs.all(id => id == file.id) { :rival } else { :ordinary }
}

// A file that has no sketch is judged by where its identical copies are.
fn is_heir(file: File, copies: [Lead], saved: File, sketches: Sketches) -> Bool {
  if sketches.get(file.id) is some(ours) and sketches.get(saved.id) is some(theirs) {
    return ours.likeness(theirs).of_larger >= min_likeness_elsewhere
  }

  copies.is_empty() or copies.any(lead => lead.saved.path == saved.path or lead.clue is :same_path)
}

// Files that are gone, and can be looked up by what they were like.
type Pool { files: [File], by_feature: Map<u32, List<Size>> }

fn Pool.new(files: [File], sketches: Sketches) -> Pool {
  Pool { files, by_feature: index_features(files, sketches) }
}

fn Pool.versions(
  self,
  file: File,
  sketch: Sketch,
  backup: Backup,
  sketches: Sketches,
) -> List<Version> {
  shortlist(sketch, @by_feature).filter_map(at => {
    likeness = sketch.likeness(try sketches.get(@files[at].id)).of_larger
    if likeness < min_likeness_elsewhere { return none }
    Version {
      lead: lead_of(file, @files[at], likeness, backup),
      standing: :elsewhere,
      role: :rival,
    }
  })
}

// Maps each feature to the positions of the newest files that have it.
fn index_features(files: [File], sketches: Sketches) -> Map<u32, List<Size>> {
  var index = Map<u32, List<Size>>()
  for at, file in reverse files {
    sketch = sketches.get(file.id) else continue
    if sketch.is_packed { continue }
    for feature in sketch.features {
      edit holders = index.get_or_insert(feature, [])
      if holders.size < max_files_per_feature { holders.push(at) }
    }
  }

  index
}

// Returns the positions of the files that share the most features with this sketch. A rare
// feature counts for more.
fn shortlist(sketch: Sketch, by_feature: Map<u32, List<Size>>) -> List<Size> {
  var hits = Map<Size, Int>()
  for feature in sketch.features {
    holders = by_feature.get(feature) else continue
    for at in holders {
      hits.get_or_insert(at, 0) += max_files_per_feature / holders.size
    }
  }

  hits.entry_list().sorted_by(hit => -hit.value).first_items(max_compared).map(hit => hit.key)
}

fn lead_of(file: File, saved: File, likeness: Int, backup: Backup) -> Lead {
  place = backup.homes.places(file).first_where(place => place.folder == saved.folder())
  clue = if saved.path == file.path {
    Clue.same_path
  } else {
    clue_of(in_place: place is not none, has_name: saved.name() == file.name())
  }

  Lead { ..Lead.new(backup, saved, clue, place?.neighbors else 0), likeness }
}

table clue_of(in_place: Bool, has_name: Bool) -> Clue {
  true  | true  => :moved_folder
  true  | false => :renamed
  false | true  => :same_name
  false | false => :contents
}

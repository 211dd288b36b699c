// Reads the moved folder and the backups. Nothing here changes a file.
import cores
import file_details
import io
import sha256 { Sha256 }
import unix { Metadata }
import ./records { Change }
import ./sketches { Sketch }
import ./tree { Digest, File, FileId, Folder, Mode, NameCounts, Tree, first_names, split_path }

// `problems` says what couldn't be read. The trees hold everything else.
pub data Scan { moved: Tree, backups: List<Tree>, problems: List<Text> }

// A moved file gets a digest if it could match a backup's file, or one of the `earlier` changes.
pub fn scan(folder: io.Folder, backup_folders: [io.Folder], earlier: [Change]) -> Scan {
  var problems = List<Text>()
  var moved = list_files(folder, edit problems)
  var backups = List<Tree>(), known_sizes = Set.of(earlier.map(change => change.size))
  moved_sizes = Set.of(moved.files.map(file => file.size))

  // Snapshots often share files by hard links, so each of those is only read once.
  var digests = Map<FileId, Digest>()
  for backup_folder in backup_folders {
    var backup = list_files(backup_folder, edit problems)
    add_digests(backup_folder, edit backup, moved_sizes, edit digests, edit problems)
    known_sizes.extend(backup.files.map(file => file.size))
    backups.push(backup)
  }

  add_digests(folder, edit moved, known_sizes, edit digests, edit problems)
  Scan { moved, backups, problems }
}

// Counts the names that the files at these paths have in a folder. It's only searched if one of
// them may have a second name. A name that can't be looked at isn't counted.
pub fn count_names(folder: io.Folder, paths: [Text]) -> NameCounts {
  are_linked = cores.map(paths, path => {
    found = file_details.metadata_in(folder, path) catch _ { return true }
    found is some(metadata) and metadata.links > 1
  })

  if not are_linked.has(true) { return NameCounts() }
  var unread = List<Text>()
  tree.count_names(list_files(folder, edit unread).files)
}

// Lists the regular files and the folders below a folder, in the order of their paths. No link is
// followed.
fn list_files(folder: io.Folder, edit problems: List<Text>) -> Tree {
  var unread = Set<Text>()

  // Only root can read a disk's lost+found, and nobody's work is there.
  entries = folder.walk(enter: path => path != "lost+found", on_failure: (path, e) => {
    unread.add(path)
    problems.push(e.unquoted())
  })

  var files = List<File>(), folders = List<Folder>(), names = Map<Text, List<Text>>()
  for entry in entries {
    (parent, name) = split_path(entry.name)
    names.get_or_insert(parent, []).push(name)
    is_folder = entry.stat.kind is :folder and entry.name != "lost+found"
    if entry.stat.kind is not :file and not is_folder { continue }
    found = file_details.metadata_in(folder, entry.name) catch e {
      problems.push(e.unquoted())
      continue
    }

    metadata = found else continue
    if metadata.kind is :file { files.push(file_of(entry.name, metadata)) }
    if metadata.kind is :folder {
      folders.push(File { ..file_of(entry.name, metadata), size: 0 })
    }
  }

  for edit each in folders {
    if not unread.has(each.path) { each.digest = digest_of_names(names.get(each.path) else []) }
  }

  top = file_details.metadata_of(folder)
  Tree { name: folder.name, files, folders, top: (top.device, top.inode) }
}

fn file_of(path: Str, metadata: Metadata) -> File {
  File {
    path,
    size: metadata.size,
    date: metadata.modified,
    mode: Mode(metadata.mode),
    id: (metadata.device, metadata.inode),
    links: metadata.links,
  }
}

// Gives a digest to each file that has one of `sizes`. No other file can have an identical copy.
fn add_digests(
  folder: io.Folder,
  edit tree: Tree,
  sizes: Set<Int>,
  edit digests: Map<FileId, Digest>,
  edit problems: List<Text>,
) {
  wanted = tree.files.filter(file => sizes.has(file.size))
  read_each(folder, wanted, edit digests, edit problems, file => digest_of(file))
  for edit file in tree.files { file.digest = digests.get(file.id) }
}

pub fn add_sketches(
  folder: io.Folder,
  files: [File],
  edit found: Map<FileId, Sketch>,
  edit problems: List<Text>,
) {
  read_each(folder, files, edit found, edit problems, file => {
    var start = List<u8>()
    file.read_with(max_bytes: sketches.sampled_bytes, chunk => start.extend(chunk))
    Sketch.new(start)
  })
}

type Reading<T> = done(T) | problem(Text)

// Reads the files that aren't in `found` yet, on all cores.
fn read_each<T: Copy + Owned>(
  folder: io.Folder,
  files: [File],
  edit found: Map<FileId, T>,
  edit problems: List<Text>,
  summarize: concurrent fn(io.File) -> T fails io.Error,
) {
  unread = first_names(files.filter(file => not found.has(file.id)))
  readings = cores.map(unread, file => {
    Reading.done(summarize(folder.open(file.path))) catch e { :problem(e.unquoted()) }
  })

  for at, reading in readings {
    match reading {
      :done(summary) => found[unread[at].id] = summary
      :problem(message) => problems.push(message)
    }
  }
}

// An open file or folder.
pub trait Contents { read_digest(self) -> Digest fails io.Error }

pub io.File is Contents {
  fn read_digest(self) -> Digest {
    @fail_if_changed(() => {
      var hash = Sha256.new()
      @read_with(chunk => hash.add(chunk))
      hash.digest()
    })
  }
}

pub io.Folder is Contents {
  fn read_digest(self) -> Digest { digest_of_names(@list_names()) }
}

pub fn digest_of(item: any Contents) -> Digest { item.read_digest() }

// No name is empty or has a slash, so no other names join to the same text.
fn digest_of_names(names: [Text]) -> Digest { sha256.sha256(names.sorted().join("/")) }

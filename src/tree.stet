// What is known about the files and folders below one folder.
import system { FileTime }

// A file's permission bits, with set-user-ID, set-group-ID and sticky.
pub type Mode = u16 where it <= 0o7777

// The SHA-256 of a file's contents.
pub type Digest = [u8; 32]

// A file's device and inode, which all of its hard links share.
pub type FileId = (Int, Int)

pub data File {
  path: Text,  // relative to the top of its tree
  size: Int,
  date: FileTime,
  mode: Mode,
  id: FileId,
  links: Int = 1,
  digest: Digest? = none,  // none if nothing it could match has this size, or it's unreadable
}

// A folder is described as a file of size 0, whose contents are the names that it directly holds.
// It has no digest if those couldn't be read.
pub type Folder = File

pub data Tree {
  name: Text,
  files: List<File>,
  folders: List<Folder> = [],  // those below the top, each after its parent
  top: FileId? = none,
}

// Hard links share one date and one mode, so only the first of them stands for the file.
pub fn first_names(files: [File]) -> List<File> {
  var first = Map<FileId, File>()
  for file in files { _ = first.get_or_insert(file.id, file) }
  first.values()
}

// The further names of each file that has any, by its first.
pub type OtherNames = Map<Text, List<Text>>

pub fn other_names(files: [File]) -> OtherNames {
  by_id = files.filter(file => file.links > 1).group_by(file => file.id)
  Map.of(by_id.values(), names => (names[0].path, names[1..].map(file => file.path)))
}

// How many names each hard-linked file has in a tree.
pub type NameCounts = Map<FileId, Int>

pub fn count_names(files: [File]) -> NameCounts {
  var counts = NameCounts()
  for file in files {
    if file.links > 1 { counts.increment(file.id) }
  }

  counts
}

pub fn has_outside_name(id: FileId, links: Int, inside: NameCounts) -> Bool {
  links > (inside.get(id) else 1)
}

// Splits a path into its folder, which is "" at the top, and its last name.
pub fn split_path(path: Str) -> (Str, Str) {
  (folder, name) = path.cut_last('/')
  if name is some(last) { (folder, last) } else { ("", path) }
}

pub fn File.folder(self) -> Str { split_path(@path).0 }
pub fn File.name(self) -> Str { split_path(@path).1 }

pub fn join_path(folder: Str, name: Str) -> Text {
  if folder.is_empty() { name } else { "{folder}/{name}" }
}

expect split_path("a/b/c") == ("a/b", "c")
expect split_path("c") == ("", "c")

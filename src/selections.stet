// What `--only` chooses.
import ./order
import ./tree { File, FileId, Tree }

pub type Selection {
  paths: Set<Text>,    // as the tree spells them. If there are none, everything is chosen
  files: Set<FileId>,  // those with a name at or below one of the paths
}

pub data UnknownPath { typed: Text }

// Whether this path was typed, or that of a folder above it.
spec fn is_named(path: Str, only: [Text]) -> Bool {
  any typed in only { bare(typed) == path or order.is_above(bare(typed), path) }
}

// A path has to be one of the tree's. None of those is absolute, has a `..` or goes through a link.
pub fn Selection.new(only: [Text], moved: Tree) -> Selection {
  // Just what was named is chosen, and a file by any of its names.
  claim if succeeds {
    every path: Text {
      result.has_folder(path) == (only.is_empty() or is_named(path, only))
    }
  }

  claim if succeeds {
    every file: File {
      result.has_file(file)
        == (only.is_empty()
          or any name in moved.files { name.id == file.id and is_named(name.path, only) })
    }
  }

  if only.is_empty() { return Selection { paths: Set(), files: Set() } }
  names = Set.of(moved.files.map(file => file.path))
  folders = Set.of(moved.folders.map(folder => folder.path))
  for typed in only {
    is_file = names.has(bare(typed)) and not typed.ends_with("/")
    if not is_file and not folders.has(bare(typed)) { fail UnknownPath { typed } }
  }

  paths = Set.of(only.map(bare))
  chosen = moved.files.filter(file => is_within(file.path, paths))
  Selection { paths, files: Set.of(chosen.map(file => file.id)) }
}

fn bare(typed: Str) -> Text {
  claim typed == result
    or typed == "./" + result
    or typed == result + "/"
    or typed == "./" + result + "/"

  typed.trim_prefix("./").trim_suffix("/")
}

fn is_within(path: Str, paths: Set<Text>) -> Bool { paths.has(path) or order.is_below(path, paths) }

pub fn Selection.has_file(self, file: File) -> Bool { @paths.is_empty() or @files.has(file.id) }

pub fn Selection.has_folder(self, path: Str) -> Bool {
  @paths.is_empty() or is_within(path, @paths)
}

// The rule that nothing gains a right while a folder above it is still waiting to lose one.
import ./records { Change }
import ./tree { Mode, OtherNames }

// Whether someone gains a right. Without a sticky bit, whoever may write in a folder may also
// remove other people's files.
pub fn gains(from: Mode, to: Mode) -> Bool {
  claim if (to & ~from & 0o777) != 0 { result }

  (to & ~from & 0o777) != 0 or ((from & ~to & 0o1000) != 0 and (to & 0o022) != 0)
}

test gains {
  0o644, 0o664  => true
  0o644, 0o660  => true
  0o644, 0o600  => false
  0o755, 0o2755 => false
  0o1777, 0o777 => true
  0o1755, 0o755 => false
  0o777, 0o1777 => false
}

// Returns how far a mode can go toward another without giving any right.
pub fn narrowed(from: Mode, to: Mode) -> Mode {
  claim not gains(from, result) and not gains(to, result)

  if gains(from, to) { (from & to) | ((from | to) & 0o1000) } else { to }
}

pub fn gives_a_right(change: Change) -> Bool { gains(change.before.mode, change.after.mode) }

pub fn takes_a_right(change: Change) -> Bool { gains(change.after.mode, change.before.mode) }

pub spec fn is_above(folder: Str, path: Str) -> Bool {
  folder.size < path.size and path[folder.size] == '/' and path[..folder.size] == folder
}

pub fn folders_above(path: Str) -> List<Text> {
  claim every folder: Text {
    if is_above(folder, path) { result.has(folder) }
  }

  claim every folder in result { is_above(folder, path) }

  var found = List<Text>()
  for at, byte in path.bytes {
    if byte == '/' { found.push(path[..at]) }
  }

  found
}

expect folders_above("a/bc/d") == ["a", "a/bc"]

pub fn is_below(path: Str, folders: Set<Text>) -> Bool {
  claim every folder in folders {
    if is_above(folder, path) { result }
  }

  claim if result {
    any folder in folders { is_above(folder, path) }
  }

  not folders.is_empty() and folders_above(path).any(folder => folders.has(folder))
}

// Likewise, for any of a file's names.
pub fn has_name_below(path: Str, others: OtherNames, folders: Set<Text>) -> Bool {
  is_below(path, folders)
    or (others.get(path) is some(names) and names.any(name => is_below(name, folders)))
}

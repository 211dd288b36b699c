// Dates and files for tests.
import random
import sha256
import system { FileTime }
import ./tree { File, Mode, Tree }

pub const minute = 60
pub const hour = 3600
pub const day = 86_400

// Tests count in seconds from the start of the move, at 2026-03-14 14:00 UTC.
pub fn at(seconds: Int) -> FileTime { FileTime.from_seconds(1_773_496_800 + seconds) }

pub fn file(path: Str, contents: Str, seconds: Int, mode: Mode = 0o644) -> File {
  File {
    path,
    size: contents.size,
    date: at(seconds),
    mode,
    id: (0, Int(sha256.sha256(path).be32(0) else panic("a digest has four bytes"))),
    digest: sha256.sha256(contents),
  }
}

// Makes files from words like PATH=CONTENTS. Each is a day newer than the one before, and all of
// them are older than the move.
pub fn files(listing: Str) -> List<File> {
  words = listing.words().list()
  List.filled_by(words.size, n => {
    (path, contents) = words[n].cut('=')
    file(path, contents else panic("no contents"), (n - 100) * day)
  })
}

// Likewise, with the folders that hold them. A word like PATH/ is an empty folder.
pub fn tree_of(listing: Str) -> Tree {
  var paths = Set<Text>()
  for word in listing.words() {
    for end, byte in word.bytes {
      if byte == '/' { paths.add(word[..end]) }
    }
  }

  Tree {
    name: "tree",
    files: files(listing.words().filter(word => word.has('=')).join(" ")),
    folders: paths.keys().sorted().map(path => file(path, "", -day)),
  }
}

// Makes up a text of this many words. Texts with different seeds share little.
pub fn prose(seed: Int, words: Size) -> Text {
  var rng = random.new(u64(seed))
  List.filled_by(words, _ => rng.below(1_000_000).to_radix(36, 1)).join(" ")
}

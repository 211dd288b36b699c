// Works out which folder of a backup each moved folder used to be, from the files that they share.
import ./tree { Digest, File, join_path, split_path }

// A folder that was gathered from thousands of others ties with them all. That says little, and
// trying each of them for each of its files would take minutes.
const max_homes = 64

// The files that two folders share: directly, and in their subfolders. The first count outranks the
// second.
type Votes = (Int, Int)

// A folder of the backup that a moved folder may have been. `is_expected` means that its path says
// so, allowing for any folder above it that was renamed.
data Home { folder: Text, votes: Votes, is_expected: Bool }

pub type Homes {
  by_folder: Map<Text, List<Home>>,  // more than one if they tie, as snapshots do
  voters: Set<Digest>,
  // where each folder's files came from, unless that's a tie
  pub readonly sources: Map<Text, Text>,
}

pub fn Homes.new(moved: [File], backup: [File]) -> Homes {
  voters = unique_contents(moved).intersection(Set.of(backup.filter_map(file => file.digest)))
  votes = count_votes(moved, backup, voters)
  backup_folders = folders_of(backup)
  var by_folder = Map<Text, List<Home>>()
  for folder in folders_of(moved) {
    (parent, name) = split_path(folder)
    var expected = List<Text>()
    if not folder.is_empty() {
      parents = by_folder.get(parent) else panic("a folder comes after its parent")
      expected = parents.map(home => join_path(home.folder, name))
      expected.retain(path => backup_folders.has(path))
    }

    if expected.is_empty() and backup_folders.has(folder) { expected.push(folder) }
    by_folder[folder] = elect(expected, votes.get(folder) else Map())
  }

  sources = Map.of_pairs(votes.filter_map((folder, counts) => (folder, try sole_winner(counts))))
  Homes { by_folder, voters, sources }
}

fn sole_winner(votes: Map<Text, Votes>) -> Text? {
  most = try votes.values().max()
  [winner] =
    votes.filter_map((folder, count) => if count == most { folder } else { none }) else return none
  winner
}

// A folder of the backup where a file belongs, and how many of its neighbors are there too.
pub data Place { folder: Text, neighbors: Int }

// Returns where one of the moved files belongs, not counting its own vote.
pub fn Homes.places(self, file: File) -> List<Place> {
  homes = @by_folder.get(file.folder()) else panic("the file is one of the moved ones")
  own_vote = if file.digest is some(digest) and @voters.has(digest) { 1 } else { 0 }
  homes.filter_map(home => {
    (direct, below) = home.votes
    neighbors = max(direct - own_vote, 0)
    has_support = home.is_expected or neighbors > 0 or below > 0
    if has_support { Place { folder: home.folder, neighbors } } else { none }
  })
}

// Contents that are in many folders, such as a template's, don't say which folder is which.
fn unique_contents(moved: [File]) -> Set<Digest> {
  var counts = Map<Digest, Int>()
  for file in moved {
    if file.size > 0 and file.digest is some(digest) { counts.increment(digest) }
  }

  Set.of(counts.filter_map((digest, count) => if count == 1 { digest } else { none }))
}

// Returns the folders that hold these files at any depth, each after its parent.
fn folders_of(files: [File]) -> Set<Text> {
  var folders = Set.of([Text("")])
  for file in files {
    if folders.has(file.folder()) { continue }
    for at, byte in file.path.bytes {
      if byte == '/' { folders.add(file.path[..at]) }
    }
  }

  folders
}

// Returns the votes by moved folder, and then by folder of the backup.
fn count_votes(moved: [File], backup: [File], voters: Set<Digest>) -> Map<Text, Map<Text, Votes>> {
  var saved_in = Map<Digest, Set<Text>>()
  for saved in backup {
    if saved.digest is some(digest) and voters.has(digest) {
      saved_in.get_or_insert(digest, Set()).add(saved.folder())
    }
  }

  var votes = Map<Text, Map<Text, Votes>>()
  for file in moved {
    digest = file.digest else continue
    for saved_folder in saved_in.get(digest) else continue {
      var here = file.folder(), there = saved_folder[..]
      votes.get_or_insert(here, Map()).get_or_insert(there, (0, 0)).0 += 1
      while not here.is_empty() and not there.is_empty() {
        here = split_path(here).0
        there = split_path(there).0
        votes.get_or_insert(here, Map()).get_or_insert(there, (0, 0)).1 += 1
      }
    }
  }

  votes
}

// Returns the folders with the most votes. An expected folder wins a tie with any other.
fn elect(expected: [Text], votes: Map<Text, Votes>) -> List<Home> {
  homes = expected.map(folder => {
    Home { folder, votes: votes.get(folder) else (0, 0), is_expected: true }
  }) + votes.map((folder, count) => Home { folder, votes: count, is_expected: false })

  best = homes.map(home => (home.votes, home.is_expected)).max() else return []
  homes.filter(home => (home.votes, home.is_expected) == best).first_items(max_homes)
}

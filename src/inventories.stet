// Compares what a moved folder holds with what a backup's folders held, at any depth.
import ./tree { Digest, File }

// Files in order of path, so that those below any one folder are together.
pub type Listing = List<(Str, Digest?)>

// Where the files below a folder start and end in a Listing.
type Range = (Size, Size)

pub type Inventory {
  moved: read Listing,
  saved: Listing,
  positions: Map<Digest, List<Size>>,  // in `saved`
}

// The moved files are listed beforehand, so that all of the backups can share that.
pub fn Inventory.new(moved: Listing, saved: [File]) -> Inventory {
  listed = listing_of(saved)
  var positions = Map<Digest, List<Size>>()
  for at, (_, digest) in listed {
    if digest is some(known) { positions.get_or_insert(known, []).push(at) }
  }

  Inventory { moved, saved: listed, positions }
}

// Whether a moved folder has identical copies of more than half of a saved one's files.
pub fn Inventory.has_most_of(self, folder: Str, saved: Str) -> Bool {
  // Thousands of folders may have come from one, so it's their files that are gone through.
  range = range_below(@saved, saved)
  @contents_of(folder).sum(digest => @copies_in(range, digest)) > (range.1 - range.0) / 2
}

// Whether a moved folder is still the saved one at `home`, whatever came into it from `rival`. It
// is if it has most of that one's files, unless the rival had all of those too.
pub fn Inventory.is_still(self, folder: Str, home: Str, rival: Str) -> Bool {
  (own, other) = (range_below(@saved, home), range_below(@saved, rival))
  is_above = rival.is_empty() or home.starts_with("{rival}/")
  @has_most_of(folder, home) and @contents_of(folder).any(digest => {
    at_home = @copies_in(own, digest)

    // A folder above it needs copies of its own.
    at_home > 0 and @copies_in(other, digest) == if is_above { at_home } else { 0 }
  })
}

// Returns the contents that a moved folder has kept from the saved one at its path.
pub fn Inventory.kept_by(self, folder: Str) -> List<Digest> {
  own = range_below(@saved, folder)
  @contents_of(folder).filter(digest => @copies_in(own, digest) > 0)
}

// Whether a saved folder had all of these contents, or mostly consisted of them.
pub fn Inventory.was_made_of(self, saved: Str, contents: Set<Digest>) -> Bool {
  range = range_below(@saved, saved)
  copies = contents.map(digest => @copies_in(range, digest))
  not copies.has(0) or copies.sum() > (range.1 - range.0) / 2
}

fn Inventory.contents_of(self, folder: Str) -> List<Digest> {
  (start, end) = range_below(@moved, folder)
  Set.of(@moved[start..end].filter_map(file => file.1)).keys()
}

fn Inventory.copies_in(self, range: Range, digest: Digest) -> Int {
  found = @positions.get(digest) else return 0
  found.partition_point(at => at < range.1) - found.partition_point(at => at < range.0)
}

pub fn listing_of(files: [File]) -> Listing {
  var found = files.map(file => (file.path[..], file.digest))
  found.sort_with((a, b) => a.0 < b.0)
  found
}

// "0" is the character after "/".
fn range_below(files: Listing, folder: Str) -> Range {
  if folder.is_empty() { return (0, files.size) }
  (first, past) = ("{folder}/", "{folder}0")
  (files.partition_point(file => file.0 < first), files.partition_point(file => file.0 < past))
}

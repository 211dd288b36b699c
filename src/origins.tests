import system { FileTime }
import ./samples { at, tree_of }
import ./tree { Digest }

fn matches_of(moved: Tree, saved: Tree) -> Matches {
  listing = inventories.listing_of(moved.files)
  homes = Homes.new(moved.files, saved.files)
  find_matches(moved, saved, homes, Inventory.new(listing, saved.files), Move(at(0), at(5)))
}

fn matches_in(moved: Tree, saved: Tree) -> Text {
  found = matches_of(moved, saved)
  found.map((path, folder) => "{path}<{folder.path}").join(" ")
}

fn matches(moved: Str, saved: Str) -> Text { matches_in(tree_of(moved), tree_of(saved)) }

test "a folder matches the one that its files came from, if it has more than half of them" {
  expect matches("b/x=X b/y=Y", "a/x=X a/y=Y a/z=Z") == "b<a"
  expect matches("b/x=X b/y=Y", "a/x=X a/y=Y a/z=Z a/deep/w=W") == ""
  expect matches("b/x=X b/y=Y b/w=W", "a/x=X a/y=Y a/z=Z a/deep/w=W") == "b<a"
  expect matches("b/x=X b/deep/y=Y", "a/x=X a/y=Y a/z=Z") == "b<a"
  expect matches("a/y=Y b/x=X", "a/x=X b/y=Y") == "a<b b<a"
}

test "files in a folder with a similar name don't count, and nor does a second copy" {
  expect matches("b/x=X", "a/x=X a-1/y=Y a0/z=Z a.txt=W") == "b<a"
  expect matches("b/x=X b0/y=Y b-1/z=Z", "a/x=X a/y=Y a/z=Z") == ""
  expect matches("b/x=X b/y=Y b/y2=Y", "a/x=X a/y=Y a/z=Z a/w=W") == ""
}

test "failing that, or in a tie, it matches the one at its own path" {
  expect matches("b/x=X", "a/x=X a/y=Y b/") == "b<b"
  expect matches("c/x=X c/y=Y", "a/x=X b/y=Y c/") == "c<c"
  expect matches("c/x=X c/y=Y", "a/x=X b/y=Y") == ""
  expect matches("b/x=X", "a/x=X b/x=X") == "b<b"
}

test "its own path allows for renamed folders above it, and for no others" {
  expect matches("b/x=X b/e/f/", "a/x=X a/e/f/ b/e/f/") == "b<a b/e<a/e b/e/f<a/e/f"
  expect matches("b/x=X b/e/", "a/x=X a/y=Y a/e/") == ""
  expect matches("b/x=X b/e/", "a/x=X a/y=Y a/e/ b/e/") == "b<b b/e<b/e"
  expect matches("b/x=X b/e/", "a/x=X b/e/") == "b<a b/e<b/e"
  expect matches("b/x=X b/e/ c/y=Y", "a/x=X b/y=Y b/e/") == "b<a c<b"
  expect matches("x=X e/ f/", "2024/x=X 2024/e/ f/") == "e<2024/e f<f"
}

test "a folder that has most of the files at its path matches that, whatever was moved in" {
  expect matches("a/e/x=X a/s=S", "a/e/x=X in/s=S") == "a<a a/e<a/e"
  expect matches("a/x=X a/y=Y a/r=R a/s=S a/t=T", "a/x=X a/y=Y a/z=Z in/r=R in/s=S in/t=T") == "a<a"
  expect matches("a/x=X a/s=S a/t=T", "a/x=X a/y=Y in/s=S in/t=T") == "a<in"
}

test "that goes for files from the folder above it, and below a renamed folder" {
  expect matches("p/a/e/x=X p/a/s=S", "p/a/e/x=X p/s=S") == "p<p p/a<p/a p/a/e<p/a/e"
  expect matches("q/y=Y q/a/e/x=X q/a/s=S", "p/y=Y p/a/e/x=X in/s=S") == "q<p q/a<p/a q/a/e<p/a/e"
}

test "another folder wins if it had all of those files too" {
  expect matches("b/x=X b/f=F b/g=G c/f=F c/g=G", "a/x=X a/f=F a/e/g=G b/f=F b/g=G") == "b<a"
  expect matches("b/x=X b/f=F b/g=G c/f=F c/g=G", "a/x=X a/f=F b/f=F b/g=G") == "b<b"
}

test "a backup's top is never a match, but the folders in it may be" {
  expect matches("a/x=X a/e/", "x=X e/") == "a/e<e"
  expect matches("a/x=X", "x=X a/") == "a<a"
}

test "a match with a placeholder or a late date is ignored, and no other takes its place" {
  var saved = tree_of("a/x=X a/e/ b/")
  saved.folders[0].date = each(at(0), at(9), FileTime.from_seconds(0))
  expect matches_in(tree_of("b/x=X b/e/"), saved) == "b/e<a/e"
}

test "a folder still matches if its parent couldn't be looked at" {
  var moved = tree_of("a/e/")
  _ = moved.folders.remove(0)
  expect matches_in(moved, tree_of("a/e/")) == "a/e<a/e"
}

table Spot | path: Str {
  a        | "a"
  a_deep   | "a/deep"
  b        | "b"
  b_deep   | "b/deep"
  c        | "c"
}

// A file with no shared text has one of its own.
type Template = form | letter
data Filing { was_in: Spot, is_in: Spot?, shared_text: Template? }

test "wherever files go, a folder that keeps most of its own never matches one that lacked them" (
  filings: List<Filing>,
) {
  var before = "", after = ""
  for n, filing in filings {
    text = filing.shared_text.map(template => "{template}") else "text{n}"
    before.add(" {filing.was_in.path}/{n}={text}")
    if filing.is_in is some(spot) { after.add(" {spot.path}/{n}={text}") }
  }

  (moved, saved) = (tree_of(after), tree_of(before))
  found = matches_of(moved, saved)
  for folder in moved.folders {
    had = contents_below(saved, folder.path)
    kept = had.filter(digest => contents_below(moved, folder.path).has(digest))
    if 2 * kept.size <= had.size { continue }
    matched = found.get(folder.path) else panic("{folder.path} has no match")
    expect kept.all(digest => contents_below(saved, matched.path).has(digest))
  }
}

fn contents_below(tree: Tree, folder: Str) -> List<Digest> {
  tree.files.filter(file => file.path.starts_with("{folder}/")).filter_map(file => file.digest)
}

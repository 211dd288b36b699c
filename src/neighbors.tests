import ./samples { files }

// Returns the places of the first of the moved files, as FOLDER:NEIGHBORS.
fn places(moved: Str, backup: Str) -> Text {
  homes = Homes.new(files(moved), files(backup))
  homes.places(files(moved)[0]).map(place => "{place.folder}:{place.neighbors}").join(" ")
}

test "a folder stays where it was, unless its files say otherwise" {
  expect places("a/t=T b/t=T", "a/t=T b/t=T") == "a:0"
  expect places("a/t=T", "b/t=T a/t=T") == "a:0"
  expect places("t=T x=X", "t=T x=X") == ":1"
  expect places("a/t=T a/x=X a/y=Y", "a/t=T a/x=X b/y=Y") == "a:1"
}

test "a renamed folder is known by its files" {
  expect places("pilot/t=T pilot/x=X ep2/t=T", "ep2/t=T ep1/t=T ep1/x=X") == "ep1:1"
}

test "folders that swapped names are told apart" {
  expect places("a/t=T a/y=Y b/t=T b/x=X", "a/t=T a/x=X b/t=T b/y=Y") == "b:1"
}

test "a folder with nothing of its own follows its parent, which follows its subfolders" {
  moved = "pilot/forms/t=T pilot/drafts/x=X ep2/forms/t=T"
  expect places(moved, "ep1/forms/t=T ep1/drafts/x=X ep2/forms/t=T") == "ep1/forms:0"
  expect places(moved, "2024/ep1/forms/t=T 2024/ep1/drafts/x=X") == "2024/ep1/forms:0"
}

test "snapshots tie" {
  expect places("a/t=T a/x=X", "mon/a/t=T mon/a/x=X tue/a/t=T tue/a/x=X") == "mon/a:1 tue/a:1"
}

test "a folder that ties with very many keeps only some of them" {
  backup = List.filled_by(100, n => "d{n}/x=X").join(" ")
  expect places("a/t=T a/x=X", backup).words().count() == 64
}

test "a file can't vouch for itself, and an empty one for nothing" {
  expect places("new/t=T", "a/t=T b/t=T") == ""
  expect places("new/t=T new/e=", "a/e=") == ""
}

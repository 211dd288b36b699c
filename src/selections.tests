import ./samples { tree_of }

// `twin` is a hard link to ep1/a.
fn episodes() -> Tree {
  var moved = tree_of("ep1/a=A ep1/old/b=B ep1/stills/ ep1.txt=C ep10/a=D")
  moved.files.push(File { ..moved.files[0], path: "twin" })
  moved
}

// Returns the files that these paths choose, and then the folders.
fn chosen_by(only: Str) -> Text {
  moved = episodes()
  selection = Selection.new(only.words().map(word => Text(word)), moved)
  files = moved.files.filter(file => selection.has_file(file))
  folders = moved.folders.filter(folder => selection.has_folder(folder.path))
  (files + folders).map(found => found.path).join(" ")
}

test chosen_by {
  ""                 => "ep1/a ep1/old/b ep1.txt ep10/a twin ep1 ep1/old ep1/stills ep10"
  "ep1"              => "ep1/a ep1/old/b twin ep1 ep1/old ep1/stills"
  "ep1/a ./ep1/ ep1" => "ep1/a ep1/old/b twin ep1 ep1/old ep1/stills"
  "./ep1.txt ep10/"  => "ep1.txt ep10/a ep10"
  "ep1/stills"       => "ep1/stills"
  "twin"             => "ep1/a twin"
}

test "a path has to be spelled as the report shows it" {
  typed: Text = each("", ".", "./", "/", "..", ".//ep1", "ep1//", "ep1//a", "ep1/.", "twin/", "EP1")
  expect Selection.new(["ep1", typed], episodes()) fails UnknownPath { .. }
}

import ./bursts { Move }
import ./matching
import ./samples { at, day, file, prose }
import ./tree { Tree }

// Returns the earlier version of the first moved file, as PATH:CLUE. Files are (path, contents).
fn version(moved_texts: [(Str, Str)], saved_texts: [(Str, Str)]) -> Text? {
  var sketches = Sketches()
  moved = files_of(moved_texts, 0, edit sketches)
  saved = Tree { name: "old", files: files_of(saved_texts, -100, edit sketches) }
  backup = Backup.new(saved, moved, Move(at(0), at(10)))
  wanted = candidates(moved, moved[..1], backup) + [moved[0]]
  sketches.retain((id, _) => wanted.any(file => file.id == id))
  choose(find(moved, matching.find_leads(moved, backup), moved[..1], backup, sketches)[0])
    .first()
    .map(lead => "{lead.saved.path}:{lead.clue.name}")
}

fn files_of(texts: [(Str, Str)], first_day: Int, edit sketches: Sketches) -> List<File> {
  var made = List<File>()
  for n, (path, text) in texts {
    made.push(File { ..file(path, text, (first_day + n) * day), id: (first_day, n) })
    sketches[(first_day, n)] = Sketch.new(text)
  }

  made
}

const draft = prose(1, 600)
const polished = draft + prose(2, 100)
const rewritten = draft.first_bytes(1200) + prose(3, 400)
const other = prose(4, 600)

test "an edited file is found in its place, even after a rewrite or in a renamed folder" {
  expect version([("a", rewritten)], [("a", draft)]) == "a:same_path"
  expect version([("new/a", rewritten), ("new/b", "B")], [("x/a", draft), ("x/b", "B")])
    == "x/a:moved_folder"
  expect version([("a", polished), ("a.bak", draft)], [("a", draft)]) == "a:same_path"
}

test "a file that was renamed too has to be mostly the same" {
  expect version([("final", polished)], [("b", other), ("a", draft)]) == "a:renamed"
  expect version([("x/final", polished)], [("y/a", draft)]) == "y/a:contents"
  expect version([("final", rewritten)], [("a", draft)]) is none
}

test "a name alone isn't a match" { expect version([("a", other)], [("a", draft)]) is none }

test "a new draft isn't matched to a file that's still there" {
  expect version([("b", polished), ("c", draft)], [("a", draft)]) is none
  expect version([("b", polished), ("a", rewritten)], [("a", draft)]) is none
}

test "a packed file matches by its place, and never by its bytes" {
  expect version([("a", "%PDF" + other)], [("a", "%PDF" + draft)]) == "a:same_path"
  expect version([("b", "%PDF" + polished)], [("a", "%PDF" + draft)]) is none
}

const form = prose(5, 400)
const ours = form + draft
const theirs = form + other

test "a renamed folder's version outranks one at the file's path, even if that's more alike" {
  expect version(
    [("b/a", theirs + "!"), ("b/x", "X")],
    [("a/a", ours), ("a/x", "X"), ("b/a", theirs)],
  ) == "a/a:moved_folder"
}

test "a folder isn't renamed by files that are moved into it" {
  start: Str = each("", "%PDF")
  (own, inboxes) = (start + ours, start + theirs)
  edited = if start.is_empty() { own + "!" } else { inboxes + "!" }

  // It has most of its own files.
  expect version(
    [("b/a", edited), ("b/x", "X"), ("b/y", "Y"), ("b/r", "R"), ("b/s", "S"), ("b/t", "T")],
    [
      ("b/a", own),
      ("b/x", "X"),
      ("b/y", "Y"),
      ("in/a", inboxes),
      ("in/r", "R"),
      ("in/s", "S"),
      ("in/t", "T"),
    ],
  ) == "b/a:same_path"

  // The other folder is still there.
  expect version(
    [("b/a", edited), ("b/r", "R"), ("in/a", inboxes)],
    [("b/a", own), ("in/a", inboxes), ("in/r", "R")],
  ) == "b/a:same_path"
}

test "an intact version only gives way to one that's more alike, and gone" {
  saved = [("1", ours[..]), ("2", theirs[..])]
  expect version([("2", ours + "!"), ("3", theirs)], saved) == "1:renamed"
  expect version([("2", theirs + "!"), ("3", theirs)], saved) == "2:same_path"
  expect version([("2", ours + "!"), ("3", theirs), ("1", ours + each("", "?"))], saved)
    == "2:same_path"
  expect version([("2", ours + "!")], saved) == "2:same_path"
}

test "a packed version never gives way for its bytes" {
  (first, second) = ("%PDF" + ours, "%PDF" + theirs)
  expect version(
    [("b/a", second + "!"), ("b/x", "X"), ("kept", first)],
    [("a/a", first), ("a/x", "X"), ("b/a", second)],
  ) == "a/a:moved_folder"
}

test "a phrase that many files share doesn't hide the right one" {
  texts = List.filled_by(100, n => ("ep{n}", other + prose(10 + n, 600)))
  saved = texts.map(pair => (pair.0[..], pair.1[..]))
  expect version([("final", texts[7].1 + " THE END")], saved) == "ep7:renamed"
}

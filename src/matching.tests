import ./bursts { Move }
import ./samples { at, day, file, files }
import ./tree { Tree }

fn leads_in(moved: [File], saved: [File]) -> List<List<Lead>> {
  move = Move(at(0), at(10))
  find_leads(moved, Backup.new(Tree { name: "old", files: saved }, moved, move))
}

// Returns the best lead for each moved file, as PATH:CLUE.
fn best(moved: Str, saved: Str) -> Text {
  leads_in(files(moved), files(saved))
    .map(leads => leads.first().map(lead => "{lead.saved.path}:{lead.clue.name}") else "-")
    .join(" ")
}

test "a file is found by its contents, wherever it has gone" {
  expect best("a=A b=B c=C", "a=A x=B c=D") == "a:same_path x:renamed -"
  expect best("new/a=A new/b=B", "one/a=A one/x=B") == "one/a:moved_folder one/x:renamed"
  expect best("a=A b=B c=C", "c=C one/a=A two/x=B") == "one/a:same_name two/x:contents c:same_path"
}

test "paths settle identical files" {
  expect best("a/t=T b/t=T", "b/t=T a/t=T") == "a/t:same_path b/t:same_path"
  expect best("new/t=T", "a/u=T b/t=T") == "b/t:same_name"
}

test "neighbors settle identical files, even against their paths" {
  expect best("a/t=T a/y=Y b/t=T b/x=X", "a/t=T a/x=X b/t=T b/y=Y")
    == "b/t:moved_folder b/y:same_name a/t:moved_folder a/x:same_name"
  expect best("c/new=T c/y=Y", "a/t=T b/t=T b/y=Y").starts_with("b/t:renamed")
}

test "one stray neighbor doesn't take a copy from the file that's still there" {
  expect best("a/t=T a/x=X b/t=T b/y=Y", "a/t=T a/x=X a/y=Y b/t=T")
    == "a/t:same_path a/x:same_path b/t:same_path a/y:same_name"
}

test "a renamed file gets the copy that its twin doesn't have" {
  expect best("a=T c=T", "a=T b=T") == "a:same_path b:renamed"
  expect best("a=T c=T", "a=T") == "a:same_path a:duplicate"
}

test "the oldest settles what nothing else can" {
  expect best("c/z=T", "b/y=T a/x=T") == "b/y:contents"
}

test "an empty file only matches by its path" { expect best("a= b=", "a= c=") == "a:same_path -" }

test "a copy with a placeholder for a date, or from after the move, is no lead" {
  saved = file("a", "A", each(0, day, -1_773_496_800))
  expect leads_in(files("a=A"), [saved]) == [[]]
}

type Name = a | b
type Age = Int where 1 <= it <= 5
type Sample = (Name, Name, Name, Age)

fn sample_files(samples: [Sample]) -> List<File> {
  var found = List<File>()
  for (folder, name, contents, age) in samples {
    made = file("{folder}/{name}", "{contents}", -age * day)
    if not found.any(other => other.path == made.path) { found.push(made) }
  }

  found
}

test "the leads are identical copies, and include the oldest" (
  moved_samples: List<Sample>,
  saved_samples: List<Sample>,
) {
  (moved, saved) = (sample_files(moved_samples), sample_files(saved_samples))
  for n, leads in leads_in(moved, saved) {
    copies = saved.filter(other => other.digest == moved[n].digest)
    expect leads.all(lead => copies.has(lead.saved))
    expect leads.map(lead => lead.saved.date).min() == copies.map(other => other.date).min()
  }
}

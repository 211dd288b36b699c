// Finds the rights that finished repairs left a file or a folder with. If it lacks one of those
// now, someone has locked it since.
import ./records { Change, State }
import ./tree { Digest, File, Mode, OtherNames }

// A repair that was made, and hasn't been undone.
pub data Grant { size: Int, digest: Digest?, before: State, after: State }

// By path, oldest first.
pub type Grants = Map<Text, List<Grant>>

// A hard-linked file's repairs are listed under its first name, whichever they were recorded under.
pub fn recorded_in(changes: [Change], others: OtherNames) -> Grants {
  claim if every change in changes { not change.is_made or change.is_undone } { result.is_empty() }

  var first_names = Map<Text, Text>(), grants = Grants()
  for first, names in others {
    for name in names { first_names[name] = first }
  }

  for change in changes {
    if not change.is_made or change.is_undone { continue }
    Change { path, size, digest, before, after, .. } = change
    grants.get_or_insert(first_names.get(path) else path, [])
      .push(Grant { size, digest, before, after })
  }

  grants
}

// An undo that was cut short has marked nothing, but it's the only thing that brings a date back.
fn Grant.is_taken_back(self, now: File) -> Bool {
  now.date == @before.date and now.date != @after.date
}

fn Grant.has_other_contents(self, now: File) -> Bool {
  now.size != @size or (@digest is not none and now.digest != @digest)
}

// `is_as_moved` means that it has the move's date and a backup's very contents. So if a repair
// found other contents, this one wasn't edited since, but has taken that one's path.
pub fn rights_of(now: File, is_as_moved: Bool, grants: Grants) -> Mode {
  claim if not grants.has(now.path) { result == 0 }

  // It has the rights from the latest repair, unless that was put back or was another file's.
  claim if grants.get(now.path) is some(history) and history.last() is some(latest) {
    if not (is_as_moved and latest.has_other_contents(now))
        and not history.any(grant => grant.is_taken_back(now)) {
      (latest.after.mode & ~result & 0o777) == 0
    }
  }

  history = grants.get(now.path) else return 0
  if history.any(grant => grant.is_taken_back(now)) { return 0 }
  var rights: Mode = 0
  for grant in history {
    if is_as_moved and grant.has_other_contents(now) { continue }

    // A repair may take a right away. One that had gone before it was taken by hand, and still
    // counts.
    rights = (rights & ~grant.before.mode) | (grant.after.mode & 0o777)
  }

  rights
}

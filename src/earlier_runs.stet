// Works out what a record's runs did, so that a later one can go on from them. Unless a function
// takes leads, it serves for folders as well as for files, given the folders' changes.
import system { FileTime }
import ./backups
import ./bursts { Move }
import ./matching { Lead }
import ./modes
import ./records { Change, State }
import ./tree { Digest, File, Mode, OtherNames, Tree, first_names }

// All that the verdicts on some files need to know of the earlier runs.
pub type Past { pub readonly redatings: Redatings, lookalikes: Set<Text>, grants: Grants }

pub fn Past.new(files: [File], changes: [Change], others: OtherNames) -> Past {
  redatings = Redatings.new(changes)
  Past {
    lookalikes: redatings.lookalikes(files, changes),
    grants: grants_in(changes, others),
    redatings,
  }
}

// Whether a file only happens to have the contents and the date of one that was redated.
pub fn Past.is_lookalike(self, file: File) -> Bool { @lookalikes.has(file.path) }

// What the earlier runs left one file with.
pub data Traces {
  stopgap: FileTime?,  // a backup's copy date, which gives way to an older one
  is_mode_open: Bool,  // it has its date back, but may not have its mode yet
  granted: Mode,       // the rights that finished repairs left it with
}

// A file `has_copy` if a backup has its very contents.
pub fn Past.traces_on(
  self,
  file: File,
  move: Move,
  leads: [Lead],
  has_copy: Bool,
  is_mode_named: Bool,
) -> Traces {
  is_moved = move.has(file.date)
  Traces {
    stopgap: if is_moved { none } else { @redatings.stopgap(file, leads) },
    is_mode_open: file.date < move.first and @leaves_mode_open(file, leads, is_mode_named),
    granted: @granted(file, is_as_moved: is_moved and has_copy),
  }
}

// Whether this run is to settle the mode of a file that has its date back. If the earlier run had a
// careful copy, this one doesn't settle for a careless one.
fn Past.leaves_mode_open(self, file: File, leads: [Lead], is_mode_named: Bool) -> Bool {
  @redatings.awaits_mode(file, is_mode_named)
    and not @is_lookalike(file)
    and (@redatings.lacks_mode(file) or leads.any(lead => modes.shows_mode(lead, leads)))
}

// Returns the rights that finished repairs left a file with. `granted_to` explains `is_as_moved`.
pub fn Past.granted(self, file: File, is_as_moved: Bool) -> Mode {
  granted_to(file, is_as_moved, @grants)
}

// ---- How the move left things, which the repairs now hide ----

// Returns the files as the move left them, with none of the dates that `changes` gave.
pub fn as_moved(moved: Tree, move: Move, changes: [Change]) -> List<File> {
  redatings = Redatings.new(changes)
  files = first_names(moved.files).filter(file => not redatings.has(file))
  before_repairs(files, move, changes)
}

// The files that were repaired no longer show the move, so the record stands in for them.
pub fn before_repairs(files: [File], move: Move, changes: [Change]) -> List<File> {
  if changes.is_empty() { return files }
  var found = Map.of(files, file => ((file.path, file.date), file))
  for change in reverse changes {
    Change { path, size, digest, before, after, .. } = change
    key = (path, before.date)
    if after.date != before.date and move.has(before.date) {
      found[key] = File { path, size, date: before.date, mode: before.mode, id: (0, 0), digest }
    } else if edit found.get(key) is some(file) {
      file.mode = before.mode
    }
  }

  found.values()
}

// The record also stands in for the backups that it used.
pub fn oldest_dates(saved: [Tree], changes: [Change]) -> Map<Digest, FileTime> {
  var oldest = backups.oldest_dates(saved)
  for change in changes {
    if change.after.date != change.before.date and change.digest is some(contents) {
      edit date = oldest.get_or_insert(contents, change.after.date)
      date = min(date, change.after.date)
    }
  }

  oldest
}

// Whether one of these changes gave this mode to this path.
pub spec fn is_restored(path: Text, mode: Mode, changes: [Change]) -> Bool {
  any change in changes {
    change.path == path and change.after.mode == mode and change.before.mode != mode
  }
}

// Returns the modes that the files of the move and its further batches have, or had before a
// repair. A mode that a repair set says nothing about the move, so it's left out.
pub fn modes_of_move(files: [File], move: Move, changes: [Change]) -> List<Mode> {
  claim every file in files {
    if move.may_have(file.date) and not is_restored(file.path, file.mode, changes) {
      result.has(file.mode)
    }
  }

  claim every change in changes {
    if move.may_have(change.before.date)
        and not is_restored(change.path, change.before.mode, changes) {
      result.has(change.before.mode)
    }
  }

  claim result.is_empty()
    or (any file in files { move.may_have(file.date) })
    or any change in changes { move.may_have(change.before.date) }

  restored = Set.of(changes.filter_map(change => {
    if change.after.mode != change.before.mode { (change.path, change.after.mode) } else { none }
  }))

  states = files.map(file => (file.path, file.date, file.mode))
    + changes.map(change => (change.path, change.before.date, change.before.mode))
  states.filter_map(((path, date, mode)) => {
    if move.may_have(date) and not restored.has((path, mode)) { mode } else { none }
  })
}

// ---- The dates that the runs gave, and what they left unsettled ----

// A date that a run gave, and what a later run may have to finish.
pub data Redating {
  date: FileTime,
  has_copy_date: Bool,
  lacks_mode: Bool,  // no careful copy showed its mode
  kept_mode: Mode?,  // as deliberate
  held_mode: Mode?,  // until a folder above it has lost a right
}

// They're found by contents, since a file may have been renamed between the runs, and by their
// second, since thousands of files may be identical.
pub type Redatings { by_second: Map<(Digest, Int), List<Redating>> }

// Whether one of these changes gave the file's contents its date, which its disk may have rounded.
pub spec fn is_redated(file: File, changes: [Change]) -> Bool {
  any change in changes {
    change.digest == file.digest
      and change.after.date != change.before.date
      and records.is_stored_form(file.date, change.after.date)
  }
}

pub spec fn lists(redatings: Redatings, digest: Digest?, redating: Redating) -> Bool {
  digest is some(known)
    and redatings.by_second.get((known, redating.date.seconds)) is some(all)
    and all.has(redating)
}

pub spec fn is_given_by(changes: [Change], digest: Digest?, date: FileTime) -> Bool {
  any change in changes {
    change.digest == digest and change.after.date == date and change.before.date != date
  }
}

// Whether a date is listed for the file's contents, and is the file's, or was rounded to it.
pub spec fn still_has(file: File, date: FileTime, redatings: Redatings) -> Bool {
  records.is_stored_form(file.date, date) and any key, all in redatings.by_second {
    key.0 == file.digest and any redating in all { redating.date == date }
  }
}

pub fn Redating.new(change: Change) -> Redating {
  Redating {
    date: change.after.date,
    has_copy_date: change.has_copy_date,
    lacks_mode: change.lacks_mode,
    kept_mode: if change.is_mode_kept { change.after.mode } else { none },
    held_mode: if change.is_mode_held { change.before.mode } else { none },
  }
}

pub fn Redatings.new(changes: [Change]) -> Redatings {
  claim every change in changes {
    if change.after.date != change.before.date { lists(result, change.digest, Redating(change)) }
  }

  claim every key, all in result.by_second {
    every redating in all { is_given_by(changes, key.0, redating.date) }
  }

  var by_second = Map<(Digest, Int), List<Redating>>()
  for change in changes {
    if change.after.date != change.before.date and change.digest is some(digest) {
      edit all = by_second.get_or_insert((digest, change.after.date.seconds), [])
      _ = all.push_unique(Redating(change))
    }
  }

  Redatings { by_second }
}

// Returns those whose dates this file still has, which its disk may have rounded.
fn Redatings.of_file(self, file: File) -> List<Redating> {
  claim every redating: Redating {
    if lists(self, file.digest, redating) and redating.date == file.date {
      result.has(redating) and every other in result { other.date == file.date }
    }
  }

  claim every redating in result { still_has(file, redating.date, self) }

  digest = file.digest else return []
  if @by_second.get((digest, file.date.seconds)) is some(near) {
    exact = near.filter(redating => redating.date == file.date)
    if not exact.is_empty() { return exact }
  }

  var rounded = List<Redating>()
  for offset in -2..=2 {
    second = file.date.seconds.checked_add(offset) else continue
    near = @by_second.get((digest, second)) else continue
    rounded.append(near.filter(redating => records.is_stored_form(file.date, redating.date)))
  }

  rounded
}

fn Redatings.has(self, file: File) -> Bool { not @of_file(file).is_empty() }

pub fn Redatings.given_date(self, file: File) -> FileTime? {
  claim if result is some(date) { still_has(file, date, self) }

  @of_file(file).first()?.date
}

// A stopgap is a backup's copy date that a file was given for want of an older one. Returns the one
// that this file still has. It may only be a new backup that shows it for one.
pub fn Redatings.stopgap(self, file: File, leads: [Lead]) -> FileTime? {
  claim every redating: Redating {
    if lists(self, file.digest, redating)
        and redating.date == file.date
        and redating.is_stopgap(file, leads) {
      result == file.date
    }
  }

  claim if result is some(date) { still_has(file, date, self) }

  @of_file(file).first_where(redating => redating.is_stopgap(file, leads))?.date
}

pub fn Redating.is_stopgap(self, file: File, leads: [Lead]) -> Bool {
  @has_copy_date or leads.any(lead => {
    lead.has_copy_date and lead.saved.digest == file.digest and lead.saved.date == @date
  })
}

// Whether a run gave this file its date, but left its mode open. A mode that was kept as deliberate
// is only judged again if the move's is named.
pub fn Redatings.awaits_mode(self, file: File, is_mode_named: Bool) -> Bool {
  @of_file(file).any(redating => {
    redating.lacks_mode
      or redating.held_mode == file.mode
      or (is_mode_named and redating.kept_mode == file.mode)
  })
}

// Whether this file has a date from a run that had no careful copy to take its mode from.
fn Redatings.lacks_mode(self, file: File) -> Bool {
  @of_file(file).any(redating => redating.lacks_mode)
}

// Whether this file still has the mode that was kept as deliberate when it got its date.
pub fn Redatings.has_kept_mode(self, file: File) -> Bool {
  @of_file(file).any(redating => redating.kept_mode == file.mode)
}

// Returns the paths that only happen to have a given date. None of them can be a renamed file,
// since all of those with the same contents that the changes redate are still in their places.
fn Redatings.lookalikes(self, files: [File], changes: [Change]) -> Set<Text> {
  if @by_second.is_empty() { return Set() }
  present = Map.of(files, file => ((file.path, file.digest), file.date))
  var in_place = Map<(Text, Digest?), Bool>()
  for change in changes {
    if change.after.date == change.before.date { continue }
    key = (change.path, change.digest)
    edit is_there = in_place.get_or_insert(key, false)
    date = present.get(key) else continue
    if date == change.before.date or records.is_stored_form(date, change.after.date) {
      is_there = true
    }
  }

  astray = Set.of(in_place.filter_map((key, is_there) => if is_there { none } else { key.1 }))
  Set.of(files.filter_map(file => {
    may_be_recorded = in_place.has((file.path, file.digest)) or astray.has(try file.digest)
    if not may_be_recorded and @has(file) { file.path } else { none }
  }))
}

// ---- The rights that finished repairs gave ----

// A repair that was made, and hasn't been undone.
data Grant { size: Int, digest: Digest?, before: State, after: State }

// By path, oldest first.
type Grants = Map<Text, List<Grant>>

// A hard-linked file's repairs are listed under its first name, whichever they were recorded under.
fn grants_in(changes: [Change], others: OtherNames) -> Grants {
  claim if every change in changes { not change.is_made or change.is_undone } { result.is_empty() }

  var first_name = Map<Text, Text>(), grants = Grants()
  for first, names in others {
    for name in names { first_name[name] = first }
  }

  for change in changes {
    if not change.is_made or change.is_undone { continue }
    Change { path, size, digest, before, after, .. } = change
    grants.get_or_insert(first_name.get(path) else path, [])
      .push(Grant { size, digest, before, after })
  }

  grants
}

// An undo that was cut short has marked nothing, but it's the only thing that brings a date back.
fn Grant.is_taken_back(self, now: File) -> Bool {
  now.date == @before.date and now.date != @after.date
}

fn Grant.has_other_contents(self, now: File) -> Bool {
  now.size != @size or (@digest is not none and now.digest != @digest)
}

// `is_as_moved` means that it has the move's date and a backup's very contents. So if a repair
// found other contents, this one wasn't edited since, but has taken that one's path.
fn granted_to(now: File, is_as_moved: Bool, grants: Grants) -> Mode {
  claim if not grants.has(now.path) { result == 0 }

  // It has the rights from the latest repair, unless that was put back or was another file's.
  claim if grants.get(now.path) is some(history) and history.last() is some(latest) {
    if not (is_as_moved and latest.has_other_contents(now))
        and not history.any(grant => grant.is_taken_back(now)) {
      (latest.after.mode & ~result & 0o777) == 0
    }
  }

  history = grants.get(now.path) else return 0
  if history.any(grant => grant.is_taken_back(now)) { return 0 }
  var rights: Mode = 0
  for grant in history {
    if is_as_moved and grant.has_other_contents(now) { continue }

    // A repair may take a right away. One that had gone before it was taken by hand, and still
    // counts.
    rights = (rights & ~grant.before.mode) | (grant.after.mode & 0o777)
  }

  rights
}

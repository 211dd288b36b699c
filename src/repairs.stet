// Changes dates and modes on the disk. No other module changes anything in the moved folder.
import cores
import file_details { Opened }
import io
import system { FileTime }
import ./order
import ./records { Change, State }
import ./scan { Contents }
import ./tree { Digest, Mode, NameCounts, OtherNames }

// Why a file or a folder wasn't changed, or wasn't changed in full.
table Mishap    | words: Str {
  changed       | "it changed during the run"
  outside_name  | "it has another name outside the folder"
  date_not_kept | "the disk didn't keep the date"
  mode_not_kept | "the mode couldn't be set"
}

// Why a file or a folder may not gain a right yet.
pub table Hold | words: Str {
  above        | "its mode has to wait until a folder above it has lost a right"
  below        | "it stays closed until what's below it has been put back"
}

// Whether there's a hold, if any of these folders is above the path.
pub spec fn heeds(hold: Hold?, path: Str, waiting: Set<Text>) -> Bool {
  hold is not none or every folder in waiting { not order.is_above(folder, path) }
}

pub fn Hold.if_below(path: Str, waiting: Set<Text>) -> Hold? {
  claim heeds(result, path, waiting)

  if order.is_below(path, waiting) { :above } else { none }
}

pub type Outcome =
  | changed(from: State, to: State)
  | unchanged
  | edited  // since its repair, so that there's nothing to undo
  | trouble(Text)

// Makes each file's change, and returns how it went. The `waiting` folders have yet to lose a
// right.
pub fn apply(
  folder: io.Folder,
  changes: [Change],
  waiting: Set<Text>,
  others: OtherNames,
  inside: NameCounts,
) -> List<Outcome> {
  claim never uses file_details.set_metadata except [apply_one]
  claim before apply_one(_, change, _, counts) { changes.has(change) and counts == inside }
  claim before apply_one(_, change, hold, _) { heeds(hold, change.path, waiting) }
  claim before apply_one(_, change, hold, _) {
    if others.get(change.path) is some(names) {
      every name in names { heeds(hold, name, waiting) }
    }
  }

  cores.map(changes, change => {
    hold: Hold? = if order.has_name_below(change.path, others, waiting) { :above } else { none }
    apply_one(folder, change, hold, inside)
  })
}

fn apply_one(folder: io.Folder, change: Change, hold: Hold?, inside: NameCounts) -> Outcome {
  claim never uses file_details.set_metadata except [set_state]
  claim before io.Folder.open(_, path) { path == change.path }

  // A file only gets the recorded state, and only if it was just seen to have the planned one.
  // If it has to wait for that mode, it only gets the date.
  claim before set_state(_, digest, now, wanted) {
    digest == change.digest
      and now == change.before
      and wanted == allowed(change.before, change.after, hold)
      and last state_if_inside returned seen
      and seen == change.before
  }

  claim before state_if_inside(_, counts) { counts == inside }

  with_file(folder, change.path, file => {
    if file.size() != change.size or state_if_inside(file, inside) != change.before {
      fail Mishap.changed
    }

    set_allowed(file, change.digest, change.before, change.after, hold)
  })
}

pub fn apply_to_folder(top: io.Folder, change: Change, hold: Hold?) -> Outcome {
  claim never uses file_details.set_metadata except [set_state]
  claim before io.Folder.subfolder(_, path) { path == change.path }
  claim before set_state(_, _, now, wanted) {
    now == change.before
      and wanted == allowed(change.before, change.after, hold)
      and last state_of returned seen
      and seen == change.before
  }

  attempt(() => {
    folder = top.subfolder(change.path)
    if state_of(folder) != change.before { fail Mishap.changed }
    set_allowed(folder, change.digest, change.before, change.after, hold)
  })
}

// Undoes each file's changes, and returns how it went.
pub fn undo(
  folder: io.Folder,
  by_path: Map<Text, List<Change>>,
  waiting: Set<Text>,
  inside: NameCounts,
) -> List<Outcome> {
  claim never uses file_details.set_metadata except [undo_one]
  claim before undo_one(_, path, changes, _, counts) {
    by_path.get(path) is some(recorded) and recorded == changes and counts == inside
  }

  claim before undo_one(_, path, _, hold, _) { heeds(hold, path, waiting) }

  cores.map(
    by_path.entry_list(),
    entry => undo_one(folder, entry.key, entry.value, Hold.if_below(entry.key, waiting), inside),
  )
}

fn undo_one(
  folder: io.Folder,
  path: Str,
  changes: [Change],
  hold: Hold?,
  inside: NameCounts,
) -> Outcome {
  claim never uses file_details.set_metadata except [set_state]
  claim before io.Folder.open(_, opened) { opened == path }

  // A file gets the state that undo_all gives for its changes, and for what was just read from it.
  claim before records.undo_all(undone, size, digest, now) {
    undone == changes
      and (last io.File.size returned measured and measured == size)
      and (last scan.digest_of returned found and found == digest)
      and (last state_if_inside returned seen and seen == now)
  }

  claim before set_state(_, digest, now, wanted) {
    any records.undo_all(_, _, found, seen) returned state {
      state is some(undone)
        and wanted == allowed(now, undone, hold)
        and digest == found
        and now == seen
    }
  }

  // Reading a file may take long, so its names, its date and its mode are looked at afterward.
  claim before state_if_inside(_, counts) { counts == inside and scan.digest_of returned _ }

  claim after records.undo_all returned some(_) { set_state called }

  with_file(folder, path, file => {
    digest = scan.digest_of(file)
    size = file.size()
    now = state_if_inside(file, inside)
    wanted = records.undo_all(changes, size, digest, now) else return :edited
    set_allowed(file, digest, now, wanted, hold)
  })
}

// All the work goes through one handle, so a file that takes this name meanwhile isn't touched.
fn with_file(
  folder: io.Folder,
  path: Str,
  work: fn(io.File) -> Outcome fails Hold | Mishap | io.Error,
) -> Outcome {
  attempt(() => work(folder.open(path)))
}

fn attempt(work: fn() -> Outcome fails Hold | Mishap | io.Error) -> Outcome {
  work() catch e {
    match e {
      Hold(hold) => :trouble(hold.words)
      Mishap(mishap) => :trouble(mishap.words)
      io.Error(error) => :trouble("{error.reason}")
    }
  }
}

pub fn state_of(file: any Opened) -> State {
  metadata = file_details.metadata_of(file)
  State { date: metadata.modified, mode: Mode(metadata.mode) }
}

// Likewise, but fails if changing the file would change one outside the folder, such as a backup's.
// It may have been linked at any time, so every change to a file starts here.
fn state_if_inside(file: io.File, inside: NameCounts) -> State {
  claim if succeeds {
    last file_details.metadata_of returned seen
      and (seen.links <= 1
        or (inside.get((seen.device, seen.inode)) is some(names) and seen.links <= names))
      and result.date == seen.modified
      and result.mode == seen.mode
  }

  metadata = file_details.metadata_of(file)
  if tree.has_outside_name((metadata.device, metadata.inode), metadata.links, inside) {
    fail Mishap.outside_name
  }

  State { date: metadata.modified, mode: Mode(metadata.mode) }
}

// Returns none if nothing has this path.
pub fn mode_at(top: io.Folder, path: Str) -> Mode? {
  file_details.metadata_in(top, path).map(metadata => Mode(metadata.mode))
}

spec fn allowed(now: State, wanted: State, hold: Hold?) -> State {
  // Whatever is held gains no right, and still gets its date.
  claim result.date == wanted.date
  claim if hold is none { result == wanted } else { (result.mode & ~now.mode & 0o777) == 0 }

  if hold is not none and order.gains(now.mode, wanted.mode) {
    State { ..wanted, mode: now.mode }
  } else {
    wanted
  }
}

fn set_allowed(
  file: any Opened + Contents,
  digest: Digest?,
  now: State,
  wanted: State,
  hold: Hold?,
) -> Outcome {
  if hold is some(reason) and order.gains(now.mode, wanted.mode) {
    _ = set_state(file, digest, now, State { ..wanted, mode: now.mode })
    fail reason
  }

  set_state(file, digest, now, wanted)
}

fn set_state(file: any Opened + Contents, digest: Digest?, now: State, wanted: State) -> Outcome {
  // Only the wanted mode and date are set, unless the contents turn out to have changed.
  claim before file_details.set_metadata(_, below, mode, modified, accessed, user, group) {
    below == ""
      and accessed is none
      and user is none
      and group is none
      and (mode is none or mode == Int(wanted.mode))
      and (modified is none
        or modified == wanted.date
        or (last scan.digest_of returned found and found != digest))
  }

  // A change is only reported if the disk then showed it, and a new date if the contents did too.
  claim if succeeds and wanted != now { last state_of returned seen and seen.mode == wanted.mode }
  claim if succeeds and wanted.date != now.date {
    (any state_of(_) returned seen { records.is_stored_form(seen.date, wanted.date) })
      and last scan.digest_of returned found
      and found == digest
  }

  if wanted == now { return :unchanged }

  // The mode goes first, since a file that has its date back no longer looks in need of repair.
  if wanted.mode != now.mode {
    file_details.set_metadata(file, mode: Int(wanted.mode)) catch e {
      // A disk without modes can still take the date. The mode is reported below.
      if e.reason is not :denied | :unsupported { fail e }
    }
  }

  if wanted.date != now.date { set_date(file, digest, wanted.date) }
  if state_of(file).mode != wanted.mode { fail Mishap.mode_not_kept }
  :changed(from: now, to: wanted)
}

// Linux can't set a date only if the file is unchanged, so a save could come just before it's set.
// The contents are checked afterward, and such a save gets a new date again.
fn set_date(file: any Opened + Contents, digest: Digest?, date: FileTime) {
  file_details.set_metadata(file, modified: date)
  is_intact = scan.digest_of(file) == digest
  has_date = records.is_stored_form(state_of(file).date, date)
  if not is_intact {
    if has_date {
      file_details.set_metadata(file, modified: FileTime.of(Clock.now()))
    }

    fail Mishap.changed
  }

  if not has_date { fail Mishap.date_not_kept }
}

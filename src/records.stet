// The undo record: what each repair changes, and why.
import json { Json }
import system { FileTime }
import ./bursts { Move }
import ./tree { Digest, Mode }

pub data State { date: FileTime, mode: Mode }

pub data Change {
  path: Text,
  size: Int,
  digest: Digest?,
  before: State,
  after: State,
  evidence: List<Text>,
  has_copy_date: Bool = false,  // so its new date gives way if an older one turns up
  lacks_mode: Bool = false,     // no careful copy showed its mode, so a later backup still may
  is_mode_kept: Bool = false,   // as deliberate, so naming the move's mode may still restore it
  is_mode_held: Bool = false,   // by a folder above it, so a later run has to restore it
  is_made: Bool = false,        // and synced, so a right that has gone since was taken by hand
  is_undone: Bool = false,      // so a later undo passes over it
} where before.date == after.date or digest is not none, "a change of date needs a digest"

pub Change is Json {
  version = 3
  fn upgrade(take old: ChangeV2) -> Change {
    Change {
      path: old.path,
      size: old.size,
      digest: old.digest,
      before: old.before,
      after: old.after,
      has_copy_date: old.has_copy_date,
      lacks_mode: old.lacks_mode,
      is_mode_kept: old.evidence.any(line => line.starts_with("mode kept: ")),
      is_undone: old.is_undone,
      evidence: old.evidence,
    }
  }
}

// The second version only marked a mode that was kept in the words of its evidence.
data ChangeV2 {
  path: Text,
  size: Int,
  digest: Digest?,
  before: State,
  after: State,
  evidence: List<Text>,
  has_copy_date: Bool = false,
  lacks_mode: Bool = false,
  is_undone: Bool = false,
} where before.date == after.date or digest is not none, "a change of date needs a digest"

pub ChangeV2 is Json {
  version = 2
  fn upgrade(take old: ChangeV1) -> ChangeV2 {
    ChangeV2 {
      path: old.path,
      size: old.size,
      digest: old.digest,
      before: old.before,
      after: old.after,
      has_copy_date: old.evidence.has("  that's a copy date too, but no backup has an older one"),
      evidence: old.evidence,
    }
  }
}

// The first version only marked a copy date in the words of its evidence.
data ChangeV1 {
  path: Text,
  size: Int,
  digest: Digest?,
  before: State,
  after: State,
  evidence: List<Text>,
} where before.date == after.date or digest is not none, "a change of date needs a digest"

pub ChangeV1 is Json

// A later run goes on from a record, since a half-repaired folder no longer shows how it was moved.
// Its four fields of rights are the files' and the folders' locks.Rights, as older versions named
// and ordered them.
pub data Record {
  folder: Text,  // its full path, so that the record isn't used on any other
  move: Move,
  usual_mode: Mode,
  named_mode: Mode? = none,           // the last that --moved-mode gave
  shown_rights: Mode = 0,             // the files' `shown`
  changes: List<Change>,              // oldest first, so a file may have several
  folder_changes: List<Change> = [],  // likewise
  usual_folder_mode: Mode? = none,    // none until a run has seen a moved folder
  shown_folder_rights: Mode = 0,      // the folders' `shown`
  file_rights: Mode = 0,              // the files' `required`
  folder_rights: Mode = 0,            // the folders' `required`
}

// An earlier program mustn't read this version, since it would drop the folders from it.
pub Record is Json {
  is_saved = true
  version = 2
  fn upgrade(take old: RecordV1) -> Record {
    Record {
      folder: old.folder,
      move: old.move,
      usual_mode: old.usual_mode,
      named_mode: old.named_mode,
      shown_rights: old.shown_rights,
      changes: old.changes,
    }
  }
}

data RecordV1 {
  folder: Text,
  move: Move,
  usual_mode: Mode,
  named_mode: Mode? = none,
  shown_rights: Mode = 0,
  changes: List<Change>,
}

pub RecordV1 is Json

pub fn changes_in(record: Record?) -> [Change] {
  claim if record is some(found) { result == found.changes } else { result.is_empty() }

  if record is some(found) { found.changes } else { [] }
}

pub fn folder_changes_in(record: Record?) -> [Change] {
  claim if record is some(found) { result == found.folder_changes } else { result.is_empty() }

  if record is some(found) { found.folder_changes } else { [] }
}

// Whether these are the `planned` changes, apart from notes of how far their modes got.
pub spec fn are_noted_from(changes: [Change], planned: [Change]) -> Bool {
  changes.size == planned.size and every at, change in planned {
    changes[at] == change
      or changes[at] == Change { ..change, is_mode_held: true }
      or changes[at] == change.without_set_group_id()
  }
}

pub fn Change.without_set_group_id(self) -> Change {
  Change { ..self, after: State { date: @after.date, mode: @after.mode & 0o5777 } }
}

// Whether two records differ only in which changes are marked as undone.
pub spec fn is_marked_from(marked: Record, record: Record) -> Bool {
  Record { ..marked, changes: record.changes, folder_changes: record.folder_changes } == record
    and are_marked_from(marked.changes, record.changes)
    and are_marked_from(marked.folder_changes, record.folder_changes)
}

pub spec fn are_marked_from(marked: [Change], changes: [Change]) -> Bool {
  marked.size == changes.size and every at, change in changes {
    Change { ..marked[at], is_undone: change.is_undone } == change
  }
}

pub fn Record.with_undone(self, paths: Set<Text>, folder_paths: Set<Text>) -> Record {
  claim is_marked_from(result, self)
  claim every at, change in @changes {
    result.changes[at].is_undone == (change.is_undone or paths.has(change.path))
  }

  claim every at, change in @folder_changes {
    result.folder_changes[at].is_undone == (change.is_undone or folder_paths.has(change.path))
  }

  Record {
    ..self,
    changes: mark_undone(@changes, paths),
    folder_changes: mark_undone(@folder_changes, folder_paths),
  }
}

fn mark_undone(changes: [Change], paths: Set<Text>) -> List<Change> {
  changes.map(change => Change { ..change, is_undone: change.is_undone or paths.has(change.path) })
}

// Whether `changes` starts with the `earlier` ones, of which more may be marked as made.
pub spec fn starts_with(changes: [Change], earlier: [Change]) -> Bool {
  earlier.size <= changes.size and every at, change in earlier {
    changes[at] == change or changes[at] == Change { ..change, is_made: true }
  }
}

// Marks the changes that these states show to have been made. Returns none if that's no more of
// them.
pub fn Record.with_made(take self, states: Map<Text, State>) -> Record? {
  claim if result is some(marked) {
    marked == Record { ..old self, changes: marked.changes, folder_changes: marked.folder_changes }
      and starts_with(marked.changes, old @changes)
      and starts_with(marked.folder_changes, old @folder_changes)
      and not ((old @changes).is_empty() and (old @folder_changes).is_empty())
  }

  are_files_marked = mark_made(edit @changes, states)
  are_folders_marked = mark_made(edit @folder_changes, states)
  if are_files_marked or are_folders_marked { self } else { none }
}

fn mark_made(edit changes: List<Change>, states: Map<Text, State>) -> Bool {
  claim changes.size == (old changes).size and starts_with(changes, old changes)
  claim if result { not changes.is_empty() }

  // Only a change whose mode is there is marked.
  claim every at, change in changes {
    change == (old changes)[at] or states.get(change.path)?.mode == change.after.mode
  }

  var is_news = false
  for edit change in changes {
    if change.is_made or change.is_undone { continue }
    now = states.get(change.path) else continue
    if now.mode == change.after.mode
        and (now.mode != change.before.mode or is_stored_form(now.date, change.after.date)) {
      change.is_made = true
      is_news = true
    }
  }

  is_news
}

pub fn Record.with_folder_changes(take self, added: [Change]) -> Record {
  Record { ..self, folder_changes: @folder_changes + added }
}

// Returns the changes that haven't been undone, by path.
pub fn standing(changes: [Change]) -> Map<Text, List<Change>> {
  changes.filter(change => not change.is_undone).group_by(change => change.path)
}

// Returns the state that a file had before this change, or none if it has been edited or replaced
// since. A change that was cut short, or never made, is undone as far as it went.
pub fn Change.undo(self, size: Int, digest: Digest, now: State) -> State? {
  // A repaired file gets back exactly what it had.
  claim if size == @size and (@digest is none or @digest == digest) and now == @after {
    result == @before
  }

  // A file that was edited since keeps its date.
  claim if result is some(state) and state.date != now.date { @digest == digest }

  if size != @size or (@digest is some(recorded) and recorded != digest) { return none }
  is_redated = @before.date != @after.date and is_stored_form(now.date, @after.date)
  if now.date != @before.date and not is_redated { return none }
  State { date: @before.date, mode: if now.mode == @after.mode { @before.mode } else { now.mode } }
}

// An undo that couldn't set the mode may have put back the date from before an `earlier` change.
fn Change.undo_mode(self, size: Int, digest: Digest, now: State, earlier: [Change]) -> State? {
  has_old_date =
    earlier.any(change => change.before.date == now.date and change.after.date != now.date)
  if not has_old_date { return none }
  undone = try @undo(size, digest, State { ..now, date: @before.date })
  State { ..now, mode: undone.mode }
}

// Whether a change could have left a file like this, if it was made in full, in part or not at all.
spec fn may_leave(change: Change, state: State) -> Bool {
  (state.date == change.before.date or state.date == change.after.date)
    and (state.mode == change.before.mode or state.mode == change.after.mode)
}

// Whether nothing but these changes has happened to a file.
spec fn is_whole_history(changes: [Change], size: Int, digest: Digest, now: State) -> Bool {
  every at, change in changes {
    change.size == size
      and (change.digest is none or change.digest == digest)
      and may_leave(change, if at + 1 < changes.size { changes[at + 1].before } else { now })
  }
}

// A date or a mode only goes from one that a repair set to one that a repair found. A date also
// needs the contents that were repaired.
spec fn keeps_later_work(changes: [Change], digest: Digest, now: State, state: State) -> Bool {
  is_fair_date = state.date == now.date
    or ((any change in changes {
      change.digest == digest and is_stored_form(now.date, change.after.date)
    }) and any change in changes { change.digest == digest and change.before.date == state.date })

  is_fair_mode = state.mode == now.mode
    or ((any change in changes { change.after.mode == now.mode })
      and any change in changes { change.before.mode == state.mode })
  is_fair_date and is_fair_mode
}

// Undoes all of one file's changes, from the newest. Returns none if none of them fits the file.
pub fn undo_all(changes: [Change], size: Int, digest: Digest, now: State) -> State? {
  // A file gets back just what it had at first, however many runs there were or were cut short.
  claim if not changes.is_empty() and is_whole_history(changes, size, digest, now) {
    result == changes[0].before
  }

  // A file that was saved since keeps its date, and one whose mode was set since keeps that.
  claim if result is some(state) { keeps_later_work(changes, digest, now, state) }

  var undone: State? = none
  for at, change in reverse changes {
    invariant if at == changes.size {
      undone is none
    } else if is_whole_history(changes, size, digest, now) {
      undone == changes[at].before
    }

    state = undone else now
    undone = change.undo(size, digest, state)
      else change.undo_mode(size, digest, state, changes[..at])
      else undone
  }

  undone
}

// Likewise for a folder. Only its date says whether it has changed, whatever `names` it now holds.
pub fn undo_folder(changes: [Change], names: Digest, now: State) -> State? {
  undo_all(changes.map(change => Change { ..change, size: 0, digest: names }), 0, names, now)
}

// FAT rounds a date to two seconds, and other disks to less.
pub fn is_stored_form(stored: FileTime, wanted: FileTime) -> Bool {
  stored == wanted or -2s < stored.moment() - wanted.moment() < 2s
}

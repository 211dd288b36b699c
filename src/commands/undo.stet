// Takes back a record's repairs. The order of the numbered steps is what keeps the rules.
part of commands

pub fn undo(path: Path, record_path: Path, local: Zone) -> List<Text> {
  claim never uses file_details.set_metadata except [repairs.undo, Reversal.close, Reversal.reopen]
  claim if succeeds { repairs.undo called }

  // Each file in the record that was named is undone by all of its changes that still stand, in
  // their order.
  claim before repairs.undo(_, by_path, _, _) {
    any record_files.load(from, _) returned record {
      kept = record.changes.filter(change => not change.is_undone)
      from == record_path
        and (every change in kept { by_path.has(change.path) })
        and every name, changes in by_path { changes == kept.filter(change => change.path == name) }
    }
  }

  // Folders lose their rights before the files are put back, and are reopened after.
  claim before repairs.undo(_, _, waiting, _) {
    any Reversal.close(_, _) returned done { done.waiting == waiting }
  }

  claim before Reversal.reopen(_, _, _, _) { repairs.undo returned _ }

  // The record only gains the folders' halfway steps, and marks. It only gains those after the undo
  // and a sync that succeeded.
  claim before Record.with_folder_changes(record, added) {
    (any record_files.load(_, _) returned loaded { loaded == record })
      and any Reversal.halfway(_) returned steps { steps == added }
  }

  claim before record_files.save(to, saved, _) {
    to == record_path
      and any Record.with_folder_changes(_, _) returned begun {
        saved == begun
          or (repairs.undo returned _
            and Reversal.reopen returned _
            and last io.Folder.sync_all returned _
            and records.is_marked_from(saved, begun))
      }
  }

  folder = io.Folder.open_to_edit(path)
  _lock = folder.lock()
  loaded = record_files.load(record_path, path)
  by_path = records.standing(loaded.changes)
  inside = scan.count_names(folder, by_path.keys())
  reversal = Reversal.new(folder, records.standing(loaded.folder_changes))

  // 1. Record the halfway modes that folders will have, so that another undo can go on from there.
  var journal = Journal.new(record_path, loaded, halfway: reversal.halfway())
  journal.save_halfway()

  // 2. Close the folders that are to lose a right, before anything below them gains one.
  closing = reversal.close(folder)

  // 3. Put the files back, and sync them.
  files = outcomes_by_path(by_path.keys(), repairs.undo(folder, by_path, closing.waiting, inside))
  journal.sync(folder, files)

  // 4. Reopen the folders, but not over a file that may still have a right, or get it back in a
  // power cut.
  exposed = if journal.is_synced { still_exposed(folder, by_path, files) } else { by_path.keys() }
  folders = reversal.reopen(folder, closing, exposed)

  // 5. A folder may have been left halfway, so if step 1 failed, it's worth another try.
  journal.save_halfway()

  // 6. Sync the folders, and only then mark what has been put back.
  journal.sync(folder, folders)
  journal.mark_undone(files, folders)

  for line in report.undo_lines(journal.record, files, folders, local) { print(line) }
  problems_of(folder, troubles_of(files))
    + problems_of(folder, troubles_of(folders))
    + journal.failures.keys()
}

// Returns the files that couldn't be put back, and may still have a right that a repair gave.
fn still_exposed(
  folder: io.Folder,
  by_path: Map<Text, List<Change>>,
  outcomes: Map<Text, Outcome>,
) -> List<Text> {
  troubles = troubles_of(outcomes)
  by_path.filter_map((name, changes) => {
    is_exposed = troubles.has(name) and reversals.may_keep_a_right(folder, name, changes)
    if is_exposed { Text(name) } else { none }
  })
}

// Keeps the record in step with the disk. An undo goes on whatever fails here, so none of its
// methods fails, and `failures` says what went wrong.
type Journal {
  path: Path,
  record: Record,
  is_saved: Bool,          // the file at `path` has all that `record` does
  is_synced: Bool = true,  // every sync so far has succeeded
  failures: Set<Text> = Set(),
}

fn Journal.new(path: Path, take loaded: Record, halfway: [Change]) -> Journal {
  Journal { path, record: loaded.with_folder_changes(halfway), is_saved: halfway.is_empty() }
}

// Does nothing once the halfway modes are saved, or if there are none.
fn Journal.save_halfway(edit self) {
  if @is_saved { return }
  record_files.save(@path, @record, is_new: false) catch e {
    @failures.add(e.unquoted())
    return
  }

  @is_saved = true
}

fn Journal.sync(edit self, folder: io.Folder, outcomes: Map<Text, Outcome>) {
  sync(folder, outcomes.keys(), outcomes) catch e {
    @failures.add(e.unquoted())
    @is_synced = false
  }
}

// A later undo passes over what's marked, so nothing is marked that a power cut may take back.
fn Journal.mark_undone(edit self, files: Map<Text, Outcome>, folders: Map<Text, Outcome>) {
  (paths, folder_paths) = (put_back(files), put_back(folders))
  if not @is_synced or (paths.is_empty() and folder_paths.is_empty()) { return }
  record_files.save(@path, @record.with_undone(paths, folder_paths), is_new: false) catch e {
    @failures.add(e.unquoted())
  }
}

fn put_back(outcomes: Map<Text, Outcome>) -> Set<Text> {
  Set.of(outcomes.filter_map((path, outcome) => if outcome is :changed(_, _) | :unchanged {
    path
  } else {
    none
  }))
}

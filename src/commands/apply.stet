// Makes a run's repairs. The order of the numbered steps is what keeps the rules.
part of commands

pub fn apply(
  path: Path,
  backups: [cli.File],
  record_path: Path,
  skips_unreadable: Bool,
  request: Request,
  local: Zone,
) -> List<Text> {
  // The run is planned as it was asked for, and goes on from the record that was read.
  claim before planning.survey(_, _, record, asked, _, _) {
    asked == request and any record_files.load_if_any(from, _) returned loaded {
      from == record_path and loaded == record
    }
  }

  // The changes that are made are all of the chosen repairs, and no others.
  claim before repairs.apply(_, made, _, _, _) {
    any Run.new(_, _, _) returned decided { recording.are_file_repairs_of(made, decided) }
  }

  claim if succeeds {
    Evidence.plan never called or repairs.apply called or record_files.save failed _
  }

  // Every repair is in the undo record before it's made.
  claim before repairs.apply(_, made, _, _, _) {
    made.is_empty() or any record_files.save(_, saved, _) returned _ {
      every change in made { saved.changes.has(change) }
    }
  }

  // The record holds the earlier changes, then this run's, and nothing else.
  claim before repairs.apply(_, made, _, _, _) {
    every record_files.save(_, saved, _) returned _ {
      any record_files.load_if_any(_, _) returned loaded {
        goes_on_from(saved.changes, records.changes_in(loaded), made)
      }
    }
  }

  // Likewise, the folders' changes are the chosen repairs, and are saved before they're made.
  claim before folder_repairs.change_downward(_, made, stuck) {
    any Run.new(_, _, _) returned decided {
      recording.are_folder_repairs_of(made, decided) and stuck == decided.still_waiting
    }
  }

  claim before folder_repairs.change_downward(_, made, _) {
    made.is_empty() or any record_files.save(_, saved, _) returned _ {
      every change in made { saved.folder_changes.has(change) }
    }
  }

  claim before repairs.apply(_, _, _, _, _) {
    every record_files.save(_, saved, _) returned _ {
      any record_files.load_if_any(_, _) returned loaded {
        any folder_repairs.change_downward(_, made, _) returned _ {
          goes_on_from(saved.folder_changes, records.folder_changes_in(loaded), made)
        }
      }
    }
  }

  // The files come after the folders, and wait for any that has yet to lose a right.
  claim before repairs.apply(_, _, waiting, _, _) {
    any folder_repairs.change_downward(_, _, _) returned done { done.waiting == waiting }
  }

  // It has the plan's move, with its spans, for a later run to go on from.
  claim before record_files.save(_, saved, _) {
    any Run.new(_, _, _) returned decided {
      saved.move == decided.move
        and saved.usual_mode == decided.usual_mode
        and saved.named_mode == decided.named_mode
        and saved.shown_rights == decided.file_rights.shown
        and saved.file_rights == decided.file_rights.required
        and saved.folder_rights == decided.folder_rights.required
    }
  }

  // That goes even if there's nothing to repair.
  claim before repairs.apply(_, _, _, _, _) {
    record_files.save returned _ or any record_files.load_if_any(_, _) returned loaded {
      any Run.new(_, _, _) returned decided {
        (loaded is none or loaded?.move == decided.move)
          and loaded?.named_mode == decided.named_mode
      }
    }
  }

  // The record is saved at the path that was given, at most once more after the folders, and again
  // for its marks once all is synced.
  claim record_files.save.calls.size <= 3
  claim before Record.with_made(_, _) { last io.Folder.sync_all returned _ }
  claim before folder_repairs.change_downward(_, _, _) { record_files.save.calls.size <= 1 }
  claim before record_files.save(to, _, _) { to == record_path }

  // It only replaces a record that it started, or else one that was read from there, and then it
  // starts with all of that one's changes.
  claim before record_files.save(_, saved, is_new) {
    is_new
      or record_files.save(is_new: true) returned _
      or any record_files.load(from, _) returned loaded {
        from == record_path
          and records.starts_with(saved.changes, loaded.changes)
          and records.starts_with(saved.folder_changes, loaded.folder_changes)
      }
  }

  claim never uses file_details.set_metadata except [repairs.apply, folder_repairs.change_downward]

  folder = io.Folder.open_to_edit(path)
  backup_folders = open_backups(path, backups)
  check_record_is_apart(record_path, path, backups)
  _lock = folder.lock()
  earlier = record_files.load_if_any(record_path, path)
  var problems = List<Text>()
  survey = planning.survey(folder, backup_folders, earlier, request, local, edit problems)
    else return problems
  if not skips_unreadable { check_all_was_read(problems) }

  // 1. Record the repairs, so that they can be undone however far they get.
  planned = recording.changes_of(survey.run, local)
  var record = recording.record_of(survey.run, io.real_path(path), earlier, planned)
  is_news = recording.is_news(record, earlier, survey.run)
  if is_news {
    record_files.save(record_path, record, is_new: earlier is none)
  }

  // 2. Repair the folders, so that they lose their rights before anything below them gains one.
  progress = folder_repairs.change_downward(folder, planned.folders, survey.run.still_waiting)

  // 3. Record any setback, and only then repair the files. One that has its date back looks
  // repaired, so the record has to say first that its mode is held.
  files = {
    if note_setbacks(folder, planned, progress, survey.moved) is some(noted) {
      record = recording.record_of(survey.run, record.folder, earlier, noted)
      record_files.save(record_path, record, is_new: false)
    }

    repair_files(folder, planned.files, progress.waiting, survey.moved)
  } catch e {
    problems.push(e.unquoted())
    planned.files.map(_ => Outcome.trouble("the record couldn't be saved"))
  }

  paths = planned.files.map(change => change.path) + progress.outcomes.keys()
  outcomes = outcomes_by_path(paths, files + progress.outcomes.values())
  troubles = troubles_of(outcomes)
  problems += problems_of(folder, troubles)

  // 4. Sync the repairs, and only then mark them as finished.
  sync_and_mark(folder, record_path, record, survey.moved, outcomes) catch e {
    _ = problems.push_unique(e.unquoted())
  }

  for line in report.run_lines(survey, "repaired", troubles, local) { print(line) }
  if is_news or earlier is not none { print("The undo record is {record_path.display()}") }
  problems
}

spec fn goes_on_from(saved: [Change], earlier: [Change], made: [Change]) -> Bool {
  earlier.is_prefix_of(saved) and records.are_noted_from(saved[earlier.size..], made)
}

fn check_record_is_apart(record: Path, folder: Path, backups: [cli.File]) {
  if io.is_within(record, folder) or backups.any(backup => io.is_within(record, backup.path())) {
    fail Refusal { reason: "the record has to be outside the folder and the backups" }
  }
}

// What couldn't be read may hold a better date, and a later run only replaces a copy date.
fn check_all_was_read(problems: [Text]) {
  if problems.is_empty() { return }
  for problem in problems { complain(problem) }
  fail Refusal { reason: "nothing was changed. To go on without those, add --skip-unreadable" }
}

// Returns the changes with notes of how far their modes can get, or none if all is as planned.
fn note_setbacks(folder: io.Folder, planned: Changes, progress: Progress, moved: Tree) -> Changes? {
  claim if result is some(noted) {
    records.are_noted_from(noted.files, planned.files)
      and records.are_noted_from(noted.folders, planned.folders)
      and not (planned.files.is_empty() and planned.folders.is_empty())
  }

  if not progress.has_setback() { return none }
  noted = Changes {
    files: progress.mark_held(planned.files, tree.other_names(moved.files)),
    folders: progress.as_taken(folder, planned.folders),
  }

  if noted == planned { none } else { noted }
}

fn repair_files(
  folder: io.Folder,
  changes: [Change],
  waiting: Set<Text>,
  moved: Tree,
) -> List<Outcome> {
  others = tree.other_names(moved.files)
  repairs.apply(folder, changes, waiting, others, inside: tree.count_names(moved.files))
}

// A repair that a power cut may yet take back isn't marked, or it would then look like a lock. This
// takes in an earlier run's repairs, since it may have been killed before it synced them.
fn sync_and_mark(
  folder: io.Folder,
  record_path: Path,
  take record: Record,
  moved: Tree,
  outcomes: Map<Text, Outcome>,
) {
  present = recorded_paths(moved.files, record.changes)
    + recorded_paths(moved.folders, record.folder_changes)
  sync(folder, present, outcomes)
  if record.with_made(states_after(moved, outcomes)) is some(marked) {
    record_files.save(record_path, marked, is_new: false)
  }
}

// Returns how a run left each file and folder, apart from those whose repairs failed.
fn states_after(moved: Tree, outcomes: Map<Text, Outcome>) -> Map<Text, State> {
  var states = Map<Text, State>()
  for found in moved.files {
    states[found.path] = State { date: found.date, mode: found.mode }
  }

  for found in moved.folders {
    states[found.path] = State { date: found.date, mode: found.mode }
  }

  for path, outcome in outcomes {
    if outcome is :changed(_, to) { states[path] = to } else { _ = states.swap_remove(path) }
  }

  states
}

fn recorded_paths(present: [File], changes: [Change]) -> List<Text> {
  recorded = Set.of(changes.map(change => change.path))
  present.map(file => file.path).filter(name => recorded.has(name))
}

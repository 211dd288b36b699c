// The three commands. Each prints its report, and returns the problems that it went past.
import cli
import file_details
import io
import zone { Zone }
import ./folder_repairs
import ./messages { Refusal, complain, print }
import ./planning { Request, Survey }
import ./plans { Evidence }
import ./record_files
import ./recording
import ./records { Change, Record, State }
import ./repairs { Hold, Outcome }
import ./report
import ./reversals { Reversal }
import ./runs { Run }
import ./scan
import ./tree { File, Tree }

pub fn plan(
  path: Path,
  backups: [cli.File],
  record_path: Path?,
  request: Request,
  local: Zone,
) -> List<Text> {
  claim never uses files except [files.read, io.Folder.lock]

  folder = io.Folder.open_to_read(path)
  _lock = folder.lock(shared: true)
  backup_folders = open_backups(path, backups)
  earlier = if record_path is some(named) { record_files.load_if_any(named, path) } else { none }
  var problems = List<Text>()
  survey = planning.survey(folder, backup_folders, earlier, request, local, edit problems)
    else return problems
  troubles = Map.of(survey.holdups.keys(), name => (name, Text(Hold.above.words)))
  print_report(survey, "would be repaired", troubles, local)
  problems
}

pub fn apply(
  path: Path,
  backups: [cli.File],
  record_path: Path,
  skips_unreadable: Bool,
  request: Request,
  local: Zone,
) -> List<Text> {
  // The run is planned as it was asked for, and goes on from the record that was read.
  claim before planning.survey(_, _, record, asked, _, _) {
    asked == request and any record_files.load_if_any(from, _) returned loaded {
      from == record_path and loaded == record
    }
  }

  // The changes that are made are all of the chosen repairs, and no others.
  claim before repairs.apply(_, made, _, _, _) {
    any Run.new(_, _, _) returned decided { recording.are_file_repairs_of(made, decided) }
  }

  claim if succeeds {
    Evidence.plan never called or repairs.apply called or record_files.save failed _
  }

  // Every repair is in the undo record before it's made.
  claim before repairs.apply(_, made, _, _, _) {
    made.is_empty() or any record_files.save(_, saved, _) returned _ {
      every change in made { saved.changes.has(change) }
    }
  }

  // The record holds the earlier changes, then this run's, and nothing else.
  claim before repairs.apply(_, made, _, _, _) {
    every record_files.save(_, saved, _) returned _ {
      any record_files.load_if_any(_, _) returned loaded {
        goes_on_from(saved.changes, records.changes_in(loaded), made)
      }
    }
  }

  // Likewise, the folders' changes are the chosen repairs, and are saved before they're made.
  claim before folder_repairs.change_downward(_, made, stuck) {
    any Run.new(_, _, _) returned decided {
      recording.are_folder_repairs_of(made, decided) and stuck == decided.still_waiting
    }
  }

  claim before folder_repairs.change_downward(_, made, _) {
    made.is_empty() or any record_files.save(_, saved, _) returned _ {
      every change in made { saved.folder_changes.has(change) }
    }
  }

  claim before repairs.apply(_, _, _, _, _) {
    every record_files.save(_, saved, _) returned _ {
      any record_files.load_if_any(_, _) returned loaded {
        any folder_repairs.change_downward(_, made, _) returned _ {
          goes_on_from(saved.folder_changes, records.folder_changes_in(loaded), made)
        }
      }
    }
  }

  // The files come after the folders, and wait for any that has yet to lose a right.
  claim before repairs.apply(_, _, waiting, _, _) {
    any folder_repairs.change_downward(_, _, _) returned done { done.waiting == waiting }
  }

  // It has the plan's move, with its spans, for a later run to go on from.
  claim before record_files.save(_, saved, _) {
    any Run.new(_, _, _) returned decided {
      saved.move == decided.move
        and saved.usual_mode == decided.usual_mode
        and saved.named_mode == decided.named_mode
        and saved.shown_rights == decided.file_rights.shown
        and saved.file_rights == decided.file_rights.required
        and saved.folder_rights == decided.folder_rights.required
    }
  }

  // That goes even if there's nothing to repair.
  claim before repairs.apply(_, _, _, _, _) {
    record_files.save returned _ or any record_files.load_if_any(_, _) returned loaded {
      any Run.new(_, _, _) returned decided {
        (loaded is none or loaded?.move == decided.move)
          and loaded?.named_mode == decided.named_mode
      }
    }
  }

  // The record is saved at the path that was given, at most once more after the folders, and again
  // for its marks once all is synced.
  claim record_files.save.calls.size <= 3
  claim before Record.with_made(_, _) { last io.Folder.sync_all returned _ }
  claim before folder_repairs.change_downward(_, _, _) { record_files.save.calls.size <= 1 }
  claim before record_files.save(to, _, _) { to == record_path }

  // It only replaces a record that it started, or else one that was read from there, and then it
  // starts with all of that one's changes.
  claim before record_files.save(_, saved, is_new) {
    is_new
      or record_files.save(is_new: true) returned _
      or any record_files.load(from, _) returned loaded {
        from == record_path
          and records.starts_with(saved.changes, loaded.changes)
          and records.starts_with(saved.folder_changes, loaded.folder_changes)
      }
  }

  claim never uses file_details.set_metadata except [repairs.apply, folder_repairs.change_downward]

  folder = io.Folder.open_to_edit(path)
  backup_folders = open_backups(path, backups)
  if io.is_within(record_path, path)
      or backups.any(backup => io.is_within(record_path, backup.path())) {
    fail Refusal { reason: "the record has to be outside the folder and the backups" }
  }

  _lock = folder.lock()
  earlier = record_files.load_if_any(record_path, path)
  var problems = List<Text>()
  survey = planning.survey(folder, backup_folders, earlier, request, local, edit problems)
    else return problems
  run = survey.run

  // What couldn't be read may hold a better date, and a later run only replaces a copy date.
  if not problems.is_empty() and not skips_unreadable {
    for problem in problems { complain(problem) }
    fail Refusal { reason: "nothing was changed. To go on without those, add --skip-unreadable" }
  }

  planned = recording.changes_of(run, local)
  (changes, folder_changes) = (planned.files, planned.folders)
  record = recording.record_of(run, io.real_path(path), earlier, planned)
  is_news = recording.is_news(record, earlier, run)
  prove is_news
    or ((earlier is none or earlier?.move == run.move) and earlier?.named_mode == run.named_mode)
  if is_news {
    record_files.save(record_path, record, is_new: earlier is none)
  }

  progress = folder_repairs.change_downward(folder, folder_changes, run.still_waiting)
  other_names = tree.other_names(survey.moved.files)
  inside = tree.count_names(survey.moved.files)

  // A file that has its date back looks repaired, so the record has to say first that it isn't.
  noted: Record? = if progress.has_setback() {
    Record {
      ..record,
      changes: records.changes_in(earlier) + progress.mark_held(changes, other_names),
      folder_changes: records.folder_changes_in(earlier)
        + progress.as_taken(folder, folder_changes),
    }
  } else {
    none
  }

  outcomes = {
    if noted is some(newer) and newer != record {
      record_files.save(record_path, newer, is_new: false)
    }

    repairs.apply(folder, changes, progress.waiting, other_names, inside)
  } catch e {
    problems.push(e.unquoted())
    changes.map(_ => Outcome.trouble("the record couldn't be saved"))
  }

  paths = changes.map(change => change.path) + progress.outcomes.keys()
  by_path = outcomes_by_path(paths, outcomes + progress.outcomes.values())
  troubles = troubles_of(by_path)
  present = recorded_paths(survey.moved.files, record.changes)
    + recorded_paths(survey.moved.folders, record.folder_changes)
  problems += problems_of(folder, troubles)

  // A repair that a power cut may yet take back isn't marked, or it would then look like a lock.
  {
    sync(folder, present, troubles)
    if (noted else record).with_made(states_after(survey.moved, by_path)) is some(marked) {
      record_files.save(record_path, marked, is_new: false)
    }
  } catch e {
    _ = problems.push_unique(e.unquoted())
  }

  print_report(survey, "repaired", troubles, local)
  if is_news or earlier is not none { print("The undo record is {record_path.display()}") }
  problems
}

pub fn undo(path: Path, record_path: Path, local: Zone) -> List<Text> {
  claim never uses file_details.set_metadata except [repairs.undo, Reversal.close, Reversal.reopen]
  claim if succeeds { repairs.undo called }

  // Each file in the record that was named is undone by all of its changes that still stand, in
  // their order.
  claim before repairs.undo(_, by_path, _, _) {
    any record_files.load(from, _) returned record {
      kept = record.changes.filter(change => not change.is_undone)
      from == record_path
        and (every change in kept { by_path.has(change.path) })
        and every name, changes in by_path { changes == kept.filter(change => change.path == name) }
    }
  }

  // Folders lose their rights before the files are put back, and are reopened after.
  claim before repairs.undo(_, _, waiting, _) {
    any Reversal.close(_, _) returned done { done.waiting == waiting }
  }

  claim before Reversal.reopen(_, _, _, _) { repairs.undo returned _ }

  // The record only gains the folders' halfway steps, and marks. It only gains those after the undo
  // and a sync that succeeded.
  claim before Record.with_folder_changes(record, added) {
    (any record_files.load(_, _) returned loaded { loaded == record })
      and any Reversal.halfway(_) returned steps { steps == added }
  }

  claim before record_files.save(to, saved, _) {
    to == record_path
      and any Record.with_folder_changes(_, _) returned begun {
        saved == begun
          or (repairs.undo returned _
            and Reversal.reopen returned _
            and last io.Folder.sync_all returned _
            and records.is_marked_from(saved, begun))
      }
  }

  folder = io.Folder.open_to_edit(path)
  _lock = folder.lock()
  loaded = record_files.load(record_path, path)
  by_path = records.standing(loaded.changes)
  inside = scan.count_names(folder, by_path.keys())
  reversal = Reversal.new(folder, records.standing(loaded.folder_changes))
  halfway = reversal.halfway()
  record = loaded.with_folder_changes(halfway)
  var failures = Set<Text>()
  is_recorded = halfway.is_empty() or try_to_save(record_path, record, edit failures)
  closing = reversal.close(folder)
  files = outcomes_by_path(by_path.keys(), repairs.undo(folder, by_path, closing.waiting, inside))
  troubles = troubles_of(files)
  var is_synced = true
  sync(folder, files.keys(), troubles) catch e {
    failures.add(e.unquoted())
    is_synced = false
  }

  exposed = by_path.filter_map((name, changes) => {
    is_exposed =
      not is_synced or (troubles.has(name) and reversals.may_keep_a_right(folder, name, changes))
    if is_exposed { Text(name) } else { none }
  })

  folders = reversal.reopen(folder, closing, exposed)

  // A folder may have been left halfway, so it's worth another try.
  if not is_recorded { _ = try_to_save(record_path, record, edit failures) }
  {
    sync(folder, folders.keys(), troubles_of(folders))
    (paths, folder_paths) = (put_back(files), put_back(folders))
    if is_synced and not (paths.is_empty() and folder_paths.is_empty()) {
      record_files.save(record_path, record.with_undone(paths, folder_paths), is_new: false)
    }
  } catch e {
    failures.add(e.unquoted())
  }

  for line in report.undo_lines(record, files, folders, local) { print(line) }
  problems_of(folder, troubles) + problems_of(folder, troubles_of(folders)) + failures.keys()
}

fn try_to_save(path: Path, record: Record, edit failures: Set<Text>) -> Bool {
  record_files.save(path, record, is_new: false) catch e {
    failures.add(e.unquoted())
    return false
  }

  true
}

fn put_back(outcomes: Map<Text, Outcome>) -> Set<Text> {
  Set.of(outcomes.filter_map((path, outcome) => if outcome is :changed(_, _) | :unchanged {
    path
  } else {
    none
  }))
}

fn open_backups(folder: Path, backups: [cli.File]) -> List<io.Folder> {
  var opened = List<io.Folder>()
  for backup in backups {
    opened.push(io.Folder.open_to_read(backup.path()))
    if io.is_within(backup.path(), folder) or io.is_within(folder, backup.path()) {
      fail Refusal { reason: "{backup.text()}: a backup can't overlap the folder to repair" }
    }
  }

  opened
}

// `verb` says whether the repairs were made, and `troubles` what goes wrong with some, by path.
fn print_report(survey: Survey, verb: Str, troubles: Map<Text, Text>, local: Zone) {
  run = survey.run
  for line in report.lines(run, troubles, local) { print(line) }
  for line in report.folder_lines(run, troubles, local) { print(line) }
  print("")
  print(report.summary(run, verb, troubles))
  if report.folder_summary(run, verb, troubles) is some(line) { print(line) }
  for line in report.holdup_lines(survey.holdups) { print(line) }
  for line in report.advice(run, survey.other_bursts, local) { print(line) }
}

spec fn goes_on_from(saved: [Change], earlier: [Change], made: [Change]) -> Bool {
  earlier.is_prefix_of(saved) and records.are_noted_from(saved[earlier.size..], made)
}

// Returns how a run left each file and folder, apart from those whose repairs failed.
fn states_after(moved: Tree, outcomes: Map<Text, Outcome>) -> Map<Text, State> {
  var states = Map<Text, State>()
  for found in moved.files {
    states[found.path] = State { date: found.date, mode: found.mode }
  }

  for found in moved.folders {
    states[found.path] = State { date: found.date, mode: found.mode }
  }

  for path, outcome in outcomes {
    if outcome is :changed(_, to) { states[path] = to } else { _ = states.swap_remove(path) }
  }

  states
}

fn recorded_paths(present: [File], changes: [Change]) -> List<Text> {
  recorded = Set.of(changes.map(change => change.path))
  present.map(file => file.path).filter(name => recorded.has(name))
}

// Syncs what a record names. That includes an earlier run's repairs, since it may have been
// killed before it synced them.
fn sync(folder: io.Folder, recorded: [Text], troubles: Map<Text, Text>) {
  folder.sync_all(recorded.filter(path => not troubles.has(path)))
}

fn problems_of(folder: io.Folder, troubles: Map<Text, Text>) -> List<Text> {
  troubles.map((path, trouble) => "{folder.name_of(path)}: {trouble}")
}

fn outcomes_by_path(paths: [Text], outcomes: [Outcome]) -> Map<Text, Outcome> {
  Map.of_pairs(List.filled_by(paths.size, at => (paths[at], outcomes[at])))
}

fn troubles_of(outcomes: Map<Text, Outcome>) -> Map<Text, Text> {
  var troubles = Map<Text, Text>()
  for path, outcome in outcomes {
    if outcome is :trouble(trouble) { troubles[path] = trouble }
  }

  troubles
}

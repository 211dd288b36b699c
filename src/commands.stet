// The three commands. Each prints its report, and returns the problems that it went past.
part commands/apply

import cli
import file_details
import io
import zone { Zone }
import ./folder_repairs { Progress }
import ./messages { Refusal, complain, print }
import ./planning { Request, Survey }
import ./plans { Evidence }
import ./record_files
import ./recording { Changes }
import ./records { Change, Record, State }
import ./repairs { Hold, Outcome }
import ./report
import ./reversals { Reversal }
import ./runs { Run }
import ./scan
import ./tree { File, Tree }

pub fn plan(
  path: Path,
  backups: [cli.File],
  record_path: Path?,
  request: Request,
  local: Zone,
) -> List<Text> {
  claim never uses files except [files.read, io.Folder.lock]

  folder = io.Folder.open_to_read(path)
  _lock = folder.lock(shared: true)
  backup_folders = open_backups(path, backups)
  earlier = if record_path is some(named) { record_files.load_if_any(named, path) } else { none }
  var problems = List<Text>()
  survey = planning.survey(folder, backup_folders, earlier, request, local, edit problems)
    else return problems
  troubles = Map.of(survey.holdups.keys(), name => (name, Text(Hold.above.words)))
  print_report(survey, "would be repaired", troubles, local)
  problems
}

pub fn undo(path: Path, record_path: Path, local: Zone) -> List<Text> {
  claim never uses file_details.set_metadata except [repairs.undo, Reversal.close, Reversal.reopen]
  claim if succeeds { repairs.undo called }

  // Each file in the record that was named is undone by all of its changes that still stand, in
  // their order.
  claim before repairs.undo(_, by_path, _, _) {
    any record_files.load(from, _) returned record {
      kept = record.changes.filter(change => not change.is_undone)
      from == record_path
        and (every change in kept { by_path.has(change.path) })
        and every name, changes in by_path { changes == kept.filter(change => change.path == name) }
    }
  }

  // Folders lose their rights before the files are put back, and are reopened after.
  claim before repairs.undo(_, _, waiting, _) {
    any Reversal.close(_, _) returned done { done.waiting == waiting }
  }

  claim before Reversal.reopen(_, _, _, _) { repairs.undo returned _ }

  // The record only gains the folders' halfway steps, and marks. It only gains those after the undo
  // and a sync that succeeded.
  claim before Record.with_folder_changes(record, added) {
    (any record_files.load(_, _) returned loaded { loaded == record })
      and any Reversal.halfway(_) returned steps { steps == added }
  }

  claim before record_files.save(to, saved, _) {
    to == record_path
      and any Record.with_folder_changes(_, _) returned begun {
        saved == begun
          or (repairs.undo returned _
            and Reversal.reopen returned _
            and last io.Folder.sync_all returned _
            and records.is_marked_from(saved, begun))
      }
  }

  folder = io.Folder.open_to_edit(path)
  _lock = folder.lock()
  loaded = record_files.load(record_path, path)
  by_path = records.standing(loaded.changes)
  inside = scan.count_names(folder, by_path.keys())
  reversal = Reversal.new(folder, records.standing(loaded.folder_changes))
  halfway = reversal.halfway()
  record = loaded.with_folder_changes(halfway)
  var failures = Set<Text>()
  is_recorded = halfway.is_empty() or try_to_save(record_path, record, edit failures)
  closing = reversal.close(folder)
  files = outcomes_by_path(by_path.keys(), repairs.undo(folder, by_path, closing.waiting, inside))
  troubles = troubles_of(files)
  var is_synced = true
  sync(folder, files.keys(), files) catch e {
    failures.add(e.unquoted())
    is_synced = false
  }

  exposed = by_path.filter_map((name, changes) => {
    is_exposed =
      not is_synced or (troubles.has(name) and reversals.may_keep_a_right(folder, name, changes))
    if is_exposed { Text(name) } else { none }
  })

  folders = reversal.reopen(folder, closing, exposed)

  // A folder may have been left halfway, so it's worth another try.
  if not is_recorded { _ = try_to_save(record_path, record, edit failures) }
  {
    sync(folder, folders.keys(), folders)
    (paths, folder_paths) = (put_back(files), put_back(folders))
    if is_synced and not (paths.is_empty() and folder_paths.is_empty()) {
      record_files.save(record_path, record.with_undone(paths, folder_paths), is_new: false)
    }
  } catch e {
    failures.add(e.unquoted())
  }

  for line in report.undo_lines(record, files, folders, local) { print(line) }
  problems_of(folder, troubles) + problems_of(folder, troubles_of(folders)) + failures.keys()
}

fn try_to_save(path: Path, record: Record, edit failures: Set<Text>) -> Bool {
  record_files.save(path, record, is_new: false) catch e {
    failures.add(e.unquoted())
    return false
  }

  true
}

fn put_back(outcomes: Map<Text, Outcome>) -> Set<Text> {
  Set.of(outcomes.filter_map((path, outcome) => if outcome is :changed(_, _) | :unchanged {
    path
  } else {
    none
  }))
}

fn open_backups(folder: Path, backups: [cli.File]) -> List<io.Folder> {
  var opened = List<io.Folder>()
  for backup in backups {
    opened.push(io.Folder.open_to_read(backup.path()))
    if io.is_within(backup.path(), folder) or io.is_within(folder, backup.path()) {
      fail Refusal { reason: "{backup.text()}: a backup can't overlap the folder to repair" }
    }
  }

  opened
}

// `verb` says whether the repairs were made, and `troubles` what goes wrong with some, by path.
fn print_report(survey: Survey, verb: Str, troubles: Map<Text, Text>, local: Zone) {
  run = survey.run
  for line in report.lines(run, troubles, local) { print(line) }
  for line in report.folder_lines(run, troubles, local) { print(line) }
  print("")
  print(report.summary(run, verb, troubles))
  if report.folder_summary(run, verb, troubles) is some(line) { print(line) }
  for line in report.holdup_lines(survey.holdups) { print(line) }
  for line in report.advice(run, survey.other_bursts, local) { print(line) }
}

// Syncs these paths, apart from any whose change failed.
fn sync(folder: io.Folder, paths: [Text], outcomes: Map<Text, Outcome>) {
  troubles = troubles_of(outcomes)
  folder.sync_all(paths.filter(path => not troubles.has(path)))
}

fn problems_of(folder: io.Folder, troubles: Map<Text, Text>) -> List<Text> {
  troubles.map((path, trouble) => "{folder.name_of(path)}: {trouble}")
}

fn outcomes_by_path(paths: [Text], outcomes: [Outcome]) -> Map<Text, Outcome> {
  Map.of_pairs(List.filled_by(paths.size, at => (paths[at], outcomes[at])))
}

fn troubles_of(outcomes: Map<Text, Outcome>) -> Map<Text, Text> {
  var troubles = Map<Text, Text>()
  for path, outcome in outcomes {
    if outcome is :trouble(trouble) { troubles[path] = trouble }
  }

  troubles
}

// Turns a run's repairs into changes, and those into the record that's saved.
import zone { Zone }
import ./plans { Verdict }
import ./records { Change, Record, State, changes_in, folder_changes_in }
import ./report
import ./runs { Run }

// One run's changes.
pub data Changes { files: List<Change>, folders: List<Change> }

pub fn changes_of(run: Run, local: Zone) -> Changes {
  claim are_file_repairs_of(result.files, run) and are_folder_repairs_of(result.folders, run)

  Changes { files: file_changes_of(run, local), folders: folder_changes_of(run, local) }
}

// Returns the record of the earlier runs and this one. `folder` is the full path.
pub fn record_of(run: Run, folder: Text, earlier: Record?, changes: Changes) -> Record {
  Record {
    folder,
    move: run.move,
    usual_mode: run.usual_mode,
    named_mode: run.named_mode,
    shown_rights: run.file_rights.shown,
    changes: changes_in(earlier) + changes.files,
    folder_changes: folder_changes_in(earlier) + changes.folders,
    usual_folder_mode: run.usual_folder_mode,
    shown_folder_rights: run.folder_rights.shown,
    file_rights: run.file_rights.required,
    folder_rights: run.folder_rights.required,
  }
}

// Whether a run's record has to be saved. A run that repairs nothing may still have named something
// or seen a lock that a later one has to know of. But spans that miss every file make everything
// look locked.
pub fn is_news(record: Record, earlier: Record?, run: Run) -> Bool {
  if earlier is some(known) { return record != known }
  not record.changes.is_empty()
    or not record.folder_changes.is_empty()
    or run.named_mode is not none
    or (run.sees_a_lock and run.files_in_move > 0)
}

pub spec fn are_file_repairs_of(changes: [Change], run: Run) -> Bool {
  wanted = run.files.filter(verdict => verdict.is_repair())
  changes.size == wanted.size and every at, change in changes { carries_out(change, wanted[at]) }
}

spec fn carries_out(change: Change, verdict: Verdict) -> Bool {
  file = verdict.file
  change.path == file.path
    and change.size == file.size
    and change.digest == file.digest
    and change.before.date == file.date
    and change.before.mode == file.mode
    and change.after == verdict.state()
    and change.has_copy_date == verdict.has_copy_date()
    and change.lacks_mode == verdict.lacks_mode()
    and change.is_mode_kept == verdict.is_mode_kept()
}

fn file_changes_of(run: Run, local: Zone) -> List<Change> {
  claim are_file_repairs_of(result, run)

  run.files.filter(verdict => verdict.is_repair()).map(verdict => Change {
    path: verdict.file.path,
    size: verdict.file.size,
    digest: verdict.file.digest,
    before: State { date: verdict.file.date, mode: verdict.file.mode },
    after: verdict.state(),
    evidence: report.verdict_lines(verdict, run.move, local),
    has_copy_date: verdict.has_copy_date(),
    lacks_mode: verdict.lacks_mode(),
    is_mode_kept: verdict.is_mode_kept(),
  })
}

pub spec fn are_folder_repairs_of(changes: [Change], run: Run) -> Bool {
  wanted = run.folders.filter(verdict => verdict.is_repair())
  changes.size == wanted.size and every at, change in changes {
    now = wanted[at].folder
    change.path == now.path
      and change.before.date == now.date
      and change.before.mode == now.mode
      and change.after == wanted[at].state()
  }
}

fn folder_changes_of(run: Run, local: Zone) -> List<Change> {
  claim are_folder_repairs_of(result, run)

  run.folders.filter(verdict => verdict.is_repair()).map(verdict => Change {
    path: verdict.folder.path,
    size: 0,
    digest: verdict.folder.digest,
    before: State { date: verdict.folder.date, mode: verdict.folder.mode },
    after: verdict.state(),
    evidence: report.folder_verdict_lines(verdict, run.move, local),
    is_mode_kept: verdict.is_mode_kept(),
  })
}

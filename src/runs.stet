// What one run sets out to do: the part of the plans for the whole folder that's chosen.
import ./bursts { Move }
import ./folder_plans { FolderPlan }
import ./folders
import ./locks { Rights }
import ./order
import ./plans { Plan }
import ./selections { Selection }
import ./tree { Mode }

pub data Run {
  move: Move,
  named_mode: Mode?,

  // These go by the whole folder, whatever is chosen.
  files_in_move: Size,
  sees_a_lock: Bool,  // some file or folder has its mode kept as deliberate
  usual_mode: Mode,
  usual_folder_mode: Mode?,
  file_rights: Rights,
  folder_rights: Rights,
  still_waiting: Set<Text>,  // the folders that are to lose a right that this run won't take

  // These are just the chosen ones.
  files: List<plans.Verdict>,
  folders: List<folders.Verdict>,
}

pub fn Run.new(take for_files: Plan, take for_folders: FolderPlan, selection: Selection) -> Run {
  spec file_plan = old for_files
  spec folder_plan = old for_folders

  claim result.files == file_plan.verdicts.filter(verdict => selection.has_file(verdict.file))
  claim result.folders
    == folder_plan.verdicts.filter(verdict => selection.has_folder(verdict.folder.path))

  // What the plans found is passed on. Leaving a file out can only add to the rights that are
  // shown.
  claim result.move == file_plan.move
    and result.usual_mode == file_plan.usual_mode
    and result.named_mode == file_plan.named_mode
    and result.file_rights.required == file_plan.rights.required
    and result.folder_rights == folder_plan.rights
  claim (file_plan.rights.shown & ~result.file_rights.shown) == 0
  claim result.file_rights.shown == file_plan.rights.shown
    or any verdict in file_plan.verdicts { not selection.has_file(verdict.file) }

  // A folder that's left out goes on waiting, if it was to lose a right.
  claim every path in folder_plan.still_waiting { result.still_waiting.has(path) }
  claim every verdict in folder_plan.verdicts {
    if (verdict.folder.mode & ~verdict.state().mode & 0o777) != 0 {
      selection.has_folder(verdict.folder.path) or result.still_waiting.has(verdict.folder.path)
    }
  }

  var run = Run {
    move: for_files.move,
    named_mode: for_files.named_mode,
    files_in_move: for_files.verdicts.count(verdict => for_files.move.has(verdict.file.date)),
    sees_a_lock: keeps_a_mode(for_files.verdicts, for_folders.verdicts),
    usual_mode: for_files.usual_mode,
    usual_folder_mode: for_folders.usual_mode,
    file_rights: for_files.rights.with_unrecorded(modes_left_out(for_files, selection)),
    folder_rights: for_folders.rights,
    still_waiting: waiting_after(for_folders, selection),
    files: take for_files.verdicts,
    folders: take for_folders.verdicts,
  }

  run.files.retain(verdict => selection.has_file(verdict.file))
  run.folders.retain(verdict => selection.has_folder(verdict.folder.path))
  run
}

// Whether any of these has its mode kept as deliberate.
pub fn keeps_a_mode(on_files: [plans.Verdict], on_folders: [folders.Verdict]) -> Bool {
  on_files.any(verdict => verdict.is_mode_kept())
    or on_folders.any(verdict => verdict.is_mode_kept())
}

// Returns the modes of the moved files whose repairs aren't chosen.
fn modes_left_out(planned: Plan, selection: Selection) -> List<Mode> {
  planned.verdicts.filter_map(verdict => {
    file = verdict.file
    is_left_out = not selection.has_file(file) and verdict.is_repair()
    if is_left_out and planned.move.may_have(file.date) { file.mode } else { none }
  })
}

fn waiting_after(planned: FolderPlan, selection: Selection) -> Set<Text> {
  var waiting = copy planned.still_waiting
  for verdict in planned.verdicts {
    now = verdict.folder
    if not selection.has_folder(now.path) and order.gains(verdict.state().mode, now.mode) {
      waiting.add(now.path)
    }
  }

  waiting
}

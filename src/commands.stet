// The three commands. Each prints its report, and returns the problems that it went past. This file
// has `plan`, and what the commands share.
part commands/apply, commands/undo

import cli
import file_details
import io
import zone { Zone }
import ./folder_repairs { Progress }
import ./messages { Refusal, complain, print }
import ./planning { Request }
import ./plans { Evidence }
import ./record_files
import ./recording { Changes }
import ./records { Change, Record, State }
import ./repairs { Hold, Outcome }
import ./report
import ./reversals { Reversal }
import ./runs { Run }
import ./scan
import ./tree { File, Tree }

pub fn plan(
  path: Path,
  backups: [cli.File],
  record_path: Path?,
  request: Request,
  local: Zone,
) -> List<Text> {
  claim never uses files except [files.read, io.Folder.lock]

  folder = io.Folder.open_to_read(path)
  _lock = folder.lock(shared: true)
  backup_folders = open_backups(path, backups)
  earlier = if record_path is some(named) { record_files.load_if_any(named, path) } else { none }
  var problems = List<Text>()
  survey = planning.survey(folder, backup_folders, earlier, request, local, edit problems)
    else return problems
  troubles = Map.of(survey.blockers.keys(), name => (name, Text(Hold.above.words)))
  for line in report.run_lines(survey, "would be repaired", troubles, local) { print(line) }
  problems
}

fn open_backups(folder: Path, backups: [cli.File]) -> List<io.Folder> {
  var opened = List<io.Folder>()
  for backup in backups {
    opened.push(io.Folder.open_to_read(backup.path()))
    if io.is_within(backup.path(), folder) or io.is_within(folder, backup.path()) {
      fail Refusal { reason: "{backup.text()}: a backup can't overlap the folder to repair" }
    }
  }

  opened
}

// Syncs these paths, apart from any whose change failed.
fn sync(folder: io.Folder, paths: [Text], outcomes: Map<Text, Outcome>) {
  troubles = troubles_of(outcomes)
  folder.sync_all(paths.filter(path => not troubles.has(path)))
}

fn problems_of(folder: io.Folder, troubles: Map<Text, Text>) -> List<Text> {
  troubles.map((path, trouble) => "{folder.name_of(path)}: {trouble}")
}

fn outcomes_by_path(paths: [Text], outcomes: [Outcome]) -> Map<Text, Outcome> {
  Map.of_pairs(List.filled_by(paths.size, at => (paths[at], outcomes[at])))
}

fn troubles_of(outcomes: Map<Text, Outcome>) -> Map<Text, Text> {
  var troubles = Map<Text, Text>()
  for path, outcome in outcomes {
    if outcome is :trouble(trouble) { troubles[path] = trouble }
  }

  troubles
}

// Finds the folders that `--only` left out, and that keep chosen modes waiting. This only foresees
// it, for the report. The waiting itself is a repairs.Hold.
import ./order
import ./runs { Run }
import ./selections { Selection }
import ./tree { OtherNames }

// For each file or folder whose mode will wait, the folders that it waits for.
pub type Blockers = Map<Text, List<Text>>

pub fn find(run: Run, selection: Selection, others: OtherNames) -> Blockers {
  if run.still_waiting.is_empty() { return Map() }
  files = run.files.filter_map(verdict => {
    if order.gains(verdict.file.mode, verdict.state().mode) { verdict.file.path } else { none }
  })

  folders = run.folders.filter_map(verdict => {
    if order.gains(verdict.folder.mode, verdict.state().mode) { verdict.folder.path } else { none }
  })

  var found = Blockers()
  for path in files + folders {
    names: List<Text> = [Text(path)] + (others.get(path) else [])
    left_out = names.flat_map(order.folders_above).filter(above => {
      run.still_waiting.has(above) and not selection.has_folder(above)
    })

    if not left_out.is_empty() { found[path] = left_out }
  }

  found
}

// Foresees which modes will have to wait for folders that weren't chosen, for the report.
import ./order
import ./runs { Run }
import ./selections { Selection }
import ./tree { OtherNames }

// For each such file or folder, the folders that it waits for.
pub type Holdups = Map<Text, List<Text>>

pub fn find(run: Run, selection: Selection, others: OtherNames) -> Holdups {
  if run.still_waiting.is_empty() { return Map() }
  files = run.files.filter_map(verdict => {
    if order.gains(verdict.file.mode, verdict.state().mode) { verdict.file.path } else { none }
  })

  folders = run.folders.filter_map(verdict => {
    if order.gains(verdict.folder.mode, verdict.state().mode) { verdict.folder.path } else { none }
  })

  var found = Holdups()
  for path in files + folders {
    names: List<Text> = [Text(path)] + (others.get(path) else [])
    left_out = names.flat_map(order.folders_above).filter(above => {
      run.still_waiting.has(above) and not selection.has_folder(above)
    })

    if not left_out.is_empty() { found[path] = left_out }
  }

  found
}

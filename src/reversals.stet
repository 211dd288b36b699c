// Undoes the folders' changes in two passes. Before the files are put back, folders lose their
// rights. Afterward, they get their dates and are reopened.
import cores
import io
import ./folder_repairs { Progress }
import ./order
import ./records { Change, State }
import ./repairs { Hold, Outcome }
import ./scan

pub type Reversal {
  // from each folder's present state to the one before its repairs
  steps: List<Change>,
  outcomes: Map<Text, Outcome>,  // by path. A folder with a step is unchanged as yet
  // the folders that couldn't be read, and may have a right to lose
  unseen: Set<Text>,
}

// Looks at each folder, and changes nothing.
pub fn Reversal.new(top: io.Folder, by_path: Map<Text, List<Change>>) -> Reversal {
  var reversal = Reversal { steps: [], outcomes: Map(), unseen: Set() }
  for path in by_path.keys().sorted() {
    changes = by_path.get(path) else panic("it's one of the keys")
    found = step_back(top, path, changes) catch e {
      reversal.outcomes[path] = :trouble("{e.reason}")
      if may_keep_a_right(top, path, changes) { reversal.unseen.add(path) }
      continue
    }

    reversal.outcomes[path] = if found is none { :edited } else { :unchanged }
    if found is some(step) and step.before != step.after { reversal.steps.push(step) }
  }

  reversal
}

fn step_back(top: io.Folder, path: Str, changes: [Change]) -> Change? {
  folder = top.subfolder(path)
  digest = scan.digest_of(folder)
  before = repairs.state_of(folder)
  after = try records.undo_folder(changes, digest, before)
  Change { path, size: 0, digest, before, after, evidence: ["a step of an undo"] }
}

// Whether a file or a folder that couldn't be put back may still have a right that a repair gave.
pub fn may_keep_a_right(top: io.Folder, path: Str, changes: [Change]) -> Bool {
  seen = repairs.mode_at(top, path) catch _ { return changes.any(order.gives_a_right) }
  seen is some(mode)
    and changes.any(change => change.after.mode == mode)
    and changes.any(change => order.gains(change.before.mode, mode))
}

// Returns the changes that leave a folder with neither its repaired mode nor its old one. The
// record needs them, or an undo that's cut short there would look like a mode that was set since.
pub fn Reversal.halfway(self) -> List<Change> {
  @steps.filter(step => order.takes_a_right(step) and order.gives_a_right(step)).map(narrowing)
}

// Returns the part of a step that takes rights away.
fn narrowing(step: Change) -> Change {
  Change {
    ..step,
    after: State { ..step.before, mode: order.narrowed(step.before.mode, step.after.mode) },
  }
}

pub fn Reversal.close(self, top: io.Folder) -> Progress {
  folder_repairs.change_downward(top, @steps.filter(order.takes_a_right).map(narrowing), @unseen)
}

// Finishes the steps from the bottom up, and returns how each folder fared, in order of path. The
// `exposed` files may still have rights that only the folders above them make safe.
pub fn Reversal.reopen(
  self,
  top: io.Folder,
  closing: Progress,
  exposed: [Text],
) -> Map<Text, Outcome> {
  guarding = Set.of((exposed + closing.waiting.keys()).flat_map(order.folders_above))
  var outcomes = copy @outcomes
  for level in reverse folder_repairs.by_depth(@steps) {
    results = cores.map(level, step => {
      hold: Hold? = if guarding.has(step.path) {
        :below
      } else {
        Hold.if_below(step.path, closing.waiting)
      }

      finish(top, step, closing.outcomes.get(step.path), hold)
    })

    for at, step in level { outcomes[step.path] = results[at] }
  }

  outcomes
}

// `narrowed` says how the first pass went, if the folder had a right to lose.
fn finish(top: io.Folder, step: Change, narrowed: Outcome?, hold: Hold?) -> Outcome {
  if narrowed is some(:trouble(trouble)) {
    date_alone = Change { ..step, after: State { ..step.after, mode: step.before.mode } }
    _ = repairs.apply_to_folder(top, date_alone, hold)
    return :trouble(trouble)
  }

  rest = if narrowed is none { step } else { Change { ..step, before: narrowing(step).after } }
  outcome = repairs.apply_to_folder(top, rest, hold)
  if outcome is :trouble(_) { outcome } else { :changed(from: step.before, to: step.after) }
}

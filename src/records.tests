import sha256
import ./samples { at, day }

const digest = sha256.sha256("A")

fn state(seconds: Int, mode: Mode) -> State { State { date: at(seconds), mode } }

fn change(after: State) -> Change {
  Change { path: "a", size: 1, digest, before: state(0, 0o644), after, evidence: [] }
}

test "a change is undone however far it got, even on a disk that rounds dates" {
  now = state(each(0, -day, -day + 1, -day - 1), each(0o644, 0o600))
  expect change(state(-day, 0o600)).undo(1, digest, now) == state(0, 0o644)
}

test "a file that was saved again isn't undone, even with the same contents" {
  expect change(state(-day, 0o600)).undo(1, digest, state(each(1, day), 0o600)) is none
  expect change(state(0, 0o600)).undo(1, digest, state(1, 0o600)) is none
}

test "several runs are undone together, but not past a save that came between them" {
  first = change(state(-day, 0o644))
  second = Change { ..change(state(-9 * day, 0o600)), before: first.after }
  expect undo_all([first, second], 1, digest, second.after) == first.before
  after_save = Change { ..second, before: state(day, 0o644) }
  expect undo_all([first, after_save], 1, digest, second.after) == after_save.before
}

test "a later run's mode is still undone if an undo has only put back the date" {
  first = change(state(-day, 0o644))
  second = Change { ..change(state(each(-day, -9 * day), 0o600)), before: first.after }
  expect undo_all([first, second], 1, digest, state(0, 0o600)) == first.before
  expect undo_all([first, second], 1, digest, state(0, 0o640)) == state(0, 0o640)
}

// The first version of the program wrote this. Only its second change has a copy date.
const first_version: [u8] = embed "golden/record-v1.json"

test "a record that the first version saved still reads, and shows its copy dates" {
  record = json.decode_saved<Record>(first_version)
  expect record.move == Move { ..Move(at(0), at(0)), is_named: true }
  expect record.changes.map(each => each.has_copy_date) == [false, true]
  expect record.changes[0].undo(1, digest, state(-9 * day, 0o600)) == state(0, 0o644)
}

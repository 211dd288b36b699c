import ./locks
import ./matching { Clue }
import ./samples { at, day, file }

const move = Move(at(0), at(10))

fn lead(mode: Mode, clue: Clue = :same_path, days_ago: Int = 9) -> Lead {
  Lead { backup: "old", saved: file("a", "A", -days_ago * day, mode), clue, backup_date: at(-day) }
}

// Returns the mode that a file ends up with, after a move that gave most files 644.
fn mode_after(mode: Mode, leads: [Lead], seconds: Int = 5) -> Mode {
  rights = locks.for_files([file("b", "B", 0)], move, none, 0o644, none)
  choice = choose(file("a", "A", seconds, mode), move, 0o644, rights.is_locked(mode, 0), leads)
  if choice is :restore(restored, _) { restored } else { mode }
}

test "a lost mode comes back" {
  wanted: Mode = each(0o600, 0o755, 0o444, 0o664)
  expect mode_after(each(0o644, 0o777), [lead(wanted)]) == wanted
  expect mode_after(0o755, [lead(0o775)]) == 0o775
}

test "a mode comes back to a file saved since the move, but not to a new duplicate" {
  expect mode_after(0o644, [lead(0o600)], day) == 0o600
  expect mode_after(0o644, [lead(0o600, :duplicate)], day) == 0o644
  expect mode_after(0o644, [lead(0o600)], -1) == 0o644
}

test "a file that was locked stays locked" {
  locked: Mode = each(0o600, 0o640, 0o444)
  expect mode_after(locked, [lead(0o664)]) == locked
  expect mode_after(0o640, [lead(0o600)]) == 0o600
}

test "a locked file doesn't gain a right that the usual mode lacks either" {
  expect mode_after(0o600, [lead(each(0o620, 0o602, 0o611, 0o700))]) == 0o600
  expect mode_after(0o750, [lead(0o770)]) == 0o750
}

test "set-user-ID and set-group-ID are kept, but never added" {
  expect mode_after(0o644, [lead(0o6755)]) == 0o755
  expect mode_after(0o4755, [lead(0o6775)]) == 0o4775
}

test "a careless backup's mode is the last resort" {
  copied = Lead { ..lead(0o640, days_ago: 20), has_copy_date: true }
  expect mode_after(0o644, [copied, lead(0o660, :contents)]) == 0o660
  expect mode_after(0o644, [copied]) == 0o640
  expect mode_after(0o755, [copied]) == 0o755
  expect mode_after(0o644, [Lead { ..lead(0o777), has_mode: false }]) == 0o644
}

test "the best clue wins, then the oldest date, the latest backup and the more private mode" {
  expect mode_after(0o644, [lead(0o600, :renamed, 20), lead(0o664)]) == 0o664
  expect mode_after(0o644, [lead(0o600), lead(0o664, days_ago: 20)]) == 0o664
  expect mode_after(0o644, [Lead { ..lead(0o600), backup_date: at(-2 * day) }, lead(0o664)])
    == 0o664
  expect mode_after(0o644, [lead(0o664), lead(0o600)]) == 0o600
}

test "the latest of a file's earlier versions gives its mode" {
  leads = [lead(0o600, days_ago: 20), lead(0o664)].map(each => Lead { ..each, likeness: 80 })
  expect mode_after(0o644, leads) == 0o664
}

test "the usual mode is the commonest in the move" {
  files = [file("a", "", 0, 0o600), file("b", "", 1, 0o644), file("c", "", day, 0o600)]
  expect usual_mode(files, move) == 0o644
  expect usual_mode(files + [file("d", "", 2, 0o600)], move) == 0o600
}

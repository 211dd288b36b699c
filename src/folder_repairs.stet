// Changes the folders in a safe order.
import cores
import file_details
import io
import ./order
import ./records { Change }
import ./repairs { Hold, Outcome }
import ./tree { OtherNames }

pub data Progress {
  outcomes: Map<Text, Outcome>,  // by path
  waiting: Set<Text>,            // the folders that have yet to lose a right
}

// Makes the changes from the top down. A folder stops waiting once it's seen to have lost its
// rights, and that would survive a power cut. The `stuck` folders wait throughout.
pub fn change_downward(top: io.Folder, changes: [Change], stuck: Set<Text>) -> Progress {
  claim never uses file_details.set_metadata except [repairs.apply_to_folder]
  claim before repairs.apply_to_folder(_, change, _) { changes.has(change) }

  // A folder that's to lose a right holds up the folders and the files below it until it's synced.
  claim before repairs.apply_to_folder(_, change, hold) {
    hold is not none or every other in changes {
      if order.takes_a_right(other) and order.is_above(other.path, change.path) {
        any io.Folder.sync_all(_, paths) returned _ { paths.has(other.path) }
      }
    }
  }

  claim every change in changes {
    if order.takes_a_right(change) and not result.waiting.has(change.path) {
      any io.Folder.sync_all(_, paths) returned _ { paths.has(change.path) }
    }
  }

  // And it's only synced once it has been seen to have lost its rights.
  claim before io.Folder.sync_all(_, paths) {
    every path in paths {
      any has_lost_rights(_, change, _) returned true { change.path == path }
    }
  }

  // A stuck folder that has no change holds them up to the end.
  claim before repairs.apply_to_folder(_, change, hold) {
    hold is not none or every path in stuck {
      if order.is_above(path, change.path) {
        any other in changes { other.path == path }
      }
    }
  }

  claim keeps_stuck(result.waiting, stuck, changes)

  var waiting = Set.of(changes.filter(order.takes_a_right).map(change => change.path)).union(stuck)
  var outcomes = Map<Text, Outcome>()
  for level in by_depth(changes) {
    invariant keeps_stuck(waiting, stuck, changes)

    results = cores.map(level, change => {
      repairs.apply_to_folder(top, change, Hold.if_below(change.path, waiting))
    })

    var closed = List<Text>()
    for at, change in level {
      invariant every path in closed {
        any other in level { other.path == path }
      }

      outcomes[change.path] = results[at]
      if order.takes_a_right(change) and has_lost_rights(top, change, results[at]) {
        closed.push(change.path)
      }
    }

    top.sync_all(closed) catch e {
      for path in closed { outcomes[path] = :trouble("{e.reason}") }
      continue
    }

    for path in closed {
      invariant keeps_stuck(waiting, stuck, changes)

      _ = waiting.swap_remove(path)
    }
  }

  Progress { outcomes, waiting }
}

spec fn keeps_stuck(waiting: Set<Text>, stuck: Set<Text>, changes: [Change]) -> Bool {
  every path in stuck {
    waiting.has(path) or any change in changes { change.path == path }
  }
}

// A folder may have taken its mode even if something else went wrong.
fn has_lost_rights(top: io.Folder, change: Change, outcome: Outcome) -> Bool {
  if outcome is :changed(_, _) { return true }
  seen = repairs.mode_at(top, change.path) catch _ { return false }
  seen is some(mode) and not order.gains(change.after.mode, mode)
}

pub fn Progress.has_setback(self) -> Bool {
  not @waiting.is_empty() or @outcomes.any((_, outcome) => outcome is :trouble(_))
}

// Returns the changes as the disk took them. Linux drops the set-group-ID bit for a user who isn't
// in the folder's group, and undo would take what's left for a mode that was set since.
pub fn Progress.as_taken(self, top: io.Folder, changes: [Change]) -> List<Change> {
  claim records.are_noted_from(result, changes)

  changes.map(change => {
    if @outcomes.get(change.path) is not some(:trouble(_)) { return change }
    lesser = change.without_set_group_id()
    seen = repairs.mode_at(top, change.path) catch _ { return change }
    if seen == lesser.after.mode { lesser } else { change }
  })
}

// Marks the changes of files whose modes have to wait.
pub fn Progress.mark_held(self, changes: [Change], others: OtherNames) -> List<Change> {
  claim records.are_noted_from(result, changes)

  changes.map(change => {
    is_held = order.gives_a_right(change) and order.has_name_below(change.path, others, @waiting)
    if is_held { Change { ..change, is_mode_held: true } } else { change }
  })
}

// Groups the changes by how deep their folders are, from the top.
pub fn by_depth(changes: [Change]) -> List<List<Change>> {
  claim every level in result {
    every change in level { changes.has(change) }
  }

  levels = changes.group_by(change => change.path.count("/"))
  levels.entry_list().sorted_by(level => level.key).map(level => level.value)
}

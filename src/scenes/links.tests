// No command changes a file that also has a name outside the folder.
import io
import sim
import server/scenarios { main_host, run_command }
import ../main { on_machine }
import ../samples { day }
import ./machine {
  apply_command, below, link, put, put_folder, remove, run_ok, state, states, undo_command,
}
import ./rooms { scripts, two_folders, writers_room }

test "hard links are one file, which is left alone if it has a name elsewhere" with scenarios {
  on_machine(() => {
    writers_room()
    link("new/ep2/form", "new/ep2/form2")
    link("new/pilot/draft", "copied/linked")
    output = run_command("plan new copied old").stdout
    expect output.contains("pilot/draft\n  left alone: it has another name outside the folder\n")
    expect output.ends_with("4 of 6 files would be repaired.\n")
  })
}

type Script = Int where 0 <= it < 3

type Linking =
  | repair
  | repair_one(Script)
  | undo
  | link_inside(Script)
  | link_outside(Script)
  | move_link_outside(Script)
  | merge_with_backup(Script)
  | remove_outside(Script)

type Linkings = List<Linking> where it.size <= 8

test "however files are linked between commands, none changes anything outside the folder" (
  steps: Linkings,
  starts_repaired: Bool,
) with scenarios {
  on_machine(() => {
    two_folders()
    put_folder("snap", 0)
    if starts_repaired { run_ok(apply_command) }
    for step in steps + [Linking.undo] {
      outside = (states("old"), states("snap"))
      match step {
        :repair => _ = run_command(apply_command)
        :repair_one(n) => _ = run_command("{apply_command} --only {scripts[n]}")
        :undo => _ = run_command(undo_command)
        :link_inside(n) => link(below("new", scripts[n]), "new/{n}")
        :link_outside(n) => link(below("new", scripts[n]), "snap/{n}")
        :move_link_outside(n) => main_host().run_function(() => {
          if io.exists("new/{n}") { io.rename("new/{n}", "snap/moved{n}") }
        })
        :merge_with_backup(n) => link(below("old", scripts[n]), below("new", scripts[n]))
        :remove_outside(n) => remove("snap/{n}")
      }

      if step is :repair | :repair_one(_) | :undo {
        expect (states("old"), states("snap")) == outside
      }
    }
  })
}

test "a running command doesn't change a file that has just got an outside name" with scenarios {
  on_machine(() => {
    put("old/a", "A", -9 * day, mode: 0o664)
    put("new/b", "B", 1)
    command: Str = each(apply_command, undo_command)
    var losses = 0, operation = 0
    loop {
      operation += 1
      put("new/a", "A", 0)
      if command == undo_command { run_ok(apply_command) }
      (_, linked) = sim.pause_at_file_operation(
        operation,
        1m,
        () => run_command(command),
        _ => {
          link("new/a", "./outside")
          state("./outside")
        },
      )

      if state("new/a") != (linked else break) { losses += 1 }
      remove("./outside")
      remove("./u")
    }

    // Linux can't change a file only if it has no new name, so the instants before its mode and its
    // date are set are still open. Setting a date takes two operations, to keep the access time.
    expect losses == 3
  })
}

// Nothing gains a right while a folder above it is still waiting to lose one.
import server/scenarios { CommandResult, main_host, read_file, run_command }
import ../histories { Entry }
import ../main { on_machine }
import ../samples { day }
import ../tree { Mode }
import ./machine {
  PathState, States, apply_command, as_applied, below, chmod, date_of, entries_in, link, mode_of,
  o_clock, output_of, put_all, put_folder, refuse_changes, run_ok, state, states, undo_command,
}
import ./rooms { Rights, careful_backup, is_as_in_old, june, may, two_folders }

// ---- A folder that refuses its mode ----

// Runs a command on a disk that refuses the first change after the record is saved. That's
// the mode of the first folder. `then_after` counts the changes up to any further refusal.
fn run_with_refusal(command: Str, then_after: [Int] = []) -> CommandResult {
  changes_to_save = 5
  refuse_changes([changes_to_save] + then_after)
  run_command(command)
}

test "nothing gains a right below a folder until it has lost one" with scenarios {
  on_machine(() => {
    two_folders()
    result = run_with_refusal(apply_command)
    expect result.exit_code == 1
    expect result.stdout.contains("    from old/contracts/\n  FAILED: ")
    expect result.stdout.contains("3 of 6 files repaired.\n1 of 2 folders repaired.\n")
    expect states("new/ep1") == states("old/ep1")
    for name in ["x", "y", "z"] {
      expect state("new/contracts/{name}") == (date_of("old/contracts/{name}"), 0o644)
    }

    if each(false, true) { chmod("new/contracts", 0o700) }
    run_ok(apply_command)
    expect is_as_in_old()
  })
}

// Whether anyone could read a contract that its group may change, which never was so.
fn is_exposed() -> Bool {
  (mode_of("new/contracts") & 0o005) != 0
    and entries_in("new/contracts").any(found => found.mode == 0o664)
}

test "a folder that refused its mode still waits in a run that lacks its backup" with scenarios {
  on_machine(() => {
    two_folders()
    careful_backup("jan")
    chmod("jan/contracts", 0o755)
    expect run_with_refusal(apply_command).exit_code == 1
    expect run_command("apply new jan --record u").exit_code == 1
    expect not is_exposed()
    run_ok("apply new jan old --record u")
    expect is_as_in_old()
  })
}

test "whatever else fails after a folder refuses its mode, the repair can be finished"
    with scenarios {
  on_machine(() => {
    two_folders()
    _ = run_with_refusal(apply_command, then_after: [each(0..30)])
    expect not is_exposed()
    refuse_changes([])
    run_ok(apply_command)
    expect is_as_in_old()
  })
}

test "a disk that can't sync a folder holds nothing up" with scenarios {
  on_machine(() => {
    two_folders()
    main_host().edit_disk(disk => { disk.can_sync_folders = false })
    run_ok(apply_command)
    expect is_as_in_old()
  })
}

// ---- A folder that wasn't chosen ----

test "nothing gains a right below a folder that's to lose one, but wasn't chosen" with scenarios {
  on_machine(() => {
    two_folders()
    chmod("old/contracts/y", 0o600)
    before = states("new")
    for _ in 0..2 {
      result = run_command("{apply_command} --only contracts/x --only contracts/y")
      expect result.exit_code == 1 and result.stdout.count("FAILED") == 1
      expect state("new/contracts") == (o_clock(15) + 5, 0o755)
      expect state("new/contracts/x") == (date_of("old/contracts/x"), 0o644)
      expect state("new/contracts/y") == state("old/contracts/y")
    }

    if each(false, true) {
      run_ok("{apply_command} {each("", "--only contracts")}")
      expect states("new/contracts") == states("old/contracts")
    }

    run_ok(undo_command)
    expect states("new") == before
  })
}

test "a hard-linked file waits for the folders above all of its names" with scenarios {
  on_machine(() => {
    two_folders()
    link("new/contracts/x", "new/alias")
    result = if each(false, true) {
      run_with_refusal(apply_command)
    } else {
      run_command("{apply_command} --only {each("alias", "contracts/x")}")
    }

    expect result.exit_code == 1 and not is_exposed()
    run_ok(apply_command)
    expect states("new/contracts") == states("old/contracts")
  })
}

// Makes the folders a and a/b and the file a/b/c, with these modes in the backup.
fn nested(saved: [Mode; 3]) {
  for n, (name, mode) in [("a/b/c", saved[2]), ("z", Mode(0o644))] {
    put_all("old", [Entry { path: name, contents: name, seconds: -(n + 1) * day, mode }])
    put_all("new", [Entry { path: name, contents: name, seconds: n, mode: 0o644 }])
  }

  put_folder("old/a", may, saved[0])
  put_folder("old/a/b", june, saved[1])
  put_folder("new/a", 0)
  put_folder("new/a/b", 0)
}

test "a plan shows what a folder that wasn't chosen holds up, and names it" with scenarios {
  on_machine(() => {
    nested([0o700, 0o775, 0o664])
    planned = output_of("plan new old --only a/b")
    expect planned.ends_with("""
        FAILED: its mode has to wait until a folder above it has lost a right

      0 of 1 file would be repaired.
      0 of 1 folder would be repaired.
      a/ has to lose a right before anything below it gains one, so choose it too.

      """)

    expect run_command("{apply_command} --only a/b").stdout == as_applied(planned)
    expect (state("new/a"), state("new/a/b")) == ((0, 0o755), (june, 0o755))
    run_ok("{apply_command} --only a")
    expect states("new/a") == states("old/a")
  })
}

// ---- Failures at any point ----

test "wherever apply or undo is cut short, no contract is exposed" with scenarios {
  on_machine(() => {
    two_folders()
    is_undo = each(false, true)
    if is_undo { run_ok(apply_command) }
    simulate(() => {
      _ = run_command(if is_undo { undo_command } else { apply_command })
    })

    expect not is_exposed()
  })
}

// Checks `new` on its way from one state to another, and then lets the command finish.
fn check_order_and_finish(command: Str, from: States, to: States) {
  now = states("new")
  has_gained = List.filled_by(now.size, n => (now[n].mode & ~from[n].mode & 0o777) != 0)
  has_to_lose = List.filled_by(now.size, n => (now[n].mode & ~to[n].mode & 0o777) != 0)
  for upper, folder in now {
    for lower, inner in now {
      if not inner.path.starts_with("{folder.path}/") { continue }
      expect not (has_gained[lower] and has_to_lose[upper])
      if command.starts_with("undo") { expect not (has_gained[upper] and has_to_lose[lower]) }
    }
  }

  run_ok(command)
  main_host().power_loss()
  expect states("new") == to
}

// `run` is given the command that's to go wrong.
fn check_order(saved: [Mode; 3], is_undo: Bool, run: fn(Str), may_be_stranded: Bool = false) {
  nested(saved)
  moved = states("new")
  mended = copy moved[..1] + states("old")[1..]
  if is_undo {
    run_ok(apply_command)
    run(undo_command)
    check_order_and_finish(
      undo_command,
      mended,
      if may_be_stranded { with_stranded(moved) } else { moved },
    )
  } else {
    run(apply_command)
    check_order_and_finish(apply_command, moved, mended)
    run_ok(undo_command)
    expect states("new") == moved
  }
}

// README.md has this limit: a folder stays halfway if undo couldn't record that, and was cut short.
fn with_stranded(moved: States) -> States {
  if (read_file("u") else "").contains("a step of an undo") { return moved }
  moved.map(was => {
    is_halfway = was.path is "a" | "a/b" and mode_of(below("new", was.path)) == 0o750
    if is_halfway { PathState { ..was, mode: 0o750 } } else { was }
  })
}

test "whatever fails, rights are lost above before they're gained below" with scenarios {
  set_time_limit(120s)
  on_machine(() => {
    saved: [Mode; 3] = each([0o770, 0o770, 0o660], [0o700, 0o775, 0o664], [0o775, 0o700, 0o600])
    check_order(
      saved,
      each(false, true),
      command => simulate(() => { _ = run_command(command) }),
      may_be_stranded: true,
    )
  })
}

type Passed = Int where 0 <= it < 24

fn run_with_two_refusals(command: Str, refusals: (Passed, Passed)) {
  (first, second) = refusals
  refuse_changes([first, second])
  _ = run_command(command)
  refuse_changes([])
}

test "rights are lost above first, for any modes and any two changes that the disk refuses" (
  rights: [Rights; 3],
  is_undo: Bool,
  refusals: (Passed, Passed),
) with scenarios {
  on_machine(() => {
    saved: [Mode; 3] = [rights[0] | 0o500, rights[1] | 0o500, rights[2] | 0o400]
    check_order(saved, is_undo, command => run_with_two_refusals(command, refusals))
  })
}

test "no folder is stranded halfway by a kill or a power cut alone" with scenarios {
  on_machine(() => {
    check_order([0o770, 0o770, 0o660], is_undo: true, command => {
      simulate(only: [:crash, :power_loss], () => { _ = run_command(command) })
    })
  })
}

test "a folder isn't stranded halfway if undo's first save fails, and then something else"
    with scenarios {
  on_machine(() => {
    check_order(
      [0o500, 0o502, 0o400],
      is_undo: true,
      command => run_with_two_refusals(command, (0, each(0..24))),
    )
  })
}

test "whatever fails while a part is held up, the whole can be finished and undone" with scenarios {
  on_machine(() => {
    check_order([0o700, 0o775, 0o664], is_undo: false, command => {
      simulate(() => { _ = run_command("{command} --only a/b") })
    })
  })
}

// What undo puts back, and what it leaves alone. Its order is tested in order.tests.
import io
import sim
import server/scenarios { CommandResult, main_host, read_file, run_command, write_file }
import ../histories { Access }
import ../main { lagos, on_machine }
import ../samples { day }
import ./machine {
  PathState, apply_command, below, chmod, date_of, link, listing, mode_of, o_clock, output_of, put,
  put_folder, remove, rename, run_ok, state, states, undo_command,
}
import ./rooms { add_line, edit_date, june, scripts, two_folders, writers_room }

// ---- Files ----

test "undo puts back what was there, and a second one changes nothing" with scenarios {
  on_machine(lagos, () => {
    writers_room()
    before = listing("new")
    run_ok("apply new copied old --record u")
    undone = run_command(undo_command)
    expect undone.exit_code == 0
    expect undone.stdout.contains(
      "pilot/draft\n  date 2025-02-07 15:00:00 -> 2026-03-14 15:00:00\n  mode 664 -> 644\n"
    )

    expect listing("new") == before
    expect run_command(undo_command) == CommandResult { stdout: "0 of 5 files put back.\n" }
    expect listing("new") == before
  })
}

test "undo leaves later work alone, and reports a file that has gone" with scenarios {
  on_machine(() => {
    writers_room()
    run_ok("apply new copied old --record u")
    put("new/bible", "Ada owns a buka.", 9 * day, mode: 0o600)
    put("new/ep2/form", "CALL SHEEP", -300 * day)
    put("new/pilot/draft", "INT. DANFO - DAY", -400 * day, mode: 0o400)
    remove("new/ep2/draft")
    undone = run_command(undo_command)
    expect undone.exit_code == 1
    expect undone.stderr == "dates-back: new/ep2/draft: no such file or folder\n"
    expect listing("new") == [
      "bible {9 * day}s 600 Ada owns a buka.",
      "ep2/form -300d 644 CALL SHEEP",
      "ideas 4s 644 A goat testifies.",
      "pilot/draft 0s 400 INT. DANFO - DAY",
      "pilot/form 1s 644 CALL SHEET",
    ]
  })
}

test "a repair that has been undone isn't undone again" with scenarios {
  on_machine(() => {
    writers_room()
    for command in ["apply new copied old --record u", undo_command] { run_ok(command) }
    chmod("new/bible", 0o600)
    before = listing("new")
    for command in ["apply new copied old --record u", undo_command] { run_ok(command) }
    expect listing("new") == before
  })
}

data Attempt { set_by_hand: Access, is_repaired: Bool }
type Attempts = List<Attempt> where it.size <= 4

test "each undo takes back just the repairs since the one before" (
  saved: Access,
  attempts: Attempts,
) with scenarios {
  on_machine(() => {
    for n, (name, seconds) in [("a", 0), ("b", 1), ("edited", day)] {
      put("old/{name}", name, -(n + 1) * day, saved.mode)
      put("new/{name}", name, seconds)
    }

    for command in [apply_command, undo_command] { run_ok(command) }
    for attempt in attempts {
      for name in ["a", "edited"] { chmod("new/{name}", attempt.set_by_hand.mode) }
      before = listing("new")
      if attempt.is_repaired { run_ok(apply_command) }
      run_ok(undo_command)
      expect listing("new") == before
    }
  })
}

test "undo keeps a lock that's set while it reads the file" with scenarios {
  on_machine(() => {
    put("old/a", "A", -9 * day, mode: 0o664)
    put("new/b", "B", 1)
    var losses = 0, operation = 0
    loop {
      operation += 1
      put("new/a", "A", 0)
      run_ok(apply_command)
      (_, lock) = sim.pause_at_file_operation(
        operation,
        1m,
        () => run_command(undo_command),
        _ => chmod("new/a", 0o600),
      )

      if lock is none { break }
      if mode_of("new/a") != 0o600 { losses += 1 }
      remove("u")
    }

    // Linux can't set a mode only if it's unchanged, so the instant before it's set is still open.
    expect losses == 1
  })
}

// ---- Folders ----

test "undo puts the folders back, and only once" with scenarios {
  on_machine(() => {
    two_folders()
    chmod("old/contracts", each(0o700, 0o770))
    before = states("new")
    run_ok(apply_command)
    expect output_of(undo_command).ends_with("""
      ep1/
        date 2025-06-01 10:00:00 -> 2026-03-14 15:00:02
        mode 2775 -> 755
      6 of 6 files put back.
      2 of 2 folders put back.

      """)

    expect states("new") == before
    chmod("new/ep1", 0o2775)
    expect output_of(undo_command) == "0 of 6 files put back.\n0 of 2 folders put back.\n"
  })
}

test "undo leaves alone a folder that has changed since its repair" with scenarios {
  on_machine(() => {
    two_folders()
    (files, contracts) = (listing("new"), state("new/contracts"))
    run_ok(apply_command)
    put("new/ep1/d", "INT. d", day)
    changed = date_of("new/ep1")
    expect output_of(undo_command).ends_with("""
      ep1/
        left alone: it has changed since the repair
      6 of 6 files put back.
      1 of 2 folders put back.

      """)

    expect listing("new")[..6] == files and state("new/contracts") == contracts
    expect state("new/ep1") == (changed, 0o2775)
  })
}

test "undo keeps a folder's mode that was set since, and reports one that has gone" with scenarios {
  on_machine(() => {
    two_folders()
    chmod("old/contracts", 0o770)
    run_ok(apply_command)
    chmod("new/contracts", 0o750)
    rename("new/ep1", "new/pilot")
    undone = run_command(undo_command)
    expect undone.exit_code == 1
    expect undone.stdout.contains("\nep1/\n  FAILED: no such file or folder\n")
    expect state("new/contracts") == (o_clock(15) + 5, 0o750)
  })
}

// ---- Hard links ----

test "undo leaves alone a file that was merged with a backup's, and says why" with scenarios {
  on_machine(() => {
    two_folders()
    (backup, moved) = (states("old"), states("new"))
    run_ok(apply_command)
    link("old/ep1/a", "new/ep1/a")
    undone = run_command(undo_command)
    expect states("old") == backup
    expect undone.exit_code == 1
    expect undone.stdout.contains("\nep1/a\n  FAILED: it has another name outside the folder\n")
    expect undone.stdout.contains("\n5 of 6 files put back.\n")
    expect states("new").filter(found => not moved.has(found)).map(found => found.path)
      == ["ep1", "ep1/a"]
  })
}

test "a later undo puts back the files of a snapshot that has been removed" with scenarios {
  on_machine(() => {
    two_folders()
    moved = states("new")
    run_ok(apply_command)
    for name in ["ep1", "contracts"] { put_folder("snap/{name}", 0) }
    for path in scripts { link(below("new", path), below("snap", path)) }
    undone = run_command(undo_command)
    expect listing("new") == listing("old") and mode_of("new/contracts") == 0o700
    expect undone.exit_code == 1 and undone.stdout.contains("\n0 of 6 files put back.\n")
    main_host().run_function(() => io.remove_tree("snap"))
    run_ok(undo_command)
    expect states("new") == moved
  })
}

test "undo keeps a folder closed over a linked file, and finishes once the links are gone"
    with scenarios {
  on_machine(() => {
    two_folders()
    moved = states("new")
    run_ok(apply_command)
    add_line("ep1/a")
    put_folder("new/ep1", june, 0o2775)  // An edit in place doesn't redate the folder.
    link("new/ep1/a", "./a")
    link("new/contracts/x", "./x")
    undone = run_command(undo_command)
    expect undone.exit_code == 1
    for path in ["ep1/a", "contracts/x"] {
      expect undone.stdout.contains("{path}\n  FAILED: it has another name outside the folder\n")
    }

    expect undone.stdout.contains(
      "\ncontracts/\n  FAILED: it stays closed until what's below it has been put back\n"
    )

    expect state("new/contracts") == (o_clock(15) + 5, 0o700)
    remove("./a")
    remove("./x")
    expect output_of(undo_command).contains("ep1/a\n  left alone: it was saved since the repair\n")
    edited = PathState { path: "ep1/a", date: edit_date, mode: 0o664 }
    expect states("new") == moved.map(was => if was.path == edited.path { edited } else { was })
  })
}

test "a second name inside the folder doesn't stop an undo" with scenarios {
  on_machine(() => {
    two_folders()
    moved = (states("new/ep1"), states("new/contracts"))
    run_ok(apply_command)
    link("new/ep1/a", "new/current")
    run_ok(undo_command)
    expect (states("new/ep1"), states("new/contracts")) == moved
  })
}

// ---- Refusals and failures ----

test "undo refuses another folder, and a record that's damaged or missing" with scenarios {
  on_machine(() => {
    writers_room()
    run_ok("apply new copied old --record u")
    write_file("torn.json", (read_file("u") else "").first_bytes(300))
    before = listing(".")
    (folder, record) = each(("old", "u"), ("new", "torn.json"), ("new", "none.json"))
    expect run_command("undo {folder} --record {record}").exit_code == 2
    expect listing(".") == before
  })
}

test "undo doesn't take --only" with scenarios {
  on_machine(() => {
    two_folders()
    run_ok("{apply_command} --only ep1")
    before = (states("new"), read_file("u"))
    expect run_command("{undo_command} --only ep1").exit_code == 2
    expect (states("new"), read_file("u")) == before
  })
}

test "undo can go on once a file is found again, and works from a read-only record" with scenarios {
  on_machine(() => {
    writers_room()
    before = listing("new")
    run_ok("apply new copied old --record u")
    rename("new/pilot", "new/mislaid")
    expect run_command(undo_command).exit_code == 1
    rename("new/mislaid", "new/pilot")
    chmod("u", 0o444)
    undone = run_command(undo_command)
    expect (undone.exit_code, undone.stderr) == (1, "dates-back: u: access is denied\n")
    expect listing("new") == before
  })
}

test "whatever fails during undo, a second one finishes it" with scenarios {
  on_machine(() => {
    writers_room()
    before = listing("new")
    run_ok("apply new copied old --record u")
    simulate(() => { _ = run_command(undo_command) })
    run_ok(undo_command)
    main_host().power_loss()
    expect listing("new") == before
  })
}

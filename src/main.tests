// These tests run the real main on a simulated machine. Those here are about a command as a whole,
// and scenes/ has the rest, by topic.
import sim
import server/scenarios {
  CommandResult, check_concurrent, main_host, read_file, run_command, write_file,
}
import ./histories { Entry, History }
import ./samples { day }
import ./scenes/machine {
  apply_command, as_applied, chmod, entries_in, listing, mode_of, output_of, put, put_all, remove,
  run_ok, states, undo_command,
}
import ./scenes/rooms {
  both_batches, is_as_in_old, repair_with_copy_dates, two_folders, writers_room,
}

// A zone other than UTC shows that times are printed in the local one.
pub const lagos = "WAT-1"

pub fn on_machine(zone: Str = "UTC", scene: fn()) {
  scenarios.run(main, autostart: false, settings: ["TZ={zone}"], scene)
}

const repaired: List<Text> = [
  "bible 7200s 600 Ada runs a buka.",
  "ep2/draft -29d 644 EXT. BALOGUN - NIGHT",
  "ep2/form -300d 644 CALL SHEET",
  "ideas 4s 644 A goat testifies.",
  "pilot/draft -400d 664 INT. DANFO - DAY",
  "pilot/form -390d 644 CALL SHEET",
]

test "apply makes the repairs that were planned, and changes nothing else" with scenarios {
  on_machine(() => {
    writers_room()
    (moved, backups) = (listing("new"), listing("old") + listing("copied"))
    planned = run_command("plan new copied old").stdout
    expect listing("new") == moved and listing("old") + listing("copied") == backups

    applied = run_command("apply new copied old --record u")
    expect applied.exit_code == 0
    expect applied.stdout == as_applied(planned)
    expect listing("new") == repaired and listing("old") + listing("copied") == backups
    expect (read_file("u") else "").contains("same contents as old/ep1/draft")
  })
}

test "a plan lists each repair with its evidence" with scenarios {
  on_machine(lagos, () => {
    writers_room()
    expect run_command("plan new copied old") == CommandResult {
      stdout: """
        The move: 5 files dated 2026-03-14 15:00:00 to 2026-03-14 15:00:04 +0100

        bible
          date kept: it was saved since the move
          mode 644 -> 600
            same contents as old/bible (same path)

        ep2/draft
          date 2026-03-14 15:00:02 -> 2026-02-12 15:00:01
            same contents as copied/ep2/draft (same path)
            that's a copy date too, but no backup has an older one

        ep2/form
          date 2026-03-14 15:00:03 -> 2025-05-18 15:00:00
            same contents as old/ep2/form (same path)
            passed over 2025-02-17 15:00:00 of old/ep1/form

        ideas
          left alone: no match

        pilot/draft
          date 2026-03-14 15:00:00 -> 2025-02-07 15:00:00
            same contents as old/ep1/draft (same name, in another folder)
            passed over the copy date 2026-02-12 15:00:00 of copied/pilot/draft
          mode 644 -> 664
            from the same copy

        pilot/form
          date 2026-03-14 15:00:01 -> 2025-02-17 15:00:00
            same contents as old/ep1/form (same name, in a moved folder, with 1 neighbor)

        5 of 6 files would be repaired.

        """,
    }
  })
}

test "a restored mode leaves out set-user-ID, and the report says so" with scenarios {
  on_machine(() => {
    two_folders()
    chmod("old/ep1/a", 0o4755)
    expect output_of(apply_command).contains("""
        mode 644 -> 755
          from the same copy
          without its set-user-ID and set-group-ID bits

      ep1/b
      """)

    expect mode_of("new/ep1/a") == 0o755
  })
}

test "nothing is repaired unless the record can be saved, outside the folders" with scenarios {
  on_machine(() => {
    writers_room()
    write_file("precious", "Not a record.")
    before = listing(".")
    record = each("precious", "missing/u", "new/u", "old/u")
    expect run_command("apply new copied old --record {record}").exit_code == 2
    expect listing(".") == before
  })
}

test "a disk without modes still gets its dates, and the modes are reported" with scenarios {
  on_machine(() => {
    put("old/a", "A", -9 * day, mode: 0o600)
    put("new/a", "A", 0)
    put("new/b", "B", 1)
    main_host().edit_disk(disk => { disk.fixed_mode = 0o644 })
    result = run_command(apply_command)
    expect result.exit_code == 1
    expect result.stderr == "dates-back: new/a: the mode couldn't be set\n"
    expect result.stdout.contains("  FAILED: the mode couldn't be set\n")
    expect listing("new") == ["a -9d 644 A", "b 1s 644 B"]
  })
}

test "a file that's saved at any point of a repair keeps a newer date" with scenarios {
  on_machine(() => {
    put("old/a", "draft 1", -9 * day)
    put("new/a", "draft 1", 0)
    put("new/b", "b", 1)
    operation = each(1..=90)
    (_, save) = sim.pause_at_file_operation(
      operation,
      1m,
      () => run_command(apply_command),
      _ => put("new/a", "draft 2", day),
    )

    if operation == 90 { expect save is none }  // So no operation was left out.
    now = listing("new")[0]
    expect if save is none { now == "a -9d 644 draft 1" } else { not now.starts_with("a -") }
  })
}

test "a second run changes nothing, with the same record or another" with scenarios {
  on_machine(() => {
    writers_room()
    run_ok("apply new copied old --record u")
    record = read_file("u")
    run_ok("apply new copied old --record {each("u", "other.json")}")
    expect listing("new") == repaired
    expect read_file("u") == record and read_file("other.json") is none
  })
}

test "another backup can be added later, and one undo takes back both runs" with scenarios {
  on_machine(() => {
    writers_room()
    before = listing("new")
    run_ok(apply_command)
    run_ok("apply new copied --record u")
    expect listing("new") == repaired
    run_ok(undo_command)
    expect listing("new") == before
  })
}

test "a plan that goes on from a record lists just what apply then does" with scenarios {
  on_machine(() => {
    repair_with_copy_dates()
    before = listing(".")
    arguments = "new {each("copied", "old", "copied old")} --record u"
    planned = run_command("plan {arguments}").stdout
    expect listing(".") == before
    expect run_command("apply {arguments}").stdout == as_applied(planned)
  })
}

test "what can't be read is reported, and the rest goes on" with scenarios {
  on_machine(() => {
    writers_room()
    put("old/bible", "Ada runs a buka.", -500 * day, mode: 0)
    result = run_command("plan new old")
    expect result.exit_code == 1
    expect result.stderr == "dates-back: old/bible: access is denied\n"
    expect result.stdout.ends_with("3 of 6 files would be repaired.\n")
  })
}

test "apply won't choose dates from a backup that it couldn't read in full, unless it's told to"
    with scenarios {
  on_machine(() => {
    writers_room()
    put("old/ep2/form", "CALL SHEET", -300 * day, mode: 0)
    before = listing("new")
    expect run_command("apply new copied old --record u").exit_code == 2
    expect listing("new") == before
    expect run_command("apply new copied old --record u --skip-unreadable").exit_code == 1
    expect listing("new").has("pilot/draft -400d 664 INT. DANFO - DAY")
  })
}

test "a backup has to exist, and to be apart from the folder" with scenarios {
  on_machine(() => {
    write_file("new/sub/a", "one")
    expect run_command("plan new").exit_code == 2
    expect run_command("plan new old")
      == CommandResult { exit_code: 2, stderr: "dates-back: old: no such file or folder\n" }

    (folder, backup) = each(("new", "new"), ("new", "new/sub"), ("new/sub", "new"))
    expect run_command("plan {folder} {backup}") == CommandResult {
      exit_code: 2,
      stderr: "dates-back: {backup}: a backup can't overlap the folder to repair\n",
    }
  })
}

test "the repairs stand if the disk is too full to mark them, and can be undone" with scenarios {
  on_machine(() => {
    two_folders()
    moved = states("new")

    // A trial shows how large the record is. Saving it again takes room for two.
    for command in [apply_command, undo_command] { run_ok(command) }
    size = (read_file("u") else panic("it was saved")).size
    remove("./u")
    main_host().edit_disk(disk => { disk.free_bytes = size * 3 / 2 })

    applied = run_command(apply_command)
    expect applied.stdout.contains("\n6 of 6 files repaired.\n2 of 2 folders repaired.\n")
    expect (applied.exit_code, applied.stderr) == (1, "dates-back: u: the disk is full\n")
    expect is_as_in_old()
    main_host().edit_disk(disk => { disk.free_bytes = 1_000_000 })
    run_ok(undo_command)
    expect states("new") == moved
  })
}

test "whatever fails during apply, it can be finished or undone" with scenarios {
  on_machine(() => {
    writers_room()
    before = listing("new")
    simulate(() => { _ = run_command("apply new copied old --record u") })
    if each(true, false) {
      run_ok("apply new copied old --record u")
      expect listing("new") == repaired
    }

    if read_file("u") is not none { run_ok(undo_command) }
    expect listing("new") == before
  })
}

table Concurrent | arguments: Str {
  plan           | "plan new old"
  apply          | "apply new old --record u"
  apply_part     | "apply new old --record u --only b"
  undo           | "undo new --record u"
}

test "two commands at once act as if one ran after the other" (
  first: Concurrent,
  second: Concurrent,
) with scenarios {
  set_time_limit(120s)
  on_machine(() => {
    put("old/a", "A", -9 * day, mode: 0o600)
    put("new/a", "A", 0)
    put("new/b", "B", 1)
    run_ok(apply_command)
    put("old/b", "B", -5 * day)
    check_concurrent(first.arguments, second.arguments, reads: ["plan new old"])
  })
}

fn expect_entries(top: Path, expected: [Entry]) {
  found = entries_in(top)
  expect found.size == expected.size
  for entry in expected {
    expect found.first_where(each => each.path == entry.path) == entry
  }
}

// The backups that each run is given.
table Runs           | backups: Str {
  careful_first      | "careful careless"
  careless_first     | "careless careful"
  careful_added      | "careless,careless careful"
  careful_later      | "careless,careful"
  careless_later     | "careful,careless"
  by_halves          | "first_half,second_half,careless"
  by_halves_reversed | "second_half,first_half,careless"
  stick_first        | "stick,stick careless,stick careless careful"
  stick_last         | "careful careless,stick"
}

test "a made-up history is repaired to what really happened, and undone" (
  history: History,
  runs: Runs,
) with scenarios {
  on_machine(lagos, () => {
    folders = history.folders()
    put_all("careful", folders.careful)
    put_all("careless", folders.careless)
    put_all("first_half", folders.first_half)
    put_all("second_half", folders.second_half)
    put_all("stick", folders.careful.map(entry => Entry { ..entry, mode: 0o777 }))
    put_all("new", folders.moved)
    var options = if history.is_named { both_batches } else { "" }
    for backups in runs.backups.split(',') {
      run_ok("apply new {backups} --record u {options}")
      options = ""
    }

    expect_entries("new", folders.repaired)
    run_ok(undo_command)
    expect_entries("new", folders.moved)
    expect_entries("careful", folders.careful)
    expect_entries("careless", folders.careless)
  })
}

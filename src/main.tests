// These tests run the real main on a simulated machine. Those here are about a command as a whole,
// and scenes/ has the rest, by topic.
import file_details
import io
import sim
import server/scenarios {
  CommandResult, check_concurrent, main_host, read_file, run_command, write_file,
}
import ./histories { Entry, History }
import ./samples { day }
import ./scenes/machine {
  PathState, States, apply_command, as_applied, below, chmod, date_of, entries_in, link, listing,
  o_clock, output_of, put, put_all, put_folder, remove, run_ok, state, states, undo_command,
}
import ./scenes/rooms {
  Rights, batch, both_batches, burst_line, bursts_in, careless_usb, first_day, is_as_in_old, march,
  may, repair_with_copy_dates, script, scripts, second_day, stamp_two_folders, two_folders,
  writers_room,
}

// A zone other than UTC shows that times are printed in the local one.
pub const lagos = "WAT-1"

pub fn on_machine(zone: Str = "UTC", scene: fn()) {
  scenarios.run(main, autostart: false, settings: ["TZ={zone}"], scene)
}

const repaired: List<Text> = [
  "bible 7200s 600 Ada runs a buka.",
  "ep2/draft -29d 644 EXT. BALOGUN - NIGHT",
  "ep2/form -300d 644 CALL SHEET",
  "ideas 4s 644 A goat testifies.",
  "pilot/draft -400d 664 INT. DANFO - DAY",
  "pilot/form -390d 644 CALL SHEET",
]

test "apply makes the repairs that were planned, and changes nothing else" with scenarios {
  on_machine(() => {
    writers_room()
    (moved, backups) = (listing("new"), listing("old") + listing("copied"))
    planned = run_command("plan new copied old").stdout
    expect listing("new") == moved and listing("old") + listing("copied") == backups

    applied = run_command("apply new copied old --record u")
    expect applied.exit_code == 0
    expect applied.stdout == as_applied(planned)
    expect listing("new") == repaired and listing("old") + listing("copied") == backups
    expect (read_file("u") else "").contains("same contents as old/ep1/draft")
  })
}

test "nothing is repaired unless the record can be saved, outside the folders" with scenarios {
  on_machine(() => {
    writers_room()
    write_file("precious", "Not a record.")
    before = listing(".")
    record = each("precious", "missing/u", "new/u", "old/u")
    expect run_command("apply new copied old --record {record}").exit_code == 2
    expect listing(".") == before
  })
}

test "a disk without modes still gets its dates, and the modes are reported" with scenarios {
  on_machine(() => {
    put("old/a", "A", -9 * day, mode: 0o600)
    put("new/a", "A", 0)
    put("new/b", "B", 1)
    main_host().edit_disk(disk => { disk.fixed_mode = 0o644 })
    result = run_command(apply_command)
    expect result.exit_code == 1
    expect result.stderr == "dates-back: new/a: the mode couldn't be set\n"
    expect result.stdout.contains("  FAILED: the mode couldn't be set\n")
    expect listing("new") == ["a -9d 644 A", "b 1s 644 B"]
  })
}

test "a file that's saved at any point of a repair keeps a newer date" with scenarios {
  on_machine(() => {
    put("old/a", "draft 1", -9 * day)
    put("new/a", "draft 1", 0)
    put("new/b", "b", 1)
    operation = each(1..=90)
    (_, save) = sim.pause_at_file_operation(
      operation,
      1m,
      () => run_command(apply_command),
      _ => put("new/a", "draft 2", day),
    )

    if operation == 90 { expect save is none }  // So no operation was left out.
    now = listing("new")[0]
    expect if save is none { now == "a -9d 644 draft 1" } else { not now.starts_with("a -") }
  })
}

test "a second run changes nothing, with the same record or another" with scenarios {
  on_machine(() => {
    writers_room()
    run_ok("apply new copied old --record u")
    record = read_file("u")
    run_ok("apply new copied old --record {each("u", "other.json")}")
    expect listing("new") == repaired
    expect read_file("u") == record and read_file("other.json") is none
  })
}

test "another backup can be added later, and one undo takes back both runs" with scenarios {
  on_machine(() => {
    writers_room()
    before = listing("new")
    run_ok(apply_command)
    run_ok("apply new copied --record u")
    expect listing("new") == repaired
    run_ok(undo_command)
    expect listing("new") == before
  })
}

test "a plan that goes on from a record lists just what apply then does" with scenarios {
  on_machine(() => {
    repair_with_copy_dates()
    before = listing(".")
    arguments = "new {each("copied", "old", "copied old")} --record u"
    planned = run_command("plan {arguments}").stdout
    expect listing(".") == before
    expect run_command("apply {arguments}").stdout == as_applied(planned)
  })
}

test "whatever fails during apply, it can be finished or undone" with scenarios {
  on_machine(() => {
    writers_room()
    before = listing("new")
    simulate(() => { _ = run_command("apply new copied old --record u") })
    if each(true, false) {
      run_ok("apply new copied old --record u")
      expect listing("new") == repaired
    }

    if read_file("u") is not none { run_ok(undo_command) }
    expect listing("new") == before
  })
}

table Concurrent | arguments: Str {
  plan           | "plan new old"
  apply          | "apply new old --record u"
  apply_part     | "apply new old --record u --only b"
  undo           | "undo new --record u"
}

test "two commands at once act as if one ran after the other" (
  first: Concurrent,
  second: Concurrent,
) with scenarios {
  set_time_limit(120s)
  on_machine(() => {
    put("old/a", "A", -9 * day, mode: 0o600)
    put("new/a", "A", 0)
    put("new/b", "B", 1)
    run_ok(apply_command)
    put("old/b", "B", -5 * day)
    check_concurrent(first.arguments, second.arguments, reads: ["plan new old"])
  })
}

test "a plan lists each repair with its evidence" with scenarios {
  on_machine(lagos, () => {
    writers_room()
    expect run_command("plan new copied old") == CommandResult {
      stdout: """
        The move: 5 files dated 2026-03-14 15:00:00 to 2026-03-14 15:00:04 +0100

        bible
          date kept: it was saved since the move
          mode 644 -> 600
            same contents as old/bible (same path)

        ep2/draft
          date 2026-03-14 15:00:02 -> 2026-02-12 15:00:01
            same contents as copied/ep2/draft (same path)
            that's a copy date too, but no backup has an older one

        ep2/form
          date 2026-03-14 15:00:03 -> 2025-05-18 15:00:00
            same contents as old/ep2/form (same path)
            passed over 2025-02-17 15:00:00 of old/ep1/form

        ideas
          left alone: no match

        pilot/draft
          date 2026-03-14 15:00:00 -> 2025-02-07 15:00:00
            same contents as old/ep1/draft (same name, in another folder)
            passed over the copy date 2026-02-12 15:00:00 of copied/pilot/draft
          mode 644 -> 664
            from the same copy

        pilot/form
          date 2026-03-14 15:00:01 -> 2025-02-17 15:00:00
            same contents as old/ep1/form (same name, in a moved folder, with 1 neighbor)

        5 of 6 files would be repaired.

        """,
    }
  })
}

test "hard links are one file, which is left alone if it has a name elsewhere" with scenarios {
  on_machine(() => {
    writers_room()
    link("new/ep2/form", "new/ep2/form2")
    link("new/pilot/draft", "copied/linked")
    output = run_command("plan new copied old").stdout
    expect output.contains("pilot/draft\n  left alone: it has another name outside the folder\n")
    expect output.ends_with("4 of 6 files would be repaired.\n")
  })
}

test "what can't be read is reported, and the rest goes on" with scenarios {
  on_machine(() => {
    writers_room()
    put("old/bible", "Ada runs a buka.", -500 * day, mode: 0)
    result = run_command("plan new old")
    expect result.exit_code == 1
    expect result.stderr == "dates-back: old/bible: access is denied\n"
    expect result.stdout.ends_with("3 of 6 files would be repaired.\n")
  })
}

test "apply won't choose dates from a backup that it couldn't read in full, unless it's told to"
    with scenarios {
  on_machine(() => {
    writers_room()
    put("old/ep2/form", "CALL SHEET", -300 * day, mode: 0)
    before = listing("new")
    expect run_command("apply new copied old --record u").exit_code == 2
    expect listing("new") == before
    expect run_command("apply new copied old --record u --skip-unreadable").exit_code == 1
    expect listing("new").has("pilot/draft -400d 664 INT. DANFO - DAY")
  })
}

test "a backup has to exist, and to be apart from the folder" with scenarios {
  on_machine(() => {
    write_file("new/sub/a", "one")
    expect run_command("plan new").exit_code == 2
    expect run_command("plan new old")
      == CommandResult { exit_code: 2, stderr: "dates-back: old: no such file or folder\n" }

    (folder, backup) = each(("new", "new"), ("new", "new/sub"), ("new/sub", "new"))
    expect run_command("plan {folder} {backup}") == CommandResult {
      exit_code: 2,
      stderr: "dates-back: {backup}: a backup can't overlap the folder to repair\n",
    }
  })
}

fn expect_entries(top: Path, expected: [Entry]) {
  found = entries_in(top)
  expect found.size == expected.size
  for entry in expected {
    expect found.first_where(each => each.path == entry.path) == entry
  }
}

// The backups that each run is given.
table Runs           | backups: Str {
  careful_first      | "careful careless"
  careless_first     | "careless careful"
  careful_added      | "careless,careless careful"
  careful_later      | "careless,careful"
  careless_later     | "careful,careless"
  by_halves          | "first_half,second_half,careless"
  by_halves_reversed | "second_half,first_half,careless"
  stick_first        | "stick,stick careless,stick careless careful"
  stick_last         | "careful careless,stick"
}

test "a made-up history is repaired to what really happened, and undone" (
  history: History,
  runs: Runs,
) with scenarios {
  on_machine(lagos, () => {
    folders = history.folders()
    put_all("careful", folders.careful)
    put_all("careless", folders.careless)
    put_all("first_half", folders.first_half)
    put_all("second_half", folders.second_half)
    put_all("stick", folders.careful.map(entry => Entry { ..entry, mode: 0o777 }))
    put_all("new", folders.moved)
    var options = if history.is_named { both_batches } else { "" }
    for backups in runs.backups.split(',') {
      run_ok("apply new {backups} --record u {options}")
      options = ""
    }

    expect_entries("new", folders.repaired)
    run_ok(undo_command)
    expect_entries("new", folders.moved)
    expect_entries("careful", folders.careful)
    expect_entries("careless", folders.careless)
  })
}

const whole_move = "The move: 6 files dated 2026-03-14 15:00:00 to 2026-03-14 15:00:05 +0000\n"
const all_of_ep1 = "ep1 ep1/a ep1/b ep1/c"
const episode_summary = "\n3 of 3 files repaired.\n1 of 1 folder repaired.\nThe undo record is u\n"

// Checks that these paths are as in `old`, and that the rest of `new` is as it was `before`.
fn expect_just(paths: Str, before: States) {
  expect states("new") == before.map(was => {
    if not paths.words().has(was.path) { return was }
    (date, mode) = state(below("old", was.path))
    PathState { ..was, date, mode }
  })
}

test "one folder can be repaired first, and the rest later" with scenarios {
  on_machine(() => {
    two_folders()
    before = states("new")
    planned = output_of("plan new old --only ep1")
    expect states("new") == before
    output = output_of("{apply_command} --only ep1")
    expect output == as_applied(planned)
    expect output.starts_with(whole_move) and output.ends_with(episode_summary)
    expect not output.contains("contracts")
    expect_just(all_of_ep1, before)

    expect output_of(apply_command).contains(
      "\n3 of 6 files repaired. 3 had dates from before the move.\n1 of 2 folders repaired.\n"
    )
    expect is_as_in_old()
    expect output_of(undo_command).ends_with("\n6 of 6 files put back.\n2 of 2 folders put back.\n")
    expect states("new") == before
  })
}

test "a file can be chosen without its folder, and a later run may choose others" with scenarios {
  on_machine(() => {
    two_folders()
    before = states("new")
    output = output_of("{apply_command} --only ep1/a")
    expect output.starts_with(whole_move)
    expect output.ends_with("\n1 of 1 file repaired.\nThe undo record is u\n")
    expect_just("ep1/a", before)
    expect output_of("{apply_command} --only contracts --only ep1/b")
      .contains("\n4 of 4 files repaired.\n1 of 1 folder repaired.\n")
    expect_just("ep1/a ep1/b contracts contracts/x contracts/y contracts/z", before)
  })
}

test "paths may overlap, and don't choose a folder whose name begins alike" with scenarios {
  on_machine(() => {
    two_folders()
    april = march + 31 * day
    put("old/ep10/d", "INT. d", april, 0o664)
    put_folder("old/ep10", april, 0o2775)
    put("new/ep10/d", "INT. d", o_clock(15) + 2)
    put_folder("new/ep10", o_clock(15) + 2)
    before = states("new")
    only = each("ep1/", "./ep1", "ep1/a --only ep1 --only ep1")
    expect output_of("{apply_command} --only {only}").ends_with(episode_summary)
    expect_just(all_of_ep1, before)
  })
}

test "neighbors that weren't chosen still settle a match" with scenarios {
  on_machine(() => {
    two_folders(old_episode: "draft")
    february_10 = o_clock(8) - 397 * day
    put("old/draft/form", "CALL SHEET", february_10, 0o664)
    put("old/contracts/form", "CALL SHEET", february_10 - 366 * day, 0o600)
    for name in ["ep1", "contracts"] { put("new/{name}/form", "CALL SHEET", o_clock(15) + 2) }
    stamp_two_folders(old_episode: "draft")
    form = PathState { path: "ep1/form", date: february_10, mode: 0o664 }
    expected = states("new").map(was => if was.path == form.path { form } else { was })
    run_ok("{apply_command} --only ep1/form")
    expect run_command("{apply_command} --only draft").exit_code == 2
    expect states("new") == expected
  })
}

test "any name of a hard-linked file chooses it" with scenarios {
  on_machine(() => {
    two_folders()
    link("new/ep1/a", "new/twin")
    output = output_of("{apply_command} --only twin")
    expect output.contains("\nep1/a\n") and output.contains("\n1 of 1 file repaired.\n")
    expect state("new/twin") == state("old/ep1/a")
  })
}

test "an earlier run's copy dates can be replaced a part at a time" with scenarios {
  on_machine(() => {
    two_folders()
    careless_usb()
    before = states("new")
    run_ok("apply new usb --record u")
    with_copy_dates = states("new")
    expect with_copy_dates[1..] == states("usb")[1..]
    run_ok("apply new usb old --record u --only ep1")
    expect_just(all_of_ep1, with_copy_dates)
    run_ok("apply new usb old --record u")
    expect is_as_in_old()
    run_ok(undo_command)
    expect states("new") == before
  })
}

test "a path that isn't a file or a folder below the top is refused" with scenarios {
  on_machine(() => {
    two_folders()
    main_host().run_function(() => file_details.make_symlink("ep1", "new/latest"))
    put_folder("empty", may)  // This backup shows no move.
    before = states("new")
    path = each("ep", "new/ep1", "/ep1", "ep1/../ep1", ".", "", "ep1/a/", "latest", "latest/a")
    for command in [apply_command, "plan new old", "apply new empty --record u"] {
      for others in ["", "--only ep1 --moved-mode 644"] {
        expect run_command("{command} {others} --only '{path}'") == CommandResult {
          exit_code: 2,
          stderr: "dates-back: --only \"{path}\": no ordinary file or folder has that path in new\n",
        }
      }
    }

    expect states("new") == before and read_file("u") is none
  })
}

test "the hint about the move's mode goes by what's chosen, but other bursts don't" with scenarios {
  on_machine(() => {
    two_folders()
    batch("d", 4, day + o_clock(9))
    chmod("new/ep1", 0o750)
    chmod("new/ep1/b", 0o600)
    (only, has_hint) = each(("ep1/a", false), ("contracts", false), ("ep1/b", true))
    output = output_of("plan new old --only {only}")
    expect output.contains("--moved-mode") == has_hint
    expect bursts_in(output) == [burst_line(4, "{first_day} {second_day}")]
  })
}

test "what can't be read stops a repair even if it wasn't chosen" with scenarios {
  on_machine(() => {
    two_folders()
    chmod("new/contracts", 0)
    result = run_command("{apply_command} --only {each("ep1", "contracts/x")}")
    expect result.exit_code == 2 and result.stderr.contains("new/contracts: access is denied")
    expect read_file("u") is none
  })
}

test "a file or a folder from before the move isn't taken for one that a part repaired"
    with scenarios {
  on_machine(() => {
    // These have the contents and the dates that contracts/x and ep1/stills are about to get.
    put("new/spare", "INT. x", -427 * day)
    put_folder("new/inbox", may)
    put_folder("old/inbox", march)
    put_folder("new/ep1/stills", o_clock(15))
    put_folder("old/ep1/stills", may)
    two_folders()
    if each(false, true) {
      expect run_command("{apply_command} --only contracts/x --only ep1").exit_code == 1
    }

    run_ok(apply_command)
    expect (state("new/contracts/x"), date_of("new/ep1/stills")) == ((-427 * day, 0o664), may)
    expect (state("new/spare"), date_of("new/inbox")) == ((-427 * day, 0o644), may)
  })
}

test "a run after a part finds no batch that the first one didn't" with scenarios {
  on_machine(() => {
    // Without the idea, the pace would be quick, and the last pair would outnumber any other run.
    put("new/idea", "A goat testifies.", o_clock(14))
    for n, offset in [1, 200, 400] { script("s{n}", o_clock(15) + offset) }
    batch("d", 2, o_clock(16), mode: 0o666)
    if each(false, true) { run_ok("{apply_command} --only s0") }
    run_ok(apply_command)
    for n in 0..3 { expect state("new/s{n}") == state("old/s{n}") }
  })
}

// Each run's two paths, by their places in a listing.
type Parts = List<[u8; 2]> where it.size <= 3

test "some parts and then the whole end as one run would, and each changes just what's chosen" (
  history: History,
  parts: Parts,
  folder_rights: [Rights; 2],
  has_earlier_run: Bool,
) with scenarios {
  set_time_limit(120s)
  on_machine(lagos, () => {
    folders = history.folders()
    put_all("careful", folders.careful)
    put_all("careless", folders.careless)
    put_all("new", folders.moved)
    put_all("whole", folders.moved)
    for n, name in ["pilot", "finale"] {
      put_folder("careful/{name}", may, folder_rights[n] | 0o500)
      put_folder("new/{name}", 0)
      put_folder("whole/{name}", 0)
    }

    for top in ["new", "whole"] {
      for name in ["done", "drafts"] { put_folder("./{top}/{name}", 0) }
      put_folder("./{top}", 0)
    }

    moved = states("new")
    spans = if history.is_named { both_batches } else { "" }
    if has_earlier_run {
      run_ok("apply new careless --record u {spans}")
      run_ok("apply whole careless --record w {spans}")
    }

    run_ok("apply whole careless careful --record w {spans}")
    whole = states("whole")
    command = "apply new careless careful --record u {spans}"
    for places in parts {
      only = places.map(place => moved[1 + Int(place) % (moved.size - 1)].path)
      (expected, is_held) = after_part(states("new"), whole, only)
      result = run_command("{command} --only {only.join(" --only ")}")
      expect states("new") == expected
      expect result.exit_code == if is_held { 1 } else { 0 }
    }

    run_ok(command)
    expect states("new") == whole
    run_ok(undo_command)
    expect states("new") == moved
  })
}

// Returns what --only should leave, given what a `whole` run does, and whether a mode has to wait.
fn after_part(now: States, whole: States, only: [Text]) -> (States, Bool) {
  var expected = copy now, too_open = List<Text>(), is_held = false
  for n, wanted in whole {
    (path, mode, had) = (wanted.path, wanted.mode, now[n].mode)
    if not only.any(chosen => "{path}/".starts_with("{chosen}/")) {
      if (had & ~mode) != 0 { too_open.push(path) }
    } else if (mode & ~had) != 0 and too_open.any(folder => path.starts_with("{folder}/")) {
      expected[n] = PathState { ..wanted, mode: had }
      is_held = true
    } else {
      expected[n] = wanted
    }
  }

  (expected, is_held)
}

type Script = Int where 0 <= it < 3

type Linking =
  | repair
  | repair_one(Script)
  | undo
  | link_inside(Script)
  | link_outside(Script)
  | move_link_outside(Script)
  | merge_with_backup(Script)
  | remove_outside(Script)

type Linkings = List<Linking> where it.size <= 8

test "however files are linked between commands, none changes anything outside the folder" (
  steps: Linkings,
  starts_repaired: Bool,
) with scenarios {
  on_machine(() => {
    two_folders()
    put_folder("snap", 0)
    if starts_repaired { run_ok(apply_command) }
    for step in steps + [Linking.undo] {
      outside = (states("old"), states("snap"))
      match step {
        :repair => _ = run_command(apply_command)
        :repair_one(n) => _ = run_command("{apply_command} --only {scripts[n]}")
        :undo => _ = run_command(undo_command)
        :link_inside(n) => link(below("new", scripts[n]), "new/{n}")
        :link_outside(n) => link(below("new", scripts[n]), "snap/{n}")
        :move_link_outside(n) => main_host().run_function(() => {
          if io.exists("new/{n}") { io.rename("new/{n}", "snap/moved{n}") }
        })
        :merge_with_backup(n) => link(below("old", scripts[n]), below("new", scripts[n]))
        :remove_outside(n) => remove("snap/{n}")
      }

      if step is :repair | :repair_one(_) | :undo {
        expect (states("old"), states("snap")) == outside
      }
    }
  })
}

test "a running command doesn't change a file that has just got an outside name" with scenarios {
  on_machine(() => {
    put("old/a", "A", -9 * day, mode: 0o664)
    put("new/b", "B", 1)
    command: Str = each(apply_command, undo_command)
    var losses = 0, operation = 0
    loop {
      operation += 1
      put("new/a", "A", 0)
      if command == undo_command { run_ok(apply_command) }
      (_, linked) = sim.pause_at_file_operation(
        operation,
        1m,
        () => run_command(command),
        _ => {
          link("new/a", "./outside")
          state("./outside")
        },
      )

      if state("new/a") != (linked else break) { losses += 1 }
      remove("./outside")
      remove("./u")
    }

    // Linux can't change a file only if it has no new name, so the instants before its mode and its
    // date are set are still open. Setting a date takes two operations, to keep the access time.
    expect losses == 3
  })
}

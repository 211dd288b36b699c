// Repairing a part at a time, with --only.
import file_details
import server/scenarios { CommandResult, main_host, read_file, run_command }
import ../histories { History }
import ../main { lagos, on_machine }
import ../samples { day }
import ./machine {
  PathState, States, apply_command, as_applied, below, chmod, date_of, link, o_clock, output_of,
  put, put_all, put_folder, run_ok, state, states, undo_command,
}
import ./rooms {
  Rights, batch, both_batches, burst_line, bursts_in, careless_usb, first_day, is_as_in_old, march,
  may, script, second_day, stamp_two_folders, two_folders,
}

const whole_move = "The move: 6 files dated 2026-03-14 15:00:00 to 2026-03-14 15:00:05 +0000\n"
const all_of_ep1 = "ep1 ep1/a ep1/b ep1/c"
const episode_summary = "\n3 of 3 files repaired.\n1 of 1 folder repaired.\nThe undo record is u\n"

// Checks that these paths are as in `old`, and that the rest of `new` is as it was `before`.
fn expect_just(paths: Str, before: States) {
  expect states("new") == before.map(was => {
    if not paths.words().has(was.path) { return was }
    (date, mode) = state(below("old", was.path))
    PathState { ..was, date, mode }
  })
}

test "one folder can be repaired first, and the rest later" with scenarios {
  on_machine(() => {
    two_folders()
    before = states("new")
    planned = output_of("plan new old --only ep1")
    expect states("new") == before
    output = output_of("{apply_command} --only ep1")
    expect output == as_applied(planned)
    expect output.starts_with(whole_move) and output.ends_with(episode_summary)
    expect not output.contains("contracts")
    expect_just(all_of_ep1, before)

    expect output_of(apply_command).contains(
      "\n3 of 6 files repaired. 3 had dates from before the move.\n1 of 2 folders repaired.\n"
    )
    expect is_as_in_old()
    expect output_of(undo_command).ends_with("\n6 of 6 files put back.\n2 of 2 folders put back.\n")
    expect states("new") == before
  })
}

test "a file can be chosen without its folder, and a later run may choose others" with scenarios {
  on_machine(() => {
    two_folders()
    before = states("new")
    output = output_of("{apply_command} --only ep1/a")
    expect output.starts_with(whole_move)
    expect output.ends_with("\n1 of 1 file repaired.\nThe undo record is u\n")
    expect_just("ep1/a", before)
    expect output_of("{apply_command} --only contracts --only ep1/b")
      .contains("\n4 of 4 files repaired.\n1 of 1 folder repaired.\n")
    expect_just("ep1/a ep1/b contracts contracts/x contracts/y contracts/z", before)
  })
}

test "paths may overlap, and don't choose a folder whose name begins alike" with scenarios {
  on_machine(() => {
    two_folders()
    april = march + 31 * day
    put("old/ep10/d", "INT. d", april, 0o664)
    put_folder("old/ep10", april, 0o2775)
    put("new/ep10/d", "INT. d", o_clock(15) + 2)
    put_folder("new/ep10", o_clock(15) + 2)
    before = states("new")
    only = each("ep1/", "./ep1", "ep1/a --only ep1 --only ep1")
    expect output_of("{apply_command} --only {only}").ends_with(episode_summary)
    expect_just(all_of_ep1, before)
  })
}

test "neighbors that weren't chosen still settle a match" with scenarios {
  on_machine(() => {
    two_folders(old_episode: "draft")
    february_10 = o_clock(8) - 397 * day
    put("old/draft/form", "CALL SHEET", february_10, 0o664)
    put("old/contracts/form", "CALL SHEET", february_10 - 366 * day, 0o600)
    for name in ["ep1", "contracts"] { put("new/{name}/form", "CALL SHEET", o_clock(15) + 2) }
    stamp_two_folders(old_episode: "draft")
    form = PathState { path: "ep1/form", date: february_10, mode: 0o664 }
    expected = states("new").map(was => if was.path == form.path { form } else { was })
    run_ok("{apply_command} --only ep1/form")
    expect run_command("{apply_command} --only draft").exit_code == 2
    expect states("new") == expected
  })
}

test "any name of a hard-linked file chooses it" with scenarios {
  on_machine(() => {
    two_folders()
    link("new/ep1/a", "new/twin")
    output = output_of("{apply_command} --only twin")
    expect output.contains("\nep1/a\n") and output.contains("\n1 of 1 file repaired.\n")
    expect state("new/twin") == state("old/ep1/a")
  })
}

test "an earlier run's copy dates can be replaced a part at a time" with scenarios {
  on_machine(() => {
    two_folders()
    careless_usb()
    before = states("new")
    run_ok("apply new usb --record u")
    with_copy_dates = states("new")
    expect with_copy_dates[1..] == states("usb")[1..]
    run_ok("apply new usb old --record u --only ep1")
    expect_just(all_of_ep1, with_copy_dates)
    run_ok("apply new usb old --record u")
    expect is_as_in_old()
    run_ok(undo_command)
    expect states("new") == before
  })
}

test "a path that isn't a file or a folder below the top is refused" with scenarios {
  on_machine(() => {
    two_folders()
    main_host().run_function(() => file_details.make_symlink("ep1", "new/latest"))
    put_folder("empty", may)  // This backup shows no move.
    before = states("new")
    path = each("ep", "new/ep1", "/ep1", "ep1/../ep1", ".", "", "ep1/a/", "latest", "latest/a")
    for command in [apply_command, "plan new old", "apply new empty --record u"] {
      for others in ["", "--only ep1 --moved-mode 644"] {
        expect run_command("{command} {others} --only '{path}'") == CommandResult {
          exit_code: 2,
          stderr: "dates-back: --only \"{path}\": no ordinary file or folder has that path in new\n",
        }
      }
    }

    expect states("new") == before and read_file("u") is none
  })
}

test "the hint about the move's mode goes by what's chosen, but other bursts don't" with scenarios {
  on_machine(() => {
    two_folders()
    batch("d", 4, day + o_clock(9))
    chmod("new/ep1", 0o750)
    chmod("new/ep1/b", 0o600)
    (only, has_hint) = each(("ep1/a", false), ("contracts", false), ("ep1/b", true))
    output = output_of("plan new old --only {only}")
    expect output.contains("--moved-mode") == has_hint
    expect bursts_in(output) == [burst_line(4, "{first_day} {second_day}")]
  })
}

test "what can't be read stops a repair even if it wasn't chosen" with scenarios {
  on_machine(() => {
    two_folders()
    chmod("new/contracts", 0)
    result = run_command("{apply_command} --only {each("ep1", "contracts/x")}")
    expect result.exit_code == 2 and result.stderr.contains("new/contracts: access is denied")
    expect read_file("u") is none
  })
}

test "a file or a folder from before the move isn't taken for one that a part repaired"
    with scenarios {
  on_machine(() => {
    // These have the contents and the dates that contracts/x and ep1/stills are about to get.
    put("new/spare", "INT. x", -427 * day)
    put_folder("new/inbox", may)
    put_folder("old/inbox", march)
    put_folder("new/ep1/stills", o_clock(15))
    put_folder("old/ep1/stills", may)
    two_folders()
    if each(false, true) {
      expect run_command("{apply_command} --only contracts/x --only ep1").exit_code == 1
    }

    run_ok(apply_command)
    expect (state("new/contracts/x"), date_of("new/ep1/stills")) == ((-427 * day, 0o664), may)
    expect (state("new/spare"), date_of("new/inbox")) == ((-427 * day, 0o644), may)
  })
}

test "a run after a part finds no batch that the first one didn't" with scenarios {
  on_machine(() => {
    // Without the idea, the pace would be quick, and the last pair would outnumber any other run.
    put("new/idea", "A goat testifies.", o_clock(14))
    for n, offset in [1, 200, 400] { script("s{n}", o_clock(15) + offset) }
    batch("d", 2, o_clock(16), mode: 0o666)
    if each(false, true) { run_ok("{apply_command} --only s0") }
    run_ok(apply_command)
    for n in 0..3 { expect state("new/s{n}") == state("old/s{n}") }
  })
}

// Each run's two paths, by their places in a listing.
type Parts = List<[u8; 2]> where it.size <= 3

// Returns what --only should leave, given what a `whole` run does, and whether a mode has to wait.
fn after_part(now: States, whole: States, only: [Text]) -> (States, Bool) {
  var expected = copy now, too_open = List<Text>(), is_held = false
  for n, wanted in whole {
    (path, mode, had) = (wanted.path, wanted.mode, now[n].mode)
    if not only.any(chosen => "{path}/".starts_with("{chosen}/")) {
      if (had & ~mode) != 0 { too_open.push(path) }
    } else if (mode & ~had) != 0 and too_open.any(folder => path.starts_with("{folder}/")) {
      expected[n] = PathState { ..wanted, mode: had }
      is_held = true
    } else {
      expected[n] = wanted
    }
  }

  (expected, is_held)
}

test "some parts and then the whole end as one run would, and each changes just what's chosen" (
  history: History,
  parts: Parts,
  folder_rights: [Rights; 2],
  has_earlier_run: Bool,
) with scenarios {
  set_time_limit(120s)
  on_machine(lagos, () => {
    folders = history.folders()
    put_all("careful", folders.careful)
    put_all("careless", folders.careless)
    put_all("new", folders.moved)
    put_all("whole", folders.moved)
    for n, name in ["pilot", "finale"] {
      put_folder("careful/{name}", may, folder_rights[n] | 0o500)
      put_folder("new/{name}", 0)
      put_folder("whole/{name}", 0)
    }

    for top in ["new", "whole"] {
      for name in ["done", "drafts"] { put_folder("./{top}/{name}", 0) }
      put_folder("./{top}", 0)
    }

    moved = states("new")
    spans = if history.is_named { both_batches } else { "" }
    if has_earlier_run {
      run_ok("apply new careless --record u {spans}")
      run_ok("apply whole careless --record w {spans}")
    }

    run_ok("apply whole careless careful --record w {spans}")
    whole = states("whole")
    command = "apply new careless careful --record u {spans}"
    for places in parts {
      only = places.map(place => moved[1 + Int(place) % (moved.size - 1)].path)
      (expected, is_held) = after_part(states("new"), whole, only)
      result = run_command("{command} --only {only.join(" --only ")}")
      expect states("new") == expected
      expect result.exit_code == if is_held { 1 } else { 0 }
    }

    run_ok(command)
    expect states("new") == whole
    run_ok(undo_command)
    expect states("new") == moved
  })
}

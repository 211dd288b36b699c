// What careless backups give, and how a better one replaces that in a later run.
import server/scenarios { run_command }
import ../main { lagos, on_machine }
import ../samples { day }
import ./machine {
  apply_command, chmod, date_of, listing, o_clock, output_of, put, put_folder, rename, run_ok,
  state, states, undo_command,
}
import ./rooms {
  both_days, careful_backup, careless_usb, february_20, first_day, is_as_in_old, july, june,
  redated, repair_with_copy_dates, second_day, three_drafts, two_days, two_folders,
}

// ---- Careless backups ----

test "a careless backup that was made alongside the move still has copy dates" with scenarios {
  on_machine(() => {
    put("old/first", "draft 1", -90 * day)
    for n in 1..=4 {
      put("copied/{n}", "draft {n}", n - 2)
      put("new/{n}", "draft {n}", n - 1)
    }

    run_ok("apply new copied old --record u")
    expect listing("new")[0] == "1 -90d 644 draft 1"
  })
}

test "a careful backup of a careless one is trusted no more than that one" with scenarios {
  on_machine(lagos, () => {
    put("old/first", "A", -90 * day, mode: 0o600)
    for n, (name, contents) in [("a", "A"), ("b", "B"), ("empty", "")] {
      put("copied/{name}", contents, -30 * day - n)
      put("new/{name}", contents, n)
    }

    put("one/a", "A", -30 * day)
    put("other/empty", "", -30 * day - 2)
    output = run_command("apply new one other copied old --record u").stdout
    expect listing("new") == ["a -90d 600 A", "b -30d 644 B", "empty 2s 644 "]
    expect output.contains("passed over the copy date 2026-02-12 15:00:00 of one/a\n")
  })
}

test "a backup on a disk without modes gives dates, but no modes" with scenarios {
  on_machine(() => {
    for n in 1..=5 {
      put("stick/{n}", "draft {n}", -n * day, mode: 0o777)
      put("new/{n}", "draft {n}", n)
    }

    output = run_command("plan new stick").stdout
    expect output.ends_with("5 of 5 files would be repaired.\n") and not output.contains("mode")
  })
}

test "a read-only file doesn't make a disk without modes look as if it had them" with scenarios {
  on_machine(() => {
    for n in 1..=5 {
      put("stick/{n}", "draft {n}", -n * day, mode: if n == 3 { 0o555 } else { 0o777 })
      put("new/{n}", "draft {n}", n)
    }

    run_ok("apply new stick --record u")
    expect listing("new") == List.filled_by(5, n => "{n + 1} -{n + 1}d 644 draft {n + 1}")
  })
}

test "a backup without modes only gives folders their dates" with scenarios {
  on_machine(() => {
    two_folders()
    careful_backup("old", mode: 0o777)
    for name in ["ep1", "contracts"] { chmod("old/{name}", 0o777) }
    run_ok(apply_command)
    expect (state("new/ep1"), state("new/contracts")) == ((june, 0o755), (july, 0o755))
  })
}

// ---- A better backup that turns up ----

const as_moved: List<Text> = ["1 1s 644 draft 1", "2 2s 644 draft 2", "3 3s 644 draft 3"]
const as_written: List<Text> = ["1 -100d 664 draft 1", "2 -200d 664 draft 2", "3 -300d 664 draft 3"]

test "an earlier run's copy dates give way to a backup that turns up later" with scenarios {
  on_machine(lagos, () => {
    repair_with_copy_dates()
    output = run_command("apply new {each("copied old", "old")} --record u").stdout
    expect output.contains("""
      1
        date 2026-02-12 14:59:59 -> 2025-12-04 15:00:00
          same contents as old/1 (same path, with 2 neighbors)
          that replaces the copy date from an earlier run
      """)

    expect output.ends_with("3 of 3 files repaired.\nThe undo record is u\n")
    expect listing("new") == as_written
    run_ok(undo_command)
    expect listing("new") == as_moved
  })
}

test "a restored date gives way if a later backup shows it to be a copy date" with scenarios {
  on_machine(() => {
    three_drafts()
    put("one/1", "draft 1", -30 * day - 1)
    run_ok("apply new one --record u")
    run_ok("apply new one copied old --record u")
    expect listing("new") == as_written
  })
}

test "a copy date is replaced after a rename or a chmod, but not after a save" with scenarios {
  on_machine(() => {
    repair_with_copy_dates()
    put("new/1", "draft 1", day)
    put("new/2", "draft 2", -30 * day - 2, mode: 0o600)
    rename("new/3", "new/final")
    run_ok("apply new copied old --record u")
    expect listing("new")
      == ["1 86400s 664 draft 1", "2 -200d 600 draft 2", "final -300d 664 draft 3"]
  })
}

test "a copy date is still replaced once it's between two spans" with scenarios {
  on_machine(() => {
    two_days()
    for n in 0..4 { put("copied/d{n}", "INT. d{n}", o_clock(22) + n) }
    run_ok("apply new copied --record u {second_day}")
    expect date_of("new/d0") == o_clock(22)
    expect output_of("apply new copied old --record u {first_day} {second_day}")
      .contains("that replaces the copy date from an earlier run")
    expect redated() == both_days
  })
}

test "a later backup gives the modes that the first one didn't have" with scenarios {
  on_machine(() => {
    for n in 1..=5 {
      put("stick/{n}", "draft {n}", -n * day, mode: 0o777)
      put("old/{n}", "draft {n}", -n * day, mode: 0o600)
      put("new/{n}", "draft {n}", n)
    }

    run_ok("apply new stick --record u")
    output = run_command("apply new stick old --record u").stdout
    expect listing("new") == List.filled_by(5, n => "{n + 1} -{n + 1}d 600 draft {n + 1}")
    expect output.contains("1\n  date kept: an earlier run restored it\n  mode 644 -> 600\n")
  })
}

test "a later run replaces the dates that folders got from a careless backup" with scenarios {
  on_machine(() => {
    two_folders()
    careless_usb()
    before = states("new")
    run_ok("apply new usb --record u")
    for name in ["ep1", "contracts"] { expect state("new/{name}") == (february_20, 0o755) }
    run_ok("apply new usb old --record u")
    expect is_as_in_old()
    run_ok(undo_command)
    expect states("new") == before
  })
}

test "a folder's date is replaced after a rename, but only if the record gave it" with scenarios {
  on_machine(() => {
    two_folders()
    careless_usb()
    put_folder("new/contracts", february_20)
    run_ok("apply new usb --record u")
    rename("new/ep1", "new/pilot")
    run_ok("apply new usb old --record u")
    expect (state("new/pilot"), state("new/contracts")) == ((june, 0o2775), (february_20, 0o700))
  })
}

test "whatever fails while copy dates are replaced, it can be finished or undone" with scenarios {
  on_machine(() => {
    repair_with_copy_dates()
    simulate(() => { _ = run_command(apply_command) })
    if each(true, false) {
      run_ok(apply_command)
      expect listing("new") == as_written
    }

    run_ok(undo_command)
    expect listing("new") == as_moved
  })
}

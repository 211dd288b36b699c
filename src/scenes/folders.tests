// Which date and mode a folder gets. Its locks are tested in locks.tests.
import file_details
import io
import sim
import server/scenarios { main_host, read_file, run_command }
import ../main { on_machine }
import ../samples { at, day }
import ./machine {
  apply_command, chmod, date_of, entries_in, mode_of, o_clock, output_of, put, put_folder,
  put_record, remove, rename, run_ok, state, states, undo_command,
}
import ./rooms {
  add_file, add_folder, batch, careful_backup, careless_usb, february_20, is_as_in_old, july, june,
  march, may, stamp_two_folders, two_folders,
}

// ---- Dates and modes ----

const both_entries = """
  contracts/
    date 2026-03-14 15:00:05 -> 2025-07-01 10:00:00
      same names as old/contracts/
    mode 755 -> 700
      from old/contracts/

  ep1/
    date 2026-03-14 15:00:02 -> 2025-06-01 10:00:00
      same names as old/ep1/
    mode 755 -> 2775
      from old/ep1/
  """

test "a plan lists the folders after the files" with scenarios {
  on_machine(() => {
    two_folders()
    before = states("new")
    summary = "6 of 6 files would be repaired.\n2 of 2 folders would be repaired.\n"
    expect output_of("plan new old").ends_with("the same copy\n\n{both_entries}\n\n{summary}")
    expect states("new") == before
  })
}

test "a folder without a match is only listed if it has the move's date" with scenarios {
  on_machine(() => {
    two_folders()
    (offset, is_listed) = each((-3, false), (-2, true), (7, true), (8, false))
    put_folder("new/ideas", o_clock(15) + offset)
    output = output_of("plan new old")
    expect output.contains("ideas/\n  left alone: no match\n") == is_listed
    expect output.ends_with("2 of 3 folders would be repaired.\n")
  })
}

test "folders get their dates and modes back, but the top is left alone" with scenarios {
  on_machine(() => {
    two_folders()
    backup = states("old")
    summary = "6 of 6 files repaired.\n2 of 2 folders repaired.\nThe undo record is u\n"
    expect output_of(apply_command).ends_with("{both_entries}\n\n{summary}")
    record = read_file("u")
    for _ in 0..2 {
      expect is_as_in_old() and states("old") == backup and read_file("u") == record
      expect state("new") == (o_clock(15) + 3, 0o755)
      again = output_of(apply_command)
      expect not again.contains("/") and not again.contains("folder")
    }
  })
}

test "a renamed folder is repaired, and so is an empty one in it" with scenarios {
  on_machine(() => {
    two_folders(old_episode: "draft")
    (offset, date) = each((6, may), (7, may), (8, o_clock(15) + 8))
    put_folder("old/draft/stills", may, 0o750)
    put_folder("old/draft", june, 0o2775)
    put_folder("new/ep1/stills", o_clock(15) + offset)
    put_folder("new/ep1", o_clock(15) + 2)
    expect output_of(apply_command).contains("\n3 of 3 folders repaired.\n")
    expect (state("new/ep1"), state("new/ep1/stills")) == ((june, 0o2775), (date, 0o750))
  })
}

test "a folder with other names only gets its mode, and a new one gets nothing" with scenarios {
  on_machine(() => {
    two_folders()
    later = 6 * day + o_clock(12)
    remove("new/contracts/z")
    put("new/out/z", "INT. z", o_clock(15) + 5)
    put("new/ep1/d", "INT. d", o_clock(15) + 2)
    for name in ["out", "contracts"] { put_folder("new/{name}", later) }
    put_folder("new/ep1", o_clock(15) + 2)
    output = output_of(apply_command)
    expect (state("new/contracts"), state("new/out")) == ((later, 0o700), (later, 0o755))
    expect state("new/ep1") == (o_clock(15) + 2, 0o2775)
    expect output.contains("\nep1/\n  date kept: no backup has it with the same names\n")
    expect output.contains("\n2 of 3 folders repaired.\n") and not output.contains("\nout/\n")
  })
}

test "a folder gets its backups' oldest date, and the rights that they share" with scenarios {
  on_machine(() => {
    two_folders()
    careful_backup("jan")
    put_folder("jan/contracts", march, 0o770)
    run_ok("apply new {each("jan old", "old jan")} --record u")
    expect state("new/contracts") == (march, 0o700)
  })
}

test "the report says what a folder's backups give it, if they differ" with scenarios {
  on_machine(() => {
    two_folders()
    careful_backup("jan")
    for name in ["ep1", "contracts"] { chmod("jan/{name}", 0o770) }
    chmod("new/ep1", 0o750)
    expect output_of("apply new old jan --record u").contains("""
      contracts/
        date 2026-03-14 15:00:05 -> 2025-07-01 10:00:00
          same names as old/contracts/
        mode 755 -> 700
          from old/contracts/ and jan/contracts/
          they differ, so it gets only the rights that they share

      ep1/
        date 2026-03-14 15:00:02 -> 2025-06-01 10:00:00
          same names as old/ep1/
        mode kept: 750 looks deliberate, though old/ep1/ and jan/ep1/ give 770

      """)

    expect (state("new/ep1"), state("new/contracts")) == ((june, 0o750), (july, 0o700))
  })
}

// The last version that knew nothing of folders wrote this, as it repaired the six scripts.
const files_only_record: [u8] = embed "../golden/record-v3.json"

test "a run with a record of files alone repairs the folders that it left" with scenarios {
  on_machine(() => {
    two_folders()
    before = states("new")
    for found in entries_in("old") {
      main_host().run_function(() => {
        file_details.set_metadata(
          io.Folder.open_to_edit("new"),
          found.path,
          mode: Int(found.mode),
          modified: at(found.seconds),
        )
      })
    }

    put_record(files_only_record)
    output = output_of(apply_command)
    expect output.contains("{both_entries}\n\n0 of 6 files repaired.")
    expect output.contains("\n2 of 2 folders repaired.\n") and is_as_in_old()
    run_ok(undo_command)
    expect states("new") == before
  })
}

test "a folder that gets a new file at any point of its repair keeps a newer date" with scenarios {
  on_machine(() => {
    batch("s", 2, 0)
    put_folder("old/a", may)
    var operation = 0
    loop {
      operation += 1
      put_folder("new/a", 0)
      (_, save) = sim.pause_at_file_operation(
        operation,
        1m,
        () => run_command(apply_command),
        _ => put("new/a/idea", "A goat testifies.", day),
      )

      expect if save is none { date_of("new/a") == may } else { date_of("new/a") > day }
      if save is none { break }
      remove("new/a/idea")
    }
  })
}

// ---- Folders that files were moved into ----

test "a private folder of subfolders doesn't take the mode of an inbox" with scenarios {
  on_machine(() => {
    two_folders()
    for top in ["old", "new"] {
      put_folder("./{top}/contracts/2025", may)
      for name in ["x", "y", "z"] {
        rename("{top}/contracts/{name}", "{top}/contracts/2025/{name}")
      }
    }

    add_file("inbox/scan", "SCAN", 1, 0o664)
    add_folder("inbox", 2, 0o777)
    stamp_two_folders()
    rename("new/inbox/scan", "new/contracts/scan")
    run_ok(apply_command)
    expect (mode_of("new/contracts"), mode_of("new/inbox")) == (0o700, 0o777)
  })
}

test "a folder doesn't take the mode of an inbox whose files outnumber its own" with scenarios {
  on_machine(() => {
    two_folders()
    for n in 1..=4 { add_file("inbox/scan{n}", "SCAN {n}", n, 0o664) }
    add_folder("inbox", 5, 0o777)
    for n in 1..=4 { rename("new/inbox/scan{n}", "new/contracts/scan{n}") }
    remove("new/inbox")
    run_ok(apply_command)
    expect mode_of("new/contracts") == 0o700
  })
}

test "a folder doesn't take the mode of an inbox that's in another backup" with scenarios {
  on_machine(() => {
    two_folders()
    chmod("old/contracts", 0o755)
    for n in 1..=4 {
      put("usb/inbox/scan{n}", "SCAN {n}", march + n * day)
      put("new/contracts/scan{n}", "SCAN {n}", o_clock(15))
    }

    if each(false, true) { put("usb/inbox/x", "INT. x", march) }
    put_folder("usb/inbox", may, 0o777)
    run_ok("apply new {each("old usb", "usb old")} --record u")
    expect mode_of("new/contracts") == 0o755
  })
}

test "an older backup gives a folder's mode from under its earlier name" with scenarios {
  on_machine(() => {
    two_folders(old_episode: "draft")
    careless_usb()
    for n in 1..=4 {
      put("usb/ep1/scene{n}", "SCENE {n}", february_20)
      put("new/ep1/scene{n}", "SCENE {n}", o_clock(15))
    }

    put_folder("usb/ep1", february_20)
    run_ok("apply new old usb --record u")
    expect mode_of("new/ep1") == 0o2775
  })
}

test "a renumbered folder isn't held to its path by a file that both had" with scenarios {
  on_machine(() => {
    two_folders()
    for n, name in ["ep1", "ep2"] { add_file("{name}/form", "CALL SHEET", 1 + n, 0o664) }
    add_folder("ep2", 3, 0o750)
    stamp_two_folders()
    rename("new/ep2", "new/ep3")
    rename("new/ep1", "new/ep2")
    run_ok(apply_command)
    expect state("new/ep2") == (june, 0o2775)
  })
}

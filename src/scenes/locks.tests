// What counts as locked, and so gains no right.
import server/scenarios { main_host, read_file, run_command, write_file }
import ../histories { Coverage }
import ../main { lagos, on_machine }
import ../samples { day, prose }
import ../tree { Mode }
import ./machine {
  apply_command, below, chmod, date_of, entries_in, link, listing, mode_of, o_clock, output_of, put,
  put_folder, remove, rename, run_ok, state, states, undo_command,
}
import ./rooms {
  Rights, add_file, add_folder, add_line, batch, both_batches, burst_line, careful_backup,
  careless_usb, edit_date, edit_file, first_batch, first_day, is_as_in_old, july, june, march, may,
  redated, repaired_by_older_version, script, scripts, second_day, two_batches, two_days,
  two_folders, writers_room, written,
}

// ---- Locks that the move shows ----

test "locked files stay locked, even if they're most of the move" with scenarios {
  on_machine(() => {
    locked = each(1, 4, 6)
    for n in 1..=7 {
      put("old/{n}", "draft {n}", -n * day, mode: 0o664)
      if n > locked { put("partial/{n}", "draft {n}", -n * day, mode: 0o664) }
      put("new/{n}", "draft {n}", n, mode: if n <= locked { 0o600 } else { 0o644 })
    }

    // After this run, only the record shows how the move left the others.
    if each(true, false) { run_ok("apply new partial --record u") }

    run_ok(apply_command)
    expect listing("new") == List.filled_by(7, index => {
      n = index + 1
      "{n} -{n}d {if n <= locked { 600 } else { 664 }} draft {n}"
    })
  })
}

test "a locked file stays locked if --from and --until miss the move" with scenarios {
  on_machine(lagos, () => {
    writers_room()
    put("new/pilot/draft", "INT. DANFO - DAY", 0, mode: 0o600)
    an_hour_early = "--from 2026-03-14T14:00:00+01:00 --until 2026-03-14T14:10:00+01:00"
    run_ok("apply new copied old --record u {an_hour_early}")
    expect listing("new")[4] == "pilot/draft 0s 600 INT. DANFO - DAY"
  })
}

test "a further batch keeps its dates, and still shows that the first was locked" with scenarios {
  on_machine(() => {
    batch("s", 6, o_clock(15), mode: 0o600)
    batch("d", 3, o_clock(17))
    run_ok(apply_command)
    expect redated() == first_batch
    for n in 0..6 { expect mode_of("new/s{n}") == 0o600 }
    for n in 0..3 { expect date_of("new/d{n}") == o_clock(17) + n }
  })
}

test "a locked folder only gets its date" with scenarios {
  on_machine(() => {
    two_folders()
    chmod("new/ep1", 0o750)
    output = output_of(apply_command)
    expect (state("new/ep1"), state("new/contracts")) == ((june, 0o750), (july, 0o700))
    expect output.contains("  mode kept: 750 looks deliberate, though old/ep1/ has 2775\n")
    expect output.ends_with("name it with --moved-mode.\nThe undo record is u\n")
  })
}

test "a further batch's folder keeps its date, but shows that others were locked" with scenarios {
  on_machine(() => {
    two_folders()
    for name in ["ep1", "contracts"] { chmod("new/{name}", 0o700) }
    batch("d", 3, o_clock(17))
    put_folder("old/stills", may)
    put_folder("new/stills", o_clock(17))
    run_ok(apply_command)
    expect (state("new/ep1"), state("new/stills")) == ((june, 0o700), (o_clock(17), 0o755))
  })
}

test "if no folder has the move's date, none gains a right unless its mode is named"
    with scenarios {
  on_machine(() => {
    two_folders()
    december_1 = july + 153 * day
    put_folder("new/ep1", edit_date)
    put_folder("new/contracts", december_1)
    contracts = "contracts/\n  date kept: it's from before the move\n  mode 755 -> 700\n"
    episode = "ep1/\n  date kept: it changed since the move\n"
    output = output_of("plan new old")
    expect output.contains(contracts)
    expect output.contains("{episode}  mode kept: 755 looks deliberate, though old/ep1/ has 2775\n")
    expect output_of("plan new old --moved-mode 644").contains("{episode}  mode 755 -> 2775\n")
  })
}

test "spans that miss the move start no record, though everything looks locked" with scenarios {
  on_machine(() => {
    two_folders()
    an_hour_early = "--from 2026-03-14T14:00:00Z --until 2026-03-14T14:10:00Z"
    expect output_of("{apply_command} {an_hour_early} --only ep1").contains("mode kept: 644")
    expect read_file("u") is none
  })
}

// ---- Naming the mode that the move gave ----

// The move left everything at 644. Then the rota was opened up, and the deal was locked.
fn opened_up() {
  batch("s", 6, o_clock(15))
  script("rota", o_clock(15) + 5, mode: 0o666)
  script("print.sh", o_clock(15) + 5)
  script("deal", o_clock(15) + 5, mode: 0o600)
  chmod("old/rota", 0o644)
  chmod("old/print.sh", 0o755)
}

// Returns the modes in `new`, in the order of their names.
fn modes_now() -> Text {
  entries_in("new").map(found => Int(found.mode).to_radix(8, 3)).join(" ")
}

test "one opened-up file costs the rest nothing if the move's mode is named" with scenarios {
  on_machine(() => {
    opened_up()
    run_ok("{apply_command} --moved-mode 644")
    expect modes_now() == "600 755 644 664 664 664 664 664 664"
  })
}

test "files that were all locked alike stay so, once the move's mode is named" with scenarios {
  on_machine(() => {
    batch("s", 6, o_clock(15), mode: 0o600, on_usb: [5])
    run_ok("{apply_command} --moved-mode 644")
    expect redated() == "s0 s1 s2 s3 s4"
    run_ok("apply new old usb --record u")
    expect redated() == first_batch
    expect modes_now() == "600 600 600 600 600 600"
  })
}

test "folders that were all locked alike stay so if the move's mode is named" with scenarios {
  on_machine(() => {
    two_folders()
    for name in ["ep1", "contracts"] { chmod("new/{name}", 0o700) }
    for options in ["--moved-mode 644", ""] {
      expect not output_of("{apply_command} {options}").contains("--moved-mode")
      expect (state("new/ep1"), state("new/contracts")) == ((june, 0o700), (july, 0o700))
    }
  })
}

// The owner can always read a file, so that the program can too.
data Modes { saved: Rights, now: Rights, is_on_usb: Bool, is_saved_since: Bool }

test "a file gets its mode back unless it lacks a named right and would gain one" (
  named: Rights,
  files: [Modes; 4],
) with scenarios {
  on_machine(() => {
    batch("z", 2, o_clock(15))
    for n, file in files {
      backup: Path = if file.is_on_usb { "usb" } else { "old" }
      script("s{n}", o_clock(if file.is_saved_since { 20 } else { 15 }), file.now | 0o400, backup)
      chmod("{backup}/s{n}", file.saved | 0o400)
    }

    script("a", o_clock(15), backup: "usb")
    run_ok("{apply_command} --moved-mode {Int(named).to_radix(8, 3)}")
    run_ok("apply new old usb --record u")
    for n, file in files {
      (now, saved) = (file.now | 0o400, file.saved | 0o400)
      is_kept = (named & ~now) != 0 and (saved & ~now) != 0
      expect mode_of("new/s{n}") == if is_kept { now } else { saved }
    }
  })
}

test "the record keeps the last mode that was named, even by a run with no repair" with scenarios {
  on_machine(() => {
    batch("s", 6, o_clock(15), mode: 0o600, on_usb: [5])
    put("other/x", "X", -day)
    if each(true, false) { run_ok("{apply_command} --moved-mode 600") }
    expect output_of("apply new other --record u {first_day} --moved-mode 644")
      .ends_with("The undo record is u\n")
    run_ok("apply new usb --record u")
    expect state("new/s5") == (written("s5"), 0o600)
  })
}

test "the last --moved-mode on the command line counts" with scenarios {
  on_machine(() => {
    two_folders()
    run_ok("{apply_command} --moved-mode 644 --moved-mode 664")
    expect modes_now() == "644 644 644 644 644 644"
    expect (mode_of("new/ep1"), mode_of("new/contracts")) == (0o755, 0o700)
    run_ok("{apply_command} --moved-mode 664 --moved-mode 644")
    expect is_as_in_old()
  })
}

test "--moved-mode has to be three octal digits" with scenarios {
  on_machine(() => {
    opened_up()
    before = listing(".")
    mode = each("64", "648", "4755", "0644", "+64", "rw-r--r--", "")
    expect run_command("{each("plan", "apply")} new old --record u --moved-mode={mode}").exit_code
      == 2
    expect listing(".") == before
  })
}

test "a kept mode brings a hint after any bursts, unless the move's mode is known" with scenarios {
  on_machine(() => {
    opened_up()
    batch("d", 4, day + o_clock(9))
    burst = burst_line(4, "{first_day} {second_day}")
    hint = "If you know the mode that the move gave, name it with --moved-mode."
    expect output_of("plan new old").ends_with("would be repaired.\n{burst}\n{hint}\n")
    expect output_of(apply_command).ends_with("repaired.\n{burst}\n{hint}\nThe undo record is u\n")
    chmod("new/d0", 0o600)
    for options in ["--moved-mode 644", ""] {
      output = output_of("{apply_command} {options}")
      expect output.contains("mode kept: 600") and not output.contains(hint)
    }
  })
}

test "a later run that names the mode restores those that were kept" with scenarios {
  on_machine(() => {
    opened_up()
    before = listing("new")
    for _ in 0..2 {
      run_ok(apply_command)
      expect redated() == "deal print.sh rota {first_batch}"
      expect modes_now() == "600 644 644 644 644 644 644 644 644"
    }

    run_ok("{apply_command} --moved-mode 644")
    expect modes_now() == "600 755 644 664 664 664 664 664 664"
    run_ok(undo_command)
    expect listing("new") == before
  })
}

test "a later run that names the mode restores a folder's that was kept" with scenarios {
  on_machine(() => {
    two_folders()
    put_folder("new/inbox", o_clock(15), 0o777)
    run_ok(apply_command)
    expect state("new/ep1") == (june, 0o755)
    run_ok("{apply_command} --moved-mode 644")
    expect state("new/ep1") == (june, 0o2775)
  })
}

test "a kept mode is restored after a rename, but not if it was set since" with scenarios {
  on_machine(() => {
    opened_up()
    run_ok(apply_command)
    rename("new/s5", "new/s9")
    chmod("new/rota", 0o666)
    chmod("new/s0", 0o600)
    chmod("new/s1", 0o755)
    run_ok("{apply_command} --moved-mode 644")
    expect modes_now() == "600 755 666 600 755 664 664 664 664"
  })
}

test "a kept mode waits for its careful copy, or its earlier version" with scenarios {
  on_machine(() => {
    opened_up()
    put("old/t", prose(1, 100), -90 * day, mode: 0o664)
    put("new/t", prose(1, 110), o_clock(15))
    put("copied/t", prose(1, 110), -30 * day)
    for n in 0..3 { put("copied/s{n}", "INT. s{n}", -30 * day + n, mode: 0o666) }
    run_ok("apply new old copied --record u")
    run_ok("apply new copied --record u --moved-mode 644")
    expect modes_now() == "600 644 644 644 644 644 644 644 644 644"
    run_ok("apply new old copied --record u")
    expect modes_now() == "600 755 644 664 664 664 664 664 664 664"
  })
}

test "naming the move's mode restores those that an older version kept" with scenarios {
  on_machine(() => {
    repaired_by_older_version()
    run_ok("apply new old usb --record u --moved-mode 644")
    expect modes_now() == "664 664 664 664 664 664 664"
    run_ok(undo_command)
    expect modes_now() == "644 644 644 644 644 644 666"
  })
}

test "whatever fails while kept modes are restored, it can be finished or undone" with scenarios {
  on_machine(() => {
    script("a", o_clock(15))
    script("b", o_clock(15), mode: 0o666)
    before = listing("new")
    run_ok(apply_command)
    command = "{apply_command} --moved-mode 644"
    simulate(() => { _ = run_command(command) })
    if each(true, false) {
      run_ok(command)
      expect modes_now() == "664 664"
    }

    run_ok(undo_command)
    expect listing("new") == before
  })
}

// ---- Locks that a later run has to keep ----

test "a mode that an earlier run restored doesn't make the rest look locked" with scenarios {
  on_machine(() => {
    put("old/a", "A", -9 * day)
    put("old/edited", prose(1, 50), -7 * day, mode: 0o664)
    put("other/b", "B", -5 * day, mode: 0o664)
    put("new/a", "A", 0)
    put("new/b", "B", 1)
    put("new/edited", prose(1, 60), 2)
    run_ok(apply_command)
    expect listing("new")[2].starts_with("edited 2s 664")
    run_ok("apply new other --record u")
    expect listing("new")[1] == "b -5d 664 B"
  })
}

test "a restored mode doesn't make other folders look locked, and nor does a file" with scenarios {
  on_machine(() => {
    two_folders()
    chmod("new/ep1/a", 0o666)
    put_folder("new/ep1/stills", o_clock(15))
    put_folder("new/ep1", o_clock(15))
    put_folder("jan/ep1/stills", may, 0o775)
    run_ok(apply_command)
    expect state("new/ep1") == (o_clock(15), 0o2775)
    run_ok("apply new old jan --record u {each("", first_day)}")
    expect state("new/ep1/stills") == (may, 0o775)
  })
}

test "a move that gains a batch keeps the usual mode from its record" with scenarios {
  on_machine(lagos, () => {
    two_batches()
    put("first/1", "draft 1", -day)
    for n in 1..=6 {
      put("first/tool{n}", prose(n, 50), -(n + 9) * day, mode: 0o755)
      put("new/tool{n}", prose(n, 60), 2)
    }

    chmod("old/4", 0o664)
    run_ok("apply new first --record u")
    run_ok("apply new first old --record u")
    expect listing("new")[3] == "4 7204s 664 draft 4"
    run_ok("apply new first old --record u {both_batches}")
    expect listing("new")[3] == "4 -4d 664 draft 4"
  })
}

test "modes that an earlier run restored don't count when a span is added" with scenarios {
  on_machine(() => {
    two_days(has_usb: true)
    run_ok("{apply_command} {first_day}")
    expect mode_of("new/d0") == 0o664
    run_ok("apply new old usb --record u {first_day} {second_day}")
    expect entries_in("new").all(found => found.mode == 0o664)
  })
}

test "naming the move again doesn't unlock a file, when the rest no longer show it" with scenarios {
  on_machine(() => {
    batch("s", 5, o_clock(15), mode: 0o755)
    script("s5", o_clock(15) + 5, backup: "usb")
    run_ok(apply_command)
    run_ok("{apply_command} {first_day}")
    run_ok("apply new old usb --record u")
    expect state("new/s5") == (written("s5"), 0o644)
  })
}

test "a later run keeps the locks that a further batch showed, even if it's gone" with scenarios {
  on_machine(() => {
    batch("s", 6, o_clock(15), mode: 0o600, on_usb: [5])
    batch("d", 3, o_clock(17))
    for n in 0..3 { chmod("old/d{n}", 0o644) }
    run_ok(apply_command)
    if each(false, true) {
      for n in 0..3 { remove("new/d{n}") }
    }

    run_ok("apply new {each("usb", "old usb")} --record u {each("", first_day)}")
    expect state("new/s5") == (written("s5"), 0o600)
  })
}

test "a folder stays locked in a later run, whatever became of the others" with scenarios {
  on_machine(() => {
    two_folders()
    put_folder("new/ep1", each(o_clock(15), day), 0o700)
    chmod("new/contracts", 0o700)
    put_folder("new/ideas", o_clock(15))
    run_ok(apply_command)
    put_folder("new/ideas", day)
    run_ok("{apply_command} {each("", first_day, second_day)}")
    expect mode_of("new/ep1") == 0o700
  })
}

test "a folder whose mode was kept stays locked if another move is named" with scenarios {
  on_machine(() => {
    two_folders()
    chmod("new/ep1", 0o700)
    put_folder("new/private", day + o_clock(9), 0o700)
    for options in ["", second_day] { run_ok("{apply_command} {options}") }
    expect state("new/ep1") == (june, 0o700)
  })
}

test "a tighter mode from an earlier run is a lock on a folder" with scenarios {
  on_machine(() => {
    two_folders()
    careful_backup("jan")
    put_folder("jan/contracts", march, 0o770)
    for backup in ["old", "jan"] { run_ok("apply new {backup} --record u") }
    expect state("new/contracts") == (march, 0o700)
  })
}

test "a file stays locked if those that showed it weren't chosen, and are saved" with scenarios {
  on_machine(() => {
    two_folders()
    for name in ["x", "y", "z"] { chmod("new/contracts/{name}", 0o600) }
    chmod("new/ep1/c", 0o600)  // So most files are locked.
    run_ok("{apply_command} --only contracts/x")
    for name in ["a", "b", "c"] { put("new/ep1/{name}", "EXT. {name}", day) }
    run_ok(apply_command)
    for name in ["x", "y", "z"] {
      expect state("new/contracts/{name}") == (date_of("old/contracts/{name}"), 0o600)
    }
  })
}

// All six scripts were locked, and only a note with no backup shows what the move gave.
fn locked_scripts() {
  two_folders()
  for path in scripts { chmod(below("new", path), 0o600) }
  put("new/idea", "A goat testifies.", o_clock(15) + 3)
}

test "files stay locked after a part, though the note that showed it is edited" with scenarios {
  on_machine(() => {
    locked_scripts()
    run_ok("{apply_command} --only {each("ep1", "idea")}")
    add_line("idea")
    run_ok("{apply_command} {each("", first_day)}")
    for path in scripts {
      expect state(below("new", path)) == (date_of(below("old", path)), 0o600)
    }
  })
}

test "naming the move's mode or other spans judges the locks afresh" with scenarios {
  on_machine(() => {
    two_folders()
    put("new/rota", "Ada is on Monday.", o_clock(15) + 9, mode: 0o666)
    run_ok("{apply_command} --only ep1/a")
    expect mode_of("new/ep1/a") == 0o644
    run_ok("{apply_command} {each("--moved-mode 644", first_day)}")
    expect states("new/contracts") == states("old/contracts")
  })
}

// A file, in a folder of its own.
data Item { is_locked: Bool, is_folder_locked: Bool, coverage: Coverage, is_saved_since: Bool }

type Which = Int where 0 <= it < 4
type Interlude = part(Which) | whole | save(Which) | remove(Which) | bring_in_folder
type Interludes = List<Interlude> where it.size <= 5

fn kept_modes(output: Str) -> List<Text> {
  output.split_text("\n\n").filter_map(listed => {
    if listed.contains("mode kept:") { Text(listed.lines()[0]) } else { none }
  })
}

test "what one run counts as locked gains no right later, whatever happens in between" (
  items: [Item; 4],
  are_folders_moved: Bool,
  first: Which,
  interludes: Interludes,
) with scenarios {
  on_machine(() => {
    batch("z", 2, o_clock(15), mode: 0o600)
    put_folder("usb", may)
    for n, item in items {
      if item.coverage is not :neither {
        backup: Path = if item.coverage.is_in_careful { "old" } else { "usb" }
        put("{backup}/d{n}/f", "INT. {n}", -(n + 1) * day, 0o664)
        put_folder("{backup}/d{n}", may, 0o775)
      }

      date = if item.is_saved_since { edit_date + n * day } else { o_clock(15) }
      put("new/d{n}/f", "INT. {n}", date, if item.is_locked { 0o600 } else { 0o644 })
      folder_date = if are_folders_moved { o_clock(15) } else { edit_date }
      put_folder("new/d{n}", folder_date, if item.is_folder_locked { 0o700 } else { 0o755 })
    }

    kept = kept_modes(output_of("plan new old usb")).map(path => Text(path.trim_suffix("/")))
    locked = states("new").filter(found => kept.has(found.path))
    expect locked.size == kept.size
    run_ok("{apply_command} --only z0 --only d{first}")
    for interlude in interludes {
      match interlude {
        :part(n) => run_ok("{apply_command} --only d{n}")
        :whole => run_ok(apply_command)
        :save(n) => if read_file("new/d{n}/f") is some(text) { edit_file("d{n}/f", text) }
        :remove(n) => remove("new/d{n}/f")
        :bring_in_folder => put_folder("new/more", o_clock(15), 0o700)
      }
    }

    run_ok("apply new old usb --record u")
    now = Map.of(states("new"), found => (found.path, found.mode))
    for was in locked {
      if now.get(was.path) is some(mode) { expect mode == was.mode }
    }
  })
}

// ---- Rights that are taken away after a repair ----

// Makes a script long enough for an edited one to be recognized. That leaves its folder's date.
fn lengthen(path: Str, tops: Str = "old new") {
  for top in tops.words() {
    file = below("./{top}", path)
    (parent, _) = tree.split_path(path)
    folder = below("./{top}", parent)
    ((date, mode), (folder_date, folder_mode)) = (state(file), state(folder))
    put(file, prose(path.size, 100), date, mode)
    put_folder(folder, folder_date, folder_mode)
  }
}

test "a later run doesn't give back a right that was taken away after a repair" with scenarios {
  on_machine(() => {
    two_folders()
    lengthen("ep1/a")
    add_line("ep1/a")
    run_ok("{apply_command} --only ep1")
    expect (mode_of("new/ep1/a"), mode_of("new/ep1")) == (0o664, 0o2775)
    chmod("new/ep1/a", 0o644)
    chmod("new/ep1", 0o755)
    output = output_of("{apply_command} {each("", "--moved-mode 644")}")
    expect (mode_of("new/ep1/a"), mode_of("new/ep1")) == (0o644, 0o755)
    expect kept_modes(output) == ["ep1/a", "ep1/"]
    expect states("new/contracts") == states("old/contracts")
  })
}

test "a repair that was held up or undone gave nothing, so a later run makes it" with scenarios {
  on_machine(() => {
    two_folders()
    lengthen("contracts/x")
    add_line("contracts/x")
    expect run_command("{apply_command} --only contracts/x").exit_code == 1
    for _ in 0..2 {
      expect (mode_of("new/contracts/x"), mode_of("new/ep1")) == (0o644, 0o755)
      run_ok(apply_command)
      expect (mode_of("new/contracts/x"), mode_of("new/ep1")) == (0o664, 0o2775)
      run_ok(undo_command)
    }
  })
}

test "a mode that was only loosened after a repair is restored" with scenarios {
  on_machine(() => {
    two_folders()
    lengthen("ep1/a")
    add_line("ep1/a")
    run_ok(apply_command)
    chmod("new/ep1/a", 0o666)
    chmod("new/contracts", 0o755)
    run_ok(apply_command)
    expect (mode_of("new/ep1/a"), mode_of("new/contracts")) == (0o664, 0o700)
  })
}

// Leaves ep1/a at 664 and ep1 at 2775, with a record as the last version without marks wrote it.
fn repaired_without_marks() {
  lengthen("ep1/a")
  add_line("ep1/a")
  run_ok("{apply_command} --only ep1")
  lines = (read_file("u") else panic("it was saved")).lines().map(line => Text(line))
  write_file("u", lines.filter(line => not line.contains("\"is_made\"")).join("\n"))
}

test "a repair that nothing shows was made is made again, unless a run has seen it" with scenarios {
  on_machine(() => {
    two_folders()
    repaired_without_marks()
    is_seen = each(false, true)
    if is_seen { run_ok("{apply_command} --only contracts") }
    chmod("new/ep1/a", 0o644)
    chmod("new/ep1", 0o755)
    run_ok(apply_command)
    expect (mode_of("new/ep1/a"), mode_of("new/ep1"))
      == if is_seen { (0o644, 0o755) } else { (0o664, 0o2775) }
  })
}

test "whatever fails in a repair of modes alone, it's finished and then heeded" with scenarios {
  on_machine(() => {
    batch("z", 2, o_clock(15))
    put("old/a", prose(1, 100), -9 * day, 0o664)
    put("new/a", prose(1, 110), edit_date)
    simulate(() => { _ = run_command(apply_command) })
    main_host().power_loss()
    run_ok(apply_command)
    expect mode_of("new/a") == 0o664
    chmod("new/a", 0o644)
    run_ok(apply_command)
    expect mode_of("new/a") == 0o644
  })
}

test "what an undo put back is repaired again, even if it couldn't mark that" with scenarios {
  on_machine(() => {
    two_folders()
    run_ok(apply_command)
    chmod("u", 0o444)
    expect run_command(undo_command).exit_code == 1
    chmod("u", 0o644)
    run_ok(apply_command)
    expect is_as_in_old()
  })
}

test "what has taken the path of something repaired doesn't count as locked" with scenarios {
  on_machine(() => {
    two_folders()
    for n, name in ["a", "d"] { add_file("ep0/{name}", "EXT. {name}", 1 + n, 0o664) }
    add_folder("ep0", 3, 0o775)
    run_ok("{apply_command} --only ep1")
    rename("new/ep1", "new/ep2")
    rename("new/ep0", "new/ep1")
    run_ok(apply_command)
    expect states("new/ep1") == states("old/ep0")
  })
}

const targets: [Str; 4] = ["ep1/a", "contracts/x", "ep1", "contracts"]

table Shelf | backups: Str {
  careful   | "old"
  careless  | "usb"
  tighter   | "jan"
  all       | "usb old jan"
}

table Option | words: Str {
  plain      | ""
  mode_644   | "--moved-mode 644"
  mode_600   | "--moved-mode 600"
  span       | "--from 2026-03-14T14:00:00Z --until 2026-03-14T16:00:00Z"
}

table Right   | bits: Mode {
  group_write | 0o020
  run         | 0o011
  others      | 0o007
  nothing     | 0
}

// What's done to each of the targets, and the run that follows.
data Round { taken: [Right; 4], is_saved: Bool, is_linked: Bool, shelf: Shelf, option: Option }
type Rounds = List<Round> where 1 <= it.size <= 3

test "no later run gives back a right that was taken away after a finished repair" (
  first: Shelf,
  rounds: Rounds,
) with scenarios {
  on_machine(() => {
    two_folders()
    careless_usb()
    careful_backup("jan", mode: 0o660)
    put_folder("jan/ep1", march, 0o770)
    put_folder("jan/contracts", march, 0o771)
    for path in targets[..2] { lengthen(path, "old usb jan new") }
    chmod("old/contracts/x", 0o775)
    run_ok("apply new {first.backups} --record u")
    var taken: [Mode; 4] = [0; 4]
    for round in rounds {
      for n, path in targets {
        mode = mode_of(below("new", path))
        taken[n] |= mode & round.taken[n].bits
        chmod(below("new", path), mode & ~taken[n])
      }

      if round.is_saved {
        for path in targets[..2] { add_line(path) }
        put("new/ep1/idea", "A goat testifies.", edit_date)
      }

      if round.is_linked { link("new/ep1/a", "new/alias") }
      run_ok("apply new {round.shelf.backups} --record u {round.option.words}")
      for n, path in targets { expect (mode_of(below("new", path)) & taken[n]) == 0 }
    }
  })
}

// The writers' rooms that tests of several topics start from, and what they ask about them.
import server/scenarios { read_file }
import ../samples { day, hour }
import ../tree { Mode }
import ./machine {
  below, entries_in, listing, mode_of, o_clock, put, put_folder, put_record, run_ok, states,
}

// The folder `new` after the move, and two backups. `copied` was itself made by a careless copy.
pub fn writers_room() {
  put("old/ep1/draft", "INT. DANFO - DAY", -400 * day, mode: 0o664)
  put("old/ep1/form", "CALL SHEET", -390 * day)
  put("old/ep2/form", "CALL SHEET", -300 * day)
  put("old/bible", "Ada runs a buka.", -500 * day, mode: 0o600)

  put("copied/pilot/draft", "INT. DANFO - DAY", -30 * day)
  put("copied/ep2/draft", "EXT. BALOGUN - NIGHT", -30 * day + 1)
  put("copied/bible", "Ada runs a buka.", -30 * day + 2)

  put("new/pilot/draft", "INT. DANFO - DAY", 0)
  put("new/pilot/form", "CALL SHEET", 1)
  put("new/ep2/draft", "EXT. BALOGUN - NIGHT", 2)
  put("new/ep2/form", "CALL SHEET", 3)
  put("new/ideas", "A goat testifies.", 4)
  put("new/bible", "Ada runs a buka.", 2 * hour)
}

pub fn three_drafts() {
  for n in 1..=3 {
    put("old/{n}", "draft {n}", -100 * n * day, mode: 0o664)
    put("copied/{n}", "draft {n}", -30 * day - n)
    put("new/{n}", "draft {n}", n)
  }
}

// The first run only has the careless backup, so it gives each file a copy date.
pub fn repair_with_copy_dates() {
  three_drafts()
  run_ok("apply new copied --record u")
  expect listing("new") == ["1 -30d 644 draft 1", "2 -30d 644 draft 2", "3 -30d 644 draft 3"]
}

// The move had batches at 15:00 and 17:00. At 16:00, a script was put back to an earlier draft.
pub fn two_batches() {
  for n in 1..=6 {
    put("old/{n}", "draft {n}", -n * day)
    put("new/{n}", "draft {n}", if n <= 3 { n } else { 2 * hour + n })
  }

  put("drafts/reverted", "first draft", -90 * day)
  put("new/reverted", "first draft", hour)
}

pub const both_batches = "--from 2026-03-14T15:00:00+01:00 --until 2026-03-14T15:01:00+01:00"
  + " --from 2026-03-14T17:00:00+01:00 --until 2026-03-14T17:01:00+01:00"

// Puts a script in `new`, and in a backup at 664, with a day of 2025 that depends on its name.
pub fn script(name: Str, seconds: Int, mode: Mode = 0o644, backup: Path = "old") {
  put("{backup}/{name}", "INT. {name}", written(name), mode: 0o664)
  put("new/{name}", "INT. {name}", seconds, mode)
}

pub fn written(name: Str) -> Int {
  -(80 + 10 * (Int(name[0]) - Int('a')) + Int(name[name.size - 1]) % 10) * day
}

// Makes scripts such as d0 to d2, a second apart. Those `on_usb` aren't in `old`.
pub fn batch(letter: Str, count: Int, start: Int, mode: Mode = 0o644, on_usb: [Int] = []) {
  for n in 0..count {
    script("{letter}{n}", start + n, mode, backup: if on_usb.has(n) { "usb" } else { "old" })
  }
}

// Returns the names in `new` that have their true dates.
pub fn redated() -> Text {
  entries_in("new")
    .filter(entry => entry.seconds == written(entry.path))
    .map(entry => entry.path)
    .join(" ")
}

pub const first_day = "--from 2026-03-14T15:00:00+00:00 --until 2026-03-14T15:00:05+00:00"
pub const second_day = "--from 2026-03-15T09:00:00+00:00 --until 2026-03-15T09:00:03+00:00"
pub const both_days = "d0 d1 d2 d3 s0 s1 s2 s3 s4 s5"

// The move went on the next morning, and the pilot was saved in between.
pub fn two_days(has_usb: Bool = false) {
  batch("s", 6, o_clock(15), on_usb: if has_usb { [5][..] } else { [] })
  batch("d", 4, day + o_clock(9), on_usb: if has_usb { [3][..] } else { [] })
  script("pilot", o_clock(20))
}

// An earlier version wrote this. It took d0 to d3 for a second batch, had no copy of d3, and kept
// every 644 as deliberate, since s2 was at 666.
const older_record: [u8] = embed "../golden/record-v2.json"

// Leaves `new` and its record as that version did.
pub fn repaired_by_older_version() {
  for name in ["s0", "s1", "d0", "d1", "d2"] { script(name, written(name)) }
  script("s2", written("s2"), mode: 0o664)
  script("d3", o_clock(17) + 3, backup: "usb")
  put_record(older_record)
}

pub const first_batch = "s0 s1 s2 s3 s4 s5"

pub fn burst_line(files: Int, options: Str) -> Text {
  "Another burst: {files} files. If it was part of the move, use: {options}"
}

pub fn bursts_in(output: Str) -> List<Text> {
  output.lines().filter(line => line.starts_with("Another burst")).map(line => Text(line))
}

pub type Rights = Mode where it <= 0o777

// These dates are at 10:00 on the first of a month of 2025.
pub const march = o_clock(10) - 378 * day
pub const may = o_clock(10) - 317 * day
pub const june = o_clock(10) - 286 * day
pub const july = o_clock(10) - 256 * day

// Puts a, b and c in the episode's folder, and x, y and z in contracts.
pub fn six_scripts(top: Path, first: Int, step: Int, mode: Mode, episode: Str = "ep1") {
  for n, name in ["a", "b", "c", "x", "y", "z"] {
    folder = if n < 3 { episode } else { "contracts" }
    put("{top}/{folder}/{name}", "INT. {name}", first + n * step, mode)
  }
}

pub fn careful_backup(top: Path, episode: Str = "ep1", mode: Mode = 0o664) {
  six_scripts(top, -430 * day, day, mode, episode)
  stamp_backup(top, episode)
}

fn stamp_backup(top: Path, episode: Str) {
  put_folder("{top}/{episode}", june, 0o2775)
  put_folder("{top}/contracts", july, 0o700)
  put_folder(top, march, 0o700)
}

// Makes `new` as the move left it, and its careful backup `old`.
pub fn two_folders(old_episode: Str = "ep1") {
  careful_backup("old", old_episode)
  six_scripts("new", o_clock(15), 1, 0o644)
  stamp_two_folders(old_episode)
}

// Gives those folders their dates and modes. Adding a file redates one, so call it again after
// that.
pub fn stamp_two_folders(old_episode: Str = "ep1") {
  stamp_backup("old", old_episode)
  put_folder("new/ep1", o_clock(15) + 2)
  put_folder("new/contracts", o_clock(15) + 5)
  put_folder("new", o_clock(15) + 3)
}

// Whether everything below `new` has the date and the mode that it has in `old`.
pub fn is_as_in_old() -> Bool { states("new")[1..] == states("old")[1..] }

pub const february_20 = o_clock(9) - 22 * day

pub fn careless_usb() {
  six_scripts("usb", february_20, 0, 0o644)
  for name in ["ep1", "contracts"] { put_folder("usb/{name}", february_20) }
}

pub const scripts: List<Text> = [
  "ep1/a", "ep1/b", "ep1/c", "contracts/x", "contracts/y", "contracts/z",
]

// Adds a file to `old`, with this mode and this day of February 2025, and to `new` as it was moved.
pub fn add_file(path: Str, contents: Str, february: Int, mode: Mode) {
  put(below("old", path), contents, march + (february - 29) * day, mode)
  put(below("new", path), contents, o_clock(15) + 3)
}

pub fn add_folder(path: Str, february: Int, mode: Mode) {
  put_folder(below("old", path), march + (february - 29) * day, mode)
  put_folder(below("new", path), o_clock(15) + 3)
}

pub const edit_date = 6 * day + o_clock(12)

pub fn edit_file(path: Str, contents: Str) {
  put(below("new", path), contents, edit_date, mode_of(below("new", path)))
}

pub fn add_line(path: Str) {
  edit_file(path, (read_file("new/{path}") else panic("it's missing")) + "\nFADE OUT.")
}

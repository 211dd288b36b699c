// Runs commands on the simulated machine, and sets up and reads its disk. Dates are in seconds, as
// samples.at counts them.
import file_details
import io
import unix { Metadata }
import server/scenarios { main_host, run_command, write_file }
import ../histories { Entry }
import ../samples { at, day, hour }
import ../tree { Mode }

pub const apply_command = "apply new old --record u"
pub const undo_command = "undo new --record u"

// Runs a command that has to succeed, and returns what it prints.
pub fn output_of(command: Str) -> Text {
  result = run_command(command)
  expect (result.exit_code, result.stderr) == (0, "")
  result.stdout
}

pub fn run_ok(command: Str) { _ = output_of(command) }

// Returns what apply should print, given what a plan did.
pub fn as_applied(planned: Str) -> Text {
  planned.replace("would be repaired", "repaired") + "The undo record is u\n"
}

// Returns a time in UTC on the day of the move, 2026-03-14.
pub fn o_clock(hours: Int) -> Int { (hours - 14) * hour }

pub fn below(top: Path, path: Str) -> Path { top.inside(path) else panic("it's a relative path") }

pub fn put(path: Path, contents: Str, seconds: Int, mode: Mode = 0o644) {
  write_file(path.display(), contents)
  main_host().run_function(() => {
    file = io.open_to_write(path)
    file_details.set_metadata(file, mode: Int(mode), modified: at(seconds))
    file.sync()
  })
}

pub fn put_all(top: Path, entries: [Entry]) {
  for entry in entries {
    put(below(top, entry.path), entry.contents, entry.seconds, entry.mode)
  }
}

// Makes a folder if it's missing, and sets its date and its mode.
pub fn put_folder(path: Path, seconds: Int, mode: Mode = 0o755) {
  main_host().run_function(() => {
    io.make_folders(path)
    folder = io.Folder.open_to_edit(path)
    file_details.set_metadata(folder, mode: Int(mode), modified: at(seconds))
    folder.sync()
  })
}

// Saves a sample record as u, and makes it that of `new`.
pub fn put_record(sample: [u8]) {
  folder = main_host().run_function(() => io.real_path("new"))
  write_file("u", sample.replace("/scripts", folder))
}

pub fn chmod(path: Path, mode: Mode) {
  main_host().run_function(() => file_details.chmod(path, Int(mode)))
}

// As `ln -f` does.
pub fn link(existing: Path, name: Path) {
  main_host().run_function(() => {
    io.remove(name)
    file_details.make_hard_link(existing, name)
  })
}

pub fn rename(from: Str, to: Str) {
  main_host().run_function(() => io.rename(below(".", from), below(".", to)))
}

// Removes a file or an empty folder, if it's there.
pub fn remove(path: Path) { main_host().run_function(() => io.remove(path)) }

// For each count in turn, the disk takes that many changes and then refuses one.
pub fn refuse_changes(counts: [Int]) {
  main_host().edit_disk(disk => { disk.failing_changes = copy counts })
}

fn metadata_of(path: Path) -> Metadata {
  main_host().run_function(() => file_details.metadata(path, follow: false))
    else panic("it's missing")
}

pub fn date_of(path: Path) -> Int { metadata_of(path).modified.seconds - at(0).seconds }

pub fn mode_of(path: Path) -> Mode { Mode(metadata_of(path).mode) }

pub fn state(path: Path) -> (Int, Mode) { (date_of(path), mode_of(path)) }

pub data PathState { path: Text, date: Int, mode: Mode }
pub type States = List<PathState>

// Lists a folder, whose path is "", and then all that's below it.
pub fn states(top: Path) -> States {
  main_host().run_function(() => {
    folder = io.Folder.open_to_read(top)
    paths = [Text("")] + folder.walk(enter: _ => true).map(found => found.name)
    paths.map(path => {
      found = file_details.metadata_in(folder, path) else panic("it was just listed")
      PathState { path, date: found.modified.seconds - at(0).seconds, mode: Mode(found.mode) }
    })
  })
}

pub fn entries_in(top: Path) -> List<Entry> {
  main_host().run_function(() => {
    folder = io.Folder.open_to_read(top)
    folder.walk(enter: _ => true).filter(entry => entry.stat.kind is :file).map(entry => {
      found = file_details.metadata_in(folder, entry.name) else panic("it was just listed")
      Entry {
        path: entry.name,
        contents: folder.read_text(entry.name),
        seconds: found.modified.seconds - at(0).seconds,
        mode: Mode(found.mode),
      }
    })
  })
}

// Returns each file's path, date, mode and contents. Dates count seconds from the move.
pub fn listing(top: Path) -> List<Text> {
  entries_in(top).map(entry => {
    date = if entry.seconds < 0 { "{entry.seconds / day}d" } else { "{entry.seconds}s" }
    "{entry.path} {date} {Int(entry.mode).to_radix(8, 3)} {entry.contents}"
  })
}

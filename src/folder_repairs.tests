import file_details
import system { Disk, FakeDisk, Fs }
import unix { FileControl, FileInfo }
import ./records { State }
import ./samples { at }

test "a folder that lost its set-group-ID bit is recorded without it"
    with Fs, Disk, FileInfo, FileControl = FakeDisk.new() {
  (on_disk, recorded) = each((0o775, 0o775), (0o755, 0o2775), (0o700, 0o2775))
  io.make_folders("new/a")
  file_details.chmod("new/a", on_disk)
  before = State { date: at(0), mode: 0o755 }
  after = State { ..before, mode: 0o2775 }
  change = Change { path: "a", size: 0, digest: none, before, after, evidence: [] }
  var progress = Progress { outcomes: Map(), waiting: Set() }
  progress.outcomes["a"] = :trouble("the mode couldn't be set")
  expect progress.as_taken(io.Folder.open_to_read("new"), [change])[0].after.mode == recorded
}

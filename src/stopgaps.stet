// A stopgap is a backup's copy date that an earlier run gave a file, for want of an older one.
import system { FileTime }
import ./records { Change }
import ./tree { Digest, File }

// They're found by contents, since a file may have been renamed between the runs.
pub type Stopgaps = Map<Digest, List<FileTime>>

pub spec fn lists(stopgaps: Stopgaps, digest: Digest?, date: FileTime) -> Bool {
  digest is some(known) and stopgaps.get(known) is some(dates) and dates.has(date)
}

pub fn recorded_in(changes: [Change]) -> Stopgaps {
  claim every change in changes {
    if change.has_copy_date and change.digest is not none {
      lists(result, change.digest, change.after.date)
    }
  }

  var stopgaps = Stopgaps()
  for change in changes {
    if change.has_copy_date and change.digest is some(digest) {
      _ = stopgaps.get_or_insert(digest, []).push_unique(change.after.date)
    }
  }

  stopgaps
}

// Returns the stopgap that this file still has, which its disk may have rounded.
pub fn date_of(file: File, stopgaps: Stopgaps) -> FileTime? {
  claim if lists(stopgaps, file.digest, file.date) { result == file.date }

  dates = try stopgaps.get(try file.digest)
  if dates.has(file.date) { return file.date }
  dates.first_where(date => records.is_stored_form(file.date, date))
}

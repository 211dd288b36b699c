// A stopgap is a backup's copy date that an earlier run gave a file, for want of an older one.
import system { FileTime }
import ./records { Change }
import ./tree { Digest, File }

// They're found by contents, since a file may have been renamed between the runs.
pub type Stopgaps = Map<Digest, List<FileTime>>

pub fn recorded_in(changes: [Change]) -> Stopgaps {
  var stopgaps = Stopgaps()
  for change in changes {
    if change.has_copy_date and change.digest is some(digest) {
      _ = stopgaps.get_or_insert(digest, []).push_unique(change.after.date)
    }
  }

  stopgaps
}

// Returns the stopgap that this file still has, which its disk may have rounded.
pub fn date_of(file: File, stopgaps: Stopgaps) -> FileTime? {
  dates = try stopgaps.get(try file.digest)
  dates.first_where(date => records.is_stored_form(file.date, date))
}

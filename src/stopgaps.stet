// Finds what earlier runs left unsettled: a mode that no careful copy showed, a mode that was kept
// as deliberate or held up by a folder, or a stopgap, which is a backup's copy date that a file was
// given for want of an older one.
import system { FileTime }
import ./matching { Lead }
import ./records { Change }
import ./tree { Digest, File, Mode }

// A date that an earlier run gave, and what it knew of it.
pub data Given {
  date: FileTime,
  has_copy_date: Bool,
  lacks_mode: Bool,
  kept_mode: Mode?,
  held_mode: Mode?,
}

// They're found by contents, since a file may have been renamed between the runs, and by their
// second, since thousands of files may be identical.
pub type GivenDates = Map<(Digest, Int), List<Given>>

pub spec fn lists(dates: GivenDates, digest: Digest?, given: Given) -> Bool {
  digest is some(known) and dates.get((known, given.date.seconds)) is some(all) and all.has(given)
}

pub spec fn is_given_by(changes: [Change], digest: Digest?, date: FileTime) -> Bool {
  any change in changes {
    change.digest == digest and change.after.date == date and change.before.date != date
  }
}

// Whether a date is listed for the file's contents, and is the file's, or was rounded to it.
pub spec fn still_has(file: File, date: FileTime, dates: GivenDates) -> Bool {
  records.is_stored_form(file.date, date) and any key, all in dates {
    key.0 == file.digest and any given in all { given.date == date }
  }
}

pub fn given_by(change: Change) -> Given {
  Given {
    date: change.after.date,
    has_copy_date: change.has_copy_date,
    lacks_mode: change.lacks_mode,
    kept_mode: if change.is_mode_kept { change.after.mode } else { none },
    held_mode: if change.is_mode_held { change.before.mode } else { none },
  }
}

pub fn recorded_in(changes: [Change]) -> GivenDates {
  claim every change in changes {
    if change.after.date != change.before.date { lists(result, change.digest, given_by(change)) }
  }

  claim every key, all in result {
    every given in all { is_given_by(changes, key.0, given.date) }
  }

  var dates = GivenDates()
  for change in changes {
    if change.after.date != change.before.date and change.digest is some(digest) {
      _ = dates.get_or_insert((digest, change.after.date.seconds), []).push_unique(given_by(change))
    }
  }

  dates
}

// Returns the given dates that this file still has, which its disk may have rounded.
fn given_to(file: File, dates: GivenDates) -> List<Given> {
  claim every given: Given {
    if lists(dates, file.digest, given) and given.date == file.date {
      result.has(given) and every other in result { other.date == file.date }
    }
  }

  claim every given in result { still_has(file, given.date, dates) }

  digest = file.digest else return []
  if dates.get((digest, file.date.seconds)) is some(near) {
    exact = near.filter(given => given.date == file.date)
    if not exact.is_empty() { return exact }
  }

  var rounded = List<Given>()
  for offset in -2..=2 {
    second = file.date.seconds.checked_add(offset) else continue
    near = dates.get((digest, second)) else continue
    rounded.append(near.filter(given => records.is_stored_form(file.date, given.date)))
  }

  rounded
}

pub fn has_given_date(file: File, dates: GivenDates) -> Bool {
  not given_to(file, dates).is_empty()
}

pub fn given_date(file: File, dates: GivenDates) -> FileTime? {
  claim if result is some(date) { still_has(file, date, dates) }

  given_to(file, dates).first()?.date
}

// Returns the stopgap that this file still has. It may only be a new backup that shows it for one.
pub fn date_of(file: File, dates: GivenDates, leads: [Lead]) -> FileTime? {
  claim every given: Given {
    if lists(dates, file.digest, given)
        and given.date == file.date
        and is_stopgap(given, file, leads) {
      result == file.date
    }
  }

  claim if result is some(date) { still_has(file, date, dates) }

  given_to(file, dates).first_where(given => is_stopgap(given, file, leads))?.date
}

pub fn is_stopgap(given: Given, file: File, leads: [Lead]) -> Bool {
  given.has_copy_date or leads.any(lead => {
    lead.has_copy_date and lead.saved.digest == file.digest and lead.saved.date == given.date
  })
}

// Whether this file has a date from a run that had no careful copy to take its mode from.
pub fn lacks_mode(file: File, dates: GivenDates) -> Bool {
  given_to(file, dates).any(given => given.lacks_mode)
}

// Whether this file still has the mode that was kept as deliberate when it got its date.
pub fn has_kept_mode(file: File, dates: GivenDates) -> Bool {
  given_to(file, dates).any(given => given.kept_mode == file.mode)
}

// Whether this file still has the mode that a folder made it keep when it got its date.
pub fn has_held_mode(file: File, dates: GivenDates) -> Bool {
  given_to(file, dates).any(given => given.held_mode == file.mode)
}

// Returns the paths that only happen to have a given date. None of them can be a renamed file,
// since all of those with the same contents that the changes redate are still in their places.
pub fn lookalikes(files: [File], changes: [Change], dates: GivenDates) -> Set<Text> {
  if dates.is_empty() { return Set() }
  present = Map.of(files, file => ((file.path, file.digest), file.date))
  var in_place = Map<(Text, Digest?), Bool>()
  for change in changes {
    if change.after.date == change.before.date { continue }
    key = (change.path, change.digest)
    edit is_there = in_place.get_or_insert(key, false)
    date = present.get(key) else continue
    if date == change.before.date or records.is_stored_form(date, change.after.date) {
      is_there = true
    }
  }

  astray = Set.of(in_place.filter_map((key, is_there) => if is_there { none } else { key.1 }))
  Set.of(files.filter_map(file => {
    may_be_recorded = in_place.has((file.path, file.digest)) or astray.has(try file.digest)
    if not may_be_recorded and has_given_date(file, dates) { file.path } else { none }
  }))
}

// The rules for which date a file gets back.
import system { FileTime }
import ./bursts { Move }
import ./matching { Lead }
import ./tree { File }

// Returns the lead whose date the file should get, or none if it should keep its own. `stopgap` is
// the copy date that an earlier run gave it, if it still has that.
pub fn choose(file: File, move: Move, leads: [Lead], stopgap: FileTime? = none) -> Lead? {
  // A file that was edited since the move keeps its date. So does one that the move didn't touch,
  // unless that date is a stopgap.
  claim if file.date > move.last or (not move.has(file.date) and stopgap is none) { result is none }

  // A date comes from a backup of the same contents, and is earlier than the move.
  claim if result is some(chosen) {
    leads.has(chosen)
      and file.digest is not none
      and chosen.saved.digest == file.digest
      and chosen.saved.date < move.first
      and chosen.saved.date < file.date
  }

  // A copy date is never preferred over an older date for identical contents.
  claim if result is some(chosen) and is_copy_date(chosen, leads) {
    every lead in leads {
      if lead.saved.digest == file.digest { chosen.saved.date <= lead.saved.date }
    }
  }

  // An empty file never takes a copy date.
  claim if result is some(chosen) and file.size == 0 { not is_copy_date(chosen, leads) }

  // A file in the move does get a date, if there's one to be had. So does one with a stopgap.
  claim if move.has(file.date) and file.size > 0 and file.digest is not none {
    every lead in leads {
      if lead.saved.digest == file.digest and lead.saved.date < move.first { result is not none }
    }
  }

  claim if stopgap == file.date and file.date <= move.last and file.size > 0 {
    every lead in leads {
      is_identical = file.digest is not none and lead.saved.digest == file.digest
      if is_identical and lead.saved.date < min(file.date, move.first) { result is not none }
    }
  }

  limit = try date_limit(file, move, stopgap)
  if file.digest is none { return none }
  identical = leads.filter(lead => lead.saved.digest == file.digest and lead.saved.date < limit)
  chosen = try most_credible(identical)

  // Some unrelated empty file is nearly always older, but its date is no use either.
  if file.size == 0 and is_copy_date(chosen, leads) { return none }
  chosen
}

// Returns the date that a new one has to be older than, or none if the file's own isn't false. A
// stopgap is as false as the move's date. It may be between two spans, if the first was named
// since.
fn date_limit(file: File, move: Move, stopgap: FileTime?) -> FileTime? {
  if move.has(file.date) { return move.first }
  if file.date > move.last { return none }
  min(min(try stopgap, file.date), move.first)
}

// The best clue wins, and then the oldest date. But a copy date gives way to any older one.
fn most_credible(leads: [Lead]) -> Lead? {
  claim (result is none) == leads.is_empty()
  claim if result is some(chosen) { leads.has(chosen) }
  claim if result is some(chosen) and is_copy_date(chosen, leads) {
    every lead in leads { chosen.saved.date <= lead.saved.date }
  }

  ranked = leads.sorted_by(lead => (lead.clue.rank, lead.saved.date))
  var best = try ranked.first()
  for lead in ranked {
    if lead.saved.date < best.saved.date and is_copy_date(best, leads) { best = lead }
  }

  best
}

// A careful backup of a few files from a careless one has its dates, but not its burst. So a date
// is a copy date if any backup shows that it is.
pub fn is_copy_date(lead: Lead, leads: [Lead]) -> Bool {
  claim if lead.has_copy_date { result }

  lead.has_copy_date or leads.any(other => {
    other.has_copy_date
      and other.saved.date == lead.saved.date
      and other.saved.digest == lead.saved.digest
  })
}

// The rules for which date a file gets back.
import ./bursts { Move }
import ./matching { Lead }
import ./tree { File }

// Returns the lead whose date the file should get, or none if it should keep its own.
pub fn choose(file: File, move: Move, leads: [Lead]) -> Lead? {
  // A file that was edited since the move, or that the move didn't touch, keeps its date.
  claim if file.date > move.last or file.date < move.first or not move.has(file.date) {
    result is none
  }

  // A date comes from a backup of the same contents, and is earlier than the move.
  claim if result is some(chosen) {
    leads.has(chosen)
      and file.digest is not none
      and chosen.saved.digest == file.digest
      and chosen.saved.date < move.first
      and chosen.saved.date < file.date
  }

  // A copy date is never preferred over an older date for identical contents.
  claim if result is some(chosen) and is_copy_date(chosen, leads) {
    every lead in leads {
      if lead.saved.digest == file.digest { chosen.saved.date <= lead.saved.date }
    }
  }

  // An empty file never takes a copy date.
  claim if result is some(chosen) and file.size == 0 { not is_copy_date(chosen, leads) }

  // A file in the move does get a date, if there's one to be had.
  claim if move.has(file.date) and file.size > 0 and file.digest is not none {
    every lead in leads {
      if lead.saved.digest == file.digest and lead.saved.date < move.first { result is not none }
    }
  }

  if not move.has(file.date) or file.digest is none { return none }
  identical =
    leads.filter(lead => lead.saved.digest == file.digest and lead.saved.date < move.first)
  chosen = try most_credible(identical)

  // Some unrelated empty file is nearly always older, but its date is no use either.
  if file.size == 0 and is_copy_date(chosen, leads) { return none }
  chosen
}

// The best clue wins, and then the oldest date. But a copy date gives way to any older one.
fn most_credible(leads: [Lead]) -> Lead? {
  claim (result is none) == leads.is_empty()
  claim if result is some(chosen) { leads.has(chosen) }
  claim if result is some(chosen) and is_copy_date(chosen, leads) {
    every lead in leads { chosen.saved.date <= lead.saved.date }
  }

  ranked = leads.sorted_by(lead => (lead.clue.rank, lead.saved.date))
  var best = try ranked.first()
  for lead in ranked {
    if lead.saved.date < best.saved.date and is_copy_date(best, leads) { best = lead }
  }

  best
}

// A careful backup of a few files from a careless one has its dates, but not its burst. So a date
// is a copy date if any backup shows that it is.
pub fn is_copy_date(lead: Lead, leads: [Lead]) -> Bool {
  claim if lead.has_copy_date { result }

  lead.has_copy_date or leads.any(other => {
    other.has_copy_date
      and other.saved.date == lead.saved.date
      and other.saved.digest == lead.saved.digest
  })
}

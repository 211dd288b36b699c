// The rules for which mode a file gets back.
import ./bursts { Move }
import ./dates
import ./matching { Lead }
import ./tree { File, Mode }

const set_id_bits: u16 = 0o6000

pub type Choice =
  | no_evidence
  | already_right
  | locked(Lead)  // someone has taken access away, and the backup's mode would give some
  | restore(Mode, Lead)

// Whether a copy has a mode, and no backup shows its date to be a copy date.
spec fn is_careful(lead: Lead, leads: [Lead]) -> Bool {
  lead.has_mode and every other in leads {
    if other.saved.digest == lead.saved.digest and other.saved.date == lead.saved.date {
      not other.has_copy_date
    }
  }
}

// Whether this one of a file's leads shows the mode that it really had.
pub fn shows_mode(lead: Lead, leads: [Lead]) -> Bool {
  lead.has_mode and not dates.is_copy_date(lead, leads)
}

// `is_unsettled` means that an earlier run redated the file, and left its date or its mode for this
// one to settle. It then counts as moved, whatever its date.
pub fn choose(
  file: File,
  move: Move,
  usual: Mode,
  is_locked: Bool,
  leads: [Lead],
  is_unsettled: Bool = false,
) -> Choice {
  spec counts_as_moved = move.has(file.date) or is_unsettled

  claim if leads.is_empty() or (file.date < move.first and not is_unsettled) {
    result is :no_evidence
  }

  // A restored mode is a backup's, apart from set-user-ID and set-group-ID.
  claim if result is :restore(mode, lead) {
    leads.has(lead) and (mode & 0o1777) == (lead.saved.mode & 0o1777)
  }

  // No file comes to run with its owner's or its group's rights.
  claim if result is :restore(mode, _) { (mode & ~file.mode & 0o6000) == 0 }

  // A locked file gains no right at all, and no other has its mode kept as deliberate.
  claim if result is :locked(_) { is_locked }
  claim if result is :restore(mode, _) and is_locked { (mode & ~file.mode & 0o777) == 0 }

  // A file that's still as the move left it does get a mode, if there's one to be had.
  claim if counts_as_moved and file.mode == usual and not is_locked {
    if leads.any(lead => lead.has_mode) { result is :restore(_, _) | :already_right }
  }

  // A careless copy never decides the mode of a file in the move that has a careful one.
  claim if counts_as_moved and any lead in leads { is_careful(lead, leads) } {
    mode = if result is :restore(restored, _) { restored } else { file.mode }
    any lead in leads {
      is_careful(lead, leads)
        and (result == :locked(lead) or (mode & 0o1777) == (lead.saved.mode & 0o1777))
    }
  }

  is_moved = move.has(file.date) or is_unsettled
  if not is_moved and file.date < move.first { return :no_evidence }

  // A duplicate that was made since the move never had a mode to lose.
  own = leads.filter(lead => lead.has_mode and (is_moved or lead.clue is not :duplicate))
  lead = own.min_by(each => credibility(each, leads)) else return :no_evidence
  mode = lead.saved.mode & (file.mode | ~set_id_bits)
  if mode == file.mode { return :already_right }

  // A careless copy's mode is only better than one that the move certainly made up.
  if dates.is_copy_date(lead, leads) and file.mode != usual { return :no_evidence }
  if is_locked and (mode & ~file.mode & 0o777) != 0 { return :locked(lead) }
  :restore(mode, lead)
}

// The least is the most credible. A copy that lost its date may have lost its mode too, so the
// oldest of identical copies wins, or else the latest of earlier versions. chmod keeps a file's
// date, so the latest backup of that date wins, and then the more private mode.
fn credibility(lead: Lead, leads: [Lead]) -> (Bool, Int, (Bool, Int), Int, Int) {
  (
    dates.is_copy_date(lead, leads),
    lead.clue.rank,
    if lead.likeness is none {
      (false, lead.saved.date.seconds)
    } else {
      (true, -lead.saved.date.seconds)
    },
    -lead.backup_date.seconds,
    Int(lead.saved.mode.count_ones()),
  )
}

// Returns the commonest mode among the files of the move and its further batches, or else 0.
pub fn usual_mode(files: [File], move: Move) -> Mode {
  var counts = Map<Mode, Int>()
  for file in files {
    if move.may_have(file.date) { counts.increment(file.mode) }
  }

  // A tie goes to the more open mode, since it's the other that someone would have chosen.
  counts.entry_list().max_by(entry => (entry.value, entry.key))?.key else 0
}

// The rules for which mode a file gets back.
import ./bursts { Span }
import ./matching { Lead }
import ./tree { File, Mode }

const set_id_bits: u16 = 0o6000

pub type Choice =
  | no_evidence
  | already_right
  | locked(Lead)  // someone has taken away access that the backup's mode would give back
  | restore(Mode, Lead)

// `usual` is the mode that the move gave to most files.
pub fn choose(file: File, move: Span, usual: Mode, leads: [Lead]) -> Choice {
  claim if leads.is_empty() or file.date < move.first { result is :no_evidence }

  // A restored mode is a backup's, apart from set-user-ID and set-group-ID.
  claim if result is :restore(mode, lead) {
    leads.has(lead) and (mode & 0o1777) == (lead.saved.mode & 0o1777)
  }

  // No file comes to run with its owner's or its group's rights.
  claim if result is :restore(mode, _) { (mode & ~file.mode & 0o6000) == 0 }

  // If the move let most files be read or written in some way, and not this one, it stays locked.
  claim if result is :restore(mode, _) { (mode & ~file.mode & usual & 0o666) == 0 }

  if file.date < move.first { return :no_evidence }

  // A duplicate that was made since the move never had a mode to lose.
  own = leads.filter(lead => lead.has_mode and (move.has(file.date) or lead.clue is not :duplicate))
  lead = own.min_by(credibility) else return :no_evidence
  mode = lead.saved.mode & (file.mode | ~set_id_bits)
  if mode == file.mode { return :already_right }

  // A careless copy's mode is only better than one that the move certainly made up.
  if lead.has_copy_date and file.mode != usual { return :no_evidence }
  if (mode & ~file.mode & usual & 0o666) != 0 { return :locked(lead) }
  :restore(mode, lead)
}

// The least is the most credible. A copy that lost its date may have lost its mode too, so the
// oldest of identical copies wins, though the latest of earlier versions does. chmod keeps a file's
// date, so the latest backup of that date wins, and then the more private mode.
fn credibility(lead: Lead) -> (Bool, Int, Int, Int, Int) {
  (
    lead.has_copy_date,
    lead.clue.rank,
    if lead.likeness is none { lead.saved.date.seconds } else { -lead.saved.date.seconds },
    -lead.backup_date.seconds,
    Int(lead.saved.mode.count_ones()),
  )
}

// Returns the commonest mode among the files of the move, or 0 if it has none.
pub fn usual_mode(files: [File], move: Span) -> Mode {
  var counts = Map<Mode, Int>()
  for file in files {
    if move.has(file.date) { counts.increment(file.mode) }
  }

  // A tie goes to the more open mode, since it's the other that someone would have chosen.
  counts.entry_list().max_by(entry => (entry.value, entry.key))?.key else 0
}

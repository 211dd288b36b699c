// Puts the evidence together, and decides what happens to each file.
import ./backups { Backup }
import ./bursts { Span }
import ./dates
import ./matching { Lead }
import ./modes
import ./records { State }
import ./tree { File, FileId, Mode, Tree }

pub data Verdict {
  file: File,
  leads: List<Lead>,
  date_from: Lead? = none,
  mode: modes.Choice = :no_evidence,
  has_outside_name: Bool = false,  // a hard link from elsewhere, which a repair would change too
}

pub fn Verdict.is_repair(self) -> Bool { @date_from is not none or @mode is :restore(_, _) }

// The date and the mode that the file should end up with.
pub fn Verdict.state(self) -> State {
  State {
    date: @date_from?.saved.date else @file.date,
    mode: if @mode is :restore(mode, _) { mode } else { @file.mode },
  }
}

pub data Plan { move: Span, usual_mode: Mode, verdicts: List<Verdict> }

pub fn find_move(moved: Tree, saved: [Tree]) -> bursts.Finding {
  bursts.find_move(first_names(moved.files), backups.oldest_dates(saved))
}

// `known_mode` is the mode that the move gave most files, if an earlier run has worked it out.
pub fn make(moved: Tree, saved: [Tree], move: Span, known_mode: Mode? = none) -> Plan {
  files = first_names(moved.files)
  var leads = List.filled(files.size, List<Lead>())
  for each in saved {
    backup = Backup.new(each, files, move)
    for at, found in matching.find_leads(files, backup) { leads[at].extend(found) }
  }

  usual_mode = known_mode else modes.usual_mode(files, move)
  var names = Map<FileId, Int>()
  for file in moved.files { names.increment(file.id) }
  verdicts = List.filled_by(files.size, at => {
    file = files[at]
    names_here = names.get(file.id) else panic("every file was counted")
    decide(file, move, usual_mode, leads[at], has_outside_name: file.links > names_here)
  })

  Plan { move, usual_mode, verdicts }
}

// Hard links share one date and one mode, so only the first of them stands for the file.
fn first_names(files: [File]) -> List<File> {
  var first = Map<FileId, File>()
  for file in files { _ = first.get_or_insert(file.id, file) }
  first.values()
}

fn decide(
  file: File,
  move: Span,
  usual_mode: Mode,
  leads: [Lead],
  has_outside_name: Bool,
) -> Verdict {
  // A file without a match is left alone, and so is one that may be part of a backup.
  claim if leads.is_empty() or has_outside_name { not result.is_repair() }

  if has_outside_name { return Verdict { file, leads, has_outside_name } }
  Verdict {
    file,
    leads,
    date_from: dates.choose(file, move, leads),
    mode: modes.choose(file, move, usual_mode, leads),
  }
}

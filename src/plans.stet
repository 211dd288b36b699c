// Puts the evidence together, and decides what happens to each file.
import system { FileTime }
import ./backups { Backup }
import ./bursts { Burst, Move }
import ./dates
import ./earlier_runs { Past, Redatings, Traces, is_redated, is_restored }
import ./locks { Rights }
import ./matching { Lead }
import ./modes
import ./records { Change, Record, State, changes_in }
import ./tree { File, FileId, Mode, OtherNames, Tree, first_names }
import ./versions { Sketches, Version }

pub data Verdict {
  file: File,
  leads: List<Lead>,
  date_from: Lead? = none,
  mode: modes.Choice = :no_evidence,
  granted: Mode = 0,               // the rights that finished repairs left it with
  has_outside_name: Bool = false,  // a repair would change a file outside the folder too
}

pub fn Verdict.is_repair(self) -> Bool {
  claim result or @state() == State { date: @file.date, mode: @file.mode }

  @date_from is not none or @mode is :restore(_, _)
}

pub fn Verdict.has_copy_date(self) -> Bool {
  claim if @date_from is some(chosen) and is_copy_of(@file, chosen) and @leads.has(chosen) {
    result == is_copy_date(chosen.saved.date, @file, @leads)
  }

  @date_from is some(chosen) and dates.is_copy_date(chosen, @leads)
}

pub fn Verdict.lacks_mode(self) -> Bool { not @leads.any(lead => modes.shows_mode(lead, @leads)) }

pub fn Verdict.is_mode_kept(self) -> Bool { @mode is :locked(_) }

// The date and the mode that the file should end up with.
pub fn Verdict.state(self) -> State {
  State {
    date: @date_from?.saved.date else @file.date,
    mode: if @mode is :restore(mode, _) { mode } else { @file.mode },
  }
}

// Rules 2 to 5 in NOTES.md, for the date that a file ends up with.
spec fn is_fair_date(date: FileTime, file: File, move: Move, leads: [Lead]) -> Bool {
  date == file.date
    or (file.date <= move.last
      and date < file.date
      and date < move.first
      and any lead in leads { is_copy_of(file, lead) and lead.saved.date == date }
      and if is_copy_date(date, file, leads) { not has_older_copy(date, file, leads) })
}

spec fn is_copy_of(file: File, lead: Lead) -> Bool {
  file.digest is not none and lead.saved.digest == file.digest
}

spec fn is_copy_date(date: FileTime, file: File, leads: [Lead]) -> Bool {
  any lead in leads {
    is_copy_of(file, lead) and lead.has_copy_date and lead.saved.date == date
  }
}

spec fn has_older_copy(date: FileTime, file: File, leads: [Lead]) -> Bool {
  any lead in leads { is_copy_of(file, lead) and lead.saved.date < date }
}

// Whether the file still has a backup's copy date that one of these changes gave its contents,
// whether it was known for one then or only is now.
spec fn has_stopgap(file: File, changes: [Change], leads: [Lead]) -> Bool {
  any change in changes {
    change.digest == file.digest
      and change.after.date == file.date
      and change.before.date != file.date
      and (change.has_copy_date or is_copy_date(file.date, file, leads))
  }
}

// If the file lacks a right to read or write that `other` has, it gains no right.
spec fn stays_locked(verdict: Verdict, other: Mode) -> Bool {
  (other & ~verdict.file.mode & 0o666) == 0
    or (verdict.state().mode & ~verdict.file.mode & 0o777) == 0
}

// The verdicts on all of the files, and what they were judged by.
pub data Plan {
  move: Move,
  usual_mode: Mode,
  named_mode: Mode?,
  rights: Rights,
  verdicts: List<Verdict>,
}

pub fn find_move(moved: Tree, saved: [Tree]) -> bursts.Finding {
  bursts.find_move(first_names(moved.files), backups.oldest_dates(saved))
}

// Returns a record's move, with any further batch that only these backups show.
pub fn resume_move(record: Record, moved: Tree, saved: [Tree]) -> Move {
  files = earlier_runs.as_moved(moved, record.move, record.changes)
  record.move.with_new_batches(files, earlier_runs.oldest_dates(saved, record.changes))
}

// Returns the bursts that may be part of the move too. The dates that `changes` gave make none.
pub fn other_bursts(move: Move, moved: Tree, saved: [Tree], changes: [Change]) -> List<Burst> {
  move.other_bursts(
    earlier_runs.as_moved(moved, move, changes),
    earlier_runs.oldest_dates(saved, changes),
  )
}

// What the identical copies say. `to_compare` lists the files whose sketches would add to that.
pub type Evidence {
  move: Move,
  named_mode: Mode?,  // the mode that the move gave, if the user has named it
  files: List<File>,
  leads: List<List<Lead>>,  // for each of `files`
  outside: Set<FileId>,     // the files that can also be reached from outside the folder
  other_names: OtherNames,
  pub readonly backups: List<Backup>,
}

pub fn Evidence.new(moved: Tree, saved: [Tree], move: Move, named_mode: Mode? = none) -> Evidence {
  files = first_names(moved.files)
  usable = saved.map(tree => Backup.new(tree, files, move))
  var leads = List.filled(files.size, List<Lead>())
  for backup in usable {
    for at, found in matching.find_leads(files, backup) { leads[at].extend(found) }
  }

  Evidence {
    move,
    named_mode,
    files,
    leads,
    outside: shared_files(moved, saved),
    other_names: tree.other_names(moved.files),
    backups: usable,
  }
}

// Finds the files with a hard link elsewhere, and those that a mount also puts in a backup.
fn shared_files(moved: Tree, saved: [Tree]) -> Set<FileId> {
  inside = tree.count_names(moved.files)
  ids = Set.of(moved.files.map(file => file.id))
  linked = moved.files.filter(file => tree.has_outside_name(file.id, file.links, inside))
  var found = Set.of(linked.map(file => file.id))
  for backup in saved {
    found.extend(backup.files.map(file => file.id).filter(id => ids.has(id)))
  }

  found
}

// Returns the moved files that may have been edited since this backup, and so may have an earlier
// version there. That's only of use if no careful copy of their own shows their mode.
fn Evidence.edited_since(self, backup: Backup, redatings: Redatings) -> List<File> {
  var found = List<File>()
  for at, file in @files {
    is_settled = @leads[at].any(lead => {
      lead.clue is not :duplicate
        and (lead.backup == backup.name or modes.shows_mode(lead, @leads[at]))
    })

    if is_settled or file.size == 0 { continue }
    if file.date >= @move.first or redatings.awaits_mode(file, @named_mode is not none) {
      found.push(file)
    }
  }

  found
}

// The moved files that may have been edited, and for each backup, what may be their earlier
// versions.
pub data Comparison { edited: List<File>, candidates: List<List<File>> }

pub fn Evidence.to_compare(self, record: Record?) -> Comparison {
  redatings = Redatings.new(changes_in(record))
  var ids = Set<FileId>(), candidates = List<List<File>>()
  for backup in @backups {
    edited = @edited_since(backup, redatings)
    ids.extend(edited.map(file => file.id))
    candidates.push(versions.candidates(@files, edited, backup))
  }

  Comparison { edited: @files.filter(file => ids.has(file.id)), candidates }
}

fn Evidence.earlier_versions(
  self,
  sketches: Sketches,
  redatings: Redatings,
) -> Map<FileId, List<Version>> {
  var earlier = Map<FileId, List<Version>>()
  for backup in @backups {
    edited = @edited_since(backup, redatings)
    for at, found in versions.find(@files, @leads, edited, backup, sketches) {
      if not found.is_empty() { earlier.get_or_insert(edited[at].id, []).extend(found) }
    }
  }

  earlier
}

// Adds the earlier versions that count beside a file's identical copies. A mere duplicate resembles
// whatever its original does, so only its place can tie it to a version. And a copy that's tighter
// than the move's usual mode may have been made private since that version.
fn with_versions(file: File, copies: [Lead], earlier: [Version], usual: Mode) -> List<Lead> {
  own = copies.filter(lead => lead.clue is not :duplicate)
  is_duplicate = own.is_empty() and not copies.is_empty()
  private = own.filter(lead => lead.has_mode and (usual & ~lead.saved.mode) != 0)
  possible = earlier.filter(version => not is_duplicate or version.is_in_place())
  copies + versions.choose(possible).filter(version => {
    (file.digest is none or version.saved.digest != file.digest)
      and private.all(lead => (version.saved.mode & ~lead.saved.mode) == 0)
  })
}

// `record` is that of the earlier runs, if this one goes on from them.
pub fn Evidence.plan(self, sketches: Sketches, record: Record?) -> Plan {
  spec earlier_changes = changes_in(record)

  claim result.move == @move and result.named_mode == @named_mode
  claim result.verdicts.map(verdict => verdict.file) == @files
  claim every verdict in result.verdicts {
    is_fair_date(verdict.state().date, verdict.file, @move, verdict.leads)
  }

  // A file outside the move keeps its date, unless that's one that an earlier run gave it.
  claim every verdict in result.verdicts {
    file = verdict.file
    verdict.state().date == file.date or @move.has(file.date) or is_redated(file, earlier_changes)
  }

  // A file without a match is left alone, and none becomes set-user-ID or set-group-ID.
  claim every verdict in result.verdicts {
    (verdict.state().mode & ~verdict.file.mode & 0o6000) == 0
      and if verdict.leads.is_empty() { not verdict.is_repair() }
  }

  // A restored mode is a match's.
  claim every verdict in result.verdicts {
    mode = verdict.state().mode
    mode == verdict.file.mode
      or any lead in verdict.leads { (mode & 0o1777) == (lead.saved.mode & 0o1777) }
  }

  // Neither the move's date nor an earlier run's copy date stays if there's an older copy.
  claim every verdict in result.verdicts {
    file = verdict.file
    is_false = @move.has(file.date)
      or (file.date <= @move.last and has_stopgap(file, earlier_changes, verdict.leads))
    if is_false
        and file.size > 0
        and not @outside.has(file.id)
        and has_older_copy(min(file.date, @move.first), file, verdict.leads) {
      verdict.state().date < file.date
    }
  }

  // If the move's mode is named, a file that lacks one of its rights gains no right. Only such
  // a file has its mode kept as deliberate, or one that lacks a right from a finished repair.
  claim if @named_mode is some(named) {
    every verdict in result.verdicts {
      if (named & ~verdict.file.mode) != 0 {
        (verdict.state().mode & ~verdict.file.mode & 0o777) == 0
      } else if (verdict.granted & ~verdict.file.mode) == 0 {
        verdict.mode is not :locked(_)
      }
    }
  }

  // If it isn't, a file stays locked if it's tighter than any file of the move or of a further
  // batch is, or was before its repair.
  claim every verdict in result.verdicts {
    every other in @files {
      if @named_mode is none
          and @move.may_have(other.date)
          and not is_restored(other.path, other.mode, earlier_changes) {
        stays_locked(verdict, other.mode)
      }
    }
  }

  claim every verdict in result.verdicts {
    every change in changes_in(record) {
      if @named_mode is none
          and @move.may_have(change.before.date)
          and not is_restored(change.path, change.before.mode, earlier_changes) {
        stays_locked(verdict, change.before.mode)
      }
    }
  }

  // Named or not, a file gains no right if it lacks one from a finished repair, or one of the
  // plan's.
  claim every verdict in result.verdicts {
    mode = verdict.file.mode
    if (result.rights.required & ~mode) != 0 or (verdict.granted & ~mode) != 0 {
      (verdict.state().mode & ~verdict.file.mode & 0o777) == 0
    }
  }

  // The plan's take in the record's, so what one run counted as locked stays so.
  claim if @named_mode is none and record is some(known) and known.move.spans == @move.spans {
    (known.file_rights & ~result.rights.required & 0o777) == 0
  }

  // If nothing shows how the move left the modes, any file may be locked, so none gains a right.
  claim if @named_mode is none
      and (every file in @files { not @move.may_have(file.date) })
      and (every change in earlier_changes { not @move.may_have(change.before.date) }) {
    every verdict in result.verdicts { (verdict.state().mode & ~verdict.file.mode & 0o777) == 0 }
  }

  usual_mode = @named_mode else @usual_mode(record)
  rights = locks.for_files(@files, @move, @named_mode, usual_mode, record)
  past = Past.new(@files, changes_in(record), @other_names)
  earlier = @earlier_versions(sketches, past.redatings)
  verdicts = List.filled_by(@files.size, at => {
    file = @files[at]
    leads = with_versions(file, @leads[at], earlier.get(file.id) else [], usual_mode)
    has_copy = not @leads[at].is_empty()
    traces = past.traces_on(file, @move, leads, has_copy, is_mode_named: @named_mode is not none)
    decide(file, @move, usual_mode, rights, leads, traces, has_outside_name: @outside.has(file.id))
  })

  // The required rights take in those of every moved file, so this gives the claims about locks.
  prove every verdict in verdicts {
    every other: Mode {
      if (other & ~rights.required & 0o666) == 0 { stays_locked(verdict, other) }
    }
  } by {
    locks.lacks_a_required_right(verdict.file.mode, other, rights.required)
  }

  Plan { move: @move, usual_mode, named_mode: @named_mode, rights, verdicts }
}

fn Evidence.usual_mode(self, record: Record?) -> Mode {
  earlier = record else return modes.usual_mode(@files, @move)
  if @move.spans == earlier.move.spans { return earlier.usual_mode }

  // A span that's added may hold files whose modes were restored, as if they were saved since.
  if @move.spans.size > 1 {
    return modes.usual_mode(earlier_runs.before_repairs(@files, @move, earlier.changes), @move)
  }

  modes.usual_mode(@files, @move)
}

fn decide(
  file: File,
  move: Move,
  usual: Mode,
  rights: Rights,
  leads: [Lead],
  traces: Traces,
  has_outside_name: Bool,
) -> Verdict {
  // A file without a match is left alone, and so is one that may be part of a backup.
  claim if leads.is_empty() or has_outside_name {
    not result.is_repair() and result.state() == State { date: file.date, mode: file.mode }
  }

  // Any other file gets what the rules choose, so their claims hold for its new state.
  claim if not has_outside_name {
    result.state().date
      == (dates.choose(file, move, leads, traces.stopgap)?.saved.date else file.date)
  }

  claim if not has_outside_name {
    is_unsettled = traces.is_mode_open or result.date_from is not none
    is_locked = ((rights.required | traces.granted) & ~file.mode) != 0
    choice = modes.choose(file, move, usual, is_locked, leads, is_unsettled)
    result.state().mode == if choice is :restore(mode, _) { mode } else { file.mode }
  }

  // Nobody's work comes to look newer than it did, and later work doesn't come to look older.
  claim result.state().date <= file.date
  claim if file.date > move.last or (not move.has(file.date) and traces.stopgap is none) {
    result.state().date == file.date
  }

  claim result.granted == traces.granted

  // A file gains no right if it lacks one, and otherwise its mode is never kept as deliberate.
  claim if (rights.required & ~file.mode) != 0 or (traces.granted & ~file.mode) != 0 {
    (result.state().mode & ~file.mode & 0o777) == 0
  } else {
    result.mode is not :locked(_)
  }

  granted = traces.granted
  if has_outside_name { return Verdict { file, leads, granted, has_outside_name } }
  date_from = dates.choose(file, move, leads, traces.stopgap)

  // The backup that replaces a stopgap may show the file's true mode too.
  is_unsettled = traces.is_mode_open or date_from is not none
  mode = modes.choose(file, move, usual, rights.is_locked(file.mode, granted), leads, is_unsettled)
  Verdict { file, leads, date_from, mode, granted }
}

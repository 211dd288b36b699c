// Words a run for people: each repair with its evidence, and each file that's left alone.
import system { FileTime }
import zone { Zone }
import ./bursts { Burst, Move, Span }
import ./dates
import ./folders { Match }
import ./blockers { Blockers }
import ./matching { Lead }
import ./planning { Survey }
import ./plans { Verdict }
import ./records { Change, Record }
import ./repairs { Outcome }
import ./runs { Run }
import ./tree { Mode }

fn show_date(date: FileTime, local: Zone) -> Text { local.format("%F %T", date.moment()) }

fn show_mode(mode: Mode) -> Text { Int(mode).to_radix(8, 3) }

fn date_change(from: FileTime, to: FileTime, local: Zone) -> Text {
  "date {show_date(from, local)} -> {show_date(to, local)}"
}

fn mode_change(from: Mode, to: Mode) -> Text { "mode {show_mode(from)} -> {show_mode(to)}" }

pub fn show_span(move: Move, local: Zone) -> Text {
  "{show_date(move.first, local)} to {local.format("%F %T %z", move.last.moment())}"
}

pub fn as_options(span: Span, local: Zone) -> Text {
  pattern = "%FT%T%:z"
  "--from {local.format(pattern, span.first.moment())} --until {local.format(pattern, span.last.moment())}"
}

// Whether a file is left alone for being older than the move.
fn is_older(verdict: Verdict, move: Move) -> Bool {
  verdict.file.date < move.first and not verdict.is_repair()
}

// Returns the whole report. `verb` says whether the repairs were made, and `troubles` what goes
// wrong with some, by path.
pub fn run_lines(survey: Survey, verb: Str, troubles: Map<Text, Text>, local: Zone) -> List<Text> {
  run = survey.run
  in_move = run.files_in_move.with_noun("file", "files")
  var out: List<Text> = ["The move: {in_move} dated {show_span(run.move, local)}"]
  for verdict in run.files {
    if is_older(verdict, run.move) { continue }
    path = verdict.file.path
    add_entry(edit out, path, verdict_lines(verdict, run.move, local), troubles.get(path))
  }

  for verdict in run.folders {
    if not is_listed(verdict) { continue }
    path = verdict.folder.path
    add_entry(
      edit out,
      "{path}/",
      folder_verdict_lines(verdict, run.move, local),
      troubles.get(path),
    )
  }

  out.push("")
  out.append(summary(run, verb, troubles))
  out.append(blocker_lines(survey.blockers))
  out.append(advice(run, survey.other_bursts, local))
  out
}

fn add_entry(edit out: List<Text>, name: Str, details: [Text], trouble: Str?) {
  out.push("")
  out.push(name)
  for line in details { out.push("  {line}") }
  if trouble is some(reason) { out.push("  FAILED: {reason}") }
}

pub fn verdict_lines(verdict: Verdict, move: Move, local: Zone) -> List<Text> {
  if verdict.has_outside_name {
    return ["left alone: it has another name outside the folder"]
  }

  if verdict.leads.is_empty() { return ["left alone: no match"] }
  date_lines(verdict, move, local) + mode_lines(verdict)
}

fn date_lines(verdict: Verdict, move: Move, local: Zone) -> List<Text> {
  chosen = verdict.date_from else return ["date kept: {why_date_is_kept(verdict, move)}"]
  var out: List<Text> = [
    date_change(verdict.file.date, chosen.saved.date, local),
    "  {evidence(chosen)}",
  ]

  if not move.has(verdict.file.date) {
    out.push("  that replaces the copy date from an earlier run")
  }

  if verdict.has_copy_date() {
    out.push("  that's a copy date too, but no backup has an older one")
  }

  for lead in verdict.leads {
    if lead.saved.digest == verdict.file.digest and lead.saved.date != chosen.saved.date {
      kind = if dates.is_copy_date(lead, verdict.leads) { "the copy date " } else { "" }
      out.push("  passed over {kind}{show_date(lead.saved.date, local)} of {location(lead)}")
    }
  }

  out
}

fn why_date_is_kept(verdict: Verdict, move: Move) -> Str {
  if verdict.file.date < move.first { return "an earlier run restored it" }
  if verdict.file.date > move.last { return "it was saved since the move" }
  if not move.has(verdict.file.date) { return "it was saved between the move's batches" }
  if verdict.leads.any(lead => lead.likeness is not none) {
    return "it was edited after the backups were made, so none has its date"
  }

  "it's empty, and the backups only have a copy date for it"
}

fn mode_lines(verdict: Verdict) -> List<Text> {
  now = show_mode(verdict.file.mode)
  match verdict.mode {
    :no_evidence | :already_right => []
    :locked(lead) => [
      "mode kept: {now} looks deliberate, though {location(lead)} has {show_mode(lead.saved.mode)}",
    ]
    :restore(mode, lead) => {
      var out: List<Text> = [mode_change(verdict.file.mode, mode)]
      out.push(
        if verdict.date_from == lead { "  from the same copy" } else { "  {evidence(lead)}" }
      )
      if mode != lead.saved.mode { out.push("  without its set-user-ID and set-group-ID bits") }
      out
    }
  }
}

fn location(lead: Lead) -> Text { "{lead.backup.trim_suffix("/")}/{lead.saved.path}" }

fn evidence(lead: Lead) -> Text {
  var text = match lead.likeness {
    none => "same contents as {location(lead)} ("
    some(percent) => "edited from {location(lead)} (about {percent}% alike, "
  }

  text.add(lead.clue.words)
  if lead.neighbors > 0 {
    text.add(", with {lead.neighbors.with_noun("neighbor", "neighbors")}")
  }

  text + ")"
}

fn is_listed(verdict: folders.Verdict) -> Bool {
  verdict.is_repair() or verdict.is_mode_kept() or verdict.is_moved
}

pub fn folder_verdict_lines(verdict: folders.Verdict, move: Move, local: Zone) -> List<Text> {
  if verdict.is_in_backup { return ["left alone: it's also part of a backup"] }
  if verdict.matches.is_empty() { return ["left alone: no match"] }
  now = verdict.folder
  var out = List<Text>()
  if verdict.date_from is some(chosen) {
    out.push(date_change(now.date, chosen.saved.date, local))
    out.push("  same names as {folder_location(chosen)}")
    if not verdict.is_moved { out.push("  that replaces the date from an earlier run") }
  } else {
    out.push("date kept: {why_folder_date_is_kept(verdict, move)}")
  }

  sources = verdict.mode_from.map(folder_location).join(" and ")
  is_one = verdict.mode_from.size == 1
  match verdict.mode {
    :as_it_is => {}
    :locked(mode) => {
      theirs = if is_one {
        "has {show_mode(verdict.mode_from[0].saved.mode)}"
      } else {
        "give {show_mode(mode)}"
      }

      out.push("mode kept: {show_mode(now.mode)} looks deliberate, though {sources} {theirs}")
    }
    :restore(mode) => {
      out.push(mode_change(now.mode, mode))
      out.push("  from {sources}")
      if verdict.mode_from.any(found => found.saved.mode != verdict.mode_from[0].saved.mode) {
        out.push("  they differ, so it gets only the rights that they share")
      }
    }
  }

  out
}

fn why_folder_date_is_kept(verdict: folders.Verdict, move: Move) -> Str {
  now = verdict.folder
  if not verdict.is_moved {
    if now.date < move.first { return "it's from before the move" }
    return if now.date > move.last {
      "it changed since the move"
    } else {
      "it changed between the move's batches"
    }
  }

  if now.digest is none { return "its names couldn't be read" }
  if verdict.matches.any(found => found.saved.digest == now.digest) {
    return "no backup has an older date for it"
  }

  "no backup has it with the same names"
}

fn folder_location(found: Match) -> Text { "{found.backup.trim_suffix("/")}/{found.saved.path}/" }

// Counts the files, and then the folders if any is listed.
fn summary(run: Run, verb: Str, troubles: Map<Text, Text>) -> List<Text> {
  done = run.files.count(verdict => verdict.is_repair() and not troubles.has(verdict.file.path))
  older = run.files.count(verdict => is_older(verdict, run.move))
  var of_files = tally(done, run.files.size, "file", verb)
  if older > 0 {
    of_files.add(" {older.with_commas()} had dates from before the move.")
  }

  if not run.folders.any(is_listed) { return [of_files] }

  folders_done =
    run.folders.count(verdict => verdict.is_repair() and not troubles.has(verdict.folder.path))
  [of_files, tally(folders_done, run.folders.size, "folder", verb)]
}

fn tally(done: Int, total: Int, noun: Str, verb: Str) -> Text {
  "{done.with_commas()} of {total.with_noun(noun, "{noun}s")} {verb}."
}

fn blocker_lines(by_path: Blockers) -> List<Text> {
  Set.of(by_path.values().flat_map(above => above)).keys().sorted().map(folder => {
    "{folder}/ has to lose a right before anything below it gains one, so choose it too."
  })
}

// Says what the disk can't show, and how to name it.
fn advice(run: Run, others: [Burst], local: Zone) -> List<Text> {
  var out = others.map(burst => {
    spans = (copy run.move.spans + [burst.span]).sorted_by(span => span.first)
    options = spans.map(span => as_options(span, local)).join(" ")
    count = burst.files.with_noun("file", "files")
    "Another burst: {count}. If it was part of the move, use: {options}"
  })

  if run.named_mode is none and runs.keeps_a_mode(run.files, run.folders) {
    out.push("If you know the mode that the move gave, name it with --moved-mode.")
  }

  out
}

pub fn undo_lines(
  record: Record,
  files: Map<Text, Outcome>,
  subfolders: Map<Text, Outcome>,
  local: Zone,
) -> List<Text> {
  var out = List<Text>()
  for path, outcome in files {
    out.append(outcome_lines(path, outcome, "it was saved", local))
  }

  for path, outcome in subfolders {
    out.append(outcome_lines("{path}/", outcome, "it has changed", local))
  }

  out.push(undo_summary(record.changes, files, "file"))
  if not record.folder_changes.is_empty() {
    out.push(undo_summary(record.folder_changes, subfolders, "folder"))
  }

  out
}

fn outcome_lines(name: Str, outcome: Outcome, why_left: Str, local: Zone) -> List<Text> {
  var out: List<Text> = [name]
  match outcome {
    :changed(from, to) => {
      if from.date != to.date { out.push("  {date_change(from.date, to.date, local)}") }
      if from.mode != to.mode { out.push("  {mode_change(from.mode, to.mode)}") }
    }
    :unchanged => return []
    :edited => out.push("  left alone: {why_left} since the repair")
    :trouble(trouble) => out.push("  FAILED: {trouble}")
  }

  out
}

// The total includes what an earlier undo put back.
fn undo_summary(changes: [Change], outcomes: Map<Text, Outcome>, noun: Str) -> Text {
  recorded = Set.of(changes.map(change => change.path)).size
  undone = outcomes.count((_, outcome) => outcome is :changed(_, _))
  tally(undone, recorded, noun, "put back")
}

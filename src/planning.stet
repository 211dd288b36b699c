// Reads the folder and the backups, and works out what a run is to do. `plan` and `apply` both
// start here, so the one lists what the other does.
import io
import zone { Zone }
import ./bursts { Burst, Move }
import ./folder_plans { FolderEvidence }
import ./blockers { Blockers }
import ./messages { Refusal, complain, print }
import ./plans { Evidence }
import ./records { Record, changes_in }
import ./report
import ./runs { Run }
import ./scan { Scan }
import ./selections { Selection }
import ./tree { Mode, Tree }
import ./versions { Sketches }

// What the user has chosen, and has said of the move.
pub data Request { only: List<Text>, move: Move?, mode: Mode? }

pub data Survey {
  run: Run,
  moved: Tree,  // as it was before any repair
  other_bursts: List<Burst>,
  blockers: Blockers,
}

// Returns none if there's no move, after saying why. `problems` gets what couldn't be read.
pub fn survey(
  folder: io.Folder,
  backups: [io.Folder],
  earlier: Record?,
  request: Request,
  local: Zone,
  edit problems: List<Text>,
) -> Survey? {
  // The plan goes on from the record, and uses the move that was named, or else the record's with
  // any new further batches.
  claim before Evidence.plan(_, _, record) { record == earlier }
  claim before Evidence.new(_, _, used, _) {
    if request.move is some(named) {
      used == named
    } else if earlier is some(record) {
      any Move.with_new_batches(known, _, _) returned widened {
        known == record.move and widened == used
      }
    } else {
      bursts.find_move returned :found(used)
    }
  }

  // Likewise, it uses the mode that was named, or else the one that the record keeps.
  claim before Evidence.new(_, _, _, mode) { mode == (request.mode else earlier?.named_mode) }

  // The plans for the whole folder are cut down to the paths that were given.
  claim before Selection.new(typed, moved) {
    typed == request.only and any scan.scan(_, _, _) returned scanned { scanned.moved == moved }
  }

  claim before Run.new(for_files, for_folders, chosen) {
    (any Evidence.plan(_, _, _) returned decided { decided == for_files })
      and (any FolderEvidence.plan(_, _) returned decided { decided == for_folders })
      and any Selection.new(_, _) returned selected { selected == chosen }
  }

  found = scan.scan(folder, backups, changes_in(earlier))
  problems.extend(found.problems)
  selection = select(request.only, found)
  move = try choose_move(request.move, earlier, found, local)
  other_bursts = plans.other_bursts(move, found.moved, found.backups, changes_in(earlier))

  named_mode = request.mode else earlier?.named_mode
  evidence = Evidence.new(found.moved, found.backups, move, named_mode)
  for_folders =
    FolderEvidence.new(found.moved, found.backups, evidence.backups, move, named_mode).plan(earlier)
  sketches = read_sketches(folder, backups, evidence.to_compare(earlier), edit problems)
  run = Run.new(evidence.plan(sketches, earlier), for_folders, selection)

  Survey {
    blockers: blockers.find(run, selection, tree.other_names(found.moved.files)),
    run,
    moved: take found.moved,
    other_bursts,
  }
}

fn select(only: [Text], found: Scan) -> Selection {
  Selection.new(only, found.moved) catch e {
    // The path may be in a folder that couldn't be read.
    for problem in found.problems { complain(problem) }
    fail Refusal {
      reason: "--only \"{e.typed}\": no ordinary file or folder has that path in {found.moved.name}",
    }
  }
}

fn choose_move(given: Move?, earlier: Record?, found: Scan, local: Zone) -> Move? {
  given
    else earlier.map(record => plans.resume_move(record, found.moved, found.backups))
    else detect_move(found, local)
}

// Returns the move that the backups point to, or else says why there's none.
fn detect_move(found: Scan, local: Zone) -> Move? {
  match plans.find_move(found.moved, found.backups) {
    :found(move) => return move
    :no_burst => print("No move found: the backups don't contradict any burst of dates.")
    :doubtful(move) => {
      how = if move.further.is_empty() { "add" } else { "add each of these that was part of it" }
      whole = Move(move.first, move.further.last()?.last else move.last)
      print("No move found. The backups contradict the dates {report.show_span(whole, local)},")
      print("but more files than those have older dates. If that was a move, {how}:")
      for batch in move.spans + move.further { print("  {report.as_options(batch, local)}") }
    }
  }

  none
}

// Reads what else is needed to match edited files.
fn read_sketches(
  folder: io.Folder,
  backups: [io.Folder],
  comparison: plans.Comparison,
  edit problems: List<Text>,
) -> Sketches {
  var sketches = Sketches()
  scan.add_sketches(folder, comparison.edited, edit sketches, edit problems)
  for at, candidates in comparison.candidates {
    scan.add_sketches(backups[at], candidates, edit sketches, edit problems)
  }

  // A file that couldn't be read for its digest has just failed again.
  problems = Set.of(problems).keys()
  sketches
}

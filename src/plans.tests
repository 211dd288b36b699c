// These tests make up a folder's history, copy it carelessly, and compare the plan with the truth.
import ./samples { at, day, file }

type Name = a | b | c

table Access | mode: Mode {
  private    | 0o600
  shared     | 0o664
  program    | 0o755
}

type Fate = kept | renamed | moved_away | saved_again | replaced | deleted

// With three names, many scripts have identical contents.
data Script { folder: Name, name: Name, contents: Name, access: Access, fate: Fate }

fn Script.path(self) -> Text { "{@folder}/{@name}" }

fn distinct(scripts: [Script]) -> List<Script> {
  Map.of(scripts, script => (script.path(), script)).values()
}

// The files as they were written, a week apart.
fn originals(scripts: [Script]) -> List<File> {
  List.filled_by(scripts.size, n => {
    file(scripts[n].path(), "{scripts[n].contents}", (n - 50) * 7 * day, scripts[n].access.mode)
  })
}

fn copied(files: [File], seconds: Int) -> List<File> {
  files.map(each => File { ..each, date: at(seconds), mode: 0o644 })
}

fn plan_for(moved: [File], saved: [List<File>]) -> Plan {
  trees = saved.map(files => {
    Tree { name: "backup", files: files.map(each => File { ..each, id: (1, each.id.1) }) }
  })

  evidence = Evidence.new(Tree { name: "new", files: moved }, trees, Move(at(0), at(0)))
  evidence.plan(Sketches(), none)
}

test "a copy is reversed exactly, even if its folders were renamed" (scripts: List<Script>) {
  // Each folder has one file that's its own, to be known by.
  marks =
    Name.all.map(folder => file("{folder}/notes", "about {folder}", -(999 + Int(folder)) * day))
  truth = originals(distinct(scripts)) + marks
  names: [Str; 3] = each(["a", "b", "c"], ["b", "c", "a"], ["x/a", "y", "b"])
  moved = copied(truth, 0).map(each => {
    folder = Name.from_name(each.folder()) else panic("not a sample's folder")
    File { ..each, path: "{names[Int(folder)]}/{each.name()}" }
  })

  expect plan_for(moved, [truth]).verdicts.map(verdict => verdict.state())
    == truth.map(each => State { date: each.date, mode: each.mode })
}

test "whatever happened since, no rule is broken" (all_scripts: List<Script>, lost: List<Name>) {
  scripts = distinct(all_scripts)
  truth = originals(scripts)
  var moved = List<File>()
  for n, script in scripts {
    (path, contents) = (script.path(), "{script.contents}")
    moved.push(match script.fate {
      :kept => file(path, contents, 0)
      :renamed => file("{path}-final", contents, 0)
      :moved_away => file("done/{path}", contents, 0)
      :saved_again => file(path, contents, day)
      :replaced => file(path, "new {n}", 0)
      :deleted => continue
    })
  }

  // The careful backup lacks some folders. The careless one has everything, dated yesterday.
  careful = truth.filter(each => not lost.any(folder => each.folder() == folder.name))
  careless = copied(truth + [file("x", "x", 0), file("y", "y", 0)], -day)
  for verdict in plan_for(moved, each([careless, careful], [careful, careless])).verdicts {
    (now, state) = (verdict.file, verdict.state())
    true_dates = careful.filter(each => each.digest == now.digest).map(each => each.date)
    if not truth.any(each => each.digest == now.digest) {
      expect state == State { date: now.date, mode: now.mode }
    } else if now.date > at(0) {
      expect state.date == now.date
    } else if true_dates.is_empty() {
      expect state.date == at(-day)
    } else {
      expect true_dates.has(state.date)
    }
  }
}

test "a file that a mount also shows in a backup is left alone" {
  moved = Tree { name: "new", files: [file("a", "A", 0)] }
  older = Tree { name: "old", files: [file("b", "A", -day)] }
  move = Move(at(0), at(0))
  expect Evidence.new(moved, [older], move).plan(Sketches(), none).verdicts[0].is_repair()
  expect not Evidence.new(moved, [older, moved], move)
    .plan(Sketches(), none).verdicts[0]
    .is_repair()
}

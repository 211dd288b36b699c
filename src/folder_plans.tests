import ./samples { at, day, tree_of }

fn verdict_on(folder: Folder, move: Move, saved: Tree = tree_of("a/")) -> Verdict {
  moved = Tree { name: "new", files: [], folders: [folder] }
  FolderEvidence.new(moved, [saved], [Backup.new(saved, [], move)], move, none)
    .plan(none).verdicts[0]
}

fn dated(date: FileTime) -> Folder { Folder { ..tree_of("a/").folders[0], date, id: (1, 1) } }

test "a folder counts as moved for exactly two seconds around each span" {
  spans = [0, day].map(start => Move(at(start), at(start + 5)).spans[0])
  move = Move.named(spans) else panic("there are spans")
  (seconds, nanos, is_moved) =
    each((-3, 999_999_999, false), (-2, 0, true), (7, 0, true), (7, 1, false))
  date = FileTime.from_seconds(at(each(0, day) + seconds).seconds, nanos)
  expect verdict_on(dated(date), move).state().date == if is_moved { at(-day) } else { date }
}

test "a folder that a mount also shows in a backup, or as one, is left alone" {
  saved = Tree { ..tree_of("a/"), top: (2, 2) }
  folder = Folder { ..dated(at(0)), id: each(saved.folders[0].id, (2, 2)) }
  expect not verdict_on(folder, Move(at(0), at(0)), saved).is_repair()
}

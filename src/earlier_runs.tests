import ./samples { at, day, file }

fn change(seconds: Int, has_copy_date: Bool) -> Change {
  moved = file("a", "A", 0)
  Change {
    path: moved.path,
    size: moved.size,
    digest: moved.digest,
    before: State { date: moved.date, mode: moved.mode },
    after: State { date: at(seconds), mode: moved.mode },
    evidence: [],
    has_copy_date,
  }
}

fn given(has_copy_date: Bool) -> Redatings { Redatings([change(-day, has_copy_date)]) }

test "a file's exact date wins over a stopgap that it could have been rounded from" {
  redatings = Redatings([change(-day - 1, true), change(-day, true)])
  expect redatings.stopgap(file("a", "A", -day), []) == at(-day)
}

test "a stopgap is known by its contents and its date, even on a disk that rounds dates" {
  expect given(true).stopgap(file(each("a", "b"), "A", -day + each(-1, 0, 1)), []) == at(-day)
  expect given(true).stopgap(file("a", "A", -day + each(-2, 2)), []) is none
  expect given(true).stopgap(file("a", "B", -day), []) is none
  expect given(false).stopgap(file("a", "A", -day), []) is none
}

test "a file is only a lookalike while the one that was redated is in its place" {
  changes = [change(-day, true)]
  (original, is_in_place) = each(
    (file("a", "A", -day), true),
    (file("a", "A", -day + 1), true),
    (file("a", "A", 0), true),
    (file("a", "A", day), false),
    (file("a", "B", -day), false),
    (file("c", "A", -day), false),
  )

  found = Redatings(changes).lookalikes([original, file("b", "A", -day)], changes)
  expect found.has("b") == is_in_place and not found.has("a")
}

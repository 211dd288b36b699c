import ./records { State }
import ./samples { at, day, file }

fn change(seconds: Int, has_copy_date: Bool) -> Change {
  moved = file("a", "A", 0)
  Change {
    path: moved.path,
    size: moved.size,
    digest: moved.digest,
    before: State { date: moved.date, mode: moved.mode },
    after: State { date: at(seconds), mode: moved.mode },
    evidence: [],
    has_copy_date,
  }
}

fn given(has_copy_date: Bool) -> GivenDates { recorded_in([change(-day, has_copy_date)]) }

test "a file's exact date wins over a stopgap that it could have been rounded from" {
  dates = recorded_in([change(-day - 1, true), change(-day, true)])
  expect date_of(file("a", "A", -day), dates, []) == at(-day)
}

test "a stopgap is known by its contents and its date, even on a disk that rounds dates" {
  expect date_of(file(each("a", "b"), "A", -day + each(-1, 0, 1)), given(true), []) == at(-day)
  expect date_of(file("a", "A", -day + each(-2, 2)), given(true), []) is none
  expect date_of(file("a", "B", -day), given(true), []) is none
  expect date_of(file("a", "A", -day), given(false), []) is none
}

test "a file is only a lookalike while the one that was redated is in its place" {
  changes = [change(-day, true)]
  (original, is_in_place) = each(
    (file("a", "A", -day), true),
    (file("a", "A", -day + 1), true),
    (file("a", "A", 0), true),
    (file("a", "A", day), false),
    (file("a", "B", -day), false),
    (file("c", "A", -day), false),
  )

  found = lookalikes([original, file("b", "A", -day)], changes, recorded_in(changes))
  expect found.has("b") == is_in_place and not found.has("a")
}

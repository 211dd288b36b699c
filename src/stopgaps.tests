import ./records { State }
import ./samples { at, day, file }

fn given(has_copy_date: Bool) -> Stopgaps {
  moved = file("a", "A", 0)
  recorded_in([
    Change {
      path: moved.path,
      size: moved.size,
      digest: moved.digest,
      before: State { date: moved.date, mode: moved.mode },
      after: State { date: at(-day), mode: moved.mode },
      evidence: [],
      has_copy_date,
    },
  ])
}

test "a file's exact date wins over a stopgap that it could have been rounded from" {
  stopgaps = Map.of(given(true).keys(), digest => (digest, copy [at(-day - 1), at(-day)][..]))
  expect date_of(file("a", "A", -day), stopgaps) == at(-day)
}

test "a stopgap is known by its contents and its date, even on a disk that rounds dates" {
  expect date_of(file(each("a", "b"), "A", -day + each(-1, 0, 1)), given(true)) == at(-day)
  expect date_of(file("a", "A", -day + each(-2, 2)), given(true)) is none
  expect date_of(file("a", "B", -day), given(true)) is none
  expect date_of(file("a", "A", -day), given(false)) is none
}

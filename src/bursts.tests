import ./samples { at, day, file, hour, minute }

// Makes a file for each time, with contents of its own.
fn files_at(times: [Int], kind: Str = "old") -> List<File> {
  List.filled_by(times.size, n => file("{kind}{n}", "{kind}{n}", times[n]))
}

// The backups have a year-old copy of each file in `backed_up`, and none of those in `others`.
fn move_of(backed_up: [File], others: [File] = []) -> Finding {
  oldest = Map.of(backed_up.filter_map(file => file.digest), digest => (digest, at(-365 * day)))
  find_move(backed_up + others, oldest)
}

// The first batch is the move, and the rest are further ones.
fn batches(times: [(Int, Int)]) -> Move {
  spans = times.map(((first, last)) => Span { first: at(first), last: at(last) })
  Move { ..Move(spans[0].first, spans[0].last), further: spans[1..] }
}

fn span(first: Int, last: Int) -> Move { batches([(first, last)]) }

test "a burst that a backup contradicts is the move" {
  expect move_of(files_at([2, 0, 1])) == :found(span(0, 2))
  expect move_of(files_at([0, 0])) == :found(span(0, 0))
  expect move_of(files_at([1]), files_at([0, 2], "new")) == :found(span(0, 2))
}

test "there's no move without a burst, or without a backup to contradict it" {
  expect move_of([]) == :no_burst
  expect move_of(files_at([0])) == :no_burst
  expect move_of(files_at([0, day, 2 * day])) == :no_burst
  expect move_of([], files_at([0, 1, 2])) == :no_burst
  expect move_of([file("a", "", 0), file("b", "", 0), file("c", "", 0)]) == :no_burst
}

test "files saved later that afternoon aren't part of the move" {
  expect move_of(files_at([0, 1, 2, 3 * minute])) == :found(span(0, 2))
  expect move_of(files_at([0, 1, 2, hour, hour])) == :found(span(0, 2))
  expect move_of(files_at([0, 1, 2, hour, 2 * hour, 3 * hour])) == :found(span(0, 2))
}

test "a long afternoon of new work doesn't make a small move look slow" {
  work = files_at(List.filled_by(12, n => (n + 1) * 10 * minute), "new")
  expect move_of(files_at([0, 1, 2, 65 * minute]), work) == :found(span(0, 2))
}

test "a move may be slow, or come in batches" {
  expect move_of(files_at([0, 15 * minute, 40 * minute, hour])) == :found(span(0, hour))
  expect move_of(files_at([0, 1, 2, 3, 2 * hour, 2 * hour, 2 * hour]))
    == :found(batches([(0, 3), (2 * hour, 2 * hour)]))
  expect move_of(files_at([hour, hour]), files_at([0, 1, 2], "new"))
    == :found(batches([(0, 2), (hour, hour)]))
}

test "files saved between two batches aren't part of the move, unless they're a batch too" {
  copied = files_at([0, 1, 2, 3, 2 * hour, 2 * hour, 2 * hour])
  both = Finding.found(batches([(0, 3), (2 * hour, 2 * hour)]))
  time = each(3 * minute, hour, 2 * hour - 3 * minute)
  expect move_of(copied + files_at([time], "saved")) == both
  expect move_of(copied + files_at([time, time], "saved"), files_at([time, time], "new")) == both
  expect move_of(copied + files_at([time, time, time], "more"))
    == :found(batches([(0, 3), (time, time), (2 * hour, 2 * hour)]))
}

test "a known move gains further batches, but not later work or another day's copy" {
  copied = files_at([0, 1, 2, hour, hour, 2 * hour, 2 * hour, 2 * hour, day, day, day, day])
  oldest = Map.of(copied.filter_map(file => file.digest), digest => (digest, at(-365 * day)))
  expect span(0, 2).with_new_batches(copied, oldest) == batches([(0, 2), (2 * hour, 2 * hour)])
  expect span(0, 2).with_new_batches(copied[8..], oldest) == span(0, 2)
  expect span(0, 2).with_new_batches(copied, Map()) == span(0, 2)
}

test "a large file excuses the gap before it" {
  rushes = File { ..file("rushes.mov", "…", 20 * minute), size: 4_000_000_000 }
  expect move_of(files_at([0, 1, 2]) + [rushes]) == :found(span(0, 20 * minute))
}

test "a larger burst on a later day isn't taken for the move" {
  photos = files_at(List.filled(20, 7 * day), "photo")
  expect move_of(files_at([0, 1, 2]), photos) == :found(span(0, 2))
}

test "a few duplicates in a healthy folder are doubtful" {
  healthy = files_at([-day, -2 * day, -3 * day, -4 * day], "healthy")
  expect move_of(files_at([0, 1, 2]), healthy) == :doubtful(span(0, 2))
}

test "any dates at all can be searched" (seconds: List<Int>) {
  files = List.filled_by(seconds.size, n => {
    File { ..file("f{n}", "f{n}", 0), date: FileTime.from_seconds(seconds[n]) }
  })

  expect copy_dates(files).all(date => files.any(file => file.date == date))
  if move_of(files) is :found(found) { expect files.count(file => found.has(file.date)) > 1 }
}

test "a backup's copy dates are its fast runs, and a slow one that has most of its files" {
  expect copy_dates(files_at([0, day, 2 * day])) == Set()
  expect copy_dates(files_at([-day, 0, 1, 2, day, 2 * day, 3 * day]))
    == Set.of([at(0), at(1), at(2)])
  expect copy_dates(files_at([-day, 0, 30 * minute])) == Set.of([at(0), at(30 * minute)])
  expect copy_dates(files_at([-day, 0, 1, day])) == Set()
}

test "one file in several snapshots isn't a burst" {
  expect copy_dates(["mon/a", "tue/a", "wed/a"].map(path => file(path, "a", 0))) == Set()
}

// Shows that every date within a run is a busy one.
part of bursts

spec fn is_steady(run: [File], pause: Duration) -> Bool {
  every at in 1..run.size { idle_time(run[at - 1], run[at]) <= pause }
}

spec fn is_part_of(run: [File], files: [File]) -> Bool {
  every date: FileTime {
    if is_busy(run, date) { is_busy(files, date) }
  }
}

spec fn is_busy_throughout(files: [File], span: Span) -> Bool {
  every date: FileTime {
    if span.first <= date <= span.last { is_busy(files, date) }
  }
}

proof fn slice_is_part(files: [File], start: Int, end: Int) {
  require 0 <= start <= end <= files.size
  claim is_part_of(files[start..end], files)
}

proof fn steady_run_is_busy(run: [File], pause: Duration, last: Int) {
  require is_steady(run, pause), pause <= 45m, 1 <= last < run.size
  claim every date: FileTime {
    if run[0].date <= date <= run[last].date { is_busy(run, date) }
  }

  if last > 1 { steady_run_is_busy(run, pause, last - 1) }
}

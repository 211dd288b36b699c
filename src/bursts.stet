// Finds bursts: runs of dates so close together that a copy wrote them, and not people.
part proofs/bursts

import json { Json }
import system { FileTime }
import ./tree { Digest, File }

// Fewer files than this could have been saved together by hand.
const min_burst = 3

// A copy that's running doesn't stop for longer than this, apart from the time that a file takes.
const short_pause = 2m
const slowest_bytes_per_ms = 1000

// Someone who copies files one at a time, or over a bad line, may stop for this long.
const long_pause = 45m

// Batches that are further apart than this aren't the same move.
const break_between_batches = 3h

// The dates from `first` to `last`, with both included.
pub data Span { first: FileTime, last: FileTime }

fn Span.has(self, date: FileTime) -> Bool { @first <= date <= @last }

fn Span.overlaps(self, other: Span) -> Bool { @first <= other.last and other.first <= @last }

// People go on working between a move's spans, so those dates aren't part of it.
pub data Move {
  first: FileTime,
  last: FileTime,
  spans: List<Span>,  // in order of date, though named ones may overlap
  is_named: Bool = false,

  // Later batches of a detected move. They may be people's work, so they keep their dates. But they
  // may be the move's, so they can show that a file was locked.
  further: List<Span> = [],
}

pub Move is Json {
  version = 2
  fn upgrade(take old: MoveV1) -> Move {
    Move {
      first: old.first,
      last: old.last,
      is_named: old.batches is none,
      spans: old.batches else [Span { first: old.first, last: old.last }],
    }
  }
}

// A named move used to be a single span, and had no batches.
data MoveV1 { first: FileTime, last: FileTime, batches: List<Span>? = none }

pub MoveV1 is Json

pub fn Move.new(first: FileTime, last: FileTime) -> Move {
  Move { first, last, spans: [Span { first, last }] }
}

// Returns the move that the user named, if there are any spans.
pub fn Move.named(spans: [Span]) -> Move? {
  claim (result is none) == spans.is_empty()
  claim if result is some(move) {
    (every span in spans { move.first <= span.first }) and every date: FileTime {
      move.has(date) == any span in spans { span.first <= date <= span.last }
    }
  }

  Move {
    first: try spans.map(span => span.first).min(),
    last: try spans.map(span => span.last).max(),
    spans: Set.of(spans).keys().sorted_by(span => (span.first, span.last)),
    is_named: true,
  }
}

pub fn Move.has(self, date: FileTime) -> Bool {
  claim result
    == (@first <= date <= @last and any span in @spans { span.first <= date <= span.last })

  @first <= date <= @last and @spans.any(span => span.has(date))
}

// Whether this date is in the move, or in a further batch.
pub fn Move.may_have(self, date: FileTime) -> Bool {
  claim result == (@has(date) or any batch in @further { batch.first <= date <= batch.last })

  @has(date) or @further.any(batch => batch.has(date))
}

pub fn Move.overlaps(self, other: Move) -> Bool {
  @spans.any(span => other.spans.any(each => span.overlaps(each)))
}

// Spans are named by the second, so naming the detected one doesn't name another.
pub fn Move.has_spans_of(self, other: Move) -> Bool {
  @spans.map(span => span.in_seconds()) == other.spans.map(span => span.in_seconds())
}

fn Span.in_seconds(self) -> (Int, Int) { (@first.seconds, @last.seconds) }

// Whether a date is more than two seconds after another.
pub spec fn is_well_after(date: FileTime, other: FileTime) -> Bool {
  date.seconds > other.seconds + 2
    or (date.seconds == other.seconds + 2 and date.subsecond_nanos > other.subsecond_nanos)
}

pub spec fn is_near(date: FileTime, move: Move) -> Bool {
  any span in move.spans {
    not is_well_after(date, span.last) and not is_well_after(span.first, date)
  }
}

// Returns this move with two seconds more at both ends of each span and further batch.
pub fn Move.within_two_seconds(self) -> Move {
  claim every date: FileTime {
    if date <= result.last { not is_well_after(date, @last) }
  }

  claim every date: FileTime {
    if result.has(date) { is_near(date, self) }
  }

  whole = Span { first: @first, last: @last }.widened()
  Move {
    ..self,
    first: whole.first,
    last: whole.last,
    spans: @spans.map(span => span.widened()),
    further: @further.map(batch => batch.widened()),
  }
}

fn Span.widened(self) -> Span { Span { first: shifted(@first, -2), last: shifted(@last, 2) } }

// A date at the very end of the range stays where it is.
fn shifted(date: FileTime, seconds: Int) -> FileTime {
  FileTime { ..date, seconds: date.seconds.checked_add(seconds) else return date }
}

// Some files in order of date.
type Run = List<File> where it.size > 0

fn by_date(files: [File]) -> List<File> {
  claim is_permutation(result, files)
  claim every at in 1..result.size { result[at - 1].date <= result[at].date }

  files.sorted_by(file => file.date)
}

fn span_of(run: Run) -> Span { Span { first: run[0].date, last: run[run.size - 1].date } }

// A file is dated when its last byte is written, so a large one excuses a long gap before it.
fn idle_time(before: File, file: File) -> Duration {
  file.date.moment() - before.date.moment() - Duration.from_ms(file.size / slowest_bytes_per_ms)
}

// Whether something was being written at this date: it's from one file's date to the next one's,
// and those are at most 45 minutes apart, plus a second for each MB of the later file.
spec fn is_busy(files: [File], date: FileTime) -> Bool {
  any at in 1..files.size { is_bridged(files[at - 1], files[at], date) }
}

spec fn is_bridged(before: File, file: File, date: FileTime) -> Bool {
  before.date <= date <= file.date
    and file.date.moment() - before.date.moment() - Duration.from_ms(file.size / 1000) <= 45m
}

// Cuts files that are in order of date wherever nothing was written for longer than `pause`.
fn split_runs(files: [File], pause: Duration) -> List<Run> {
  claim every run in result { is_steady(run, pause) and is_part_of(run, files) }

  var runs = List<Run>(), start = 0
  for end in 1..=files.size {
    invariant every at in start + 1..min(end, files.size) {
      idle_time(files[at - 1], files[at]) <= pause
    }

    if end == files.size or idle_time(files[end - 1], files[end]) > pause {
      proof slice_is_part(files, start, end)
      runs.push(copy files[start..end])
      start = end
    }
  }

  runs
}

// Returns the dates in a backup that look like the work of a copy. It errs toward yes, since the
// main effect is that an older date for the same contents wins, as does another copy's mode.
pub fn copy_dates(backup: [File]) -> Set<FileTime> {
  // Snapshots hold the same file many times with its true date, which isn't a burst.
  var files = List<File>(), seen = Set<(FileTime, Text, Int, Digest?)>()
  for file in by_date(backup) {
    key = (file.date, Text(file.name()), file.size, file.digest)
    if seen.has(key) { continue }
    seen.add(key)
    files.push(file)
  }

  fast = split_runs(files, short_pause).filter(run => run.size >= min_burst)
  slow = split_runs(files, long_pause).filter(run => run.size > 1 and run.size > files.size / 2)
  Set.of((fast + slow).flat_map(run => run.map(file => file.date)))
}

// A burst is `doubtful` if it leaves more files with older dates than it has itself. A careless
// move leaves hardly any, so it's more likely that someone duplicated a few files.
pub type Finding = found(Move) | doubtful(Move) | no_burst

// Finds the burst that the backups contradict the most. `oldest` has the oldest date that they give
// for each digest. A burst that they don't contradict, such as a download, isn't a move. Only
// its first batch is taken for the move.
pub fn find_move(moved: [File], oldest: Map<Digest, FileTime>) -> Finding {
  // Once nothing has been written for 45 minutes, the move is over, whatever is saved after that.
  claim if result is :found(move) | :doubtful(move) {
    every date: FileTime {
      if move.first <= date <= move.last { is_busy(by_date(moved), date) }
    }
  }

  files = by_date(moved)
  var finding = Finding.no_burst, best = (false, 0)
  for sitting in split_runs(files, break_between_batches) {
    batches = batches_in(sitting, oldest)
    last = batches.last()?.last else continue
    move = Move { ..Move(batches[0].first, batches[0].last), further: batches[1..] }
    start = files.partition_point(file => file.date < move.first)
    end = files.partition_point(file => file.date <= last)
    is_convincing = end - start >= start
    strength = (is_convincing, count_contradicted(files[start..end], oldest))
    if strength > best {
      best = strength
      finding = if is_convincing { :found(move) } else { :doubtful(move) }
    }
  }

  finding
}

// Adds the further batches that the backups show now, but didn't when this move was detected.
pub fn Move.with_new_batches(self, moved: [File], oldest: Map<Digest, FileTime>) -> Move {
  claim if @is_named { result == self }
  claim result.first == @first

  // A later run neither drops a date from the record's move nor adds one.
  claim every date: FileTime { result.has(date) == @has(date) }
  claim every date: FileTime {
    if @may_have(date) { result.may_have(date) }
  }

  if @is_named { return self }
  known = @spans + @further

  // Work from just before the move counts toward its sitting's pace, as it did at first.
  sittings =
    split_runs(by_date(moved), break_between_batches).filter(run => span_of(run).last >= @first)
  sitting =
    sittings.first_where(run => known.any(span => run[0].date <= span.last)) else return self
  added = batches_in(sitting, oldest).filter(batch => {
    batch.first > @first and not known.any(span => span.overlaps(batch))
  })

  Move { ..self, further: @further + added }
}

pub data Burst { span: Span, files: Size }

// Returns the bursts outside the move that the backups contradict, oldest first. The move's own
// files count toward the pace of their sitting, as they did when it was detected.
pub fn Move.other_bursts(self, moved: [File], oldest: Map<Digest, FileTime>) -> List<Burst> {
  var found = List<Burst>()
  for sitting in split_runs(by_date(moved), break_between_batches) {
    outside = sitting.filter(file => not @has(file.date))
    if outside.size < min_burst { continue }
    for run in split_runs(outside, longest_pause(sitting, oldest)) {
      if count_contradicted(run, oldest) >= min_burst {
        found.push(Burst { span: span_of(run), files: run.size })
      }
    }
  }

  found
}

// Returns the parts of a sitting that look like a copy. That leaves out the files that people saved
// between its batches, or later in the same afternoon.
fn batches_in(sitting: Run, oldest: Map<Digest, FileTime>) -> List<Span> {
  claim every batch in result { is_busy_throughout(sitting, batch) }

  pause = longest_pause(sitting, oldest)
  runs = split_runs(sitting, pause).filter(run => run.size > 1)
  prove every run in runs { is_busy_throughout(sitting, span_of(run)) } by {
    steady_run_is_busy(run, pause, run.size - 1)
  }

  counts = runs.map(run => count_contradicted(run, oldest))
  largest = counts.find_min_by(count => -count) else return []
  if counts[largest] == 0 { return [] }

  first = runs[..largest].find_where(run => run.size >= min_burst) else largest
  var batches: List<Span> = [span_of(runs[first])]
  for at in first + 1..runs.size {
    if at == largest or counts[at] >= min_burst { batches.push(span_of(runs[at])) }
  }

  batches
}

// Returns how long a gap can be before it's out of step with the pace of this copy. New work
// may outnumber the copy's files, so those that the backups contradict can show a quicker pace.
fn longest_pause(sitting: Run, oldest: Map<Digest, FileTime>) -> Duration {
  claim result <= 45m

  var gaps = List<Duration>(), before_copies = List<Duration>()
  for at in 1..sitting.size {
    gap = idle_time(sitting[at - 1], sitting[at])
    gaps.push(gap)
    if existed_before(sitting[at], sitting[0].date, oldest) { before_copies.push(gap) }
  }

  min(pause_for(gaps), pause_for(before_copies))
}

fn pause_for(gaps: [Duration]) -> Duration {
  if gaps.is_empty() { return long_pause }
  min(max(gaps.sorted()[(gaps.size - 1) / 4] * 20, short_pause), long_pause)
}

// Counts the files whose contents already existed before the first of these files was written.
fn count_contradicted(run: [File], oldest: Map<Digest, FileTime>) -> Size {
  run.count(file => existed_before(file, run[0].date, oldest))
}

fn existed_before(file: File, start: FileTime, oldest: Map<Digest, FileTime>) -> Bool {
  file.size > 0
    and file.digest is some(digest)
    and oldest.get(digest) is some(date)
    and date < start
}

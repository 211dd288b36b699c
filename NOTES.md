# Notes

## Rules that must always hold
README.md's limits give the cases in which the program is known to fall short of these.

1. No file's bytes change, and nothing in a backup changes at all.
2. A file that I edited since the move keeps its newer date, even if I save it during the repair.
   Any file dated outside the move's first batch keeps its date, unless I named that time or an
   earlier run's record covers it.
3. A file or a folder without a match is left alone.
4. A restored date is earlier than all of the move, and comes from a backup of the very same contents.
5. A backup's own copy date is never preferred over an older date for identical contents.
6. Every repair is in the undo record before it's made, and one undo puts back what was there before
   all of the record's runs, folders included.
7. A repair never makes anything set-user-ID, or gives a right to a file or a folder that I've locked.
   It's locked if it's tighter than the move left the rest, or lacks a right of the mode that I name as
   the move's. It's also locked if I took a right away after a finished repair in the same record.
8. Nothing gains a right while a folder above it is still waiting to lose one, even if the run fails
   or is cut short, or that folder wasn't chosen.
9. A folder that changed more than two seconds after the move keeps its date.
10. With `--only`, a file or a folder that I didn't choose keeps its date and its mode.
11. Repairing some parts and then the whole, with the same backups and one record, ends as one whole
    run would.
12. No command changes the date or the mode of a file that also has a name outside the folder.
13. A folder that keeps its path and most of its files never takes its mode from a folder that lacked
    them. The exception is an earlier backup's folder of another name, as from before a rename. That
    still gives its mode if most of its own files are among those kept from the later backup's folder.

## Other rules
**The move**
- It's the first batch of the burst of two or more dates in which the most files have an older
  identical copy. Only one move is repaired in a run. Two files are enough, however much later work
  there is. Folders play no part in finding it or any other burst, or in what's planned for a file.
- The gap that ends a batch is 20 times the copy's pace, plus a second for each MB of the next file.
  The pace is that of all the files, or of those with an older copy if that's quicker.
- The burst may have further batches, if no break is longer than three hours. The first needs three
  files, and any other needs three with an older identical copy, unless it has the most of those.
  Their files count as saved since. A record from before that rule keeps all of its batches in the move.
- A burst with fewer files than are dated before it isn't repaired unless `--from` and `--until` name
  it. The program prints those options for each batch, and lists no other bursts.
- The nth `--from` goes with the nth `--until`. The spans may overlap or come in any order. Unequal
  counts, or a backward pair, are refused.
- `Another burst` may be on any day, and its count is of all of its files. Empty files count as having
  no older copy, and dates that the record's repairs gave make no burst.
- A file dated before the move is left alone, and is only counted in the report, unless an earlier run
  left it unsettled.

**Backups**
- A backup's burst is three or more files at most two minutes apart, or most of its files at most 45
  minutes apart. A copy with the same contents and date in another backup has a copy date too.
  A careful copy is any other, if its backup gives modes.
- A copy is ignored if it's dated in or after the move, before 2 January 1970, or within a day of
  1 January 1980. Those last two are placeholders. The same goes for a folder.

**Matching files**
- Among identical copies, the order is: the same name in the folder that the file's neighbors came
  from or at the same path, another name in that folder, the same name elsewhere, any other, and last
  a copy that belongs to another file. The oldest wins a tie.
- An empty file only matches by its name and folder, and never takes a copy date.
- An edited file matches a version in its own place if they share a quarter of the smaller one. It
  matches one elsewhere if they share half of the larger one, and that version is otherwise gone.
  That's estimated from the first 256 KiB. A PDF or a zip file, such as a .docx, only matches another
  in its own place, and prefers the one at its path.
- But if its folder was renamed, a version with its name in the folder that its neighbors came from
  outranks the one at its path. That goes for another backup's too, if that backup shows the path's
  folder to be another one now. It's no rename if the folder keeps its own match, or if the other
  folder is still there and gave it no more than half of its files.
- A version in its own place that's still intact elsewhere gives way to a more alike one, from any
  backup, that shares half and is otherwise gone. So do older backups' less alike versions at that path.
  What another backup has at that path, or in the file's place, is no rival. A rival's own place may have
  been taken, by a file that was itself renamed, or by one that shares less than half with it.
- Earlier versions count unless the file has a careful identical copy of its own. One that only
  duplicates another file can just match a version in its own place. A version gives no right that
  the file's own copy lacks, if that copy is tighter than the move's usual mode.

**Matching folders**
- In each backup, a folder matches the one that its files came from, as neighbors tell. Failing that,
  or in a tie, it matches the one at its own path, allowing for renamed folders above it. Its files
  count at any depth and of any date.
- Rule 13's exception holds whichever of the two backups is really the earlier.
- Where a folder keeps its own match by rule 13, the path as it stands outranks the one that allows for
  renames. A folder above it only counts as having had its files if it had further copies of them.
- If a renamed folder had no subfolder of that name, the path as it stands counts, unless it leads
  through a folder that another one came from.
- A backup's top is never a match. It still shows where the folders below it were, and so does a match
  that's ignored for its date.
- A folder that's also in a backup, as through a mount, is left alone.

**What's restored**
- A file's mode comes from a careful copy if there is one, then by the order of matches, and then from
  the latest backup. A burst's mode only replaces the move's usual one. A duplicate that was made since
  the move keeps its mode.
- A moved folder gets the oldest date among the matches that directly hold the same names, of whatever
  kind.
- A folder's mode is set-group-ID if all of the matches that count are, and sticky if any is. A backup
  that gives no modes to files gives none to folders.
- The usual mode is the commonest that the moved files had before any repair, and the highest in a tie.
  Folders have their own. A named mode is the usual one, and for folders it has the right to enter added
  for whoever may read.
- `--moved-mode` takes exactly three octal digits, and the last use counts, as for `--record`.

**Locks**
- Unless the move's mode is named, a file or a folder also counts as locked if it lacks a right of the
  usual mode. That takes in the further batches of a detected move. What's locked still takes a mode
  that adds no right.
- Spans that begin and end in the same seconds as the record's don't count as other spans.
- If other spans overlap the record's, these rights are still asked for: those of the record's usual
  mode, those that its further batches or its folders showed, and those that the move gave to files whose
  repairs `--only` left out.
- A finished repair leaves a file or a folder with its rights to read, write and run, even if it only set
  the date. A lock on one of those outlasts later repairs, until I give the right back or undo. It goes by
  any of a hard-linked file's names.
- A repair is finished once a run has seen it in effect, synced it and marked it in the record. If
  `apply` can't save those marks, its repairs stand, and it exits with 1.
- Repairs don't count for a file that has the date again that one of them replaced. Nor do they for one
  with the move's date and an identical copy, if they were of other contents.

**What a later run settles**
- A copy date that the record gave is replaced under any name, and even if it's now between two named
  spans. So is any date that it gave to a folder, if an older one turns up.
- A file that got its date, but had no careful copy for its mode, takes a later backup's mode.
- Once the move's mode is named, whatever has its date back is judged again if it still has the mode that
  was kept as deliberate. If the earlier run had a careful copy for a file, this one needs one too.
- A mode that was left open, or a folder's date, only passes to another name if something with those
  contents has left the place where it was redated. A mere lookalike keeps its own.

**Order**
- Making a folder sticky takes a right away if others than its owner may write there.
- If a folder can't lose a right, whatever was to gain one below it, under any of its names, is held up
  as it would be by `--only`. The same command finishes the job later. The record notes those files
  before any file is changed, and if that can't be saved, none is.
- A folder goes on waiting in a later run that has no mode for it, if it has the mode that a recorded
  repair was to tighten.
- Undo doesn't reopen a folder if something below it failed to lose a right. What's gone doesn't hold
  it up.
- Undo adds a folder's halfway mode to the record before it sets it, so that another undo can go on
  from there.

**The report and the command line**
- A folder is listed if it's repaired, has its mode kept as deliberate, or is left with the move's
  date. The folders' summary is only printed if one is listed. Times are shown in the local zone.
- The line about `--moved-mode` is printed when this run keeps a mode as deliberate, and neither it
  nor the record names one.
- A PATH may have one leading `./`, and a folder's one trailing `/`. So `ep1//a` and `ep1/.` are
  refused. So are the top's `lost+found`, and a path that couldn't be listed.
- Commands on one folder wait for each other.

**Hard links**
- Hard links are one file, listed under the first name. A `lost+found` at the top of a folder is passed
  over. A name in there, one that can't be looked at and one that's made during the run all count as
  outside the folder.
- Undo reports a recorded file with an outside name as failed, even if it has nothing to put back.

**The record**
- It's an ordinary file of JSON, and only works for the full path in its `folder` field. So edit that if
  the folder moves.
- `apply` only starts one if there's a repair, a `--moved-mode` or a mode that's kept as deliberate. That
  last needn't be chosen, but some file has to be in the move. Once there is one, even a run with no
  repair saves what it sees.
- Undo marks in it what it has put back, and a later undo passes over that. If it can't write the
  record, it still puts the files back, and exits with 1.

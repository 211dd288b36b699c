# Notes

## Open questions
- Rule 13 and a folder that was renamed between two backups. If the later one has it at its path, the
  earlier one's folder of another name may lack files that were written in between. It still gives its
  mode if most of its own files are among the later one's, or a private folder would stay open whenever
  the later backup is careless. Is that right?
- Naming other spans works as it did, so it can still forget a lock that only a file with no repair
  showed, if that has been saved since. Should spans that take in all of the record's keep its locks?

## Rules that must always hold
1. No file's bytes change, and nothing in a backup changes at all.
2. A file that I edited since the move keeps its newer date, even if I save it during the repair.
   Any file dated outside the move's first batch keeps its date, unless I named that time or an
   earlier run's record covers it.
3. A file without a match is left alone.
4. A restored date is earlier than all of the move, and comes from a backup of the very same contents.
5. A backup's own copy date is never preferred over an older date for identical contents.
6. Every repair is in the undo record before it's made, and one undo puts back what was there before
   all of the record's runs, folders included.
7. A repair never reopens a file that I've locked more tightly than the move left the rest, or makes
   a file set-user-ID. If I name the move's mode, a file that lacks one of its rights gains no right.
8. Nothing gains a right while a folder above it is still waiting to lose one, even if the run fails
   or is cut short.
9. A folder that changed more than two seconds after the move keeps its date, and a locked one gains
   no right.
10. With `--only`, a file or a folder that I didn't choose keeps its date and its mode.
11. Repairing some parts and then the whole, with the same backups and one record, ends as one whole
    run would. One undo takes back all of those runs.
12. No command changes the date or the mode of a file that also has a name outside the folder.
13. A folder that keeps its path and most of its files never takes its mode from a folder that lacked
    them.
14. A later run with the same record never gives back a right that I took away after a finished repair.

## Other rules
**The move**
- It's the first batch of the burst of two or more dates in which the most files have an older
  identical copy. Only one move is repaired in a run. Two files are enough, however much later work
  there is.
- A batch ends at a gap of 20 times the copy's own pace, which is between 2 and 45 minutes, plus a
  second for each MB of the next file. A file that's saved unchanged within that gap counts as moved.
  The pace is that of all the files, or of those with an older copy if that's quicker.
- The burst may have further batches, if no break is longer than three hours. The first needs three
  files, and any other needs three with an older identical copy, unless it has the most of those.
  Their files count as saved since, but their modes count toward what's locked.
- A burst with fewer files than are dated before it isn't repaired unless `--from` and `--until` name
  it. The program prints those options for each batch, and lists no other bursts.
- The nth `--from` goes with the nth `--until`, and the move is every date in any of those spans.
  They may overlap or come in any order. Unequal counts, or a backward pair, are refused.
- A later run takes the move from the record, unless it names spans, which replace the record's. A
  record from an earlier version keeps all of its batches in the move.
- `Another burst` lists each batch outside the move, on any day, with three or more files that have
  an older identical copy. Its count is of all of its files. Empty files count as having no copy, and
  dates that the record's repairs gave make no burst.
- A file dated before the move is left alone, and is only counted in the report. The exception is one
  with a copy date that the record gave to those contents: if an older date turns up, it's repaired
  again, under any name, and even if that date is now between two named spans. Likewise, a file that
  got its date but had no careful copy for its mode takes a later backup's mode.
- A mode that an earlier run left open, or a folder's date, only passes to another name if something
  with those contents has left the place where it was redated. A mere lookalike keeps its own.

**Backups**
- A backup's burst is three or more files at most two minutes apart, or most of its files at most 45
  minutes apart. A copy with the same contents and date in another backup has a copy date too.
  A careful copy is any other, if its backup gives modes.
- A copy is ignored if it's dated in or after the move, before 2 January 1970, or within a day of
  1 January 1980. Those last two are placeholders.
- A backup of five or more files that all have one executable mode, as on FAT, gives no modes.
  That goes even if some of them are read-only.
- If the only date for some contents is a copy date, it's used, and the report marks it.
- A backup isn't split into its snapshots.

**Matches**
- Among identical copies, the order is: the same name in the folder that the file's neighbors came
  from or at the same path, another name in that folder, the same name elsewhere, any other, and last
  a copy that belongs to another file. The oldest wins a tie.
- An empty file only matches by its name and folder, and never takes a copy date.
- An edited file gets the mode of its earlier version, and never that version's date.
- An edited file matches a version in its own place if they share a quarter of the smaller one. It
  matches one elsewhere if they share half of the larger one, and that version is otherwise gone.
  That's estimated from the first 256 KiB. A PDF or a zip file, such as a .docx, only matches another
  in its own place.
- If its folder was renamed, a version with its name in the folder that its neighbors came from
  outranks the one at its path. That goes for another backup's too, if that backup shows the path's
  folder to be another one now. It's no rename if the folder still has most of its own files, as under
  Folders, or if the other folder is still there and gave it no more than half of its files.
- A version in its own place that's still intact elsewhere gives way to a more alike one, from any
  backup, that shares half and is otherwise gone. So do older backups' less alike versions at that path.
  What another backup has at that path, or in the file's place, is no rival. A rival's own place may have
  been taken, by a file that was itself renamed, or by one that shares less than half with it.
- If its folder wasn't renamed, a PDF or a zip file prefers the version at its path.
- Earlier versions count unless the file has a careful identical copy of its own. One that only
  duplicates another file can just match a version in its own place. A version gives no right that
  the file's own copy lacks, if that copy is tighter than the move's usual mode.

**Modes**
- A mode comes from a copy outside any burst if there is one, then by the order above, and then from
  the latest backup. A burst's mode only replaces the move's usual one.
- A locked file only takes a mode that adds no right. A tighter mode from an earlier run is a lock
  like any other.
- By default, a file counts as locked if it lacks a right of the move's commonest mode, or a right to
  read or write that any file with the move's date has, or had before its repair. Both take in the
  further batches of a detected move. If no file has or had such a date, every file counts as locked.
- What a run counts as locked in that way stays so in later runs with its record, until one names the
  move's mode or other spans. Spans that begin and end in the same seconds as the record's aren't others.
- If a later run names other spans that overlap the record's, a file also counts as locked if it lacks a
  right of the record's usual mode, or one that its further batches showed.
- `--moved-mode` takes exactly three octal digits, and the last use counts, as for `--record`. That
  mode is then the usual one, and its rights replace those above. The record keeps it until a run
  names another.
- Either way, a file also counts as locked if it lacks a right to read, write or run that its latest
  finished repair left it with, even one that only set its date. That outlasts later repairs, until I
  give the right back or undo. It goes by path, and by any of a hard-linked file's names.
- A repair is finished once a run has seen it in effect, synced it and marked it in the record. So one
  that failed, was held up or was cut short isn't, nor is an older record's, until a later run does so.
- Repairs don't count for a file that has the date again that one of them replaced. Nor do they for one
  with the move's date and an identical copy, if they were of other contents.
- Once it's named, a file that has its date back is judged again if it still has the mode that was
  kept as deliberate. If the earlier run had a careful copy for it, this one needs one too.
- The line about `--moved-mode` is printed when this run keeps a mode as deliberate, and neither it
  nor the record names one.
- A mode that was loosened on purpose since the move is restored like any other.
- A duplicate that was made since the move keeps its mode.
- Owners, ACLs and access times aren't restored.

**Folders**
- Every folder below FOLDER is covered. Folders play no part in finding the move or the bursts, or in
  what's planned for a file. One without a match is left alone, as is one that's also in a backup.
- In each backup, a folder matches the one that its files came from, as neighbors tell, if it holds
  identical copies of more than half of that one's files, at any depth and of any date. Failing that,
  or in a tie, it matches the one at its own path, allowing for renamed folders above it.
- But if it still holds identical copies of more than half of the files at its own path, at any depth,
  it matches that folder, unless the other had all of those too. A folder above that one only had them
  if it had further copies. The path as it stands outranks the one that allows for renames.
- Then another backup's match at another path is dropped too, unless it had all of those files, or more
  than half of its own were among them.
- If a renamed folder had no subfolder of that name, the path as it stands counts, unless it leads
  through a folder that another one came from.
- A backup's top is never a match, and a match is ignored if a file with its date would be. Both
  still show where the folders below them were.
- A folder counts as moved if it's dated in, or within two seconds of, a span of the move. It gets
  the oldest date among the matches that directly hold exactly the same names, of whatever kind. No
  date moves forward. A later run replaces a date that the record gave if an older one turns up, even
  after a rename.
- A matched folder gets its mode back, whatever its date or names. Matches with the usual mode are
  passed over, as are backups that give no modes. It gets only the rights that the rest share. It's
  set-group-ID if all of them are, and sticky if any is.
- A repair never removes a sticky bit or the owner's right to list or enter, or adds set-user-ID.
- The usual mode is the moved folders' commonest before any repair, and the highest in a tie. With
  `--moved-mode`, it's that mode plus the right to enter for whoever may read.
- Locks work as they do for files, but folders are only compared with folders. The record also
  remembers the rights that they showed, until a run names spans that don't overlap its own.
- A folder is listed if it's repaired, has its mode kept as deliberate, or is left with the move's
  date. The folders' summary is only printed if one is listed.

**Order**
- A folder that's to lose a right loses it before anything below it gains one, in `undo` too. Making
  a folder sticky takes a right away if others than its owner may write there.
- If it can't, whatever was to gain a right below it keeps its whole mode, gets its date, and is
  reported as failed. The exit code is 1, and the same command finishes the job later.
- The record notes those files before any file is changed. If that can't be saved, none is.
- A folder goes on waiting in a later run that has no mode for it, if it has the mode that a recorded
  repair was to tighten.
- Undo reopens a folder only after dealing with what's below it. It doesn't if something there failed
  to lose a right. What's gone or was changed since doesn't hold it up.
- If undo is both to give a folder a right and to take one, it first sets the rights that the two
  modes share. It adds that step to the record beforehand, so that another undo can go on from there.

**Chosen paths**
- A PATH is spelled as in the report, apart from one leading `./` and a folder's one trailing `/`. So
  `ep1//a` and `ep1/.` are refused. So are the top's `lost+found`, and a path that couldn't be listed.
- Rule 8 outranks `--only`. A folder that's to lose a right but wasn't chosen is left alone, and counts
  as waiting. So what's chosen below it, under any of its names, is held up as under Order, until a
  run takes in that folder. `plan` shows that too, and both commands name the folder.
- The record remembers the rights that the move gave to files whose repairs were left out, even for a
  run that names other spans, if those overlap its own.
- What can't be read stops `apply` even if it wasn't chosen, since it may bear on the matches.

**Files and the record**
- Symbolic links aren't repaired.
- Hard links are one file, listed under the first name. A `lost+found` at the top of a folder is passed
  over. A name in there, one that can't be looked at and one that's made during the run all count as
  outside the folder.
- Undo reports a recorded file with an outside name as failed, even if it has nothing to put back, and
  exits with 1. So does `apply`, if that name is made after it has planned the file's repair.
- The record is an ordinary file of JSON. `apply` wants it outside the folder and the backups, and
  only starts one if there's a repair, a `--moved-mode` or a mode that's kept as deliberate. That last
  needn't be chosen, but some file has to be in the move. Once there is one, even a run with no repair
  saves what it names and sees. It only works for the full path in its `folder` field, so edit that if
  the folder moves.
- Undo leaves alone a file that was saved since its repair, and keeps a mode that was set since. It
  reports a file that was renamed or removed, and exits with 1. It leaves alone a folder whose date
  has changed since its repair, and otherwise treats it as it does a file.
- If `apply` can't mark its repairs as finished, they stand, and it exits with 1.
- Undo marks in the record what it has put back, and a later undo passes over that. If it can't
  write the record, it still puts the files back, and exits with 1.
- Commands on one folder wait for each other. Times are shown in the local zone.

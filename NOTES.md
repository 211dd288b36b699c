# Notes

## Open questions
- **What does an edited file get back?** The spec matches files "after they've been edited", but
  takes dates from "the same contents". So an edited file gets the mode of its earlier version, and
  never that version's date. That includes a file edited between the last backup and the move: no
  backup knows its true date, so it keeps the move's, and the report says so.
- **What if the only date for some contents is a backup's copy date?** It's used, since it's nearer
  to the truth than the move's, and the report marks it as a copy date.
- **Was a file locked, or was another one opened up?** Four files at 600 and three at 644 could be
  either, and rule 7 wins. So if even one file with the move's date was opened up to 666, those at
  644 count as locked, and don't get a 664 or a 755 back. The report lists each. But if every file
  with the move's date was locked alike, that looks like the move's own work, and they're reopened.
  Their change times could tell the two apart, but then a rename would count as a lock too.
- **Are three files that were rolled back together a batch of the move?** Within three hours of it,
  yes, if all three have an older identical copy. So they lose their newer dates, as do three that
  were saved unchanged or duplicated. `--from` and `--until` avoid that. The alternative is to repair
  a further batch only if it's named.
- **How small can a move be?** If a healthy folder's two oldest files were saved within 45 minutes,
  and one is a copy of an older template, that's taken for a move. The alternative is to ask for
  `--from` and `--until` whenever later work outnumbers the burst.
- **Should a named move have batches?** It's one span, and a file saved within it counts as moved.
  Each batch needs a run of its own, and again for a new backup, as the record keeps only the last.
  The alternative is to let `--from` and `--until` repeat.
- **Should one backup be split into its snapshots?** It isn't. So if a careless snapshot fits best,
  identical files all get the date and the mode of the oldest copy, even if one was more private.
- **Should undo follow a renamed file?** It goes by path, and reports the file as missing. It could
  search by contents and date, but might then change a duplicate that was never repaired.
- **Is a tighter mode from an earlier run a lock?** It counts as one, since I may now rely on it. So
  a careless backup's 600 isn't replaced by a later backup's 664, unless I undo first.
- **Are folders and symbolic links repaired?** No. The spec speaks of files with contents.

## Rules that must always hold
1. No file's bytes change, and nothing in a backup changes at all.
2. A file that I edited since the move keeps its newer date, even if I save it during the repair.
3. A file without a match is left alone.
4. A restored date is earlier than the move, and comes from a backup of the very same contents.
5. A backup's own copy date is never preferred over an older date for identical contents.
6. Every repair is in the undo record before it's made, and undo puts back what was there.
7. A repair never reopens a file that I've locked more tightly than the move left the rest, or makes
   a file set-user-ID.

## Other rules
**The move**
- It's the burst of two or more dates in which the most files have an older identical copy. Only one
  move is repaired in a run.
- It ends at a gap of 20 times the copy's own pace, which is between 2 and 45 minutes, plus a second
  for each MB of the next file. A file that's saved unchanged within that gap counts as moved.
  The pace is that of all the files, or of those with an older copy if that's quicker.
- It may have further batches, if no break is longer than three hours. The first needs three files,
  and any other needs three with an older identical copy. A file saved between batches keeps its
  date. With `--from` and `--until`, every date between the two counts as the move's.
- A later run takes the move from the record, and adds any batch that its backups now show. If the
  move was named, it uses the last span that was named, as it is.
- A burst with fewer files than are dated before it isn't repaired unless `--from` and `--until` name
  it. The program prints those options.
- A file dated before the move is left alone, and is only counted in the report. The exception is one
  with a copy date that the record gave to those contents: if an older date turns up, it's repaired
  again, under any name. A tighter mode that it got in the first run then counts as locked. Likewise,
  a file that got its date but had no careful copy for its mode takes a later backup's mode.

**Backups**
- A backup's burst is three or more files at most two minutes apart, or most of its files at most 45
  minutes apart. A copy with the same contents and date in another backup has a copy date too.
  A careful copy is any other, if its backup gives modes.
- A copy is ignored if it's dated in or after the move, before 2 January 1970, or within a day of
  1 January 1980. Those last two are placeholders.
- A backup of five or more files that all have one executable mode, as on FAT, gives no modes.
  That goes even if some of them are read-only.

**Matches**
- Among identical copies, the order is: the same name in the folder that the file's neighbors came
  from or at the same path, another name in that folder, the same name elsewhere, any other, and last
  a copy that belongs to another file. The oldest wins a tie.
- An empty file only matches by its name and folder, and never takes a copy date.
- An edited file matches a version in its own place if they share a quarter of the smaller one. It
  matches one elsewhere if they share half of the larger one, and that version is otherwise gone.
  That's estimated from the first 256 KiB. A PDF or a zip file, such as a .docx, only matches another
  in its own place.
- Earlier versions count unless the file has a careful identical copy of its own. One that only
  duplicates another file can just match a version in its own place. A version gives no right that
  the file's own copy lacks, if that copy is tighter than the move's usual mode.

**Modes**
- A mode comes from a copy outside any burst if there is one, then by the order above, and then from
  the latest backup. A burst's mode only replaces the move's usual one.
- A file counts as locked if it lacks a right of the move's commonest mode, or a right to read or
  write that any file with the move's date has, or had before its repair. It then only takes a mode
  that adds no right. If no file has or had that date, every file counts as locked.
- A mode that was loosened on purpose since the move is restored like any other.
- A duplicate that was made since the move keeps its mode.
- Owners, ACLs and access times aren't restored.

**Files and the record**
- Hard links are one file, listed under the first name. One with a name outside the folder is left
  alone. A `lost+found` at the top of a folder is passed over.
- The record is an ordinary file of JSON. `apply` wants it outside the folder and the backups, and
  only writes it if there's a repair. It only works for the full path in its `folder` field, so edit
  that if the folder moves.
- Undo leaves alone a file that was saved since its repair, and keeps a mode that was set since. It
  reports a file that was renamed or removed, and exits with 1.
- Undo marks in the record what it has put back, and a later undo passes over that. If it can't
  write the record, it still puts the files back, and exits with 1.
- Commands on one folder wait for each other. Times are shown in the local zone.

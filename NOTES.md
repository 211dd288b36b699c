# Notes

## Open questions
- **What does an edited file get back?** The spec matches files "after they've been edited", but
  takes dates from "the same contents". So an edited file gets the mode of its earlier version, and
  never that version's date. That includes a file edited between the last backup and the move: no
  backup knows its true date, so it keeps the move's, and the report says so.
- **What if the only date for some contents is a backup's copy date?** It's used, since it's nearer
  to the truth than the move's, and the report marks it as a copy date.
- **Are folders and symbolic links repaired?** No. The spec speaks of files with contents.

## Rules that must always hold
1. No file's bytes change, and nothing in a backup changes at all.
2. A file that I edited since the move keeps its newer date, even if I save it during the repair.
3. A file without a match is left alone.
4. A restored date is earlier than the move, and comes from a backup of the very same contents.
5. A backup's own copy date is never preferred over an older date for identical contents.
6. Every repair is in the undo record before it's made, and undo puts back what was there.
7. A repair never reopens a file that I locked since the move, or makes a file set-user-ID.

# Reviews

## 2027-01-08, of f30564d
I ran the built program on a real disk, as root, so unreadable files and other owners weren't tried.
- 3,000 random trees, with edits, renames, locks, duplicates, hard links and careless backups. In all
  of them `plan` agreed with `apply`, a second run changed nothing, `--only` changed nothing else,
  parts and then the whole ended as one run did, and one undo put everything back.
- Changes between runs, links and pipes in place of files, a record that's linked or cut short, odd
  names, a 6,000-byte path, the earliest and latest dates, three runs at once, and kills.
- `apply` on 100,000 files took 5 s, and `plan` with 365 snapshots of 500 files took 1 s.

Each case below starts from `new` and `old` as they're given under Cases in the ticket for `--only`
(472cd19). `apply` means `apply new old --record u`, and `undo` means `undo new --record u`.

### Bugs, worst first
**1. Undo changes a backup through a hard link, and the true date is lost.**
- Input: `apply`, then `ln -f old/ep1/a new/ep1/a` as a tool that merges duplicates would, then `undo`.
- Right: old/ep1/a keeps its date in January 2025, and 664. Rule 1 says that nothing in a backup changes,
  and NOTES.md says that a file with a name outside the folder is left alone.
- Seen: old/ep1/a gets 2026-03-14 15:00:00 and 644, with no warning and exit code 0. The backup no
  longer matches that script. Likewise, `apply`, `cp -al new snap`, `undo` redates all six files in snap.

**2. A renamed private folder stays open if its files have been duplicated.**
- Input: `mv new/contracts new/legal`, `cp -r new/legal new/sent`, `apply`.
- Right: legal gets 700 and 2025-07-01 10:00:00, as it does without sent. It has identical copies of all
  of its old files, and README.md only excepts a renamed folder that has half or fewer.
- Seen: `legal/` is `left alone: no match`, and stays at 755, while the contracts in it go from 644 to
  664. The exit code is 0.

**3. A part and then the whole reopen locked files, which one whole run keeps locked.**
- Input: `chmod 600 new/*/*`, and add new/idea, with no backup, at 644 and dated 2026-03-14 15:00:03.
  Run `apply --only ep1`, which keeps its three files at 600 as deliberate. Edit idea, and `apply`.
- Right: the contracts stay at 600, by rules 7 and 11. They do if the first run is a whole one.
- Seen: contracts/x, y and z go from 600 to 664, with exit code 0.

**4. Undo leaves a false date on a file that gained a hard link between two runs.**
- Input: with the ticket's `usb`, run `apply new usb --record u`, `ln new/ep1/a new/current`,
  `apply new usb old --record u` and `undo`.
- Right: ep1/a is dated 2026-03-14 15:00:00 again, by rule 6.
- Seen: it has usb's 2026-02-20 09:00:00. Undo says `left alone: it was saved since the repair` of ep1/a,
  which nobody saved, and `6 of 7 files put back.` The exit code is 0.

**5. A duplicate that was made since the move has its mode changed, if its original was renamed.**
- Input: `chmod 600 old/ep1/a`, `mv new/ep1/a new/ep1/final`, `cp new/ep1/final new/for-cast`, `apply`.
- Right: for-cast stays at 644, as NOTES.md says, and as it does without the rename.
- Seen: it goes to 600. In bug 2, the three files in sent go from 644 to 664.

**6. `--only` refuses some paths as the report shows them.**
- Input: a file named `caf\351` (Latin-1), `Icon\r` or `a\tb` in both trees. Paste its line from `plan`.
- Right: it's chosen, since the ticket says that PATH is as the report shows it.
- Seen: the report has `caf�`, and that's refused with exit code 2. The raw name works.

### Gaps for the owner to decide
README.md or NOTES.md allows each of these. I saw each, and each could hurt.

**A repair can open up something private.**
- A folder's true mode is passed over if it's the move's usual one. If the move gave 700 and 600, and
  contracts was 775 in an older backup and 700 in the latest, it goes from 700 to 775.
- The oldest identical copy gives the mode. A contract that was 664, and that a later backup has saved
  unchanged at 600, gets 664. So does one that a later snapshot has at 600, if the snapshots are given
  as one backup.
- Three contracts saved within two minutes count as a careless copy. If one of them has an older twin
  at 664 elsewhere in the backup, it gets the twin's date and 664, though its own copy is at 600.
- A FAT backup of fewer than five files gives them 777. A backup of any size with every file at 666 and
  every folder at 777 gives those.
- If every moved file was locked to 600, they all go to 664, unless `--moved-mode` is given.
- Files go to 664 while their folder stays at 755, if the backup's folders are dated after the move or
  its snapshots are given as one backup.
- A folder gets a backup's 777 even if it's dated before the move, or is a new one with an old name.
- An edited script that got 664 from `--only`, and that I then set back to 644, gets 664 in the next run.

**Undo can leave things more open than they ever were, or half done.**
- It reopens contracts from 700 to 755 over an edited file that it leaves at 664.
- It leaves a folder at 2775, which the move had at 700, if a file was added to it. It still takes the
  files in it from 600 back to 644.
- It takes a hard-linked file from 600 to 644 although the folder of its second name couldn't be closed.
- It puts back nothing in a folder that was renamed. That's reported, with exit code 1.
- It rewrites a record that has been moved into a backup. Only `apply` refuses that place.

**A date or a mode can be wrong, or not come back.**
- A file that was saved unchanged 105 seconds after the move loses that newer date.
- Three new files from an hour before the move are taken for it, so no file gets its date. The real move
  is offered as `Another burst`.
- A healthy folder's two oldest files are taken for a move, if one is a copy of an older template.
- Once a repaired file is removed, a later run can change the mode of its twin from before the move.
- One moved file at 666 keeps all the others from getting 664. A careless backup's 600 isn't replaced by
  a later backup's 664, unless you undo first.

**`--only` departs from the ticket in one case.** The ticket says that what's chosen gets the repairs of a
whole run. But if ep1 was 2770, as a team's folder may well be, `--only ep1/a` keeps 644, says `FAILED`
and exits with 1, because of rule 8. NOTES.md doesn't list that conflict as an open question.

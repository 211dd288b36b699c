# Reviews

## 2027-01-08, of f30564d
I ran the built program on a real disk, as root, so unreadable files and other owners weren't tried.
- 3,000 random trees, with edits, renames, locks, duplicates, hard links and careless backups. In all
  of them `plan` agreed with `apply`, a second run changed nothing, `--only` changed nothing else,
  parts and then the whole ended as one run did, and one undo put everything back.
- Changes between runs, links and pipes in place of files, a record that's linked or cut short, odd
  names, a 6,000-byte path, the earliest and latest dates, three runs at once, and kills.
- `apply` on 100,000 files took 5 s, and `plan` with 365 snapshots of 500 files took 1 s.

Each case below starts from `new` and `old` as they're given under Cases in the ticket for `--only`
(472cd19). `apply` means `apply new old --record u`, and `undo` means `undo new --record u`.

### Bugs, worst first
**1. Undo changes a backup through a hard link, and the true date is lost.**
- Input: `apply`, then `ln -f old/ep1/a new/ep1/a` as a tool that merges duplicates would, then `undo`.
- Right: old/ep1/a keeps its date in January 2025, and 664. Rule 1 says that nothing in a backup changes,
  and NOTES.md says that a file with a name outside the folder is left alone.
- Seen: old/ep1/a gets 2026-03-14 15:00:00 and 644, with no warning and exit code 0. The backup no
  longer matches that script. Likewise, `apply`, `cp -al new snap`, `undo` redates all six files in snap.

**2. A renamed private folder stays open if its files have been duplicated.**
- Input: `mv new/contracts new/legal`, `cp -r new/legal new/sent`, `apply`.
- Right: legal gets 700 and 2025-07-01 10:00:00, as it does without sent. It has identical copies of all
  of its old files, and README.md only excepts a renamed folder that has half or fewer.
- Seen: `legal/` is `left alone: no match`, and stays at 755, while the contracts in it go from 644 to
  664. The exit code is 0.

**3. A part and then the whole reopen locked files, which one whole run keeps locked.**
- Input: `chmod 600 new/*/*`, and add new/idea, with no backup, at 644 and dated 2026-03-14 15:00:03.
  Run `apply --only ep1`, which keeps its three files at 600 as deliberate. Edit idea, and `apply`.
- Right: the contracts stay at 600, by rules 7 and 11. They do if the first run is a whole one.
- Seen: contracts/x, y and z go from 600 to 664, with exit code 0.

**4. Undo leaves a false date on a file that gained a hard link between two runs.**
- Input: with the ticket's `usb`, run `apply new usb --record u`, `ln new/ep1/a new/current`,
  `apply new usb old --record u` and `undo`.
- Right: ep1/a is dated 2026-03-14 15:00:00 again, by rule 6.
- Seen: it has usb's 2026-02-20 09:00:00. Undo says `left alone: it was saved since the repair` of ep1/a,
  which nobody saved, and `6 of 7 files put back.` The exit code is 0.

**5. A duplicate that was made since the move has its mode changed, if its original was renamed.**
- Input: `chmod 600 old/ep1/a`, `mv new/ep1/a new/ep1/final`, `cp new/ep1/final new/for-cast`, `apply`.
- Right: for-cast stays at 644, as NOTES.md says, and as it does without the rename.
- Seen: it goes to 600. In bug 2, the three files in sent go from 644 to 664.

**6. `--only` refuses some paths as the report shows them.**
- Input: a file named `caf\351` (Latin-1), `Icon\r` or `a\tb` in both trees. Paste its line from `plan`.
- Right: it's chosen, since the ticket says that PATH is as the report shows it.
- Seen: the report has `caf�`, and that's refused with exit code 2. The raw name works.

### Gaps for the owner to decide
README.md or NOTES.md allows each of these. I saw each, and each could hurt.

**A repair can open up something private.**
- A folder's true mode is passed over if it's the move's usual one. If the move gave 700 and 600, and
  contracts was 775 in an older backup and 700 in the latest, it goes from 700 to 775.
- The oldest identical copy gives the mode. A contract that was 664, and that a later backup has saved
  unchanged at 600, gets 664. So does one that a later snapshot has at 600, if the snapshots are given
  as one backup.
- Three contracts saved within two minutes count as a careless copy. If one of them has an older twin
  at 664 elsewhere in the backup, it gets the twin's date and 664, though its own copy is at 600.
- A FAT backup of fewer than five files gives them 777. A backup of any size with every file at 666 and
  every folder at 777 gives those.
- If every moved file was locked to 600, they all go to 664, unless `--moved-mode` is given.
- Files go to 664 while their folder stays at 755, if the backup's folders are dated after the move or
  its snapshots are given as one backup.
- A folder gets a backup's 777 even if it's dated before the move, or is a new one with an old name.
- An edited script that got 664 from `--only`, and that I then set back to 644, gets 664 in the next run.

**Undo can leave things more open than they ever were, or half done.**
- It reopens contracts from 700 to 755 over an edited file that it leaves at 664.
- It leaves a folder at 2775, which the move had at 700, if a file was added to it. It still takes the
  files in it from 600 back to 644.
- It takes a hard-linked file from 600 to 644 although the folder of its second name couldn't be closed.
- It puts back nothing in a folder that was renamed. That's reported, with exit code 1.
- It rewrites a record that has been moved into a backup. Only `apply` refuses that place.

**A date or a mode can be wrong, or not come back.**
- A file that was saved unchanged 105 seconds after the move loses that newer date.
- Three new files from an hour before the move are taken for it, so no file gets its date. The real move
  is offered as `Another burst`.
- A healthy folder's two oldest files are taken for a move, if one is a copy of an older template.
- Once a repaired file is removed, a later run can change the mode of its twin from before the move.
- One moved file at 666 keeps all the others from getting 664. A careless backup's 600 isn't replaced by
  a later backup's 664, unless you undo first.

**`--only` departs from the ticket in one case.** The ticket says that what's chosen gets the repairs of a
whole run. But if ep1 was 2770, as a team's folder may well be, `--only ep1/a` keeps 644, says `FAILED`
and exits with 1, because of rule 8. NOTES.md doesn't list that conflict as an open question.

## 2027-01-08, again, of ef0db96
The code is the same, so this looks where the review above didn't, and numbers its bugs on from there.
- Matches that compete: merged and renumbered folders, edited documents, hard links and templates.
- Unreadable files and folders, other owners, and a record that can't be written. For those I ran the
  program without root's capabilities.
- Backups with ACLs, FAT's dates or no right to write, one inside another, a Git repository, and 1,100
  snapshots. Also time zones, the order of options, and odd spellings of FOLDER and the record.
- 1,500 random trees. All of them ended alike with the backups reordered or repeated, with one that
  turned up in a later run, and after an undo and a fresh `apply`.
- 1,305 files saved during `apply` or `undo`, in place or by renaming. Each kept its new date.

The cases start from the same `new` and `old`, and `apply` and `undo` mean the same. Whatever is added to
both has its stated date and mode in `old`. In `new` it's dated 2026-03-14 15:00:03, at 644 or 755.

### Bugs, worst first
**7. A private folder goes to 777 because one file was moved into it.**
- Input: in both trees, x, y and z are in contracts/2025, at 755. Add inbox at 777 and inbox/scan at 664
  to both, dated 2025-02-01. Then `mv new/inbox/scan new/contracts`, and `apply`.
- Right: contracts gets 700, as it does without the `mv`. It's at its own path and has all of its old
  files, which are three of the four below it. inbox is still there too.
- Seen: `mode 755 -> 777`, `from old/inbox/`, and the contracts go from 644 to 664. The exit code is 0.
  It also goes to 777 with no subfolder, if inbox had four files and they're all moved.

**8. An edited private file takes another file's mode after a renumbering.**
- Input: add ep1/deal.docx (600, 2025-02-01), a different ep2/deal.docx (664, 2025-03-01) and a script
  ep2/d to both. Then `mv new/ep2 new/ep3`, `mv new/ep1 new/ep2`, edit new/ep2/deal.docx, and `apply`.
- Right: it gets 600, the mode of its earlier version. Its three neighbors came from old/ep1, the program
  matches its folder with old/ep1, and old/ep2/deal.docx is intact as ep3/deal.docx.
- Seen: `mode 644 -> 664`, `edited from old/ep2/deal.docx (about 3% alike, same path)`, and exit code 0.
- Likewise with text: deal1 (600) and deal2 (664) share 40% boilerplate, and become deal2 and deal3. With
  a line added, the former gets 664 from old deal2, which is 42% alike, though old deal1 is 100% alike.

**9. Undo reopens what I locked by hand, where `apply` had failed to.**
- Input: `chmod 600 old/ep1/a`, and `apply` while new/ep1/a and new/contracts have another owner, or
  `chattr +i`. Both are `FAILED: access is denied`. Remove that obstacle, and then `chmod 600 new/ep1/a`,
  `chmod 700 new/contracts` and `undo`.
- Right: they stay at 600 and 700. NOTES.md says that undo keeps a mode that was set since, and README.md
  calls it proved that undo "only changes a file's mode if a repair set it".
- Seen: they go to 644 and 755, with exit code 0. It's the same for a mode that `--only` held up and that
  I then set. And a folder that two runs took to 750 and 700, and that I then set to 750, goes to 755.

**10. A hard link that sorts first hides a file's own path, so it gets the wrong date and mode.**
- Input: add contracts/form (600, 2025-02-01) to both, and an identical ep1/form (664, 2024-02-01) to
  `old` alone. Then `ln new/contracts/form new/call-sheet`, and `apply`.
- Right: 2025-02-01 and 600, since NOTES.md ranks the same path first. It gets those if the link is `sheet`.
- Seen: 2024-02-01 and 664, from `old/ep1/form (under another name and folder)`, with exit code 0.
- Likewise, an edited ep1/deal.docx gets its 600 back if it's linked as latest.docx. Linked as
  current.docx, it's `left alone: no match`.

**11. A backup's burst is preferred over an older date, if its files share a name, contents and date.**
- Input: ep1/form, ep2/form and ep3/form are identical, and in the move. `usb` has just those three, all
  dated exactly 2026-02-20 09:00:00. old/template is identical, and dated 2024-02-01. `plan new usb old`.
- Right: 2024-02-01, by SPEC.md and rule 5. Three files at most two minutes apart are a burst.
- Seen: `-> 2026-02-20 09:00:00`, not marked as a copy date, and `passed over 2024-02-01`. It's right if
  usb's three are a second apart.

**12. `plan --record` promises repairs that `apply` then refuses.**
- Input: `chattr +i new/contracts`, `apply`, `chattr -i new/contracts`, and `touch old/contracts` so that
  it no longer matches. Then `plan new old --record u`, and `apply`.
- Right: the plan shows that x, y and z have to wait, since README.md offers it as that run's preview.
- Seen: it says `3 of 6 files would be repaired.`, with no warning and exit code 0. `apply` says
  `0 of 6 files repaired.`, and exits with 1. Neither names the folder that they wait for.

**13. `plan` takes two minutes on 306 files, if a burst only shows in the later snapshots.**
- Input: add 300 files to both, dated a day apart, and make 1,100 snapshots of `old` with `cp -al`. The
  last 550 also have a folder of exports, two for each of those files, dated 20 and 40 seconds after it.
  `plan new b/*`.
- Right: some seconds. It takes 5 s without the exports, and 4 s for the last 550 alone.
- Seen: 113 s, in a release build.

### More gaps for the owner to decide
README.md or NOTES.md allows each of these, or is silent. I saw each, and each could hurt.

**Something private can be opened up, or stay open.**
- An ACL's mask is taken for the group's rights. A contract at 600 that an ACL shared with one lawyer goes
  from 600 to 660, and its folder from 700 to 770. So the whole group gains rights that it never had.
- A FAT stick that shows its files at 644 outranks a careful backup, if it rounded their dates down. The
  contracts stay at 644 though `old` has 600, and the report says nothing about their modes.
- The latest backup is taken to be the one with the newest file. If that file was deleted before the next
  backup, a `chmod 600` that the next one shows is lost, and the file gets 664.
- If a careless backup gave 664, a later run with a careful one doesn't give 600 to three contracts that
  were saved within a minute. It doesn't mention their modes. A first run with both backups gives 600.
- A new file matches an unrelated one that was deleted, if they're mostly the same boilerplate. It went
  from 644 to that one's 666.
- Identical files at 600 and 664 that were merged by a hard link get the first name's mode, even 664.
- A renamed private folder stays at 755 if two of its three files were edited, and all three go to 664.
- FOLDER stays at 755 though the backup's top was 700, while a file below it goes to 666.
- The record is saved at 644 under the usual umask, with the names, sizes and SHA-256 of private files.

**A date or a mode can be wrong, or not come back.**
- One backup that was protected by `chmod -R a-w` outranks its writable twin. Every file goes to 444, and
  the folders to 2555 and 500, so nobody can save.
- After `cp -r` of a Git repository, its objects make 444 the usual mode. Scripts whose backup dates are
  in a burst then stay at 644 and don't get 664, with no word of it.
- If the copy stalled for three minutes before its last two files, they keep their false dates as
  `saved since the move`, and no other burst is listed.
- With two named batches a week apart, a file that was written and backed up between them, and moved in
  the second, has `no match`.
- `plan --record` with a mistyped name plans afresh, and doesn't say that there's no such record.

# Notes

## Open questions
- **Does a sheet have to be put back byte for byte?** After a rename over another sheet, the watcher
  goes by the saves that it sees, since a file may be gone before it could be read. So if the
  overwrite was meant, the sheet is edited there and a new drawing takes its old name, that counts
  as putting both back. Later renames then carry on those two names' own letters, as by rule 9.

## Rules that must always hold
1. No revision has an I or an O in it.
2. Letters run A to Z, then AA, AB and onward. The next one comes strictly after the current one,
   and skips nothing but I and O. `--at` may take a sheet further on, but never back.
3. An issue set gives a new revision to exactly the sheets whose contents changed since the previous
   set. Every other sheet keeps its letter.
4. A sheet that's renamed or deleted is reported, and never silently dropped.
5. A builder never gets two different drawings under the same name and letter.
6. The register file is fully written before the transmittal is produced.
7. A set numbered 1 is only ever made when the user asks for it by `--first`.
8. No set is issued from a register that a transmittal, a kept set or the revision table beside it
   shows to be old.
9. A letter stays with an issued name, even when sheets are renumbered onto each other's names.
10. A new sheet starts at A, unless `--at` gives it a letter.
11. Names that differ in case are two sheets.
12. An edited sheet is followed only from one sheet's name straight to another.
13. What's handed back under a name and letter is, byte for byte, the drawing that was issued under
    them.
14. No new set is made until each of its drawings has a copy safely on the disk.
15. The program never changes or removes an issued drawing's copy.
16. `get` writes no file, and `pack` writes only in DEST. A pack that has a contents.txt is whole.
17. A sheet that's named by `--at` goes out at exactly that letter, or no new set is made.
18. `--at` changes nothing but the letters of the sheets that it names, and names none that the
    latest set has.
19. Sheets with different drawings that are only renamed, to names never issued, keep their letters,
    however many of the renames a watcher saw.
20. An `issue` that neither makes a set nor finishes an interrupted one leaves an existing revision
    table as it is.

## Other rules that a user would notice
- A rename onto a name that left in an earlier set is followed only if that doesn't reuse one of the
  name's letters. Otherwise the old name is reported as deleted, and the new one as restored, going
  on from its own last letter.
- A sheet is a regular file directly in the folder. Subfolders and links aren't sheets, so moving a
  sheet into a subfolder counts as deleting it.
- `status` and `issue` warn once of each symbolic link whose name could be a sheet's, wherever it
  leads. The watcher doesn't.
- Names that start with `.` or `~` aren't sheets. Nor, in any case, are Thumbs.db, desktop.ini,
  plot.log, or names that end in `~`, .bak, .tmp, .swp, .lck, .dwl, .dwl2, .sv$, .ac$, .skb or .bpn,
  or in a dot, exactly four digits, and .rvt or .rfa. If the last set had such a name, it's reported
  as deleted, once, and never as renamed.
- Only the bytes count. A sheet that's saved unchanged, or put back as it was issued, isn't pending.
- A deleted sheet is reported in one set. If its name comes back, it's "restored", and goes on from
  its last letter.
- Some programs save by deleting a file and writing it again, so a name that's deleted and filled
  again between two sets is still the same sheet, whatever the new file holds. That goes for a name
  that the watcher saw it take, too: rename A-103.dwg to A-203.dwg, delete that and save another
  drawing as A-203.dwg, and it's issued as "revised, renamed from A-103.dwg".
- If one sheet is renamed over another, it's still followed from its own name, whether it's edited
  there or moved on. Once both are back, later renames are followed as if that hadn't happened.
  They count as back when a file has been saved under each of the two names, whatever it holds. A
  watcher that starts after the mistake takes any file under those issued names as saved.
- If the watcher sees two files leave one sheet's name, one that still has the issued contents
  carries on its letters. If both or neither has, either one may.
- A file that holds exactly the drawing of a sheet that would otherwise be called deleted is that
  sheet, whichever edited sheet the watcher took it for. That goes for sheets whose files it has
  swapped, too. The rules for issued names still apply.
- A watched sheet that really is edited carries on its letters, even beside an untouched copy.
- A copy of a sheet is a new sheet, as long as the original's name is still there.
- If nothing is pending, `issue` says so, makes no set and exits with 0. It writes revisions.csv
  again if that's missing, and otherwise leaves it as it is. A rename or a deletion alone is enough
  for a set.
- `issue` waits until the sheets have been still for half a second and none is open for writing, and
  gives up after ten tries. Linux only tells of open files that are on a local disk and belong to
  the same user, unless that's root.
- While a sheet would be called deleted, `issue` and `status` wait in the same way until no ignored
  file directly in the folder changes, comes or goes. Otherwise ignored files hold nothing up, and
  one that's merely open never does. `status` waits for nothing else.
- A sheet that can't be read stops `issue` and `status`. The watcher reports it and carries on.
- A damaged register.json stops every command. A damaged moves.json stops `issue` and `status`, and
  keeps the watcher from starting. Removing it only forgets the renames that the watcher has seen
  since the last set.
- If the latest set has no transmittal, as after a crash, `issue` first writes and prints that one.
  That goes for set 1 too: once its register is saved, `--first` is refused, and `issue` finishes it.
- It then leaves revisions.csv as it is if the set has been kept, or the table has each of the set's
  rows. Otherwise the set counts as interrupted, and gets its own table. But in a job from before
  sets were kept, a table with no row that can be understood is left.
- `issue --first` on a folder with no sheets makes no set, so the job still needs `--first`.
- A register that's damaged, or shown to be lost or old, is refused as that, with or without
  `--first`.
- A transmittal or a kept set is never overwritten. If FOLDER/register has either for any later set
  than the register's, the register must be lost or old, and it's refused as a damaged one is.
- It's refused too if a row of revisions.csv has a "Since set" that's later than the register's set,
  or than 0 if there's no register. That has to be a whole number in the column with that heading,
  between commas. If the heading is gone, a row counts only if it has the program's four cells. Any
  other row stops nothing, but a revisions.csv that can't be opened stops every command.
- If the register is damaged or goes back to an earlier set while the watcher runs, it logs an error
  at each look, and leaves pending.txt as it is.
- In the reports, a name's control characters, and its bytes that aren't UTF-8, are written as
  `\xe7`. A name's own `\x` is written as `\x5cx`.
- Times on a transmittal are in UTC.
- One watcher runs for each folder. Its lock is in FOLDER/register, so restart it if you replace
  that.
- The watcher also looks every 30 seconds, for network shares that send no events. At SIGINT,
  SIGTERM or SIGHUP it takes a last look, for up to two seconds, logs each sheet left pending and
  exits with 0. It warns if that wasn't long enough to read every sheet. It exits with 1 if the
  folder is moved or removed.
- The watcher saves each rename promptly, however long the sheets take to read and whatever is
  happening to other files. If Linux drops events, it warns that renames may have been missed.
- `issue` doesn't wait for a watcher that's suspended or can't save, so that set is made as if there
  were none. A rename that's made while a set is being saved counts toward the next one.
- pending.txt is only kept up to date while the watcher runs. Its first line says which set it's for.
- If a sheet is saved, renamed or deleted before `issue` has copied it, `issue` reads the folder
  again. After ten tries it makes no set, and exits with 1.
- Sheets with the same bytes share one copy, which has the usual permissions of a new file. Copies
  that were made for a set that never was are left, and stop nothing.
- `issue` doesn't reread the copy of a drawing that the latest set has. It checks any other copy
  before it uses it again. If that's damaged, it's left as it is, and a good one is made beside it.
- A drawing of the latest set counts as still in the folder if any sheet has its bytes, or the file
  with its issued name does, even if that name is now ignored. Catching up searches no other backup,
  and no subfolder.
- A set is kept after its register is saved and before its transmittal is. If `issue` stops in
  between, `get` and `pack` may have no copy of that set until `issue` has finished it.
- When a job catches up, the transmittal that's kept is the one in FOLDER/register, as it stands.
- `get` takes the file's exact name, and the letter in capitals. Anything else has no copy.
- A kept set that's damaged stops `pack` if it's SET or N, and `get` if no other set has the pair.
- `pack` makes and writes nothing until it has found and checked all that it needs. If it's stopped
  after that, DEST has no contents.txt, and has to be emptied before another try.
- `--at` can't give a letter that has an I or an O (rule 1). It's still one or more capitals, so
  that exits with 1. An empty SHEET, or a capital that isn't A to Z, is a wrong command line.
- `--at` has no say in whether a sheet is new, restored or renamed. A restored or renamed one whose
  drawing has changed can take any letter after its old one (rules 2 and 5). If it hasn't changed,
  it can only take the letter that it has: `--at` never re-letters an unchanged drawing (rule 3).
- If several sheets can't be given their letters, each is named.
- An `issue` that refuses an `--at` has still finished an interrupted set, caught up and made its
  copies. So if the interrupted set was made with that `--at`, running the command again finishes
  it, at those letters, and then exits with 1, since the latest set has the name.

# Notes

## Rules that must always hold
1. Letters run A to Z, then AA, AB and onward, and no revision has an I or an O in it. The next one
   comes strictly after the current one, and skips nothing else.
2. An issue set gives a new revision to exactly the sheets whose contents changed since the previous
   set. Every other sheet keeps its letter.
3. A new sheet starts at A, unless `--at` names it.
4. A sheet that `--at` names goes out at exactly that letter, or no new set is made. `--at` names no
   sheet that the latest set has, takes none back to an earlier letter, and changes nothing but the
   letters of those that it names.
5. A builder never gets two different drawings under the same name and letter.
6. A letter stays with an issued name, even when sheets are renumbered onto each other's names.
   Names that differ in case are two sheets.
7. A sheet that's renamed or deleted is reported, and never silently dropped.
8. Sheets with different drawings that are only renamed, to names never issued, keep their letters,
   however many of the renames a watcher saw. An edited sheet is followed only from one sheet's name
   straight to another.
9. A set numbered 1 is only ever made when the user asks for it by `--first`.
10. No command works from a register that a transmittal, a kept set or the revision table beside it
    shows to be lost or old, with or without `--first`.
11. No new set is made until each of its drawings has a copy safely on the disk, and the register
    file is fully written before the transmittal is produced.
12. The program never overwrites a transmittal or a kept set, and never changes or removes an issued
    drawing's copy.
13. An `issue` that neither makes a set nor finishes an interrupted one leaves an existing revision
    table as it is.
14. What's handed back under a name and letter is, byte for byte, the drawing that was issued under
    them.
15. `get` writes no file, and `pack` writes only in DEST. A pack that has a contents.txt is whole.

## Other rules that a user would notice

### Which files are sheets
- A sheet is a regular file directly in the folder, so moving one into a subfolder deletes it.
- Names that start with `.` or `~` aren't sheets. Nor, in any case, are Thumbs.db, desktop.ini,
  plot.log, or names that end in `~`, .bak, .tmp, .swp, .lck, .dwl, .dwl2, .sv$, .ac$, .skb or .bpn,
  or in a dot, exactly four digits, and .rvt or .rfa.
- The warning of a symbolic link is given once, wherever the link leads, and only if its name could
  be a sheet's. The watcher gives none.
- A sheet that can't be read stops `issue` and `status`. The watcher reports it and carries on.

### Renamed and deleted sheets
- A deleted sheet is reported in one set. If its name comes back, it's "restored", and goes on from
  its last letter.
- A rename onto a name that left in an earlier set is followed only if that doesn't reuse one of the
  name's letters. Otherwise the old name is reported as deleted, and the new one as restored.
- Some programs save by deleting a file and writing it again, so a name that's deleted and filled
  again between two sets is still the same sheet, whatever the new file holds. That goes for a name
  that the watcher saw it take, too: rename A-103.dwg to A-203.dwg, delete that and save another
  drawing as A-203.dwg, and it's issued as "revised, renamed from A-103.dwg".
- A copy of a sheet is a new sheet, as long as the original's name is still there, or the watcher
  saw the original renamed. So a watched sheet that's edited carries on its letters, even beside an
  untouched copy.
- If the watcher sees two files leave one sheet's name, one that still has the issued contents
  carries on its letters. If both or neither has, either one may.
- A file that holds exactly the drawing of a sheet that would otherwise be called deleted is that
  sheet, whichever edited sheet the watcher took it for, and even if two sheets' files were swapped.
- A sheet that's renamed over another is followed from its own name, whether it's edited there or
  moved on, until both are put back. A save under each of the two names counts as putting both back,
  whatever the bytes, and later renames then carry on those names' own letters. A watcher that
  starts after the mistake takes any file under those issued names as saved.

### Waiting for saves
- `issue` waits until the sheets have been still for half a second and none is open for writing, and
  gives up after ten tries. Linux only tells of open files that are on a local disk and belong to
  the same user, unless that's root. `status` doesn't wait for the sheets.
- An ignored file only holds up a command while a sheet would be called deleted, and only if it's
  directly in the folder and changes, comes or goes. One that's merely open never does.
- If a sheet is saved, renamed or deleted before `issue` has copied it, `issue` reads the folder
  again. After ten tries it makes no set, and exits with 1.

### Issuing and finishing a set
- If nothing is pending, `issue` says so, makes no set and exits with 0. So after `issue --first` on
  a folder with no sheets, the job still needs `--first`.
- A set counts as made once its register is saved, even set 1. If `issue` stops there, `get` and
  `pack` may have no copy of it until the next `issue` finishes it, by keeping it and by writing and
  printing its transmittal. That `issue` leaves revisions.csv alone if the set had been kept, or the
  table has each of the set's rows, and otherwise saves the set's own table. But in a job from
  before sets were kept, it leaves a table that has no row that can be understood.
- An `issue` that refuses an `--at` names each sheet that it refuses. By then it has finished any
  interrupted set, caught up and made its copies. So if the interrupted set was made with that
  `--at`, the same command finishes it at those letters, and then exits with 1.
- An `--at` with an empty SHEET, or with anything but the capitals A to Z in LETTER, is a wrong
  command line. So are two for one sheet.
- Times on a transmittal are in UTC.
- In the reports, a name's control characters, and its bytes that aren't UTF-8, are written as
  `\xe7`. A name's own `\x` is written as `\x5cx`.

### Damaged or old records
- A row of revisions.csv shows that the register is old if its "Since set" is later than the
  register's set, or than 0 if there's no register. That has to be a whole number in the column with
  that heading, between commas. If the heading is gone, a row counts only if it has the program's
  four cells.
- A damaged register.json, or a revisions.csv that can't be opened, stops every command, with or
  without `--first`. If the register is damaged or goes back to an earlier set while the watcher
  runs, the watcher logs an error at each look, and leaves pending.txt as it is.
- A damaged moves.json stops `issue` and `status`, and keeps the watcher from starting. Removing it
  only forgets the renames that the watcher has seen since the last set.
- A damaged kept set stops `pack` if it's SET or N, and `get` if no other set has the pair.

### The watcher
- One watcher runs for each folder. Its lock is in FOLDER/register, so restart it if you replace
  that.
- It also looks every 30 seconds, for network shares that send no events. At SIGINT, SIGTERM or
  SIGHUP it takes a last look, for up to two seconds, logs each sheet left pending and exits with 0.
  It warns if that wasn't long enough to read every sheet. It exits with 1 if the folder is moved or
  removed.
- It saves each rename promptly, however long the sheets take to read and whatever is happening to
  other files. If Linux drops events, it warns that renames may have been missed.
- `issue` doesn't wait for a watcher that's suspended or can't save, so that set is made as if there
  were none. A rename that's made while a set is being saved counts toward the next one.
- pending.txt is only kept up to date while the watcher runs. Its first line says which set it's for.

### Copies and packs
- Sheets with the same bytes share one copy, which has the usual permissions of a new file. Copies
  that were made for a set that never was are left, and stop nothing.
- Before `issue` uses an old copy for a drawing that the latest set doesn't have, it checks that
  copy. If it's damaged, it's left as it is, and a good one is made beside it.
- When a job catches up, a drawing counts as still in the folder if any sheet has its bytes, or the
  file with its issued name does, even if that name is now ignored. No other backup and no subfolder
  is searched. The transmittal that's kept is the one in FOLDER/register, as it stands.
- `get` takes the file's exact name, and the letter in capitals. Anything else has no copy.
- `pack` makes and writes nothing until it has found and checked all that it needs. If it's stopped
  after that, DEST has no contents.txt, and has to be emptied before another try.

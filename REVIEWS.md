# Reviews

## 7 January 2027, at 16a6855
I found two bugs. Neither loses a drawing or reuses a letter.

### Bugs
**1. A running watcher can miss a rename, and the sheet starts again at A with no warning.** It
happens if another sheet keeps being opened for writing and closed without being changed, and
`issue` runs within a second or so of the rename.

    mkdir job; echo plan > job/A-101.dwg; echo section > job/A-102.dwg
    sheet-register issue job --first --at A-101.dwg=D
    timeout 10 sheet-register watch job & sleep 1
    for i in $(seq 40); do : >> job/A-102.dwg; sleep 0.1; done &
    mv job/A-101.dwg job/A-201.dwg; echo door >> job/A-201.dwg
    sheet-register issue job

- Right answer: `A-201.dwg  D  E  revised, renamed from A-101.dwg`. The watcher is running, isn't
  suspended and can save. The sheet went straight from one name to another, and NOTES.md says that
  the watcher saves each rename promptly.
- What it did, five times out of five: `A-101.dwg  D  -  deleted` and `A-201.dwg  -  A  new`.
  Neither command warned, and `--at` can't put the letter right afterwards. It did the same with a
  second's wait before `issue`. With three seconds' wait, or without the loop, it was right.

**2. If the latest transmittal has been filed elsewhere, an `issue` that makes no set wipes the notes
in revisions.csv.**

    mkdir job; echo plan > job/A-101.dwg
    sheet-register issue job --first
    echo 'Printed 7 January' >> job/register/revisions.csv
    mv job/register/transmittal-001.txt .
    sheet-register issue job

- Right answer: the transmittal is written and printed again, and the note stays. README.md allows
  transmittals to be filed elsewhere. NOTES.md says that with nothing pending, `issue` writes
  revisions.csv if that's missing, "and otherwise leaves it as it is".
- What it did: it wrote the table again, without the note, and exited with 0. An `issue` that
  refuses an `--at` wipes it too. This is minor, since the next set would replace the table anyway.

### For the owner to decide
README.md or NOTES.md names each of these but the last. I tried them, and each could hurt a user.

- **Should `issue` check the latest set's copies?** I emptied A-101.dwg's copy, and added A-104.dwg
  with the same bytes. `issue` made set 2 without a word, and `get job A-104.dwg A` then said that
  the copy is damaged, despite rule 14. Once those sheets are saved over, only a backup has the
  drawing. Nor does `issue` notice that the latest set's file in sets/ has been cut short.
- **Should the register be checked against the kept sets?** I edited a letter in register.json from B
  back to A. The sheet's next change went out at B again, and `get` gave the second drawing for B,
  though sets/ had the first. Putting back all of FOLDER/register from an old backup also gave B to
  two drawings, and there nothing could tell.
- **Should there be a way to put a letter right?** This is the open question in NOTES.md. A sheet
  whose `--at` was forgotten stays at A. It matters more because a sheet also drops back to A if:
  - it's renumbered in a chain: A-102 at K to A-103, and A-101 to A-102, gave the unedited A-103 an A
  - it's edited and renamed by way of a subfolder, or with no watcher, even just from .dwg to .DWG
  - it's renamed, and then saved by a program that leaves A-202.dwg.old, which took its K.
- **Should copies be kept of what never went out, and be readable by all?** A private fees.xlsx (mode
  600) was in the folder when `issue` refused an `--at`. I removed it before the first set, but its
  copy stays in drawings/ for good, with mode 644.
- **Should catching up say what it couldn't keep?** With one drawing already saved over, `issue` said
  nothing of it. It only showed when `pack` refused the whole of that set.
- **Should a skipped Revit name be warned of?** Tower.2027.rvt is taken for a backup, and is left out
  without a word.
- **Should a guess between sheets with the same bytes be warned of?** A-1.dwg at D and A-2.dwg at K
  were alike. With no watcher, I deleted A-1.dwg and renamed A-2.dwg to B-2.dwg. `status` listed it
  at D, as renamed from A-1.dwg, and refused `--at B-2.dwg=K`. README.md says that only a sheet
  that's both renamed and edited needs the watcher.

### What else I tried, and found right
- 294 odd names through `--at`, `issue`, `get` and `pack`: every byte that a name can have, names
  that aren't UTF-8, 255 bytes, `=`, `--first` and spreadsheet formulas.
- `--at` on new, restored and renamed sheets, before and after FOLDER, and 3,000 refusals at once.
- 70 rounds of two `issue`s that asked for different letters, with a save and a kill part-way. All 72
  sets then packed, and no name and letter had two drawings.
- The watcher with saves that swap files, busy temporary files, chains of renames, a replaced
  register folder and a removed job. 20,000 sheets that were renamed and edited at once were all
  followed, and that `issue` took 2.7 s.
- Links as FOLDER, DEST, register and drawings/, a DEST inside the job, a named pipe, an empty sheet,
  an empty set, a 5 GB sheet, a full output, and the register, the table, a kept set and a
  transmittal cut short.

### What's called proved
In a scratch copy I made these slips together, and all 141 claims were still proved. None of them is
in the program, and README.md now says that these parts are only tested.
- `status` ignores `--at`, and `pack` takes every `--since` for 1.
- Only the first byte of each piece that's hashed goes to a copy, a pack or `get`'s output.
- A copy is saved under the wrong name.
- A set is kept with no sheets, and with another text as its transmittal.
- contents.txt has its Old and New columns swapped.

## 7 January 2027, second review, at 4bb71d6
I found three more bugs. Each sends out a wrong transmittal with no warning, and did so five times
out of five. None loses a drawing or reuses a letter. The code hasn't changed since the review
above, so its two bugs are still open.

### Bugs
Each begins with this job:

    mkdir job; echo plan > job/A-101.dwg; echo section > job/A-102.dwg
    sheet-register issue job --first --at A-101.dwg=D --at A-102.dwg=K

**1. After one sheet is renamed over another by mistake, and both are put back, a later rename loses
the sheet's letter or takes the other's.** The watcher runs throughout, and is idle.

    timeout 10 sheet-register watch job & sleep 1
    mv job/A-102.dwg job/A-101.dwg
    sheet-register get job A-101.dwg D > job/A-101.dwg
    sheet-register get job A-102.dwg K > job/A-102.dwg
    sheet-register issue job    # Nothing is pending
    mv job/A-101.dwg job/A-201.dwg; echo door >> job/A-201.dwg; sleep 3
    sheet-register issue job

- Right answer: `A-201.dwg  D  E  revised, renamed from A-101.dwg`, which it gives without the
  mistake. The folder was just as issued, and the watcher then saw A-101.dwg go straight to its new
  name. NOTES.md says that a letter stays with an issued name, and that a name that's filled again
  is still the same sheet.
- What it did: `A-101.dwg  D  -  deleted` and `A-201.dwg  -  A  new`.
- With `rm job/A-102.dwg` in place of the `echo`, it issued the unedited plan as the next revision of
  the section, against rule 3: `A-201.dwg  K  L  revised, renamed from A-102.dwg`.

**2. Sheets that are only renamed get wrong letters if a watcher saw just the first of the renames.**

    timeout 3 sheet-register watch job & sleep 1
    mv job/A-101.dwg job/A-201.dwg; wait    # The watcher stops
    mv job/A-201.dwg job/A-202.dwg; mv job/A-102.dwg job/A-201.dwg
    sheet-register issue job

- Right answer: `A-201.dwg  K  K  renamed from A-102.dwg` and
  `A-202.dwg  D  D  renamed from A-101.dwg`, which `status` lists once moves.json is removed. Nothing
  was edited or deleted, and neither new name had been issued. SPEC.md says that such sheets keep
  their letters, and README.md says that `issue` is right whether or not `watch` is running.
- What it did: `A-102.dwg  K  -  deleted`, `A-201.dwg  D  E  revised, renamed from A-101.dwg` and
  `A-202.dwg  -  A  new`. So the section went out as the plan's next revision, and the plan at A.

**3. A sheet that's in the middle of being saved through a temporary file goes out as deleted.** It
happens if the drafter's program moves the old file to its backup first, and the save outlasts the
half second.

    mv job/A-101.dwg job/A-101.bak
    (for i in $(seq 20); do echo $i; sleep 0.1; done > job/A-101.tmp
     mv job/A-101.tmp job/A-101.dwg) &
    sheet-register issue job

- Right answer: wait, and issue `A-101.dwg  D  E  revised`, as it does if the same save writes
  straight to A-101.dwg. NOTES.md says that `issue` waits until the folder has been still for half a
  second, and a file in it was being written ten times a second.
- What it did: it made set 2 at once, with `A-101.dwg  D  -  deleted` as its only change. The sheet
  is then pending as "revised, restored", so its letters are safe, but builders have been told that
  it's withdrawn.

### For the owner to decide
- **Should it warn when two edited files have left one name?** NOTES.md lets either carry on the
  letters. I renamed A-101.dwg to A-201.dwg and edited it, then saved another drawing as A-101.dwg
  and renamed that to A-301.dwg. `status` gave A-201.dwg the E. Once I renamed A-201.dwg to
  A-202.dwg, the other drawing had the E and the real sheet an A, though the watcher saw it all.
- **Should a watcher whose log isn't being read still save renames?** With 3,000 pending sheets and
  its log piped to a reader that had paused, as `less` does, a sheet that was renamed and edited was
  still listed as deleted and new three seconds later. NOTES.md only excuses a watcher that's
  suspended or can't save.
- **Should there be a way to mend a copy without declaring a set?** README.md's cure for a damaged
  copy is to remove it and run `issue`. That also issued a drafter's pending edit as set 3. README.md
  only warns of this for catching up.
- **Should a filed transmittal be printed again along with the next one?** README.md says that it
  is. So if each is filed as it goes out, `issue job > sent.txt` has the old set's transmittal first,
  and the new one below it.

### What else I tried, and found right
- The built program with a kill or an I/O error at each of its file calls in turn: 493 runs of
  `issue --at` and 374 of `pack`. Each set was finished once, at the right letters, and each pack
  that had a contents.txt was whole.
- "Without `--at`, every answer is as before": 100 random histories, with 841 sets, gave the same
  answers from `status`, `issue`, `get` and `pack` as the build at 1de084f. So did the same jobs when
  they were begun by the build at 09fb503, which kept no drawings, and then caught up.
- FOLDER as `.`, `..` and names with spaces, newlines or bytes that aren't UTF-8. DEST as `.` or
  several folders deep, `--since` in each position, a removed working folder and closed outputs.
  `issue` with its output sent into the job is refused, and names that file.
- The watcher under `nohup`, and on one core with a 100 GB sheet. It exits with 1 at the next change
  if a folder above the job is moved or the link to it is repointed, and it doesn't recreate a job
  that's removed. A sheet that another program holds a lease on, as Samba may, is issued.
- 151 sets of 5,000 sheets, where the oldest `get` took 0.3 s, and a table of 20,000 rows saved with
  semicolons, with an unclosed quote or as UTF-16.
- One case was slow, but I don't think that a real job has it: `status` took 50 s when 20,000 sheets
  with the same bytes were all renamed onto withdrawn names that had later letters.

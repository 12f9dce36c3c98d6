# Reviews

## 7 January 2027, at 16a6855
I found two bugs. Neither loses a drawing or reuses a letter.

### Bugs
**1. A running watcher can miss a rename, and the sheet starts again at A with no warning.** It
happens if another sheet keeps being opened for writing and closed without being changed, and
`issue` runs within a second or so of the rename.

    mkdir job; echo plan > job/A-101.dwg; echo section > job/A-102.dwg
    sheet-register issue job --first --at A-101.dwg=D
    timeout 10 sheet-register watch job & sleep 1
    for i in $(seq 40); do : >> job/A-102.dwg; sleep 0.1; done &
    mv job/A-101.dwg job/A-201.dwg; echo door >> job/A-201.dwg
    sheet-register issue job

- Right answer: `A-201.dwg  D  E  revised, renamed from A-101.dwg`. The watcher is running, isn't
  suspended and can save. The sheet went straight from one name to another, and NOTES.md says that
  the watcher saves each rename promptly.
- What it did, five times out of five: `A-101.dwg  D  -  deleted` and `A-201.dwg  -  A  new`.
  Neither command warned, and `--at` can't put the letter right afterwards. It did the same with a
  second's wait before `issue`. With three seconds' wait, or without the loop, it was right.

**2. If the latest transmittal has been filed elsewhere, an `issue` that makes no set wipes the notes
in revisions.csv.**

    mkdir job; echo plan > job/A-101.dwg
    sheet-register issue job --first
    echo 'Printed 7 January' >> job/register/revisions.csv
    mv job/register/transmittal-001.txt .
    sheet-register issue job

- Right answer: the transmittal is written and printed again, and the note stays. README.md allows
  transmittals to be filed elsewhere. NOTES.md says that with nothing pending, `issue` writes
  revisions.csv if that's missing, "and otherwise leaves it as it is".
- What it did: it wrote the table again, without the note, and exited with 0. An `issue` that
  refuses an `--at` wipes it too. This is minor, since the next set would replace the table anyway.

### For the owner to decide
README.md or NOTES.md names each of these but the last. I tried them, and each could hurt a user.

- **Should `issue` check the latest set's copies?** I emptied A-101.dwg's copy, and added A-104.dwg
  with the same bytes. `issue` made set 2 without a word, and `get job A-104.dwg A` then said that
  the copy is damaged, despite rule 14. Once those sheets are saved over, only a backup has the
  drawing. Nor does `issue` notice that the latest set's file in sets/ has been cut short.
- **Should the register be checked against the kept sets?** I edited a letter in register.json from B
  back to A. The sheet's next change went out at B again, and `get` gave the second drawing for B,
  though sets/ had the first. Putting back all of FOLDER/register from an old backup also gave B to
  two drawings, and there nothing could tell.
- **Should there be a way to put a letter right?** This is the open question in NOTES.md. A sheet
  whose `--at` was forgotten stays at A. It matters more because a sheet also drops back to A if:
  - it's renumbered in a chain: A-102 at K to A-103, and A-101 to A-102, gave the unedited A-103 an A
  - it's edited and renamed by way of a subfolder, or with no watcher, even just from .dwg to .DWG
  - it's renamed, and then saved by a program that leaves A-202.dwg.old, which took its K.
- **Should copies be kept of what never went out, and be readable by all?** A private fees.xlsx (mode
  600) was in the folder when `issue` refused an `--at`. I removed it before the first set, but its
  copy stays in drawings/ for good, with mode 644.
- **Should catching up say what it couldn't keep?** With one drawing already saved over, `issue` said
  nothing of it. It only showed when `pack` refused the whole of that set.
- **Should a skipped Revit name be warned of?** Tower.2027.rvt is taken for a backup, and is left out
  without a word.
- **Should a guess between sheets with the same bytes be warned of?** A-1.dwg at D and A-2.dwg at K
  were alike. With no watcher, I deleted A-1.dwg and renamed A-2.dwg to B-2.dwg. `status` listed it
  at D, as renamed from A-1.dwg, and refused `--at B-2.dwg=K`. README.md says that only a sheet
  that's both renamed and edited needs the watcher.

### What else I tried, and found right
- 294 odd names through `--at`, `issue`, `get` and `pack`: every byte that a name can have, names
  that aren't UTF-8, 255 bytes, `=`, `--first` and spreadsheet formulas.
- `--at` on new, restored and renamed sheets, before and after FOLDER, and 3,000 refusals at once.
- 70 rounds of two `issue`s that asked for different letters, with a save and a kill part-way. All 72
  sets then packed, and no name and letter had two drawings.
- The watcher with saves that swap files, busy temporary files, chains of renames, a replaced
  register folder and a removed job. 20,000 sheets that were renamed and edited at once were all
  followed, and that `issue` took 2.7 s.
- Links as FOLDER, DEST, register and drawings/, a DEST inside the job, a named pipe, an empty sheet,
  an empty set, a 5 GB sheet, a full output, and the register, the table, a kept set and a
  transmittal cut short.

### What's called proved
In a scratch copy I made these slips together, and all 141 claims were still proved. None of them is
in the program, and README.md now says that these parts are only tested.
- `status` ignores `--at`, and `pack` takes every `--since` for 1.
- Only the first byte of each piece that's hashed goes to a copy, a pack or `get`'s output.
- A copy is saved under the wrong name.
- A set is kept with no sheets, and with another text as its transmittal.
- contents.txt has its Old and New columns swapped.

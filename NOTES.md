# Notes

## Open questions
- **Does a letter belong to the drawing or to its file name?** SPEC.md doesn't say, and the two part
  ways when a file takes a name that has been issued before. Builders file sheets by name, so the
  name wins:
  - If the name was in the last set, it's still that sheet. So swapping two names, or renumbering a
    run of sheets onto each other's names, revises those sheets, and isn't reported as a rename.
  - If the name left in an earlier set, a rename onto it is followed only if that doesn't reuse one
    of the name's letters. Otherwise the old name is reported as deleted, and the new one as
    restored, going on from its own last letter.
- **What letter does a new sheet get?** A, in the first set that includes it.

## Rules that must always hold
1. No revision has an I or an O in it.
2. Letters run A to Z, then AA, AB and onward. The next one comes strictly after the current one,
   and skips nothing but I and O.
3. An issue set gives a new revision to exactly the sheets whose contents changed since the previous
   set. Every other sheet keeps its letter.
4. A sheet that's renamed or deleted is reported, and never silently dropped.
5. A builder never gets two different drawings under the same name and letter.
6. The register file is fully written before the transmittal is produced.

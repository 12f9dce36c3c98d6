// What `--at` is proved to do. These are written apart from the code on purpose.
part of taking_over

// The value is NAME=LETTERS. Since the letters are capitals, they follow its last "=".
spec fn spells(value: Str, name: Str, letters: Str) -> Bool {
  value.bytes == name.bytes + ['='] + letters.bytes
    and every letter in letters.bytes { 'A' <= letter <= 'Z' }
}

// The sheet joins the set under this name, and the letters are a revision that it can take.
spec fn may_give(usual: Register, name: Str, letters: Str) -> Bool {
  usual.sheets.get(name) is some(sheet)
    and sheet.event is :added | :restored | :renamed_from(_)
    and Revision.read(letters) is some(revision)
    and (revision == sheet.version.revision
      or (sheet.old_revision != sheet.version.revision
        and sheet.version.revision.is_before(revision)))
}

// Each sheet that's asked for is in the set, at exactly its letters.
pub spec fn has_letters(set: Register, asked: Asked) -> Bool {
  every name, letters in asked {
    set.sheets.get(name) is some(sheet)
      and sheet.is_in_set()
      and sheet.version.revision.letters == letters.bytes
  }
}

// The two sets differ in nothing but the letters of the sheets that are asked for.
spec fn is_otherwise_same(set: Register, usual: Register, asked: Asked) -> Bool {
  set.set_number == usual.set_number and every name: Text {
    if set.sheets.get(name) is some(sheet) {
      usual.sheets.get(name) is some(was)
        and sheet.event == was.event
        and sheet.old_revision == was.old_revision
        and sheet.version.digest == was.version.digest
        and sheet.version.first_set == was.version.first_set
        and (asked.has(name) or sheet.version.revision == was.version.revision)
    } else {
      not usual.sheets.has(name)
    }
  }
}

// Whatever is asked for, no name and letter ever stand for a second drawing, and no name goes back.
pub proof fn prints_stay_valid(
  before: Register,
  contents: Contents,
  moves: Moves,
  asked: Asked,
  name: Str,
  print: Version,
) {
  require before.set_number < Size.largest()
  claim if before.next_set(contents, moves) returns usual
      and give_letters(usual, asked) returns next {
    if register.honors(before, name, print) { register.honors(next, name, print) }
  }
}

// Whatever is asked for, a sheet that has gone out before gets a later letter if its contents have
// changed, and otherwise keeps its letter. One that the latest set has is never asked for.
pub proof fn only_changes_get_letters(
  before: Register,
  contents: Contents,
  moves: Moves,
  asked: Asked,
  name: Str,
) {
  require before.set_number < Size.largest()
  claim if before.next_set(contents, moves) returns usual
      and give_letters(usual, asked) returns next
      and next.sheets.get(name) is some(sheet) {
    source = if sheet.event is :renamed_from(from) { from[..] } else { name }
    (if asked.has(name) { contents.has(name) and not before.is_in_set(name) })
      and sheet.is_changed() == register.differs(before, contents, name)
      and if before.sheets.get(source) is some(was) {
        if sheet.version.digest == was.version.digest {
          sheet.version.revision == was.version.revision
        } else {
          was.version.revision.is_before(sheet.version.revision)
        }
      }
  }
}

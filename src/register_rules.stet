// What `Register.next_set` is proved to do. These are written apart from the code on purpose.
part of register

// The rules for the entry that a new set has for one name.
spec fn follows_rules(before: Register, contents: Contents, name: Str, sheet: Sheet) -> Bool {
  earlier = before.sheets.get(name)
  source = if sheet.event is :renamed_from(from) { before.sheets.get(from) } else { earlier }
  tells_what_happened(sheet.event, earlier, contents.has(name))
    and sheet.version.digest == (contents.get(name) else earlier?.version.digest)
    and is_lettered_after(sheet, source)
    and (if earlier is some(was) { reuses_no_letter(sheet.version, was.version) })
}

// No sheet leaves the set unreported, and one whose name is still there is the same sheet.
spec fn tells_what_happened(event: Event, earlier: Sheet?, is_in_folder: Bool) -> Bool {
  was_in_set = earlier is some(was) and was.is_in_set()
  match event {
    :stayed => is_in_folder and was_in_set
    :added => is_in_folder and earlier is none
    :restored => is_in_folder and not was_in_set and earlier is not none
    :renamed_from(_) => is_in_folder and not was_in_set
    :renamed_to(_) | :deleted => not is_in_folder and was_in_set
    :absent => not is_in_folder and not was_in_set
  }
}

// A sheet moves to its next letter if its contents changed, and otherwise keeps its letter.
spec fn is_lettered_after(sheet: Sheet, source: Sheet?) -> Bool {
  revision = sheet.version.revision
  was = source else return sheet.old_revision is none and revision.letters == ['A']
  sheet.old_revision == was.version.revision
    and if sheet.version.digest == was.version.digest {
      revision == was.version.revision
    } else {
      revision.is_next_after(was.version.revision)
    }
}

// A name never goes back to an earlier letter, or gets other contents under the same letter.
spec fn reuses_no_letter(now: Version, was: Version) -> Bool {
  if now.revision == was.revision {
    now.digest == was.digest
  } else {
    was.revision.is_before(now.revision)
  }
}

// The entry reports a rename exactly when its name is in one of the pairs.
spec fn shows_pair(pairs: Renames, name: Str, sheet: Sheet) -> Bool {
  match sheet.event {
    :renamed_to(to) => pairs.new_names.get(name) == to
    :renamed_from(from) => pairs.old_names.get(name) == from
    else => not pairs.new_names.has(name) and not pairs.old_names.has(name)
  }
}

// Whether the folder has something else under this name than the register's latest set had.
pub spec fn differs(register: Register, contents: Contents, name: Str) -> Bool {
  if register.sheets.get(name) is some(sheet) and sheet.is_in_set() {
    contents.get(name) != sheet.version.digest
  } else {
    contents.has(name)
  }
}

// A builder who holds `print` under this name is safe from the register: it has that very drawing,
// or a later letter.
pub spec fn honors(register: Register, name: Str, print: Version) -> Bool {
  register.sheets.get(name) is some(sheet) and reuses_no_letter(sheet.version, print)
}

// A set honors its own prints, and all that the set before it did. So however many sets follow, no
// name and letter ever stand for a second drawing.
pub proof fn prints_stay_valid(
  register: Register,
  contents: Contents,
  moves: Moves,
  name: Str,
  print: Version,
) {
  claim if register.sheets.get(name)?.version == print { honors(register, name, print) }
  claim if register.set_number < Size.largest()
      and register.next_set(contents, moves) returns next {
    if honors(register, name, print) { honors(next, name, print) }
  }
}

// The terms that the claims about renames use.
part of renames

pub spec fn Moves.was_seen(self, from: Str, to: Str) -> Bool { @issued_names.get(to) == from }

// The file at `to` has the contents that `from` was last issued with.
pub spec fn is_alike(register: Register, contents: Contents, from: Str, to: Str) -> Bool {
  register.sheets.get(from) is some(sheet) and contents.get(to) == sheet.version.digest
}

// Each file whose name is new to the set has the drawing of a sheet that may take that name, and no
// two of them have the same drawing.
pub spec fn is_only_renamed(register: Register, contents: Contents) -> Bool {
  every to, digest in contents {
    register.is_in_set(to)
      or ((any from, _ in register.sheets { fits(register, contents, from, to) })
        and every other, drawing in contents {
          register.is_in_set(other) or other == to or drawing != digest
        })
  }
}

// `may_rename` returns, and says yes. A proof can't tell that it always returns, since a revision
// may be of any length.
pub spec fn passes_may_rename(register: Register, contents: Contents, from: Str, to: Str) -> Bool {
  register.may_rename(contents, from, to) returns _ and register.may_rename(contents, from, to)
}

spec fn fits(register: Register, contents: Contents, from: Str, to: Str) -> Bool {
  passes_may_rename(register, contents, from, to) and is_alike(register, contents, from, to)
}

// Each pair is allowed, and was either seen or has the same contents.
pub spec fn Renames.is_founded(self, register: Register, contents: Contents, moves: Moves) -> Bool {
  every from, to in @new_names {
    passes_may_rename(register, contents, from, to)
      and (moves.was_seen(from, to) or is_alike(register, contents, from, to))
  }
}

// A sheet that was seen to move to a file with its contents is paired with such a file.
pub spec fn Renames.has_unedited(
  self,
  register: Register,
  contents: Contents,
  moves: Moves,
) -> Bool {
  every to, from in moves.issued_names {
    if fits(register, contents, from, to) {
      @new_names.get(from) is some(chosen)
        and moves.was_seen(from, chosen)
        and is_alike(register, contents, from, chosen)
    }
  }
}

// A sheet that was seen to move to this file is paired as it was seen, unless the file has gone to
// a sheet whose contents it has.
pub spec fn Renames.respects_move(
  self,
  register: Register,
  contents: Contents,
  moves: Moves,
  to: Str,
) -> Bool {
  if moves.issued_names.get(to) is some(from) and passes_may_rename(register, contents, from, to) {
    (@new_names.get(from) is some(chosen) and moves.was_seen(from, chosen))
      or @is_unedited(register, contents, to)
  }
}

// Each sheet that had this file's contents is in a pair, unless the file has gone to one of them.
pub spec fn Renames.respects_drawing(
  self,
  register: Register,
  contents: Contents,
  to: Str,
) -> Bool {
  @is_unedited(register, contents, to) or every from, _ in register.sheets {
    if fits(register, contents, from, to) { @new_names.has(from) }
  }
}

pub spec fn Renames.has_all_alike(self, register: Register, contents: Contents) -> Bool {
  every to, _ in contents {
    register.is_in_set(to) or @is_unedited(register, contents, to)
  }
}

spec fn Renames.is_unedited(self, register: Register, contents: Contents, to: Str) -> Bool {
  @old_names.get(to) is some(from) and is_alike(register, contents, from, to)
}

// The rename is allowed, and no sheet that's still missing could have the file for its contents.
spec fn Renames.is_beyond_doubt(
  self,
  register: Register,
  contents: Contents,
  from: Str,
  to: Str,
) -> Bool {
  passes_may_rename(register, contents, from, to) and every other, _ in register.sheets {
    if fits(register, contents, other, to) { @new_names.has(other) }
  }
}

// What follows once `unedited` has been added to, until no free sheet is like a free file.
proof fn drawings_come_first(
  unedited: Renames,
  renames: Renames,
  register: Register,
  contents: Contents,
) {
  require every from, to in unedited.new_names {
    renames.new_names.get(from) == to and fits(register, contents, from, to)
  }

  require every from, to in renames.new_names {
    fits(register, contents, from, to) or unedited.is_beyond_doubt(register, contents, from, to)
  }

  require every to, _ in contents {
    every from, _ in register.sheets {
      if fits(register, contents, from, to) {
        renames.new_names.has(from) or renames.old_names.has(to)
      }
    }
  }

  claim every to: Text { renames.respects_drawing(register, contents, to) }
  claim if is_only_renamed(register, contents) { renames.has_all_alike(register, contents) }

  prove every to, _ in renames.old_names { renames.respects_drawing(register, contents, to) }

  if not is_only_renamed(register, contents) { return }
  prove every to, _ in contents {
    every from, other in unedited.new_names {
      if fits(register, contents, from, to) { other == to }
    }
  }

  prove every from, to in renames.new_names { fits(register, contents, from, to) }
  prove every to, _ in contents {
    every from, other in renames.new_names {
      if fits(register, contents, from, to) { other == to }
    }
  }
}

// All that holds after `find`'s third pass, and that its fourth has to keep true.
spec fn Renames.is_paired_by_contents(
  self,
  missing: Missing,
  register: Register,
  contents: Contents,
  moves: Moves,
) -> Bool {
  lists_missing(missing, register, contents, self)
    and @is_founded(register, contents, moves)
    and @has_unedited(register, contents, moves)
    and every to: Text { @respects_drawing(register, contents, to) }
}

// Each sheet that could still be paired is listed, and all are under the contents that they had.
spec fn lists_missing(
  missing: Missing,
  register: Register,
  contents: Contents,
  renames: Renames,
) -> Bool {
  is_grouped(missing, register) and every name, sheet in register.sheets {
    if is_unpaired(register, contents, renames, name) {
      is_listed(missing, sheet.version.digest, name)
    }
  }
}

spec fn is_grouped(missing: Missing, register: Register) -> Bool {
  every digest: Digest {
    every name: Text {
      if is_listed(missing, digest, name) { register.sheets.get(name)?.version.digest == digest }
    }
  }
}

spec fn is_unpaired(register: Register, contents: Contents, renames: Renames, name: Str) -> Bool {
  register.is_in_set(name) and not contents.has(name) and not renames.new_names.has(name)
}

spec fn is_listed(missing: Missing, digest: Digest, name: Str) -> Bool {
  missing.get(digest) is some(alike) and alike.has(name)
}

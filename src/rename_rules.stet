// The terms that the claims about renames use.
part of renames

pub spec fn Moves.was_seen(self, from: Str, to: Str) -> Bool { @issued_names.get(to) == from }

// The file at `to` has the contents that `from` was last issued with.
pub spec fn is_alike(register: Register, contents: Contents, from: Str, to: Str) -> Bool {
  register.sheets.get(from) is some(sheet) and contents.get(to) == sheet.version.digest
}

// Each file whose name is new to the set has the drawing of a sheet that may take that name, and no
// two of them have the same drawing.
pub spec fn is_only_renamed(register: Register, contents: Contents) -> Bool {
  every to, digest in contents {
    register.is_in_set(to)
      or ((any from, _ in register.sheets {
        register.may_rename(contents, from, to) and is_alike(register, contents, from, to)
      })
        and every other, drawing in contents {
          register.is_in_set(other) or other == to or drawing != digest
        })
  }
}

spec fn fits(
  register: Register,
  contents: Contents,
  from: Str,
  to: Str,
  allows_edits: Bool,
) -> Bool {
  register.may_rename(contents, from, to)
    and (allows_edits or is_alike(register, contents, from, to))
}

// Each sheet that could still be paired is listed, and all are under the contents that they had.
spec fn lists_missing(
  missing: Missing,
  register: Register,
  contents: Contents,
  renames: Renames,
) -> Bool {
  is_grouped(missing, register) and every name, sheet in register.sheets {
    if is_unpaired(register, contents, renames, name) {
      is_listed(missing, sheet.version.digest, name)
    }
  }
}

spec fn is_grouped(missing: Missing, register: Register) -> Bool {
  every digest: Digest {
    every name: Text {
      if is_listed(missing, digest, name) { register.sheets.get(name)?.version.digest == digest }
    }
  }
}

spec fn is_unpaired(register: Register, contents: Contents, renames: Renames, name: Str) -> Bool {
  register.is_in_set(name) and not contents.has(name) and not renames.new_names.has(name)
}

spec fn is_listed(missing: Missing, digest: Digest, name: Str) -> Bool {
  missing.get(digest) is some(alike) and alike.has(name)
}

// Works out which of the sheets that have left their names are now under other names.
part rename_rules

import json { Json }
import ./register { Contents, Digest, Register }

// The renames that the watcher has seen since one issue set. They're the only way to know a sheet
// that was both renamed and edited.
pub data Moves {
  after_set: Size = 0,
  issued_names: Map<Text, Text> = Map(),  // by the name that the file has now
}

pub Moves is Json { is_saved = true }

// Notes that a file was renamed. One that isn't an issued sheet, such as the temporary file of a
// save, leaves what's known about its new name as it is.
pub fn Moves.follow(edit self, register: Register, from: Str, to: Str) {
  spec before = old @issued_names
  claim @issued_names.get(to)
    == (before.get(from) else (if register.is_in_set(from) { from } else { before.get(to) }))
  claim from == to or not @issued_names.has(from)
  claim every other: Text {
    other == from or other == to or @issued_names.get(other) == before.get(other)
  }

  if @issued_names.swap_remove(from) is some(issued_name) {
    @issued_names[to] = issued_name
  } else if register.is_in_set(from) {
    @issued_names[to] = from
  }
}

// Old and new names in pairs, which can be looked up from either side.
pub type Renames {
  pub readonly new_names: Map<Text, Text> = Map(),
  pub readonly old_names: Map<Text, Text> = Map(),
}
  claim every from, to in @new_names { @old_names.get(to) == from }
  claim every to, from in @old_names { @new_names.get(from) == to }

// Pairs each missing sheet with the name that it was seen to move to, or else with a new file that
// has the same contents. If several are alike, they pair up in order.
pub fn find(register: Register, contents: Contents, moves: Moves) -> Renames {
  claim every from, to in result.new_names { register.may_rename(contents, from, to) }

  // No rename is made up.
  claim every from, to in result.new_names {
    moves.was_seen(from, to) or is_alike(register, contents, from, to)
  }

  // None is missed. One that was seen comes before one that's only inferred, and an unedited file
  // before an edited one.
  claim every to, from in moves.issued_names {
    if register.may_rename(contents, from, to) {
      result.new_names.get(from) is some(chosen)
        and moves.was_seen(from, chosen)
        and (if is_alike(register, contents, from, to) {
          is_alike(register, contents, from, chosen)
        })
    }
  }

  claim every from, _ in register.sheets {
    every to, _ in contents {
      if register.may_rename(contents, from, to) and is_alike(register, contents, from, to) {
        result.new_names.has(from) or result.old_names.has(to)
      }
    }
  }

  seen = find_seen(register, contents, moves)
  var renames = copy seen, missing = missing_by_digest(register, contents, seen)
  for name, _ in contents {
    invariant every from, to in seen.new_names { renames.new_names.get(from) == to }
    invariant every from, to in renames.new_names {
      register.may_rename(contents, from, to)
        and (moves.was_seen(from, to) or is_alike(register, contents, from, to))
    }

    invariant lists_missing(missing, register, contents, renames)
    invariant every from, _ in register.sheets {
      every to, _ in contents {
        if not _rest.has(to)
            and register.may_rename(contents, from, to)
            and is_alike(register, contents, from, to) {
          renames.new_names.has(from) or renames.old_names.has(to)
        }
      }
    }

    renames.pair_with_alike(edit missing, register, contents, name)
  }

  renames
}

fn find_seen(register: Register, contents: Contents, moves: Moves) -> Renames {
  claim every from, to in result.new_names {
    register.may_rename(contents, from, to) and moves.was_seen(from, to)
  }

  claim every to, from in moves.issued_names {
    if register.may_rename(contents, from, to) {
      result.new_names.get(from) is some(chosen)
        and (if is_alike(register, contents, from, to) {
          is_alike(register, contents, from, chosen)
        })
    }
  }

  // If two files have left one name, one that's still as it was issued has the better right to it.
  var renames = Renames {}
  renames.add_seen(register, contents, moves, allows_edits: false)
  renames.add_seen(register, contents, moves, allows_edits: true)
  renames
}

fn Renames.add_seen(
  edit self,
  register: Register,
  contents: Contents,
  moves: Moves,
  allows_edits: Bool,
) {
  proved require every from, to in @new_names { moves.was_seen(from, to) }
  claim every from, to in (old self).new_names { @new_names.get(from) == to }
  claim every from, to in @new_names {
    (old self).new_names.get(from) == to
      or (moves.was_seen(from, to) and fits(register, contents, from, to, allows_edits))
  }

  claim every to, from in moves.issued_names {
    if fits(register, contents, from, to, allows_edits) { @new_names.has(from) }
  }

  for name, old_name in moves.issued_names {
    invariant every from, to in (old self).new_names { @new_names.get(from) == to }
    invariant every from, to in @new_names {
      (old self).new_names.get(from) == to
        or (moves.was_seen(from, to) and fits(register, contents, from, to, allows_edits))
    }

    invariant every to, from in moves.issued_names {
      if not _rest.has(to) and fits(register, contents, from, to, allows_edits) {
        @new_names.has(from)
      }
    }

    if not register.may_rename(contents, old_name, name) { continue }
    if allows_edits or contents[name] == register.sheets[old_name].version.digest {
      _ = @add(old_name, name)
    }
  }
}

// The sheets that have left their names and aren't in a pair yet, by the contents that they had.
type Missing = Map<Digest, Deque<Text>>

fn missing_by_digest(register: Register, contents: Contents, renames: Renames) -> Missing {
  claim lists_missing(result, register, contents, renames)

  var missing = Missing()
  for name, sheet in register.sheets {
    invariant is_grouped(missing, register)
    invariant every done, was in register.sheets {
      if not _rest.has(done) and is_unpaired(register, contents, renames, done) {
        is_listed(missing, was.version.digest, done)
      }
    }

    if sheet.is_in_set() and not contents.has(name) and not renames.new_names.has(name) {
      missing.get_or_insert(sheet.version.digest, Deque()).push_back(name)
    }
  }

  missing
}

// Pairs the file at `name` with the first missing sheet that had its contents and may take that
// name.
fn Renames.pair_with_alike(
  edit self,
  edit missing: Missing,
  register: Register,
  contents: Contents,
  name: Str,
) {
  proved require contents.has(name) and lists_missing(missing, register, contents, self)
  claim lists_missing(missing, register, contents, self)
  claim every from, to in (old self).new_names { @new_names.get(from) == to }
  claim every from, to in @new_names {
    (old self).new_names.get(from) == to
      or (register.may_rename(contents, from, to) and is_alike(register, contents, from, to))
  }

  claim every from, _ in register.sheets {
    if register.may_rename(contents, from, name) and is_alike(register, contents, from, name) {
      @new_names.has(from) or @old_names.has(name)
    }
  }

  // No sheet could take such a name, and the search would be slow if many are alike.
  if @old_names.has(name) or register.is_in_set(name) { return }
  edit alike = missing.get(contents[name]) else return
  at = @first_free(alike, register, contents, name) else return
  _ = @add(alike.remove(at), name)
}

// Finds the first of these sheets that isn't in a pair, and may take the name.
fn Renames.first_free(
  self,
  alike: Deque<Text>,
  register: Register,
  contents: Contents,
  name: Str,
) -> Int? {
  claim if result is some(at) {
    0 <= at < alike.size
      and register.may_rename(contents, alike[at], name)
      and not @new_names.has(alike[at])
  } else {
    every from: Text {
      if alike.has(from) {
        @new_names.has(from) or not register.may_rename(contents, from, name)
      }
    }
  }

  for at in 0..alike.size {
    if register.may_rename(contents, alike[at], name) and not @new_names.has(alike[at]) {
      return at
    }
  }

  none
}

// Returns false if either name is already in a pair.
fn Renames.add(edit self, old_name: Str, new_name: Str) -> Bool {
  claim result == not ((old self).new_names.has(old_name) or (old self).old_names.has(new_name))
  claim if not result { identical(self, old self) }
  claim if result { @new_names.get(old_name) == new_name }
  claim every other: Text {
    other == old_name or @new_names.get(other) == (old self).new_names.get(other)
  }

  if @new_names.has(old_name) or @old_names.has(new_name) { return false }
  @new_names[old_name] = new_name
  @old_names[new_name] = old_name
  true
}

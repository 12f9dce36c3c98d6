// Works out which of the sheets that have left their names are now under other names.
part rename_rules

import json { Json }
import ./register { Contents, Digest, Register }

// The renames that the watcher has seen since one issue set. They're the only way to know a sheet
// that was both renamed and edited.
pub data Moves {
  after_set: Size = 0,
  issued_names: Map<Text, Text> = Map(),  // by the name that the file has now
}

pub Moves is Json { is_saved = true }

// Notes that a file was renamed. One that isn't an issued sheet, such as the temporary file of a
// save, leaves what's known about its new name as it is.
pub fn Moves.follow(edit self, register: Register, from: Str, to: Str) {
  spec before = old @issued_names
  claim @issued_names.get(to)
    == (before.get(from) else (if register.is_in_set(from) { from } else { before.get(to) }))
  claim from == to or not @issued_names.has(from)
  claim every other: Text {
    other == from or other == to or @issued_names.get(other) == before.get(other)
  }

  if @issued_names.swap_remove(from) is some(issued_name) {
    @issued_names[to] = issued_name
  } else if register.is_in_set(from) {
    @issued_names[to] = from
  }
}

// The issued name of the sheet that a file at this name would be taken for.
pub fn Moves.sheet_at(self, register: Register, name: Str) -> Text? {
  @issued_names.get(name) else (if register.is_in_set(name) { name } else { none })
}

// Old and new names in pairs, which can be looked up from either side.
pub type Renames {
  pub readonly new_names: Map<Text, Text> = Map(),
  pub readonly old_names: Map<Text, Text> = Map(),
}
  claim every from, to in @new_names { @old_names.get(to) == from }
  claim every to, from in @old_names { @new_names.get(from) == to }

// Pairs the missing sheets with files under new names, in four passes, surest first:
// 1. `find_unedited` pairs each sheet that was seen to move to a file that still has its contents.
// 2. `add_edited` pairs the others that were seen to move. But the watcher may have missed later
//    renames, so a file that has another missing sheet's contents is set aside as doubted.
// 3. `add_alike` pairs the rest by their contents. If several are alike, they pair up in order.
// 4. `add_doubted` takes the watcher's word for each doubted file that no sheet has needed.
pub fn find(register: Register, contents: Contents, moves: Moves) -> Renames {
  // No rename is made up, and none is missed.
  claim result.is_founded(register, contents, moves)
  claim result.has_unedited(register, contents, moves)
  claim every to: Text { result.respects_move(register, contents, moves, to) }
  claim every to: Text { result.respects_drawing(register, contents, to) }
  claim if is_only_renamed(register, contents) { result.has_all_alike(register, contents) }

  // If two files have left one name, one that's still as it was issued has the better right to it.
  var renames = find_unedited(register, contents, moves)
  spec unedited = renames
  doubted = renames.add_edited(register, contents, moves)

  // The doubted files are handed out last, and those that no sheet needs were really edited.
  var missing = missing_by_digest(register, contents, renames)
  names = contents.keys().filter(name => not doubted.has(name)) + doubted.keys()
  prove every name, _ in contents { names.has(name) }
  renames.add_alike(edit missing, register, contents, names)
  proof drawings_come_first(unedited, renames, register, contents)
  renames.add_doubted(edit missing, register, contents, moves, doubted.keys())
  renames
}

// Pairs the sheets that were seen to move to a file that has their contents.
fn find_unedited(register: Register, contents: Contents, moves: Moves) -> Renames {
  claim result.has_unedited(register, contents, moves)
  claim every from, to in result.new_names {
    moves.was_seen(from, to) and fits(register, contents, from, to)
  }

  var renames = Renames {}
  for name, old_name in moves.issued_names {
    invariant every from, to in renames.new_names {
      moves.was_seen(from, to) and fits(register, contents, from, to)
    }

    invariant every to, from in moves.issued_names {
      if not _rest.has(to) and fits(register, contents, from, to) { renames.new_names.has(from) }
    }

    if not register.may_rename(contents, old_name, name) { continue }
    if contents[name] == register.sheets[old_name].version.digest {
      _ = renames.add(old_name, name)
    }
  }

  renames
}

// Pairs the other sheets that were seen to move, and returns the files that are in doubt.
fn Renames.add_edited(
  edit self,
  register: Register,
  contents: Contents,
  moves: Moves,
) -> Set<Text> {
  proved require every from, to in @new_names { moves.was_seen(from, to) }
  claim every from, to in (old self).new_names { @new_names.get(from) == to }
  claim every from, to in @new_names {
    (old self).new_names.get(from) == to
      or (moves.was_seen(from, to) and (old self).is_beyond_doubt(register, contents, from, to))
  }

  claim every name in result { contents.has(name) }
  claim every to, from in moves.issued_names {
    if register.may_rename(contents, from, to) { result.has(to) or @new_names.has(from) }
  }

  missing = missing_by_digest(register, contents, self)
  var doubted = Set<Text>()
  for name, old_name in moves.issued_names {
    invariant every from, to in (old self).new_names { @new_names.get(from) == to }
    invariant every from, to in @new_names {
      (old self).new_names.get(from) == to
        or (moves.was_seen(from, to) and (old self).is_beyond_doubt(register, contents, from, to))
    }

    invariant every to, from in moves.issued_names {
      if not _rest.has(to) and register.may_rename(contents, from, to) {
        doubted.has(to) or @new_names.has(from)
      }
    }

    if @new_names.has(old_name) or not register.may_rename(contents, old_name, name) { continue }
    if missing.has(contents[name]) { doubted.add(name) } else { _ = @add(old_name, name) }
  }

  doubted
}

// Pairs these files by their contents, in order.
fn Renames.add_alike(
  edit self,
  edit missing: Missing,
  register: Register,
  contents: Contents,
  names: [Text],
) {
  proved require every name in names { contents.has(name) }
  proved require lists_missing(missing, register, contents, self)
  claim lists_missing(missing, register, contents, self)
  claim every from, to in (old self).new_names { @new_names.get(from) == to }
  claim every from, to in @new_names {
    (old self).new_names.get(from) == to or fits(register, contents, from, to)
  }

  claim every to in names {
    every from, _ in register.sheets {
      if fits(register, contents, from, to) { @new_names.has(from) or @old_names.has(to) }
    }
  }

  for name in names { @pair_with_alike(edit missing, register, contents, name) }
}

// Takes the watcher's word for each of these files that's free, and for each that this frees.
fn Renames.add_doubted(
  edit self,
  edit missing: Missing,
  register: Register,
  contents: Contents,
  moves: Moves,
  take names: List<Text>,
) {
  proved require @is_paired_by_contents(missing, register, contents, moves)
  proved require every to: Text {
    names.has(to) or @respects_move(register, contents, moves, to)
  }

  claim @is_paired_by_contents(missing, register, contents, moves)
  claim every to: Text { @respects_move(register, contents, moves, to) }
  claim if (old self).has_all_alike(register, contents) { identical(self, old self) }

  while names.pop() is some(name) {
    invariant every to: Text {
      names.has(to) or @respects_move(register, contents, moves, to)
    }

    invariant if (old self).has_all_alike(register, contents) { identical(self, old self) }

    if @follow_edit(edit missing, register, contents, moves, name) is some(freed) {
      names.push(freed)
    }
  }
}

// Gives a free file to the sheet that was seen to move there. If that sheet had been given an
// untouched copy, this offers the copy to the others, and returns its name.
fn Renames.follow_edit(
  edit self,
  edit missing: Missing,
  register: Register,
  contents: Contents,
  moves: Moves,
  name: Str,
) -> Text? {
  proved require @is_paired_by_contents(missing, register, contents, moves)
  claim @is_paired_by_contents(missing, register, contents, moves)
  claim if (old self).has_all_alike(register, contents) { identical(self, old self) }
  claim every to: Text {
    if to == name or (old self).respects_move(register, contents, moves, to) {
      result == to or @respects_move(register, contents, moves, to)
    }
  }

  sheet = moves.issued_names.get(name) else return none
  if @old_names.has(name) or not register.may_rename(contents, sheet, name) { return none }
  if @new_names.get(sheet) is some(had) and moves.issued_names.get(had) == sheet { return none }
  freed = try @reassign(sheet, name)
  prove every to: Text { to == freed or @respects_drawing(register, contents, to) }
  @pair_with_alike(edit missing, register, contents, freed)
  freed
}

// The sheets that have left their names and aren't in a pair yet, by the contents that they had.
type Missing = Map<Digest, Deque<Text>>

fn missing_by_digest(register: Register, contents: Contents, renames: Renames) -> Missing {
  claim lists_missing(result, register, contents, renames)

  var missing = Missing()
  for name, sheet in register.sheets {
    invariant is_grouped(missing, register)
    invariant every done, was in register.sheets {
      if not _rest.has(done) and is_unpaired(register, contents, renames, done) {
        is_listed(missing, was.version.digest, done)
      }
    }

    if sheet.is_in_set() and not contents.has(name) and not renames.new_names.has(name) {
      missing.get_or_insert(sheet.version.digest, Deque()).push_back(name)
    }
  }

  missing
}

// Pairs the file at `name` with the first missing sheet that had its contents and may take that
// name.
fn Renames.pair_with_alike(
  edit self,
  edit missing: Missing,
  register: Register,
  contents: Contents,
  name: Str,
) {
  proved require contents.has(name) and lists_missing(missing, register, contents, self)
  claim lists_missing(missing, register, contents, self)
  claim every from, to in (old self).new_names { @new_names.get(from) == to }
  claim every from, to in @new_names {
    (old self).new_names.get(from) == to
      or (register.may_rename(contents, from, to) and is_alike(register, contents, from, to))
  }

  claim every from, _ in register.sheets {
    if register.may_rename(contents, from, name) and is_alike(register, contents, from, name) {
      @new_names.has(from) or @old_names.has(name)
    }
  }

  // No sheet could take such a name, and the search would be slow if many are alike.
  if @old_names.has(name) or register.is_in_set(name) { return }
  edit alike = missing.get(contents[name]) else return
  at = @first_free(alike, register, contents, name) else return
  _ = @add(alike.remove(at), name)
}

// Finds the first of these sheets that isn't in a pair, and may take the name.
fn Renames.first_free(
  self,
  alike: Deque<Text>,
  register: Register,
  contents: Contents,
  name: Str,
) -> Int? {
  claim if result is some(at) {
    0 <= at < alike.size
      and register.may_rename(contents, alike[at], name)
      and not @new_names.has(alike[at])
  } else {
    every from: Text {
      if alike.has(from) {
        @new_names.has(from) or not register.may_rename(contents, from, name)
      }
    }
  }

  for at in 0..alike.size {
    if register.may_rename(contents, alike[at], name) and not @new_names.has(alike[at]) {
      return at
    }
  }

  none
}

// Returns false if either name is already in a pair.
fn Renames.add(edit self, old_name: Str, new_name: Str) -> Bool {
  claim result == not ((old self).new_names.has(old_name) or (old self).old_names.has(new_name))
  claim if not result { identical(self, old self) }
  claim if result { @new_names.get(old_name) == new_name }
  claim every other: Text {
    other == old_name or @new_names.get(other) == (old self).new_names.get(other)
  }

  if @new_names.has(old_name) or @old_names.has(new_name) { return false }
  @new_names[old_name] = new_name
  @old_names[new_name] = old_name
  true
}

// Pairs a sheet with a free file, and returns the one that it had before.
fn Renames.reassign(edit self, old_name: Str, new_name: Str) -> Text? {
  proved require not @old_names.has(new_name)
  claim result == (old self).new_names.get(old_name) and @new_names.get(old_name) == new_name
  claim every other: Text {
    other == old_name or @new_names.get(other) == (old self).new_names.get(other)
  }

  claim every other: Text {
    other == new_name or result == other or @old_names.get(other) == (old self).old_names.get(other)
  }

  released = @new_names.swap_remove(old_name)
  if released is some(name) { _ = @old_names.swap_remove(name) }
  @new_names[old_name] = new_name
  @old_names[new_name] = old_name
  released
}

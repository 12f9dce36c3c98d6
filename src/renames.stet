// Works out which of the sheets that have left their names are now under other names.
import json { Json }
import ./register { Contents, Digest, Register }

// The renames that the watcher has seen since one issue set. They're the only way to know a sheet
// that was both renamed and edited.
pub data Moves {
  after_set: Size = 0,
  issued_names: Map<Text, Text> = Map(),  // by the name that the file has now
}

pub Moves is Json { is_saved = true }

// Notes that a file was renamed. One that isn't an issued sheet, such as the temporary file of a
// save, leaves what's known about its new name as it is.
pub fn Moves.follow(edit self, register: Register, from: Str, to: Str) {
  if @issued_names.swap_remove(from) is some(issued_name) {
    @issued_names[to] = issued_name
  } else if register.sheets.get(from) is some(sheet) and sheet.is_in_set() {
    @issued_names[to] = from
  }
}

// Old and new names in pairs, which can be looked up from either side.
pub type Renames {
  pub readonly new_names: Map<Text, Text> = Map(),
  pub readonly old_names: Map<Text, Text> = Map(),
}
  claim every from, to in @new_names { @old_names.get(to) == from }
  claim every to, from in @old_names { @new_names.get(from) == to }

// Pairs each missing sheet with the name that it was seen to move to, or else with a new file that
// has the same contents. If several are alike, they pair up in order.
pub fn find(register: Register, contents: Contents, moves: Moves) -> Renames {
  claim every from, to in result.new_names { register.may_rename(contents, from, to) }

  var renames = Renames {}
  for name, old_name in moves.issued_names {
    if register.may_rename(contents, old_name, name) { _ = renames.add(old_name, name) }
  }

  var missing = Map<Digest, Deque<Text>>()
  for name, sheet in register.sheets {
    if sheet.is_in_set() and not contents.has(name) and not renames.new_names.has(name) {
      missing.get_or_insert(sheet.version.digest, Deque()).push_back(name)
    }
  }

  for name, digest in contents {
    edit alike = missing.get(digest) else continue
    old_name = alike.first() else continue
    if register.may_rename(contents, old_name, name) and renames.add(old_name, name) {
      _ = alike.pop_front()
    }
  }

  renames
}

// Returns false if either name is already in a pair.
fn Renames.add(edit self, old_name: Str, new_name: Str) -> Bool {
  if @new_names.has(old_name) or @old_names.has(new_name) { return false }
  @new_names[old_name] = new_name
  @old_names[new_name] = old_name
  true
}

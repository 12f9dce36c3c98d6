// Works out which of the sheets that have left their names are now under other names.
import ./register { Contents, Digest, Register }

// Old and new names in pairs, which can be looked up from either side.
pub type Renames {
  pub readonly new_names: Map<Text, Text> = Map(),
  pub readonly old_names: Map<Text, Text> = Map(),
}
  claim every from, to in @new_names { @old_names.get(to) == from }
  claim every to, from in @old_names { @new_names.get(from) == to }

// Pairs each missing sheet with a new file that has the same contents. If several are alike, they
// pair up in order.
pub fn find(register: Register, contents: Contents) -> Renames {
  claim every from, to in result.new_names { register.may_rename(contents, from, to) }

  var renames = Renames {}
  var missing = Map<Digest, Deque<Text>>()
  for name, sheet in register.sheets {
    if sheet.is_in_set() and not contents.has(name) {
      missing.get_or_insert(sheet.version.digest, Deque()).push_back(name)
    }
  }

  for name, digest in contents {
    edit alike = missing.get(digest) else continue
    old_name = alike.first() else continue
    if register.may_rename(contents, old_name, name) and renames.add(old_name, name) {
      _ = alike.pop_front()
    }
  }

  renames
}

// Returns false if either name is already in a pair.
fn Renames.add(edit self, old_name: Str, new_name: Str) -> Bool {
  if @new_names.has(old_name) or @old_names.has(new_name) { return false }
  @new_names[old_name] = new_name
  @old_names[new_name] = old_name
  true
}

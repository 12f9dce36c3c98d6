// Notices when a sheet that was renamed over another has been put back, and the other has too. It
// goes by the events alone, since a file may have changed again before it could be read.
import ./register { Register }
import ./renames { Moves }

// What the watcher has seen. A file that arrives from anywhere but a sheet's name is `saved`.
pub type Sighting = renamed(from: Text, to: Text) | saved(Text)

// Sheets are known here by the names that they were issued under.
pub type Overwrites {
  after_set: Size,
  vacated: Set<Text> = Set(),        // names that a sheet has left, and no file has taken since
  owners: Map<Text, Text> = Map(),   // by name, the sheet that may yet be put back there
  strays: Map<Text, Stray> = Map(),  // by sheet
}

// A sheet that has been renamed into another's place. Either half of undoing that could be ordinary
// work, so nothing changes until there are both.
type Stray { at: Text, left: Text, is_saved_over: Bool = false, put_back_at: Text? = none }

// Takes up from an earlier watcher, whose moves only show the overwrites of issued names.
pub fn Overwrites.new(register: Register, moves: Moves) -> Overwrites {
  moved = Set.of(moves.issued_names.values())
  var overwrites = Overwrites {
    after_set: moves.after_set,
    vacated: moved.difference(Set.of(moves.issued_names.keys())),
  }

  for first, _ in moves.issued_names {
    if moved.has(first) or not register.is_in_set(first) { continue }
    var name = copy first
    while not overwrites.owners.has(name) {
      overwrites.owners[name] = name
      sheet = moves.issued_names.get(name) else break
      if sheet != name { overwrites.strays[sheet] = Stray { at: name, left: sheet } }
      name = sheet
    }
  }

  overwrites
}

// The names where a sheet may yet be put back.
pub fn Overwrites.awaited(self) -> List<Text> { @owners.keys() }

// Brings the moves up to date.
pub fn Overwrites.note(edit self, edit moves: Moves, register: Register, sighting: Sighting) {
  if @after_set != moves.after_set { self = Overwrites.new(register, moves) }
  match sighting {
    :renamed(from, to) => @note_rename(edit moves, register, from, to)
    :saved(name) => @note_save(edit moves, name)
  }
}

fn Overwrites.note_rename(edit self, edit moves: Moves, register: Register, from: Str, to: Str) {
  sheet: Text = moves.sheet_at(register, from) else return @note_save(edit moves, to)
  was_vacant = @vacated.swap_remove(to)
  owner: Text? = @owners.get(to) else (if was_vacant { none } else { moves.sheet_at(register, to) })
  _ = @clear_place(edit moves, to)
  moves.follow(register, from, to)
  @vacated.add(from)

  // A stray that moves on is no longer waited for where it came from.
  var left: Text = from
  if @strays.get(sheet)?.at == from and @strays.swap_remove(sheet) is some(stray) {
    left = stray.left
    if @owners.get(left) == sheet { _ = @owners.swap_remove(left) }
  }

  if owner is some(other) and other != sheet {
    @strays[sheet] = Stray { at: to, left }
    if edit @strays.get(other) is some(stray) { stray.put_back_at = none }

    // It may be put back under the name that it left, or the one that it was issued under.
    (@owners[to], @owners[left]) = (other, sheet)
    if @vacated.has(sheet) { _ = @owners.get_or_insert(sheet, sheet) }
  } else {
    _ = @owners.swap_remove(to)
  }
}

// A stray may lie in the place that another has left, so one save can put a row of sheets back.
fn Overwrites.note_save(edit self, edit moves: Moves, saved: Str) {
  _ = @vacated.swap_remove(saved)
  var name: Text = saved
  while @clear_place(edit moves, name) {
    owner = copy (@owners.get(name) else return)
    if edit @strays.get(owner) is some(stray) and moves.issued_names.get(stray.at) == owner {
      stray.put_back_at = name
      if not stray.is_saved_over { return }
      name = stray.at
    } else {
      return @put_back(edit moves, owner, name)
    }
  }
}

// Notes that the file at this name has been replaced. Returns false if it was a stray that hasn't
// been put back, since this may then be only an edit of that sheet.
fn Overwrites.clear_place(edit self, edit moves: Moves, name: Str) -> Bool {
  sheet = copy (moves.issued_names.get(name) else return true)
  edit stray = @strays.get(sheet) else return true
  if stray.at != name { return true }
  stray.is_saved_over = true
  home = copy (stray.put_back_at else return false)
  @put_back(edit moves, sheet, home)
  true
}

fn Overwrites.put_back(edit self, edit moves: Moves, sheet: Str, name: Str) {
  _ = @strays.swap_remove(sheet)
  _ = @owners.swap_remove(name)
  moves.issued_names[name] = sheet
}

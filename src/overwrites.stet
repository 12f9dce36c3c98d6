// What the watcher believes about which file is which sheet. It goes by the sightings alone, since
// a file may have changed again before it could be read.
//
// After a rename, the file under the new name is taken for the sheet that left the old one. The
// `Moves` say so, and they're all that an issue gets to see. If that name was another sheet's, the
// rename may have been a mistake, so `Overwrites` remembers enough to notice when it's undone. Here
// sheet b is renamed over sheet a, and then both are put back:
//
//   Sighting       File a is  File b is  What's remembered
//   renamed(b, a)  sheet b    vacated    b is a stray at a, and each name waits for its own sheet
//   saved(a)       sheet b    vacated    b has been saved over, which may be only an edit
//   saved(b)       sheet a    sheet b    nothing, since both halves have been seen
import ./register { Register }
import ./renames { Moves }

// What the watcher has seen. A file that arrives from anywhere but a sheet's name is `saved`.
pub type Sighting = renamed(from: Text, to: Text) | saved(Text)

// Sheets are known here by the names that they were issued under.
pub type Overwrites {
  pub readonly after_set: Size,
  vacated: Set<Text> = Set(),        // names that a sheet has left, and no file has taken since
  owners: Map<Text, Text> = Map(),   // by name, the sheet that may yet be put back there
  strays: Map<Text, Stray> = Map(),  // by sheet
}

// A sheet that has been renamed into another's place. Either half of undoing that could be ordinary
// work, so nothing changes until there are both.
type Stray {
  at: Text,                     // the other sheet's name
  left: Text,                   // the name that it came from
  is_saved_over: Bool = false,  // one half: the file at `at` has been replaced
  put_back_at: Text? = none,    // the other: a file has been saved where this sheet is waited for
}

// Takes up from an earlier watcher, whose moves only show the overwrites of issued names.
pub fn Overwrites.new(register: Register, moves: Moves) -> Overwrites {
  moved = Set.of(moves.issued_names.values())
  var overwrites = Overwrites {
    after_set: moves.after_set,
    vacated: moved.difference(Set.of(moves.issued_names.keys())),
  }

  for first, _ in moves.issued_names {
    if moved.has(first) or not register.is_in_set(first) { continue }
    var name = copy first
    while not overwrites.owners.has(name) {
      overwrites.owners[name] = name
      sheet = moves.issued_names.get(name) else break
      if sheet != name { overwrites.strays[sheet] = Stray { at: name, left: sheet } }
      name = sheet
    }
  }

  overwrites
}

// The names where a sheet may yet be put back.
pub fn Overwrites.awaited(self) -> List<Text> { @owners.keys() }

// Brings the moves up to date. They and the register have to be for the same set as `self`.
pub fn Overwrites.note(edit self, edit moves: Moves, register: Register, sighting: Sighting) {
  match sighting {
    :renamed(from, to) => @note_rename(edit moves, register, from, to)
    :saved(name) => @note_save(edit moves, name)
  }
}

fn Overwrites.note_rename(edit self, edit moves: Moves, register: Register, from: Str, to: Str) {
  sheet: Text = moves.sheet_at(register, from) else return @note_save(edit moves, to)

  // These two come before the move, since they ask what was at `to`. The owner comes first, since
  // putting a stray back changes the owners.
  owner = @owner_of(moves, register, to)
  if @stray_at(moves, to) is some(stray) {
    @strays[stray].is_saved_over = true
    _ = @put_back_if_undone(edit moves, stray)
  }

  moves.follow(register, from, to)
  _ = @vacated.swap_remove(to)
  @vacated.add(from)

  // The sheet's last overwrite is ended before a new one is noted, since it's only ever one stray.
  left = @move_on(sheet, from)
  if owner is some(other) and other != sheet {
    @add_stray(sheet, Stray { at: to, left }, other)
  } else {
    _ = @owners.swap_remove(to)
  }
}

// A stray may lie in the place that another has left, so one save can put a row of sheets back.
fn Overwrites.note_save(edit self, edit moves: Moves, saved: Str) {
  _ = @vacated.swap_remove(saved)
  var name: Text = saved
  loop {
    if @stray_at(moves, name) is some(stray) {
      @strays[stray].is_saved_over = true
      if not @put_back_if_undone(edit moves, stray) { return }  // It may only have been edited.
    }

    owner = copy (@owners.get(name) else return)
    if edit @strays.get(owner) is some(stray) and moves.issued_names.get(stray.at) == owner {
      stray.put_back_at = name
      if not stray.is_saved_over { return }
      name = stray.at
    } else {
      return @put_back(edit moves, owner, name)
    }
  }
}

// The sheet that a rename to this name would displace: the one that's waited for there, or else the
// one that's there now.
fn Overwrites.owner_of(self, moves: Moves, register: Register, name: Str) -> Text? {
  @owners.get(name) else (if @vacated.has(name) { none } else { moves.sheet_at(register, name) })
}

fn Overwrites.stray_at(self, moves: Moves, name: Str) -> Text? {
  sheet = try moves.issued_names.get(name)
  if @strays.get(sheet)?.at == name { sheet } else { none }
}

// Notes that a sheet has left `from`, and returns the name that it would be put back under. If it
// was a stray there, that's still the name that it left before, where it's no longer waited for.
fn Overwrites.move_on(edit self, sheet: Str, from: Str) -> Text {
  if @strays.get(sheet)?.at == from and @strays.swap_remove(sheet) is some(stray) {
    if @owners.get(stray.left) == sheet { _ = @owners.swap_remove(stray.left) }
    return stray.left
  }

  from
}

fn Overwrites.add_stray(edit self, sheet: Str, stray: Stray, displaced: Str) {
  @strays[sheet] = stray

  // If the displaced sheet is a stray that was half put back, that half has been lost.
  if edit @strays.get(displaced) is some(other) { other.put_back_at = none }

  // The stray may be put back under the name that it left, or the one that it was issued under.
  (@owners[stray.at], @owners[stray.left]) = (displaced, sheet)
  if @vacated.has(sheet) { _ = @owners.get_or_insert(sheet, sheet) }
}

// Puts a stray back if both halves of the undoing have been seen, and returns whether they have.
fn Overwrites.put_back_if_undone(edit self, edit moves: Moves, sheet: Str) -> Bool {
  Stray { is_saved_over: true, put_back_at: some(home), .. } = copy @strays[sheet] else return false
  @put_back(edit moves, sheet, home)
  true
}

fn Overwrites.put_back(edit self, edit moves: Moves, sheet: Str, name: Str) {
  _ = @strays.swap_remove(sheet)
  _ = @owners.swap_remove(name)
  moves.issued_names[name] = sheet
}

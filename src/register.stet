// What has been issued so far, and what the next issue set would change. Nothing here uses a port.
part register_rules

import ./renames { Moves, Renames }
import ./revision { Revision }
import ./sheets { is_sheet_name }

// A hash of a sheet's contents.
pub type Digest = Text

// The sheets that are in the folder now, by file name.
pub type Contents = Map<Text, Digest>

// One revision of one drawing.
pub data Version { revision: Revision, digest: Digest, first_set: Int }

// What an issue set found under one name.
pub type Event =
  | added               // The name has never been issued before.
  | stayed              // It was in the previous set too.
  | restored            // It was in an earlier set, but not the previous one.
  | renamed_from(Text)  // The sheet had that name in the previous set.
  | renamed_to(Text)    // It was in the previous set, and the sheet now has that name.
  | deleted             // It was in the previous set, and is gone.
  | absent              // It's gone, and that has been reported.

pub data Sheet { version: Version, old_revision: Revision?, event: Event }

// The state as of the latest issue set, whose number is 0 before the first. Names that have left
// the folder are kept, so that one that comes back doesn't use its letters again.
pub data Register { set_number: Size = 0, sheets: Map<Text, Sheet> = Map() }

pub fn Sheet.is_in_set(self) -> Bool {
  match @event {
    :added | :stayed | :restored | :renamed_from(_) => true
    :renamed_to(_) | :deleted | :absent => false
  }
}

pub fn Sheet.has_new_revision(self) -> Bool { @old_revision != @version.revision }

// Whether the set that has this entry has anything to say about it.
pub fn Sheet.is_changed(self) -> Bool {
  match @event {
    :added | :restored | :renamed_from(_) | :renamed_to(_) | :deleted => true
    :stayed => @has_new_revision()
    :absent => false
  }
}

pub fn Register.is_in_set(self, name: Str) -> Bool {
  @sheets.get(name) is some(sheet) and sheet.is_in_set()
}

// The sheets of the latest set.
pub fn Register.contents(self) -> Contents {
  var contents: Contents = Map()
  for name, sheet in @sheets {
    if sheet.is_in_set() { contents[name] = sheet.version.digest }
  }

  contents
}

pub fn Register.has_changes(self) -> Bool {
  claim result == any _, sheet in @sheets { sheet.is_changed() }

  @sheets.any((_, sheet) => sheet.is_changed())
}

// Returns the register as it would be if these contents were issued now.
pub fn Register.next_set(self, contents: Contents, moves: Moves = Moves {}) -> Register {
  proved require @set_number < Size.largest()
  claim result.set_number == @set_number + 1
  claim every name: Text {
    result.sheets.has(name) == (@sheets.has(name) or contents.has(name))
  }

  claim every name, sheet in result.sheets { sheet.is_in_set() == contents.has(name) }
  claim every name, sheet in result.sheets { follows_rules(self, contents, name, sheet) }

  // A sheet is pending exactly if it was edited, or its name has come or gone, and there's a set to
  // issue exactly if one is.
  claim every name, sheet in result.sheets { sheet.is_changed() == differs(self, contents, name) }
  claim result.has_changes() == any name: Text { differs(self, contents, name) }

  // A sheet that's said to be renamed is in the set under its new name, and the other way around.
  claim every name, sheet in result.sheets {
    if sheet.event is :renamed_to(to) { result.sheets.get(to)?.event == :renamed_from(name) }
  }

  claim every name, sheet in result.sheets {
    if sheet.event is :renamed_from(from) { result.sheets.get(from)?.event == :renamed_to(name) }
  }

  // A backup that was once issued hands its letters to no sheet.
  claim every name, sheet in result.sheets {
    if sheet.event is :renamed_to(_) { is_sheet_name(name) }
  }

  // It was seen to move there, or has the same contents.
  claim every name, sheet in result.sheets {
    if sheet.event is :renamed_from(from) {
      moves.was_seen(from, name) or renames.is_alike(self, contents, from, name)
    }
  }

  // A sheet that could be followed in either way isn't called deleted, unless the file went to
  // another sheet that was issued with just those contents.
  claim every from, sheet in result.sheets {
    every to, arrival in result.sheets {
      if sheet.event is :deleted
          and renames.passes_may_rename(self, contents, from, to)
          and (moves.was_seen(from, to) or renames.is_alike(self, contents, from, to)) {
        arrival.event is :renamed_from(other) and renames.is_alike(self, contents, other, to)
      }
    }
  }

  // What the commands wait on is just what the transmittal would say.
  claim @has_deletion(contents, moves) == any _, sheet in result.sheets { sheet.event is :deleted }

  // Whatever the watcher saw, sheets that have only been renamed keep their drawings' letters.
  claim if renames.is_only_renamed(self, contents) {
    every name, sheet in result.sheets {
      if contents.has(name) and not @is_in_set(name) {
        sheet.event is :renamed_from(from)
          and renames.is_alike(self, contents, from, name)
          and not sheet.has_new_revision()
      }
    }
  }

  pairs = renames.find(self, contents, moves)
  var sheets = Map<Text, Sheet>()
  for name in @sheets.keys() + contents.keys().filter(name => not @sheets.has(name)) {
    invariant every done, sheet in sheets {
      follows_rules(self, contents, done, sheet) and shows_pair(pairs, done, sheet)
    }

    sheets[name] = @next_sheet(name, contents, pairs)
  }

  Register { set_number: @set_number + 1, sheets }
}

// Whether the next set would call a sheet deleted.
pub fn Register.has_deletion(self, contents: Contents, moves: Moves) -> Bool {
  pairs = renames.find(self, contents, moves)
  @sheets.any(
    (name, sheet) => sheet.is_in_set() and not contents.has(name) and not pairs.new_names.has(name)
  )
}

fn Register.next_sheet(self, name: Str, contents: Contents, pairs: Renames) -> Sheet {
  proved require @sheets.has(name) or contents.has(name)
  proved require every from, to in pairs.new_names { @may_rename(contents, from, to) }
  claim follows_rules(self, contents, name, result) and shows_pair(pairs, name, result)

  match contents.get(name) {
    some(digest) => @when_found(name, digest, pairs.old_names.get(name))
    none => @sheets[name].when_missing(pairs.new_names.get(name))
  }
}

// Whether the file at `new_name` may carry on the letters of the sheet that was at `old_name`.
pub fn Register.may_rename(self, contents: Contents, old_name: Str, new_name: Str) -> Bool {
  // When a sheet's name has left the set and another has joined it, only a reused letter stops a
  // rename.
  claim if is_sheet_name(old_name)
      and @is_in_set(old_name)
      and not contents.has(old_name)
      and not @is_in_set(new_name) {
    every carried: Sheet {
      if contents.get(new_name) == carried.version.digest
          and is_lettered_after(carried, @sheets.get(old_name)) {
        result
          == (if @sheets.get(new_name) is some(earlier) {
            reuses_no_letter(carried.version, earlier.version)
          })
      }
    }
  }

  sheet = @sheets.get(old_name) else return false
  digest = contents.get(new_name) else return false
  if not sheet.is_in_set() or contents.has(old_name) { return false }

  // An older set may have a backup in it, which often has the same contents as a real sheet.
  if not is_sheet_name(old_name) { return false }

  // Builders may hold prints under the new name already, so it mustn't reuse one of their letters.
  earlier = @sheets.get(new_name) else return true
  not earlier.is_in_set()
    and sheet.version.with_contents(digest, @set_number + 1).can_follow(earlier.version)
}

fn Version.can_follow(self, earlier: Version) -> Bool {
  earlier.revision.is_before(@revision)
    or (earlier.revision == @revision and earlier.digest == @digest)
}

fn Sheet.when_missing(self, new_name: Str?) -> Sheet {
  event: Event = if new_name is some(name) {
    :renamed_to(name)
  } else if @is_in_set() {
    :deleted
  } else {
    :absent
  }

  Sheet { version: @version, old_revision: @version.revision, event }
}

fn Register.when_found(self, name: Str, digest: Digest, old_name: Str?) -> Sheet {
  set_number = @set_number + 1
  earlier = @sheets.get(old_name else name) else {
    version = Version { revision: Revision.first(), digest, first_set: set_number }
    return Sheet { version, old_revision: none, event: :added }
  }

  event: Event = if old_name is some(from) {
    :renamed_from(from)
  } else if earlier.is_in_set() {
    :stayed
  } else {
    :restored
  }

  Sheet {
    version: earlier.version.with_contents(digest, set_number),
    old_revision: earlier.version.revision,
    event,
  }
}

fn Version.with_contents(self, digest: Digest, set_number: Int) -> Version {
  if digest == @digest { return self }
  Version { revision: @revision.next(), digest, first_set: set_number }
}

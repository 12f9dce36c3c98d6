// The files that the program keeps in FOLDER/register. Here and in the other modules, `folder` is
// FOLDER, which is only ever opened to read, and `store` is FOLDER/register. `top` is FOLDER's
// path.
import error
import io
import json { Json }
import ./kept_sets
import ./numbered_files
import ./register { Register }
import ./renames { Moves }
import ./reports
import ./revision_table { Occasion }

pub const folder_name = "register"
const register_name = "register.json"
pub const register_path: Text = "{folder_name}/{register_name}"
const transmittal_prefix = "transmittal"
const moves_name = "moves.json"

// What the register file holds. It has all that the set's table and transmittal are made from.
pub data IssueSet { issued_at: Moment, register: Register }
pub IssueSet is Json { is_saved = true }

// This can't use `folder_name`. In a Path that would count as data, and a link there would be
// refused with another message.
fn store_path(top: Path) -> Path { "{top}/register" }

expect store_path("job").display() == "job/{folder_name}"

pub fn open(top: Path) -> io.Folder { io.Folder.open_or_create(store_path(top)) }

// Returns none if no set has been issued.
pub fn latest_set(folder: io.Folder) -> IssueSet? {
  claim if succeeds and result is some(set) {
    any io.Folder.read(_, path, _) returned saved {
      path == register_path and json.means_as_saved(json.unmarked(saved), set)
    }
  }

  // A register that can't be read isn't taken for an empty one.
  claim if succeeds and result is none {
    any io.Folder.read(_, path, _) failed e { path == register_path and e.reason is :missing }
  }

  // No command works from a register that's older than a transmittal beside it.
  claim if succeeds {
    (any io.Folder.list_names(_, path) failed e { path == folder_name and e.reason is :missing })
      or any io.Folder.list_names(_, path) returned names {
        path == folder_name and every name in names {
          if transmittal_number(name) is some(number) {
            number <= (result?.register.set_number else 0)
          }
        }
      }
  }

  // Nor from one that's older than a row of the revision table.
  claim if succeeds {
    (any io.Folder.read(_, path, _) failed e {
      path == revision_table.path and e.reason is :missing
    })
      or any io.Folder.read(_, path, _) returned saved {
        path == revision_table.path and any revision_table.sets_in(parsed) returned numbers {
          parsed == saved
            and every number in numbers { number <= (result?.register.set_number else 0) }
        }
      }
  }

  // Nor from one that's older than a kept set.
  claim if succeeds {
    last kept_sets.numbers returned numbers
      and every number in numbers { number <= (result?.register.set_number else 0) }
  }

  // The register is read last, or a set that's issued in between would make it look old.
  names = folder.list_names(folder_name) catch io.Error { reason: :missing, .. } { [] }
  revisions = folder.read(revision_table.path) catch io.Error { reason: :missing, .. } { [] }
  kept = kept_sets.numbers(folder)
  latest = load<IssueSet>(folder, register_path)
  if latest is some(set) { check_undamaged(folder, set.register) }

  // A register that was lost, or restored from a backup, would reuse letters.
  set_number = latest?.register.set_number else 0
  check_no_later_transmittal(folder, names, set_number)
  check_no_later_row(folder, revisions, set_number)
  check_no_later_kept_set(folder, kept, set_number)
  latest
}

fn check_undamaged(folder: io.Folder, register: Register) {
  claim if succeeds { 0 < register.set_number < Size.largest() }

  // Every set has a number and a sheet. If either field is left out, it reads as an empty
  // register's.
  if register.set_number == 0 or register.sheets.is_empty() {
    fail error.other(
      "{folder.name_of(register_path)} is damaged: it has no set number or no sheets"
    )
  }

  if register.set_number == Size.largest() {
    fail error.other(
      "{folder.name_of(register_path)} is damaged: its set number is too large to go on from"
    )
  }
}

// Any later one counts, since the very next may have been filed somewhere else.
fn check_no_later_transmittal(folder: io.Folder, names: [Text], set_number: Size) {
  claim if succeeds {
    every name in names {
      if transmittal_number(name) is some(number) { number <= set_number }
    }
  }

  later = names.first_where(name => (transmittal_number(name) else 0) > set_number) else return
  fail out_of_date("{folder.name_of("{folder_name}/{later}")} already exists")
}

// The revision table shows a later set even if all the transmittals have been filed.
fn check_no_later_row(folder: io.Folder, revisions: [u8], set_number: Size) {
  claim if succeeds {
    any revision_table.sets_in(parsed) returned numbers {
      parsed == revisions and every number in numbers { number <= set_number }
    }
  }

  if revision_table.sets_in(revisions).max() is some(later) and later > set_number {
    fail out_of_date("{folder.name_of(revision_table.path)} has a revision from set {later}")
  }
}

// A kept set shows a later set even if that gave no new letter.
fn check_no_later_kept_set(folder: io.Folder, kept: [Int], set_number: Size) {
  claim if succeeds {
    every number in kept { number <= set_number }
  }

  if kept.max() is some(later) and later > set_number {
    fail out_of_date("{folder.name_of(kept_sets.path_of(later))} already exists")
  }
}

fn out_of_date(evidence: LogLine) -> error.Error {
  error.other("{evidence}, so the register is missing or out of date")
}

fn load<T: Json + Owned>(folder: io.Folder, path: Str) -> T? {
  saved = folder.read(path) catch io.Error { reason: :missing, .. } { return none }
  json.decode_saved<T>(saved) catch e { fail error.other("{folder.name_of(path)} is damaged: {e}") }
}

pub fn load_register(folder: io.Folder) -> Register {
  claim if succeeds {
    last latest_set returned latest
      and if latest is some(set) {
        identical(result, set.register)
      } else {
        result.set_number == 0 and result.sheets.is_empty()
      }
  }

  latest_set(folder)?.register else Register {}
}

pub fn transmittal_name(set_number: Int) -> Text {
  numbered_files.name(transmittal_prefix, set_number)
}

fn transmittal_number(name: Str) -> Int? { numbered_files.number_in(transmittal_prefix, name) }

// Writes the set's files, and returns its transmittal. That comes last, so that nobody can be sent
// letters that the register doesn't have, or a set that isn't kept. A kept set has to follow the
// register, or a crash between the two would make the register look old.
pub fn publish(store: io.Folder, set: IssueSet, occasion: Occasion) -> Text {
  claim if succeeds { save_transmittal returned _ }
  claim before kept_sets.keep(_, _, _) {
    revision_table.save returned _
      or (occasion is not :new_set and last revision_table.is_due returned false)
  }

  claim before save_transmittal(_, _, _) { kept_sets.keep returned _ }

  save_register(store, set)
  revision_table.update(store, set.register, occasion)
  transmittal = reports.transmittal(set.register, set.issued_at)
  kept_sets.keep(store, set.register, () => copy transmittal.bytes)
  save_transmittal(store, set.register.set_number, transmittal)
  transmittal
}

fn save_transmittal(store: io.Folder, set_number: Int, text: Str) {
  claim if succeeds { io.Folder.save_new(durable: true) returned _ }
  claim before io.Folder.save_new(_, name, data, _, _) {
    name == transmittal_name(set_number) and data == text.bytes
  }

  store.save_new(transmittal_name(set_number), text)
}

fn save_register(store: io.Folder, set: IssueSet) {
  claim if succeeds {
    io.Folder.save(path: register_name, durable: true) returned _
  }

  claim before io.Folder.save(_, name, data, _, _) {
    name == register_name and json.means_as_saved(data, set)
  }

  store.save(register_name, json.pretty(json.encode(set)) + "\n")
}

// The system releases the lock however the process ends, so it's never left stale. It's on a
// folder, because a lock file would be private to the first user who ran the watcher.
pub fn lock_for_watching(top: Path) -> io.Lock {
  io.Folder.open_or_create("{store_path(top)}/.watch-lock")
      .lock(0s) catch io.Error { reason: :busy, .. } {
    fail error.other("{top.display()} is already being watched")
  }
}

pub fn save_pending_list(top: Path, list: Str) {
  claim before io.Folder.save(_, name, _, _, _) { name == "pending.txt" }

  open(top).save("pending.txt", list, durable: false)
}

// Returns the moves that have been seen since the register's latest set. No others count.
pub fn load_moves(folder: io.Folder, register: Register) -> Moves {
  claim if succeeds { result.after_set == register.set_number }

  // It has the saved renames if they were seen for that very set, and otherwise none.
  claim if succeeds {
    last load<Moves> returned loaded
      and if loaded is some(seen) and seen.after_set == register.set_number {
        identical(result, seen)
      } else {
        result.issued_names.is_empty()
      }
  }

  saved = load<Moves>(folder, "{folder_name}/{moves_name}")
  if saved is some(moves) and moves.after_set == register.set_number { return moves }
  Moves { after_set: register.set_number }
}

// Only the watcher writes this file, so it needn't take turns with an issue.
pub fn save_moves(top: Path, moves: Moves) {
  claim before io.Folder.save(_, name, _, _, _) { name == "moves.json" }

  open(top).save(moves_name, json.encode(moves) + "\n")
}

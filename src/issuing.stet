// The issue command.
import error
import io
import logging
import ./copies
import ./kept_sets
import ./records { IssueSet }
import ./register { Contents, Register }
import ./renames { Moves }
import ./reports
import ./revision_table
import ./sheets
import ./taking_over { Asked }

pub fn issue(top: Path, is_first: Bool, asked: Asked = Map()) {
  // It works out one set, from what it reads once it has the lock.
  claim Register.next_set.calls.size <= 1
  claim before records.latest_set(_) { io.Folder.lock(shared: false) returned _ }
  claim before sheets.read_settled(_, _) { io.Folder.lock(shared: false) returned _ }

  // It doesn't succeed without issuing the changes that it found, and any letter that's asked for.
  claim if succeeds {
    last Register.next_set returned usual
      and last taking_over.give_letters(given, _) returned next
      and identical(given, usual)
      and ((not usual.has_changes() and asked.is_empty())
        or (last records.publish(_, set, occasion) returned _
          and identical(set.register, next)
          and occasion is :new_set))
  }

  // Nor without leaving a revision table, unless the job still has no set.
  claim if succeeds {
    revision_table.save returned _
      or (any io.Folder.exists(_, name) returned true { name == "revisions.csv" })
      or (last records.latest_set returned none and records.publish never called)
  }

  folder = io.Folder.open_to_read(top)
  if not is_first and not folder.exists(records.folder_name) { fail not_started(folder) }
  store = records.open(top)  // This makes the folder if it's missing.

  // The sheets are read under the lock too, or an older reading could be issued after a newer one.
  _lock = store.lock()
  latest = records.latest_set(folder)
  if latest is none and not is_first { fail not_started(folder) }
  if latest is not none and is_first {
    fail error.other("the job has already been started, so leave out --first")
  }

  register = latest?.register else Register {}
  was_unfinished = latest is some(set) and finish(store, set)

  copy_ignored(folder, store, register)
  (contents, moves) = read_and_copy(folder, store, register)
  sheets.warn_of_links(folder)
  next = taking_over.give_letters(register.next_set(contents, moves), asked)
  if not next.has_changes() {
    if latest is not none { revision_table.update(store, register, :nothing_pending) }
    if not was_unfinished { io.write_stdout(reports.pending(next)) }
    return
  }

  new_set = IssueSet { issued_at: Clock.now(), register: next }
  announce(new_set.register, records.publish(store, new_set, :new_set))
}

// An older set may have a name that's now ignored, such as a backup's. It went out all the same.
fn copy_ignored(folder: io.Folder, store: io.Folder, register: Register) {
  var ignored: Contents = Map()
  for name, digest in register.contents() {
    if not sheets.is_sheet_name(name) and folder.stat(name)?.kind == :file {
      ignored[name] = digest
    }
  }

  _ = copies.keep(folder, store, ignored, trusted: Set.of(ignored.values()))
}

// Reads the folder, and sees that each drawing in it has a copy. Those are the next set's drawings,
// and all that's left of the latest set's.
fn read_and_copy(folder: io.Folder, store: io.Folder, register: Register) -> (Contents, Moves) {
  issued = Set.of(register.contents().values())
  var tries = 0
  loop {
    // The moves are read second, which gives the watcher time to save the last of them. They can't
    // wait for the copies, or they might have renames that came long after the reading.
    contents = sheets.read_settled(folder, register)
    moves = records.load_moves(folder, register)
    changed = copies.keep(folder, store, contents, trusted: issued) else return (contents, moves)
    tries += 1
    if tries == sheets.max_tries {
      fail error.other("{folder.name_of(changed)} keeps changing before it can be copied")
    }
  }
}

// A job that has lost its register looks just like a new one, so only the user can say which it is.
fn not_started(folder: io.Folder) -> error.Error {
  path = folder.name_of(records.register_path)
  error.other("{path} is missing: put back the backup, or use --first if this is a new job")
}

// Completes a set whose run stopped after saving the register, or whose transmittal has been filed
// elsewhere, and returns whether that was needed. Either way the set ends up kept, even if it was
// issued before sets were.
fn finish(store: io.Folder, set: IssueSet) -> Bool {
  claim if succeeds {
    if result { records.publish returned _ } else { io.Folder.sync(path: "") returned _ }
  }

  name = records.transmittal_name(set.register.set_number)
  if store.exists(name) {
    store.sync()  // That run may have stopped before the transmittal's name reached the disk.
    kept_sets.keep(store, set.register, () => store.read(name))
    return false
  }

  // The register is saved again too, since a save that failed may be readable but not on the disk.
  logging.log(:warn, "finishing a set that has no transmittal", numbers: [
    ("set", set.register.set_number),
  ])
  announce(set.register, records.publish(store, set, :finishing_set))
  true
}

fn announce(register: Register, transmittal: Str) {
  reports.log_set(register)
  io.write_stdout(transmittal)
}

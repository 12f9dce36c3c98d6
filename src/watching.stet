// The watch command. It only marks sheets: an issue reads them all again, so it's right even if
// nothing was watching.
import error
import file_watch
import io
import logging
import system
import tasks
import unix
import ./issuing
import ./records
import ./register { Contents, Register, Sheet }
import ./renames { Moves }
import ./reports
import ./sheets { Scanner }

// One save makes many events, so they're gathered until a pause, or for at most `max_gathering`.
const pause = 200ms
const max_gathering = 2s

// Linux doesn't report what other machines write to a network share, so look this often anyway.
const rescan_interval = 30s

// This has to fit well inside the time that main allows after a signal.
const max_last_look = 2s

type Watcher {
  top: Path,
  scanner: Scanner = Scanner.new(),
  set_number: Int? = none,  // the latest set, at the last look
  pending: Map<Text, Mark> = Map(),
  unreadable: Set<Text> = Set(),
  saved_list: Text? = none,
  departure: unix.Change? = none,  // the first half of the latest rename
  unsaved_moves: List<(Text, Text)> = [],
}

// What the log has said about a pending sheet.
data Mark { change: Text, old_letters: Text, new_letters: Text }

// Keeps the pending list up to date until the task is canceled.
pub fn watch(top: Path) {
  _ = io.Folder.open_to_read(top)  // A mistyped folder mustn't be created.
  _lock = records.lock_for_watching(top)

  // The watch begins before the first look, so that no save can come unseen between the two.
  var tree = file_watch.watch_tree_filtered(top, [], is_skipped)
  var watcher = Watcher { top }
  watcher.refresh() catch e {
    if not tasks.is_canceled() { fail e }
  }

  while not tasks.is_canceled() { watcher.look_again(gather_changes(edit tree)) }

  // A rename that was made just before the signal would otherwise be forgotten.
  tasks.uncanceled(max_last_look, () => watcher.look_again(next_changes(edit tree, pause)))
  for name, mark in watcher.pending { mark.log("sheet left pending", name) }
}

// Only the sheets and the register file matter. The watcher's own saves mustn't wake it.
fn is_skipped(path: [u8], is_folder: Bool) -> Bool {
  name = system.decode_file_name(path)
  if is_folder { return name != records.folder_name }
  if name.contains("/") { name != records.register_path } else { not sheets.is_sheet_name(name) }
}

fn gather_changes(edit tree: file_watch.TreeWatch) -> List<unix.Change> {
  var changes = next_changes(edit tree, rescan_interval)
  var latest = copy changes
  tasks.limit_waits(max_gathering, () => {
    while not latest.is_empty() and not latest.any(change => change.kind is :watch_ended) {
      latest = next_changes(edit tree, pause)
      changes.extend(latest)
    }
  })

  changes
}

fn next_changes(edit tree: file_watch.TreeWatch, wait: Duration) -> List<unix.Change> {
  tasks.limit_waits(wait, () => tree.next_skipping(is_skipped)) else []
}

fn Watcher.look_again(edit self, changes: [unix.Change]) {
  for change in changes { @note(change) }
  if tasks.is_canceled() { return }

  // A full disk, say, needn't end the watch, since the next look tries again.
  @refresh() catch e {
    if not tasks.is_canceled() {
      logging.error("can't update the pending list", [("reason", "{e}")])
    }
  }
}

fn Watcher.note(edit self, change: unix.Change) {
  // A save can keep a file's size and time, so any event has the file read again.
  name = system.decode_file_name(change.name)
  @scanner.forget(name)
  match change.kind {
    :moved_away => @departure = change
    :moved_here => if @departure is some(from) and from.move_id == change.move_id {
      @unsaved_moves.push((system.decode_file_name(from.name), name))
    }
    :events_lost => @scanner = Scanner.new()
    :watch_ended => fail error.other("{@top.display()} was moved or removed")
    :created | :removed | :written | :closed_after_write | :metadata_changed | :unreadable => {}
  }
}

fn Watcher.refresh(edit self) {
  folder = io.Folder.open_to_read(@top)
  register = records.load_register(folder)
  if @set_number is some(number) and number != register.set_number {
    if register.set_number < number {
      fail error.other("set {number} has been issued, so the register is missing or out of date")
    }

    issuing.log_set(register)
    @pending.clear()
  }

  @set_number = register.set_number
  moves = @record_moves(folder, register)
  next = register.next_set(@read_contents(folder, register), moves)
  @mark_pending(next)
  list = reports.pending(next) + reports.unreadable(@unreadable.keys())
  if @saved_list != list {
    records.save_pending_list(@top, list)
    @saved_list = list
  }
}

// A sheet that can't be read is reported as that, and doesn't keep the others from being marked.
fn Watcher.read_contents(edit self, folder: io.Folder, register: Register) -> Contents {
  var scan = @scanner.scan(folder)
  for name, failure in scan.unreadable {
    if not @unreadable.has(name) {
      logging.warn("can't read a sheet", [("sheet", "{name}"), ("reason", "{failure.reason}")])
    }

    if register.sheets.get(name) is some(sheet) and sheet.is_in_set() {
      scan.contents[name] = sheet.version.digest
    }
  }

  @unreadable = Set.of(scan.unreadable.keys())
  scan.contents
}

fn Watcher.record_moves(edit self, folder: io.Folder, register: Register) -> Moves {
  saved = records.load_moves(folder, register)
  var moves = copy saved
  for (from, to) in @unsaved_moves { moves.follow(register, from, to) }
  if moves != saved { records.save_moves(@top, moves) }
  @unsaved_moves.clear()
  moves
}

// Logs each sheet that has become pending, is pending for another reason, or no longer is.
fn Watcher.mark_pending(edit self, next: Register) {
  pending = Map.of(reports.pending_names(next), name => (name, Mark.of(next.sheets[name])))
  for name, _ in @pending {
    if not pending.has(name) {
      logging.info("sheet no longer pending", [("sheet", "{name}")])
    }
  }

  for name, mark in pending {
    if @pending.get(name) != mark { mark.log("sheet pending", name) }
  }

  @pending = pending
}

fn Mark.of(sheet: Sheet) -> Mark {
  Mark {
    change: reports.describe(sheet),
    old_letters: reports.old_letters(sheet),
    new_letters: reports.new_letters(sheet),
  }
}

fn Mark.log(self, message: LogLine, name: Str) {
  logging.info(message, [
    ("sheet", "{name}"),
    ("old", "{@old_letters}"),
    ("new", "{@new_letters}"),
    ("change", "{@change}"),
  ])
}

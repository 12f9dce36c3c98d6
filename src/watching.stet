// The watch command. It passes the folder's events to a follower, which saves the renames, and to a
// marker, which keeps the pending list and the log. An issue reads every sheet for itself, so all
// that it takes from here is the renames.
import cores
import error
import file_watch
import io
import logging
import queue
import system
import tasks
import unix
import ./following { Follower }
import ./records
import ./register { Contents, Register, Sheet }
import ./reports
import ./sheets { Scanner }

// One save makes many events, so they're gathered until a pause, or for at most `max_gathering`.
const pause = 200ms
const max_gathering = 2s

// This has to leave time to save the renames inside the half second that an issue waits.
const rename_gathering = 100ms

// Linux doesn't report what other machines write to a network share, so look this often anyway.
const rescan_interval = 30s

// This has to fit well inside the time that main allows after a signal.
const max_last_look = 2s

type Changes = List<unix.Change>

// Keeps the pending list and the log up to date.
type Marker {
  top: Path,
  scanner: Scanner = Scanner.new(),
  set_number: Int? = none,  // the latest set, at the last look
  pending: Map<Text, Mark> = Map(),
  unreadable: Set<Text> = Set(),
  saved_list: Text? = none,
}

// What the log has said about a pending sheet.
data Mark { change: Text, old_letters: Text, new_letters: Text }

// Saves the renames and keeps the pending list up to date, until the task is canceled.
pub fn watch(top: Path) {
  _ = io.Folder.open_to_read(top)  // A mistyped folder mustn't be created.
  _lock = records.lock_for_watching(top)

  // The watch begins before the first look, so that no save can come unseen between the two.
  var tree = file_watch.watch_tree_filtered(top, [], is_skipped)
  started = tasks.uncanceled(forever, () => Follower.start(top))

  // A look can take minutes, and a save of the renames may wait for the disk, so each is in a task
  // of its own. Meanwhile the changes have to be read before Linux drops them.
  queue.Queue<Changes>.new(system.no_limit).with_handle(unfollowed => {
    queue.Queue<Changes>.new(system.no_limit).with_handle(unmarked => {
      var (_, follower, marker) = tasks.all(
        () => while not tasks.is_canceled() {
          changes = gather_changes(edit tree, top, rescan_interval, max_gathering, unfollowed)
          _ = queue.try_put(unmarked, changes)
        },
        () => keep_following(started, unfollowed),
        () => keep_marking(top, unmarked),
      )

      // A rename that was made just before the signal would otherwise be forgotten.
      tasks.uncanceled(max_last_look, () => {
        changes = gather_changes(edit tree, top, pause, max_last_look / 2, unfollowed)
        follower.follow(queue.drain(unfollowed).join([]))
        marker.look_again(queue.drain(unmarked).join([]) + changes)
        if tasks.is_canceled() {
          logging.warn("stopped before every sheet was read, so more may be pending", [])
        }
      })

      for name, mark in marker.pending { mark.log("sheet left pending", name) }
    })
  })
}

// Saves the renames as they come, until the task is canceled.
fn keep_following(
  take follower: Follower,
  unfollowed: concurrent fn(take queue.Request<Changes>) -> queue.Response<Changes>,
) -> Follower {
  while queue.wait_for_item(unfollowed) and tasks.sleep(rename_gathering) is :woke {
    follower.follow(queue.drain(unfollowed).join([]))
  }

  follower
}

// Takes a first look, and another after each batch of changes, until the task is canceled.
fn keep_marking(
  top: Path,
  unmarked: concurrent fn(take queue.Request<Changes>) -> queue.Response<Changes>,
) -> Marker {
  var marker = Marker { top }
  marker.refresh() catch e {
    if not tasks.is_canceled() { fail e }
  }

  while queue.pop_many(unmarked, system.no_limit) is :ok(batches) {
    marker.look_again(batches.join([]))
  }

  marker
}

// Only the sheets and the register file matter. The watcher's own saves mustn't wake it.
fn is_skipped(path: [u8], is_folder: Bool) -> Bool {
  name = system.decode_file_name(path)
  if is_folder { return name != records.folder_name }
  if name.contains("/") { name != records.register_path } else { not sheets.is_sheet_name(name) }
}

// Waits up to `wait` for a change, and then gathers more until a pause, or for at most `limit`.
// It returns them for the marker, and the follower has had each as it came.
fn gather_changes(
  edit tree: file_watch.TreeWatch,
  top: Path,
  wait: Duration,
  limit: Duration,
  unfollowed: concurrent fn(take queue.Request<Changes>) -> queue.Response<Changes>,
) -> Changes {
  var changes = read_and_forward(edit tree, wait, unfollowed)
  var latest = copy changes
  tasks.limit_waits(limit, () => {
    while not latest.is_empty() and not latest.any(change => change.kind is :watch_ended) {
      latest = read_and_forward(edit tree, pause, unfollowed)
      changes.extend(latest)
    }
  })

  if latest.any(change => change.kind is :watch_ended) {
    fail error.other("{top.display()} was moved or removed")
  }

  changes
}

// Returns the next changes, and forwards them to the follower at once, since an issue may need a
// rename before there's a pause. It gets an empty batch too, and then tries again if a save has
// failed.
fn read_and_forward(
  edit tree: file_watch.TreeWatch,
  wait: Duration,
  unfollowed: concurrent fn(take queue.Request<Changes>) -> queue.Response<Changes>,
) -> Changes {
  changes = tasks.limit_waits(wait, () => tree.next_skipping(is_skipped)) else []
  _ = queue.try_put(unfollowed, changes)
  changes
}

fn Marker.look_again(edit self, changes: [unix.Change]) {
  for change in changes { @note(change) }
  if tasks.is_canceled() { return }

  // A full disk, say, needn't end the watch, since the next look tries again.
  @refresh() catch e {
    if not tasks.is_canceled() {
      logging.error("can't update the pending list", [("reason", "{e}")])
    }
  }
}

fn Marker.note(edit self, change: unix.Change) {
  // A save can keep a file's size and time, so any event has the file read again.
  @scanner.forget(system.decode_file_name(change.name))
  if change.kind is :events_lost { @scanner = Scanner.new() }
}

fn Marker.refresh(edit self) {
  folder = io.Folder.open_to_read(@top)
  register = records.load_register(folder)
  if @set_number is some(number) and number != register.set_number {
    if register.set_number < number {
      fail error.other("set {number} has been issued, so the register is missing or out of date")
    }

    reports.log_set(register)
    @pending.clear()
  }

  @set_number = register.set_number
  moves = records.load_moves(folder, register)
  next = register.next_set(@read_contents(register), moves)
  @mark_pending(next)
  list = reports.pending(next) + reports.unreadable(@unreadable.keys())
  if @saved_list != list {
    records.save_pending_list(@top, list)
    @saved_list = list
  }
}

// A sheet that can't be read is reported as that, and doesn't keep the others from being marked.
fn Marker.read_contents(edit self, register: Register) -> Contents {
  var scan = @scan()
  for name, failure in scan.unreadable {
    if not @unreadable.has(name) {
      logging.warn("can't read a sheet", [("sheet", "{name}"), ("reason", "{failure.reason}")])
    }

    if register.sheets.get(name) is some(sheet) and sheet.is_in_set() {
      scan.contents[name] = sheet.version.digest
    }
  }

  @unreadable = Set.of(scan.unreadable.keys())
  scan.contents
}

// Calls on files ordinarily hold up every task, the follower's included.
fn Marker.scan(edit self) -> sheets.Scan {
  (scanner, scan) = cores.without_blocking(() => {
    var working = copy @scanner
    found = working.scan(io.Folder.open_to_read(@top))
    (working, found)
  })

  @scanner = scanner
  scan
}

// Logs each sheet that has become pending, is pending for another reason, or no longer is.
fn Marker.mark_pending(edit self, next: Register) {
  pending = Map.of(reports.pending_names(next), name => (name, Mark.of(next.sheets[name])))
  for name, _ in @pending {
    if not pending.has(name) {
      logging.info("sheet no longer pending", [("sheet", "{name}")])
    }
  }

  for name, mark in pending {
    if @pending.get(name) != mark { mark.log("sheet pending", name) }
  }

  @pending = pending
}

fn Mark.of(sheet: Sheet) -> Mark {
  Mark {
    change: reports.describe(sheet),
    old_letters: reports.old_letters(sheet),
    new_letters: reports.new_letters(sheet),
  }
}

fn Mark.log(self, message: LogLine, name: Str) {
  logging.info(message, [
    ("sheet", "{name}"),
    ("old", "{@old_letters}"),
    ("new", "{@new_letters}"),
    ("change", "{@change}"),
  ])
}

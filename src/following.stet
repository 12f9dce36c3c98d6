// Saves the renames that the watcher sees. It reads no sheet, so it's done before an issue has
// waited for the folder to be still.
import io
import logging
import system
import tasks
import unix
import ./overwrites { Overwrites, Sighting }
import ./records
import ./register { Register }
import ./renames { Moves }

pub type Follower {
  top: Path,
  set_number: Int,
  departure: unix.Change? = none,  // the first half of the latest rename
  trail: Trail = Trail {},
  overwrites: Overwrites,  // as of the saved moves
  disturbed: Set<Text>,    // names whose next save may put a sheet back
}

// What has been seen since the follower learned of its set. Each Size is a position among the
// sightings.
type Trail {
  sightings: List<Sighting> = [],
  first_unsaved: Size = 0,
  vacated_at: Map<Text, Size> = Map(),  // names that a rename has left, and no file has taken since
  register_saved_at: Size? = none,      // set until the register has been read again
}

pub fn Follower.start(top: Path) -> Follower {
  folder = io.Folder.open_to_read(top)
  register = records.load_register(folder)
  moves = records.load_moves(folder, register)
  var follower = Follower {
    top,
    set_number: register.set_number,
    overwrites: Overwrites.new(register, moves),
    disturbed: Set.of(moves.issued_names.keys() + moves.issued_names.values()),
  }

  // Sheets may have been put back while nothing was watching.
  for name in follower.overwrites.awaited() {
    if folder.exists(name) { follower.note_save(name) }
  }

  follower
}

pub fn Follower.follow(edit self, changes: [unix.Change]) {
  for change in changes { @note(change) }
  if tasks.is_canceled() or not @trail.has_news() { return }

  // A full disk, say, needn't end the watch, since the next call tries again.
  @save() catch e {
    if not tasks.is_canceled() { logging.error("can't save the renames", [("reason", "{e}")]) }
  }
}

fn Follower.note(edit self, change: unix.Change) {
  name = system.decode_file_name(change.name)
  match change.kind {
    :moved_away => @departure = change
    :written => @note_save(name)
    :created => {
      @note_save(name)
      @trail.note_arrival(name)
    }
    :moved_here => {
      if @departure is some(from) and from.move_id == change.move_id {
        @note_rename(system.decode_file_name(from.name), name)
      } else {
        @note_save(name)
      }

      @trail.note_arrival(name)
    }
    :events_lost => {
      logging.warn("too many changes at once, so renames may have been missed", [])
      @trail.vacated_at.clear()
    }
    else => {}
  }
}

fn Follower.note_rename(edit self, from: Str, to: Str) {
  for name in [from, to] { @disturbed.add(name) }
  @trail.note_rename(from, to)
}

// Only the first save after a rename says anything new, and the trail would grow with the others.
fn Follower.note_save(edit self, name: Str) {
  if @disturbed.swap_remove(name) { @trail.sightings.push(:saved(name)) }
}

fn Follower.save(edit self) {
  folder = io.Folder.open_to_read(@top)
  register = records.load_register(folder)
  saved = records.load_moves(folder, register)

  // A set that's finished after a crash is saved again, and then its moves still stand.
  new_set_at = if register.set_number == @set_number { none } else { @trail.register_saved_at }
  var moves = if new_set_at is none { copy saved } else { Moves { after_set: register.set_number } }
  var (overwrites, first) = match new_set_at {
    some(at) => (Overwrites.new(register, moves), @trail.first_missed_by(register, at))
    none => (copy @overwrites, @trail.first_unsaved)
  }

  for sighting in @trail.sightings[first..] { overwrites.note(edit moves, register, sighting) }
  if moves != saved { records.save_moves(@top, moves) }
  @overwrites = overwrites
  if new_set_at is not none { (@set_number, @trail) = (register.set_number, Trail {}) }
  @trail.first_unsaved = @trail.sightings.size
  @trail.register_saved_at = none
}

fn Trail.note_rename(edit self, from: Str, to: Str) {
  @vacated_at[from] = @sightings.size
  @sightings.push(:renamed(from, to))
}

fn Trail.note_arrival(edit self, name: Str) {
  _ = @vacated_at.swap_remove(name)
  if name == records.register_path { @register_saved_at = @sightings.size }
}

fn Trail.has_news(self) -> Bool {
  @first_unsaved < @sightings.size or @register_saved_at is not none
}

// Finds the first rename that came too late for a new set, which was saved at `saved_at`. An issue
// reads the folder a moment before it saves, so that's earlier if the set has a name that has been
// vacant since.
fn Trail.first_missed_by(self, register: Register, saved_at: Size) -> Size {
  var first = saved_at
  for name, at in @vacated_at {
    if register.is_in_set(name) { first = min(first, at) }
  }

  first
}

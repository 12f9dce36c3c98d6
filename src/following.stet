// Turns the watcher's events into sightings, decides which set each counts toward, and saves the
// moves that result. overwrites.stet says what a sighting means. No sheet is read here, so a rename
// is saved before an issue has waited for the folder to be still.
import io
import logging
import system
import tasks
import unix
import ./overwrites { Overwrites, Sighting }
import ./records
import ./register { Register }
import ./renames { Moves }

pub type Follower {
  top: Path,
  set_number: Int,                 // the set that the trail comes after
  departure: unix.Change? = none,  // the first half of the latest rename
  trail: Trail = Trail {},
  overwrites: Overwrites,  // as of the saved moves
  disturbed: Set<Text>,    // names whose next save may put a sheet back
}

// What has happened since the follower learned of its set, in order. Each Size is a position among
// the entries.
type Trail {
  entries: List<Entry> = [],
  first_unsaved: Size? = none,      // the first sighting that hasn't gone into the saved moves
  register_saved_at: Size? = none,  // set until the register has been read again
}

// Only a sighting can change the moves. The others help to tell which set it counts toward.
type Entry = sighted(Sighting) | arrived(Text) | events_lost

pub fn Follower.start(top: Path) -> Follower {
  folder = io.Folder.open_to_read(top)
  register = records.load_register(folder)
  moves = records.load_moves(folder, register)
  var follower = Follower {
    top,
    set_number: register.set_number,
    overwrites: Overwrites.new(register, moves),
    disturbed: Set.of(moves.issued_names.keys() + moves.issued_names.values()),
  }

  // Sheets may have been put back while nothing was watching.
  for name in follower.overwrites.awaited() {
    if folder.exists(name) { follower.note_save(name) }
  }

  follower
}

pub fn Follower.follow(edit self, changes: [unix.Change]) {
  for change in changes { @note(change) }
  if tasks.is_canceled() or not @trail.has_news() { return }

  // A full disk, say, needn't end the watch, since the next call tries again.
  @save() catch e {
    if not tasks.is_canceled() { logging.error("can't save the renames", [("reason", "{e}")]) }
  }
}

fn Follower.note(edit self, change: unix.Change) {
  name = system.decode_file_name(change.name)
  match change.kind {
    :moved_away => @departure = change
    :written => @note_save(name)
    :created => {
      @note_save(name)
      @trail.note_arrival(name)
    }
    :moved_here => {
      if @departure is some(from) and from.move_id == change.move_id {
        @note_rename(system.decode_file_name(from.name), name)
      } else {
        @note_save(name)
      }

      @trail.note_arrival(name)
    }
    :events_lost => {
      logging.warn("too many changes at once, so renames may have been missed", [])
      @trail.entries.push(:events_lost)
    }
    else => {}
  }
}

fn Follower.note_rename(edit self, from: Str, to: Str) {
  for name in [from, to] { @disturbed.add(name) }
  @trail.note_sighting(:renamed(from, to))
}

// Only the first save after a rename says anything new, and the trail would grow with the others.
fn Follower.note_save(edit self, name: Str) {
  if @disturbed.swap_remove(name) { @trail.note_sighting(:saved(name)) }
}

// If it fails, the follower is as it was, so the next call can try again.
fn Follower.save(edit self) {
  folder = io.Folder.open_to_read(@top)
  register = records.load_register(folder)
  saved = records.load_moves(folder, register)

  // A set that's finished after a crash is saved again under its own number, and isn't a new one.
  if register.set_number != @set_number and @trail.register_saved_at is some(saved_at) {
    @save_sightings(register, saved, @trail.first_missed_by(register, saved_at), is_new_set: true)
    (@set_number, @trail) = (register.set_number, Trail {})
  } else {
    if @trail.first_unsaved is some(first) {
      @save_sightings(register, saved, first, is_new_set: false)
    }

    (@trail.first_unsaved, @trail.register_saved_at) = (none, none)
  }
}

// Takes the sightings from `first` on into the moves and the overwrites. A new set starts with no
// moves, since any that were saved before the follower learned of it may have gone out in it.
fn Follower.save_sightings(
  edit self,
  register: Register,
  saved: Moves,
  first: Size,
  is_new_set: Bool,
) {
  var moves = if is_new_set { Moves { after_set: register.set_number } } else { copy saved }

  // An overwrite can't be undone once it has gone out. The follower isn't told of that set if
  // events are lost, or if it's issued from another machine.
  is_afresh = is_new_set or @overwrites.after_set != register.set_number
  var overwrites = if is_afresh { Overwrites.new(register, moves) } else { copy @overwrites }
  for entry in @trail.entries[first..] {
    if entry is :sighted(sighting) { overwrites.note(edit moves, register, sighting) }
  }

  if moves != saved { records.save_moves(@top, moves) }
  @overwrites = overwrites
}

fn Trail.note_sighting(edit self, take sighting: Sighting) {
  @first_unsaved = @first_unsaved else @entries.size
  @entries.push(:sighted(sighting))
}

fn Trail.note_arrival(edit self, name: Str) {
  @entries.push(:arrived(name))
  if name == records.register_path { @register_saved_at = @entries.size }
}

fn Trail.has_news(self) -> Bool { @first_unsaved is not none or @register_saved_at is not none }

// Finds the first rename that came too late for a new set, which was saved at `saved_at`. An issue
// reads the folder a moment before it saves, so that's earlier if the set has a name that a rename
// had left, and that no file has taken since.
fn Trail.first_missed_by(self, register: Register, saved_at: Size) -> Size {
  var first = saved_at, used_later = Set<Text>()
  for at, entry in reverse @entries {
    match entry {
      :sighted(:renamed(from, _)) => {
        if register.is_in_set(from) and not used_later.has(from) { first = min(first, at) }
        used_later.add(from)
      }
      :sighted(:saved(_)) => {}  // A write can be reported under a name that its file has lost.
      :arrived(name) => used_later.add(name)
      :events_lost => break  // A file may have taken any name.
    }
  }

  first
}

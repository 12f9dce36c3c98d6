// Saves the renames that the watcher sees. It reads no sheet, so it's done before an issue has
// waited for the folder to be still.
import io
import logging
import system
import tasks
import unix
import ./records

pub type Follower {
  top: Path,
  departure: unix.Change? = none,  // the first half of the latest rename
  unsaved_moves: List<(Text, Text)> = [],
}

pub fn Follower.new(top: Path) -> Follower { Follower { top } }

pub fn Follower.follow(edit self, changes: [unix.Change]) {
  for change in changes { @note(change) }
  if tasks.is_canceled() or @unsaved_moves.is_empty() { return }

  // A full disk, say, needn't end the watch, since the next call tries again.
  @save() catch e {
    if not tasks.is_canceled() { logging.error("can't save the renames", [("reason", "{e}")]) }
  }
}

fn Follower.note(edit self, change: unix.Change) {
  match change.kind {
    :moved_away => @departure = change
    :moved_here => if @departure is some(from) and from.move_id == change.move_id {
      @unsaved_moves.push(
        (system.decode_file_name(from.name), system.decode_file_name(change.name))
      )
    }
    :events_lost => logging.warn("too many changes at once, so renames may have been missed", [])
    else => {}
  }
}

fn Follower.save(edit self) {
  folder = io.Folder.open_to_read(@top)
  register = records.load_register(folder)
  saved = records.load_moves(folder, register)
  var moves = copy saved
  for (from, to) in @unsaved_moves { moves.follow(register, from, to) }
  if moves != saved { records.save_moves(@top, moves) }
  @unsaved_moves.clear()
}

// The commands that hand back what was issued. They take no lock in FOLDER, since a kept set and
// its copies appear whole and never change.
import error
import io
import ./copies
import ./kept_sets
import ./records
import ./register { Digest }

// Prints the drawing that went out under this name and letter.
pub fn get(top: Path, name: Str, letters: Str) {
  claim never uses files except [files.read]

  folder = open_job(top)
  digest = find_issued(folder, name, letters) else fail no_copy(name, letters)
  stored = copies.list(folder)
  if not stored.has(digest) { fail no_copy(name, letters) }
  stored.check(folder, digest).pass_on(folder, chunk => io.write_stdout(chunk))
}

fn no_copy(name: Str, letters: Str) -> error.Error { error.other("no copy of {name} at {letters}") }

// Like every command, these refuse a register that's damaged or old.
fn open_job(top: Path) -> io.Folder {
  folder = io.Folder.open_to_read(top)
  _ = records.latest_set(folder)
  folder
}

// Any set that has the name and letter will do, since they only ever stand for one drawing.
fn find_issued(folder: io.Folder, name: Str, letters: Str) -> Digest? {
  var damage: error.Error? = none
  for set_number in reverse kept_sets.numbers(folder) {
    kept = kept_sets.load(folder, set_number) catch error.Error(e) {
      damage = e
      continue
    }

    if kept?.listing.sheets.get(name) is some(version) and version.revision.text() == letters {
      return version.digest
    }
  }

  if damage is some(e) { fail e }
  none
}

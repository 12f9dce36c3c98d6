// The commands that hand back what was issued. They take no lock in FOLDER, since a kept set and
// its copies appear whole and never change.
import error
import io
import system
import ./copies { Checked }
import ./kept_sets { KeptSet, Listing }
import ./records
import ./register { Digest }
import ./reports
import ./sheets

// Prints the drawing that went out under this name and letter.
pub fn get(top: Path, name: Str, letters: Str) {
  claim never uses files except [files.read]

  // It prints one copy, once that has been checked against what a kept set has for the pair.
  claim if succeeds {
    Checked.pass_on.calls.size == 1 and Checked.pass_on returned _
  }

  claim before Checked.pass_on(checked, _, _) {
    was_checked(checked.digest) and any kept_sets.load(_, _) returned some(set) {
      set.listing.sheets.get(name) is some(version)
        and version.revision.letters == letters.bytes
        and version.digest == checked.digest
    }
  }

  folder = open_job(top)
  digest = find_issued(folder, name, letters) else fail no_copy(name, letters)
  stored = copies.list(folder)
  if not stored.has(digest) { fail no_copy(name, letters) }
  stored.check(folder, digest).pass_on(folder, chunk => io.write_stdout(chunk))
}

spec fn was_checked(digest: Digest) -> Bool {
  any sheets.digest_of(_, _) returned found { found == digest }
}

fn no_copy(name: Str, letters: Str) -> error.Error { error.other("no copy of {name} at {letters}") }

// Like every command, these refuse a register that's damaged or old.
fn open_job(top: Path) -> io.Folder {
  folder = io.Folder.open_to_read(top)
  _ = records.latest_set(folder)
  folder
}

// Any set that has the name and letter will do, since they only ever stand for one drawing.
fn find_issued(folder: io.Folder, name: Str, letters: Str) -> Digest? {
  var damage: error.Error? = none
  for set_number in reverse kept_sets.numbers(folder) {
    kept = kept_sets.load(folder, set_number) catch error.Error(e) {
      damage = e
      continue
    }

    if kept?.listing.sheets.get(name) is some(version) and version.revision.text() == letters {
      return version.digest
    }
  }

  if damage is some(e) { fail e }
  none
}

// Gathers a set as it went out, less what a builder already has from the set `since`. Nothing is
// written until all that it needs has been checked.
pub fn pack(top: Path, set_number: Int, dest: Path, since: Int?) {
  // It opens no folder to write in but DEST, and writes nothing there unless that was empty.
  claim before io.Folder.open_or_create(path) { path == dest }
  claim before io.Folder.make_folders(_, _, _, _) { was_empty() }
  claim before io.Folder.stage_with(_, _, _, _, _, _, _) { was_empty() }
  claim before io.Folder.save_new(_, _, _, _, _) { was_empty() }

  // It packs only the set's drawings, each under its own name, and none that the builder has.
  claim before add_sheet(_, name, _, checked) {
    last load_sets returned (set, held)
      and set.listing.sheets.get(name) is some(version)
      and checked.digest == version.digest
      and held.sheets.get(name)?.revision != version.revision
  }

  // When its contents are saved, the builder lacks no sheet of the set, and it's all on the disk.
  claim before io.Folder.save_new(_, file, _, _, _) {
    file == records.transmittal_name(set_number)
      or (last load_sets(_, number, earlier) returned (set, held)
        and number == set_number
        and earlier == since
        and every name, version in set.listing.sheets {
          held.sheets.get(name)?.revision == version.revision or was_packed(name, version.digest)
        }
        and any io.Folder.save_new(_, _, saved, _, _) returned _ { saved == set.transmittal }
        and after add_sheet(_, _, _, _) returned _ { io.Folder.sync_tree(path: "") returned _ }
        and after io.Folder.save_new(_, _, _, _, _) returned _ {
          io.Folder.sync_tree(path: "") returned _
        })
  }

  folder = open_job(top)
  (set, held) = load_sets(folder, set_number, since)
  names = set.listing.differences(held).filter(name => set.listing.sheets.has(name))
  drawings = check_copies(folder, set.listing, names)

  // The lock is for another pack into the same folder, which would also find it empty.
  out = io.Folder.open_or_create(dest)
  _lock = out.lock()
  if not out.list_names().is_empty() { fail error.other("{dest.display()} isn't empty") }

  out.make_folders("sheets", durable: false)
  for name, checked in drawings {
    invariant every done, packed in drawings { _rest.has(done) or was_packed(done, packed.digest) }

    add_sheet(out, name, folder, checked)
  }

  out.save_new(records.transmittal_name(set_number), set.transmittal, durable: false)
  out.sync_tree()

  // This comes last, so that a pack that has one is whole, even after a power cut.
  contents = reports.pack_contents(set.listing, held)
  out.save_new("contents.txt", contents)
  io.write_stdout(contents)
}

spec fn was_empty() -> Bool {
  any io.Folder.list_names(_, path) returned names { path == "" and names.is_empty() }
}

spec fn was_packed(name: Str, digest: Digest) -> Bool {
  any add_sheet(_, added, _, checked) returned _ { added == name and checked.digest == digest }
}

fn add_sheet(out: io.Folder, name: Str, folder: io.Folder, checked: Checked) {
  claim if succeeds {
    last Checked.pass_on(passed, _, _) returned _ and passed == checked
  }

  claim before io.Folder.stage_with(_, _, at, _, _, _, _) { at == "sheets/{name}" }

  path = "sheets/{name}"
  out.stage_with(path, at: path, durable: false, fill: add => checked.pass_on(folder, add))
}

// A builder who holds no set is like one who holds set 0, which has no sheets.
fn load_sets(folder: io.Folder, set_number: Int, since: Int?) -> (KeptSet, Listing) {
  claim if succeeds {
    any kept_sets.load(_, number) returned some(kept) {
      number == set_number and identical(kept, result.0)
    }
  }

  claim if succeeds and since is some(earlier) {
    any kept_sets.load(_, number) returned some(kept) {
      number == earlier and identical(kept.listing, result.1)
    }
  }

  claim if succeeds and since is none { result.1.sheets.is_empty() }

  loaded = kept_sets.load(folder, set_number)
  var held = Listing { set_number: 0, sheets: Map() }
  if since is some(number) {
    held = kept_sets.load(folder, number)?.listing else {
      if loaded is none {
        fail error.other("no copy of issue set {number} or {set_number}")
      }

      fail error.other("no copy of issue set {number}")
    }
  }

  set = loaded else fail error.other("no copy of issue set {set_number}")
  (set, held)
}

// Finds a sound copy of each of these sheets. If some have no copy, it fails and names them all.
fn check_copies(folder: io.Folder, listing: Listing, names: [Text]) -> Map<Text, Checked> {
  claim if succeeds {
    every name: Text {
      result.get(name)?.digest
        == if names.has(name) { listing.sheets.get(name)?.digest } else { none }
    }
  }

  stored = copies.list(folder)
  missing = names.filter(name => not stored.has(listing.sheets[name].digest))
  if not missing.is_empty() {
    pairs = missing.map(name => "{name} at {listing.sheets[name].revision}").join(", ")
    fail error.other("no copy of {system.unquoted_line(pairs)}")
  }

  var drawings = Map<Text, Checked>()
  for at, name in names {
    invariant every done: Text { drawings.has(done) == names[..at].has(done) }
    invariant every done, checked in drawings { listing.sheets.get(done)?.digest == checked.digest }

    drawings[name] = stored.check(folder, listing.sheets[name].digest)
  }

  drawings
}

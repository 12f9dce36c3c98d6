// The copies of the issued drawings. Each is named for the hash of its bytes, so a drawing is
// stored once, whatever names and letters it goes out under.
import error
import io
import ./records
import ./register { Contents, Digest }
import ./sheets

const folder_name = "drawings"
const folder_path: Text = "{records.folder_name}/{folder_name}"

// A copy is written here, and only gets its name once it's whole and on the disk.
const drafts_name = ".drafts"

// A damaged copy is never replaced. A good one goes beside it, with one more of these on its name.
const spare_mark = "+"

// The names in the folder of copies, by the drawing that each is meant to hold.
pub type Copies { names: Map<Digest, List<Text>> }

pub fn list(folder: io.Folder) -> Copies {
  listed = folder.list_names(folder_path) catch io.Error { reason: :missing, .. } { [] }
  var names = Map<Digest, List<Text>>()
  for name in listed {
    names.get_or_insert(name.trim_chars(spare_mark), []).push(name)
  }

  Copies { names }
}

// Whether the job has begun to keep copies.
pub fn are_kept(store: io.Folder) -> Bool { store.exists(folder_name) }

// Whether the drawing has a copy, which may be damaged.
pub fn Copies.has(self, digest: Digest) -> Bool { @names.has(digest) }

// Reads the drawing's copies, and returns the name of one that has its very bytes.
fn Copies.find_sound(self, folder: io.Folder, digest: Digest) -> Text? {
  claim if succeeds and result is some(name) {
    last sheets.digest_of(_, path) returned found
      and path == "{folder_path}/{name}"
      and found == digest
  }

  for name in try @names.get(digest) {
    if sheets.digest_of(folder, "{folder_path}/{name}") == digest { return name }
  }

  none
}

// A copy that has been found to have its drawing's bytes.
pub type Checked { path: Text, pub readonly digest: Digest }

// Fails, and names the file, if the drawing has no copy but a damaged one.
pub fn Copies.check(self, folder: io.Folder, digest: Digest) -> Checked {
  require @has(digest)
  claim if succeeds { result.digest == digest }

  name = @find_sound(folder, digest) else fail damaged(folder, "{folder_path}/{@names[digest][0]}")
  Checked { path: "{folder_path}/{name}", digest }
}

// A drawing may be too large for memory, so this reads it again. It fails if it has since changed.
pub fn Checked.pass_on(self, folder: io.Folder, add: fn([u8]) fails io.Error) {
  claim if succeeds {
    last sheets.read_hashed returned passed and passed == @digest
  }

  if sheets.read_hashed(folder.open(@path), add) != @digest { fail damaged(folder, @path) }
}

fn damaged(folder: io.Folder, path: Str) -> error.Error {
  error.other("{folder.name_of(path)} is damaged")
}

fn Copies.free_name(self, digest: Digest) -> Text {
  var name = copy digest
  while @names.get(digest)?.has(name) == true { name.add(spare_mark) }
  name
}

// Makes a copy of each of these sheets that has none. Returns a sheet that couldn't be copied
// because it no longer has those contents, or none if they all have a copy on the disk. A copy
// that's already there is checked, unless its drawing is one of the `trusted`.
pub fn keep(
  folder: io.Folder,
  store: io.Folder,
  contents: Contents,
  trusted: Set<Digest>,
) -> Text? {
  // It writes, renames and removes nothing but drafts.
  claim before io.Folder.stage_with(_, _, at, _, _, _, _) { at.starts_with(".drafts/") }
  claim before io.Folder.rename_new(_, from, _, _, _) { from.starts_with(".drafts/") }
  claim before io.Folder.remove_tree(_, path, _) { path == ".drafts" }

  // No draft is named until it has been synced, and it doesn't succeed until the names have been.
  claim before io.Folder.rename_new(_, _, _, _, _) {
    after draft(_, _, _, _) returned true { io.Folder.sync_tree(path: drafts_name) returned _ }
  }

  claim if succeeds and not contents.is_empty() { io.Folder.sync(path: folder_name) returned _ }

  claim if succeeds {
    after io.Folder.rename_new(_, _, _, _, _) returned _ {
      io.Folder.sync(path: folder_name) returned _
    }
  }

  // If it names no sheet, each drawing's copy was trusted, checked or made.
  claim if succeeds and result is none {
    every _, digest in contents {
      was_found(digest, trusted) or (was_drafted(digest) and was_named(digest))
    }
  }

  discard_drafts(store)  // A run that was killed may have left some.
  if contents.is_empty() { return none }
  store.make_folders(folder_name)
  copies = list(folder)
  var drafts = Set<Digest>(), changed: Text? = none
  {
    for name, digest in contents {
      invariant every drafted in drafts { was_drafted(drafted) }
      invariant changed is not none or every done, kept in contents {
        _rest.has(done) or was_found(kept, trusted) or drafts.has(kept)
      }

      if drafts.has(digest) or (trusted.has(digest) and copies.has(digest)) { continue }
      if copies.find_sound(folder, digest) is not none { continue }
      if drafts.is_empty() { store.make_folders(drafts_name, durable: false) }
      if draft(folder, store, name, digest) { drafts.add(digest) } else { changed = name }
    }

    // They share their syncs, which would otherwise take minutes for a large set.
    if not drafts.is_empty() { store.sync_tree(drafts_name) }
    for digest in drafts {
      invariant every drafted in drafts { _rest.has(drafted) or was_named(drafted) }

      name = copies.free_name(digest)
      store.rename_new("{drafts_name}/{digest}", "{folder_name}/{name}", durable: false)
    }
  } catch e {
    discard_drafts(store) catch _ {}  // They may be what has filled the disk.
    fail e
  }

  // This is needed even if none was made, since a run that was killed may have just named some.
  store.sync(folder_name)
  discard_drafts(store)
  changed
}

spec fn was_found(digest: Digest, trusted: Set<Digest>) -> Bool {
  (trusted.has(digest) and any list(_) returned listed { listed.has(digest) })
    or any Copies.find_sound(_, _, sought) returned some(_) { sought == digest }
}

spec fn was_drafted(digest: Digest) -> Bool {
  any draft(_, _, _, drafted) returned true { drafted == digest }
}

spec fn was_named(digest: Digest) -> Bool {
  any io.Folder.rename_new(_, from, _, _, _) returned _ { from == "{drafts_name}/{digest}" }
}

fn discard_drafts(store: io.Folder) { store.remove_tree(drafts_name, durable: false) }

// Returns false, and leaves no draft, if the sheet no longer has these contents.
fn draft(folder: io.Folder, store: io.Folder, name: Str, digest: Digest) -> Bool {
  claim if succeeds and result {
    last sheets.read_hashed returned written and written == digest
  }

  path = "{drafts_name}/{digest}"
  store.stage_with(path, at: path, durable: false, fill: add => {
    if sheets.read_hashed(folder.open(name), add) != digest { fail folder.error(name, :changed) }
  }) catch e {
    // It's `busy` if it was cut short as it was being read.
    if e.path == folder.name_of(name) and e.reason is :changed | :missing | :busy { return false }
    fail e
  }

  true
}

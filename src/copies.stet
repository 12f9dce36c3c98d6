// The copies of the issued drawings. Each is named for the hash of its bytes, so a drawing is
// stored once, whatever names and letters it goes out under.
import io
import ./records
import ./register { Contents, Digest }
import ./sheets

const folder_name = "drawings"
const folder_path: Text = "{records.folder_name}/{folder_name}"

// A copy is written here, and only gets its name once it's whole and on the disk.
const drafts_name = ".drafts"

// Makes a copy of each of these sheets that has none. Returns a sheet that couldn't be copied
// because it no longer has those contents, or none if they all have a copy on the disk.
pub fn keep(folder: io.Folder, store: io.Folder, contents: Contents) -> Text? {
  discard_drafts(store)  // A run that was killed may have left some.
  if contents.is_empty() { return none }
  store.make_folders(folder_name)
  copied = Set.of(folder.list_names(folder_path))
  var drafts = Set<Digest>(), changed: Text? = none
  {
    for name, digest in contents {
      if copied.has(digest) or drafts.has(digest) { continue }
      if drafts.is_empty() { store.make_folders(drafts_name, durable: false) }
      if draft(folder, store, name, digest) { drafts.add(digest) } else { changed = name }
    }

    // They share their syncs, which would otherwise take minutes for a large set.
    if not drafts.is_empty() { store.sync_tree(drafts_name) }
    for digest in drafts {
      store.rename_new("{drafts_name}/{digest}", "{folder_name}/{digest}", durable: false)
    }
  } catch e {
    discard_drafts(store) catch _ {}  // They may be what has filled the disk.
    fail e
  }

  // This is needed even if none was made, since a run that was killed may have just named some.
  store.sync(folder_name)
  discard_drafts(store)
  changed
}

fn discard_drafts(store: io.Folder) { store.remove_tree(drafts_name, durable: false) }

// Returns false, and leaves no draft, if the sheet no longer has these contents.
fn draft(folder: io.Folder, store: io.Folder, name: Str, digest: Digest) -> Bool {
  path = "{drafts_name}/{digest}"
  store.stage_with(path, at: path, durable: false, fill: add => {
    if sheets.read_hashed(folder.open(name), add) != digest { fail folder.error(name, :changed) }
  }) catch e {
    // It's `busy` if it was cut short as it was being read.
    if e.path == folder.name_of(name) and e.reason is :changed | :missing | :busy { return false }
    fail e
  }

  true
}

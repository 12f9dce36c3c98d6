// Reads the folder of sheets. Nothing here changes it.
import codec
import error
import io
import logging
import sha256
import tasks
import ./records
import ./register { Contents, Digest, Register }

// How long the folder has to stay the same to count as settled, and how often to wait for that.
const settling_time = 500ms
pub const max_tries = 10

// The backups, locks and unfinished saves that CAD programs and desktops leave beside a drawing.
const ignored_endings: List<Text> = [
  "~", ".bak", ".tmp", ".swp", ".lck", ".dwl", ".dwl2", ".sv$", ".ac$", ".skb", ".bpn",
]

const ignored_names: List<Text> = ["thumbs.db", "desktop.ini", "plot.log"]

pub fn is_sheet_name(name: Str) -> Bool {
  lower = name.lower_ascii()
  not (name.starts_with(".")
    or name.starts_with("~")
    or ignored_names.has(lower)
    or ignored_endings.any(ending => lower.ends_with(ending))
    or is_numbered_backup(lower))
}

// Revit keeps the earlier saves of a.rvt as a.0001.rvt, a.0002.rvt and so on.
fn is_numbered_backup(name: Str) -> Bool {
  (stem, some("rvt" | "rfa")) = name.cut_last('.') else return false
  (_, some(number)) = stem.cut_last('.') else return false
  number.size == 4 and number.bytes.all(byte => byte.is_digit())
}

// Remembers what it has read, so that the next scan reads only the files that have changed.
pub type Scanner { readings: Map<Text, Reading> = Map(), ignored: Ignored = Map() }

// The files directly in the folder that aren't sheets.
type Ignored = Map<Text, io.Stat>

type Reading { stat: io.Stat, digest: Digest }

pub fn Scanner.new() -> Scanner { Scanner {} }

pub data Scan { contents: Contents = Map(), unreadable: Map<Text, io.Error> = Map() }

pub fn Scanner.scan(edit self, folder: io.Folder) -> Scan {
  var readings = Map<Text, Reading>(), scan = Scan {}
  (entries, ignored) = list_files(folder)
  for entry in entries {
    digest = @known_digest(entry) else (digest_of(folder, entry.name) catch e {
      if e.reason is :canceled { fail e }
      if e.reason is not :missing { scan.unreadable[entry.name] = e }
      continue
    })

    readings[entry.name] = Reading { stat: entry.stat, digest }
    scan.contents[entry.name] = digest
  }

  (@readings, @ignored) = (readings, ignored)
  scan
}

// Fails if a sheet couldn't be read, since it would otherwise look deleted.
pub fn Scan.whole_contents(take self) -> Contents {
  for _, failure in @unreadable { fail failure }
  @contents
}

// Has the next scan read this file, even if it looks the same.
pub fn Scanner.forget(edit self, name: Str) { _ = @readings.swap_remove(name) }

fn Scanner.known_digest(self, entry: io.Entry) -> Digest? {
  reading = try @readings.get(entry.name)
  if reading.stat == entry.stat { reading.digest } else { none }
}

// Reads every sheet at a moment when nobody is saving. Half-way through a save, a sheet may be cut
// short, or be missing while its program writes the new file under an ignored name.
pub fn read_settled(folder: io.Folder, register: Register) -> Contents {
  var scanner = Scanner.new(), tries = Tries {}
  loop {
    contents = scanner.scan(folder).whole_contents()
    tries.wait(folder)
    name = scanner.unsettled_file(folder, register, contents) else return contents
    tries.fail_if_spent(folder, name)
  }
}

// Reads every sheet as it is now, unless one would be called deleted. That waits for the ignored
// files to be still, but not for the sheets, so each try returns the reading from after its wait.
pub fn read_current(folder: io.Folder, register: Register) -> Contents {
  var scanner = Scanner.new(), tries = Tries {}
  var contents = scanner.scan(folder).whole_contents()
  if not would_delete(folder, register, contents) { return contents }
  loop {
    before = copy scanner.ignored
    tries.wait(folder)
    contents = scanner.scan(folder).whole_contents()
    if not would_delete(folder, register, contents) { return contents }
    name = first_difference(before, scanner.ignored) else return contents
    tries.fail_if_spent(folder, name)
  }
}

// The moves are loaded each time, since the watcher may just have saved the rename that explains a
// missing sheet.
fn would_delete(folder: io.Folder, register: Register, contents: Contents) -> Bool {
  register.has_deletion(contents, records.load_moves(folder, register))
}

// A try is one wait for the folder to be still, and a look at whether it was.
type Tries { count: Int = 0 }

fn Tries.wait(edit self, folder: io.Folder) {
  if tasks.sleep(settling_time) is not :woke { fail folder.error("", :canceled) }
  @count += 1
}

fn Tries.fail_if_spent(self, folder: io.Folder, unsettled: Str) {
  if @count == max_tries {
    fail error.other("{folder.name_of(unsettled)} is still being saved, or is open for writing")
  }
}

// Finds a sheet that's open for writing, or has changed, arrived or gone since the last scan. If a
// sheet would be called deleted, an ignored file that has changed, arrived or gone counts too.
fn Scanner.unsettled_file(
  self,
  folder: io.Folder,
  register: Register,
  contents: Contents,
) -> Text? {
  // This comes before the listing, which then shows any write that was made before a close.
  for name, _ in @readings {
    if folder.is_open_for_writing(name) == true { return name }
  }

  (entries, ignored) = list_files(folder)
  if entries.first_where(entry => @known_digest(entry) is none) is some(entry) { return entry.name }
  listed = Set.of(entries.map(entry => entry.name))
  if @readings.keys().first_where(name => not listed.has(name)) is some(name) { return name }
  changed = try first_difference(@ignored, ignored)
  if would_delete(folder, register, contents) { changed } else { none }
}

fn first_difference(before: Ignored, now: Ignored) -> Text? {
  (now.keys() + before.keys()).first_where(name => before.get(name) != now.get(name))
}

// Returns the sheets, and the other files.
fn list_files(folder: io.Folder) -> (List<io.Entry>, Ignored) {
  var entries = List<io.Entry>(), ignored = Ignored()
  for entry in take folder.list() {
    if entry.stat.kind is not :file { continue }
    if is_sheet_name(entry.name) { entries.push(entry) } else { ignored[entry.name] = entry.stat }
  }

  (entries, ignored)
}

// A link is no sheet, but whoever put it there may think that it goes out with the set.
pub fn warn_of_links(folder: io.Folder) {
  for entry in folder.list() {
    if entry.stat.kind is :link and is_sheet_name(entry.name) {
      logging.warn("a link isn't a sheet, so it's left out", [("link", "{entry.name}")])
    }
  }
}

pub fn digest_of(folder: io.Folder, name: Str) -> Digest {
  read_hashed(folder.open(name), _ => {})
}

// Passes on a file's bytes, and returns the hash of just those that it passed on.
pub fn read_hashed(file: io.File, add: fn([u8]) fails io.Error) -> Digest {
  var hash = sha256.Sha256.new()
  file.read_with(chunk => {
    hash.add(chunk)
    add(chunk)
  })

  codec.hex(hash.digest())
}

expect is_sheet_name("A-101.dwg") and is_sheet_name("Plan.bak.pdf") and is_sheet_name("S1")

expect not is_sheet_name("A-101.BAK")
  and not is_sheet_name("~$A.dwg")
  and not is_sheet_name("Thumbs.db")

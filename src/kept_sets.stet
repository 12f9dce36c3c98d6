// What went out in each set. A kept set's file has a line with the hash of all that follows, a line
// of JSON with its sheets, and then its transmittal.
import codec
import error
import io
import json { Json }
import sha256
import ./numbered_files
import ./records
import ./register { Register, Version }

const folder_name = "sets"
pub const folder_path: Text = "{records.folder_name}/{folder_name}"
const prefix = "set"

// The sheets that were in one set, by their names at the time.
pub data Listing { set_number: Size, sheets: Map<Text, Version> }
pub Listing is Json { is_saved = true }

pub data KeptSet { listing: Listing, transmittal: List<u8> }

pub fn Listing.of(register: Register) -> Listing {
  claim result.set_number == register.set_number
  claim every name: Text {
    result.sheets.get(name)
      == if register.is_in_set(name) { register.sheets[name].version } else { none }
  }

  var sheets = Map<Text, Version>()
  for name, sheet in register.sheets {
    if sheet.is_in_set() { sheets[name] = sheet.version }
  }

  Listing { set_number: register.set_number, sheets }
}

// The names that don't have the same letter in both sets, or are only in one, in order.
pub fn Listing.differences(self, held: Listing) -> List<Text> {
  claim every name: Text {
    result.has(name) == (@sheets.get(name)?.revision != held.sheets.get(name)?.revision)
  }

  names = @sheets.keys() + held.sheets.keys().filter(name => not @sheets.has(name))
  names.filter(name => @sheets.get(name)?.revision != held.sheets.get(name)?.revision).sorted()
}

fn file_name(set_number: Int) -> Text { numbered_files.name(prefix, set_number) }

pub fn path_of(set_number: Int) -> Text { "{folder_path}/{file_name(set_number)}" }

// The numbers of the sets that have been kept, in order.
pub fn numbers(folder: io.Folder) -> List<Int> {
  names = folder.list_names(folder_path) catch io.Error { reason: :missing, .. } { [] }
  names.filter_map(name => numbered_files.number_in(prefix, name)).sorted()
}

pub fn is_kept(store: io.Folder, set_number: Int) -> Bool {
  store.exists("{folder_name}/{file_name(set_number)}")
}

// Keeps the register's latest set. If that has been done already, `transmittal` isn't called.
pub fn keep(store: io.Folder, register: Register, transmittal: fn() -> List<u8> fails io.Error) {
  claim before io.Folder.save_new(_, name, _, _, _) { name.starts_with("sets/") }

  store.make_folders(folder_name)
  path = "{folder_name}/{file_name(register.set_number)}"
  if store.exists(path) {
    store.sync(folder_name)  // The run that saved it may have stopped before its name was synced.
  } else {
    store.save_new(path, encode(KeptSet {
      listing: Listing.of(register),
      transmittal: transmittal(),
    }))
  }
}

// Returns none if the set was never issued or kept.
pub fn load(folder: io.Folder, set_number: Int) -> KeptSet? {
  claim if succeeds and result is some(set) { set.listing.set_number == set_number }

  path = path_of(set_number)
  saved = folder.read(path) catch io.Error { reason: :missing, .. } { return none }
  if decode(saved) is some(set) and set.listing.set_number == set_number { return set }
  fail error.other("{folder.name_of(path)} is damaged")
}

// Without the hash, one wrong byte could put a drawing under another's name or letter.
fn encode(set: KeptSet) -> List<u8> {
  body = concat([json.encode(set.listing), "\n", set.transmittal])
  concat([codec.hex(sha256.sha256(body)), "\n", body])
}

fn decode(saved: [u8]) -> KeptSet? {
  (hash, some(body)) = saved.cut('\n') else return none
  if hash != codec.hex(sha256.sha256(body)).bytes { return none }
  (sheets, some(transmittal)) = body.cut('\n') else return none
  listing = json.decode_saved<Listing>(sheets) catch _ { return none }
  KeptSet { listing, transmittal }
}

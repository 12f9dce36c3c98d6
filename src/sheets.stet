// Reads the folder of sheets. Nothing here changes it.
import codec
import io
import sha256
import ./register { Contents, Digest }

// The backups, locks and unfinished saves that CAD programs and desktops leave beside a drawing.
const ignored_endings: List<Text> = [
  "~", ".bak", ".tmp", ".swp", ".lck", ".dwl", ".dwl2", ".sv$", ".ac$",
]

const ignored_names: List<Text> = ["thumbs.db", "desktop.ini", "plot.log"]

pub fn is_sheet_name(name: Str) -> Bool {
  lower = name.lower_ascii()
  not (name.starts_with(".")
    or name.starts_with("~")
    or ignored_names.has(lower)
    or ignored_endings.any(ending => lower.ends_with(ending)))
}

pub fn read_contents(folder: io.Folder) -> Contents {
  var contents = Contents()
  for entry in list_sheets(folder) {
    contents[entry.name] = digest_of(folder, entry.name) catch io.Error { reason: :missing, .. } {
      continue
    }
  }

  contents
}

fn list_sheets(folder: io.Folder) -> List<io.Entry> {
  folder.list().filter(entry => entry.stat.kind is :file and is_sheet_name(entry.name))
}

fn digest_of(folder: io.Folder, name: Str) -> Digest {
  var hash = sha256.Sha256.new()
  folder.open(name).read_with(chunk => hash.add(chunk))
  codec.hex(hash.digest())
}

expect is_sheet_name("A-101.dwg") and is_sheet_name("Plan.bak.pdf") and is_sheet_name("S1")

expect not is_sheet_name("A-101.BAK")
  and not is_sheet_name("~$A.dwg")
  and not is_sheet_name("Thumbs.db")

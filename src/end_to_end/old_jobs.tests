// Writes by hand the files of a job from before sets were kept.
import server/scenarios { remove_file, write_file }
import ../samples { digest }

// One sheet's entry in the register. It's new in the set, unless it `was` at a letter before.
pub fn sheet_json(name: Str, drawing: Str, letters: Str, first_set: Int, was: Str? = none) -> Text {
  history = if was is some(earlier) {
    "\"old_revision\": \"{earlier}\", \"event\": \"stayed\""
  } else {
    `"old_revision": null, "event": "added"`
  }

  "\"{name}\": \{\"version\": \{\"revision\": \"{letters}\", \"digest\": \"{digest(drawing)}\", "
    + "\"first_set\": {first_set}}, {history}}"
}

pub fn write_register(set_number: Int, sheets: [Text], issued_at: Str = "2027-01-04T09:30:00Z") {
  write_file(
    "job/register/register.json",
    "\{\"issued_at\": \"{issued_at}\", \"register\": "
      + "\{\"set_number\": {set_number}, \"sheets\": \{{sheets.join(", ")}}}}",
  )
}

// Replaces the office's two sheets with the records of a set that had these, each at A and with the
// contents "plan\n".
pub fn write_set(names: [Text], set_number: Int = 1) {
  write_register(set_number, names.map(name => sheet_json(name, "plan\n", "A", 1)))
  write_file("job/register/transmittal-001.txt", "Transmittal for issue set 1\n")
  for name in ["a.dwg", "b.dwg"] { remove_file("job/{name}") }
}

// The documents that people read: the transmittal, the revision table and the pending list.
import csv
import time
import unicode
import ./register { Register, Sheet }

// Lists every sheet of the register's latest set, with its old and new letters.
pub fn transmittal(register: Register, issued_at: Moment) -> Text {
  time_of_day = time.TimeOfDay { ..time.time_of_day(issued_at), ms: 0 }
  heading = "Transmittal for issue set {register.set_number}\n"
    + "Issued {time.date(issued_at)} {time_of_day} UTC\n\n"
  heading + sheet_table(register, listed_names(register))
}

// Lists what would change if the set `next` were issued.
pub fn pending(next: Register) -> Text {
  names = pending_names(next)
  if names.is_empty() {
    return "Nothing is pending for issue set {next.set_number}.\n"
  }

  "Pending for issue set {next.set_number}\n\n" + sheet_table(next, names)
}

// A note for the end of the pending list. It's empty if every sheet could be read.
pub fn unreadable(names: [Text]) -> Text {
  if names.is_empty() { return "" }
  "\nThese can't be read, so they may be pending too:\n"
    + unicode.format_table(names.map(name => List.filled(1, name)), [])
}

pub fn pending_names(next: Register) -> List<Text> {
  listed_names(next).filter(name => next.sheets[name].is_changed())
}

// Gives the latest letter of every name that has been issued, as CSV for a spreadsheet.
pub fn revision_table(register: Register) -> Text {
  var writer = csv.Writer.for_people(',', [:words, :words])
  writer.write_row(["Sheet", "Revision", "Since set", "Status"])
  for name in register.sheets.keys().sorted() {
    sheet = register.sheets[name]
    status = if sheet.is_in_set() { "current" } else { "withdrawn" }
    writer.write_row([name, "{sheet.version.revision}", "{sheet.version.first_set}", status])
  }

  // Without the byte-order mark, Excel garbles names that aren't ASCII.
  "\u{feff}{writer.take_text()}"
}

// A renamed sheet has one row, under its new name.
fn listed_names(register: Register) -> List<Text> {
  register.sheets.keys()
    .filter(name => register.sheets[name].event is not :renamed_to(_) | :absent)
    .sorted()
}

fn sheet_table(register: Register, names: [Text]) -> Text {
  var rows: List<List<Text>> = [["Sheet", "Old", "New", "Change"]]
  for name in names {
    sheet = register.sheets[name]
    rows.push([name, old_letters(sheet), new_letters(sheet), describe(sheet)])
  }

  unicode.format_table(rows, [])
}

pub fn old_letters(sheet: Sheet) -> Text { sheet.old_revision?.text() else "-" }

pub fn new_letters(sheet: Sheet) -> Text {
  if sheet.is_in_set() { sheet.version.revision.text() } else { "-" }
}

pub fn describe(sheet: Sheet) -> Text {
  revised = if sheet.has_new_revision() { "revised, " } else { "" }
  match sheet.event {
    :added => "new"
    :stayed => if sheet.has_new_revision() { "revised" } else { "unchanged" }
    :restored => "{revised}restored"
    :renamed_from(name) => "{revised}renamed from {name}"
    :renamed_to(name) => "renamed to {name}"
    :deleted | :absent => "deleted"
  }
}

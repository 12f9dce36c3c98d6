// The file revisions.csv: when it's written, and what can be read back from it. People add notes to
// it, and save it from spreadsheets. `reports.revision_table` composes its text.
import csv
import io
import ./copies
import ./kept_sets
import ./records
import ./register { Register }
import ./reports

const file_name = "revisions.csv"
pub const path: Text = "{records.folder_name}/{file_name}"

// What an issue is doing when it comes to the table.
pub type Occasion =
  | new_set
  | finishing_set  // The latest set has no transmittal, because it was interrupted or filed.
  | nothing_pending

// Saves the table of the register's latest set, if that's due.
pub fn update(store: io.Folder, register: Register, occasion: Occasion) {
  if is_due(store, register, occasion) { save(store, register) }
}

// Saving loses any notes, so a table that's there is only replaced if it's an earlier set's.
fn is_due(store: io.Folder, register: Register, occasion: Occasion) -> Bool {
  match occasion {
    :new_set => true
    :finishing_set => not store.exists(file_name) or is_left_from_earlier_set(store, register)
    :nothing_pending => not store.exists(file_name)
  }
}

// Whether the latest set was interrupted before its table was saved.
fn is_left_from_earlier_set(store: io.Folder, register: Register) -> Bool {
  // A set is only kept once it has had its table.
  if kept_sets.is_kept(store, register.set_number) { return false }
  saved = store.read(file_name)
  if has_rows_of(saved, register) { return false }

  // A job from before sets were kept has no copies, and only its table can show an interruption.
  not sets_in(saved).is_empty() or copies.are_kept(store)
}

fn save(store: io.Folder, register: Register) {
  claim if succeeds { io.Folder.save returned _ }
  claim before io.Folder.save(_, name, _, _, _) { name == "revisions.csv" }

  store.save(file_name, reports.revision_table(register))
}

// Reads back the "Since set" of each row that can be understood. A spreadsheet may have saved the
// table, and moved the column or its heading. With no heading, a row has to be as it was written.
pub fn sets_in(saved: [u8]) -> List<Int> {
  rows = valid_rows(saved.utf8_lossy())
  column = rows.filter_map(row => row.find(reports.since_heading)).first()
  rows.filter_map(row => match column {
    some(at) => (try row.get(at)).trim().parse_digits(10)
    none => if row is [_, _, since, "current" | "withdrawn"] {
      since.parse_digits(10)
    } else {
      none
    }
  })
}

// Whether a saved table has each of the register's rows, whatever has been added around or after
// them. Every set changes a row, so an earlier set's table doesn't.
fn has_rows_of(saved: [u8], register: Register) -> Bool {
  found = Set.of(valid_rows(saved.utf8_lossy()).map(row => copy row.first_items(4)))
  valid_rows(reports.revision_table(register))[1..].all(row => found.has(row))
}

// Leaves out the lines that aren't CSV. A quote that's never closed costs only its own line.
fn valid_rows(text: Str) -> List<List<Text>> {
  var reader = csv.line_reader(','), lines = text.split('\n'), rows = List<List<Text>>()
  (reader.reread_after_error, reader.max_row_bytes) = (true, Size.largest())
  loop {
    step = if reader.reread_next() is some(reread) {
      reread
    } else if lines.next() is some(line) {
      reader.add_line("{line}\n")
    } else if reader.is_mid_row() {
      reader.end()
    } else {
      return rows
    }

    if step is :row { rows.push(reader.row) }
  }
}

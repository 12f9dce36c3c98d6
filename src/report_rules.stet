// What the rows of a report are proved to say. These are written apart from the code on purpose.
part of reports

// The row has the sheet's name, its old and new letters, and what became of it.
spec fn shows(row: [Text], name: Str, sheet: Sheet) -> Bool {
  row.size == 4
    and row[0] == name
    and row[1].bytes == (sheet.old_revision?.letters else ['-'])
    and row[2].bytes == (if sheet.is_in_set() { sheet.version.revision.letters } else { ['-'] })
    and names_change(row[3], sheet)
}

spec fn names_change(cell: Str, sheet: Sheet) -> Bool {
  is_revised = sheet.old_revision != sheet.version.revision
  match sheet.event {
    :added => cell == "new"
    :stayed => cell == if is_revised { "revised" } else { "unchanged" }
    :restored => cell == if is_revised { "revised, restored" } else { "restored" }
    :renamed_from(from) => if is_revised {
      cell == "revised, renamed from {from}"
    } else {
      cell == "renamed from {from}"
    }
    :deleted => cell == "deleted"
    :renamed_to(_) | :absent => true  // These get no row.
  }
}

// The row has the name, and its letters in the set that the builder holds and in the packed one.
spec fn shows_difference(row: [Text], name: Str, set: Listing, held: Listing) -> Bool {
  row.size == 3
    and row[0] == name
    and row[1].bytes == (held.sheets.get(name)?.revision.letters else ['-'])
    and row[2].bytes == (set.sheets.get(name)?.revision.letters else ['-'])
    and held.sheets.get(name)?.revision != set.sheets.get(name)?.revision
}

// A sheet whose name has left the folder since the last set is on the next transmittal, as deleted,
// or as renamed to a file that's there.
pub proof fn no_sheet_leaves_unreported(
  before: Register,
  contents: Contents,
  moves: Moves,
  name: Str,
) {
  require before.set_number < Size.largest()
  require before.sheets.get(name) is some(sheet) and sheet.is_in_set() and not contents.has(name)
  claim if before.next_set(contents, moves) returns next and transmittal_rows(next) returns rows {
    any row in rows { reports_leaving(row, name, contents) }
  }

  // The row is under its own name, or the one that it was renamed to.
  prove if before.next_set(contents, moves) returns next and transmittal_rows(next) returns rows {
    next.sheets.get(name) is some(left)
      and if left.event is :renamed_to(to) {
        contents.has(to)
          and next.sheets.get(to) is some(arrival)
          and arrival.event == :renamed_from(name)
          and any row in rows { shows(row, to, arrival) }
      } else {
        left.event is :deleted and any row in rows { shows(row, name, left) }
      }
  }
}

spec fn reports_leaving(row: [Text], name: Str, contents: Contents) -> Bool {
  if row.size != 4 { return false }
  if row[0] == name { return row[3] == "deleted" }
  contents.has(row[0])
    and (row[3] == "renamed from {name}" or row[3] == "revised, renamed from {name}")
}

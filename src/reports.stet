// The documents that people read: the transmittal, the revision table, the pending list and a
// pack's contents. The log's line for a set is here too.
part report_rules

import csv
import logging
import system
import time
import unicode
import ./kept_sets { Listing }
import ./register { Contents, Register, Sheet }
import ./renames { Moves }

// Lists every sheet of the register's latest set, with its old and new letters.
pub fn transmittal(register: Register, issued_at: Moment) -> Text {
  claim any unicode.format_table(rows, _) returned laid_out {
    rows == spell_rows(transmittal_rows(register)) and result.ends_with(laid_out)
  }

  time_of_day = time.TimeOfDay { ..time.time_of_day(issued_at), ms: 0 }
  heading = "Transmittal for issue set {register.set_number}\n"
    + "Issued {time.date(issued_at)} {time_of_day} UTC\n\n"
  heading + unicode.format_table(spell_rows(transmittal_rows(register)), [])
}

fn transmittal_rows(register: Register) -> List<List<Text>> {
  // Each sheet of the set has a row, and so does each that was deleted.
  claim every name, sheet in register.sheets {
    if sheet.is_in_set() or sheet.event is :deleted {
      any row in result { shows(row, name, sheet) }
    }
  }

  // Below the heading there are no other rows, and no name has two.
  claim every at in 1..result.size {
    any name, sheet in register.sheets {
      (sheet.is_in_set() or sheet.event is :deleted) and shows(result[at], name, sheet)
    }
  }

  claim every a in 1..result.size {
    every b in 1..a { result[a].first() != result[b].first() }
  }

  sheet_rows(register, listed_names(register))
}

// Lists what would change if the set `next` were issued.
pub fn pending(next: Register) -> Text {
  claim pending_names(next).is_empty() or any unicode.format_table(rows, _) returned laid_out {
    rows == spell_rows(sheet_rows(next, pending_names(next))) and result.ends_with(laid_out)
  }

  names = pending_names(next)
  if names.is_empty() {
    return "Nothing is pending for issue set {next.set_number}.\n"
  }

  "Pending for issue set {next.set_number}\n\n"
    + unicode.format_table(spell_rows(sheet_rows(next, names)), [])
}

// A note for the end of the pending list. It's empty if every sheet could be read.
pub fn unreadable(names: [Text]) -> Text {
  if names.is_empty() { return "" }
  "\nThese can't be read, so they may be pending too:\n"
    + unicode.format_table(names.map(name => List.filled(1, spell(name))), [])
}

pub fn pending_names(next: Register) -> List<Text> {
  // These are all the changed sheets, with a renamed one under its new name alone.
  claim every name: Text {
    result.has(name)
      == (next.sheets.get(name) is some(sheet)
        and sheet.is_changed()
        and sheet.event is not :renamed_to(_))
  }

  listed_names(next).filter(name => next.sheets[name].is_changed())
}

// Lists what a pack of `set` changes for a builder who has `held`, which is set 0 if they have
// none.
pub fn pack_contents(set: Listing, held: Listing) -> Text {
  claim any unicode.format_table(rows, _) returned laid_out {
    rows == spell_rows(pack_rows(set, held)) and result.ends_with(laid_out)
  }

  since = if held.set_number == 0 { "" } else { " since set {held.set_number}" }
  "Pack of issue set {set.set_number}{since}\n\n"
    + unicode.format_table(spell_rows(pack_rows(set, held)), [])
}

fn pack_rows(set: Listing, held: Listing) -> List<List<Text>> {
  // Below the heading there's a row for each name whose letters differ, and for no other.
  claim every name: Text {
    set.sheets.get(name)?.revision == held.sheets.get(name)?.revision
      or any row in result { shows_difference(row, name, set, held) }
  }

  claim every at in 1..result.size {
    result[at].first() is some(name) and shows_difference(result[at], name, set, held)
  }

  var rows: List<List<Text>> = [["Sheet", "Old", "New"]]
  for name in set.differences(held) {
    rows.push([name, letters_in(held, name), letters_in(set, name)])
  }

  rows
}

fn letters_in(set: Listing, name: Str) -> Text { set.sheets.get(name)?.revision.text() else "-" }

// Logs a set that has gone out. The issue that makes it does this, and so does a watcher.
pub fn log_set(register: Register) {
  logging.log(:info, "set issued", numbers: [
    ("set", register.set_number),
    ("sheets", register.sheets.count((_, sheet) => sheet.is_in_set())),
    ("new_revisions", register.sheets.count((_, sheet) => sheet.has_new_revision())),
  ])
}

pub const since_heading = "Since set"

// Gives the latest letter of every name that has been issued, as CSV for a spreadsheet.
pub fn revision_table(register: Register) -> Text {
  var writer = csv.Writer.for_people(',', [:words, :words])
  writer.write_row(["Sheet", "Revision", since_heading, "Status"])
  for name in register.sheets.keys().sorted() {
    sheet = register.sheets[name]
    status = if sheet.is_in_set() { "current" } else { "withdrawn" }
    writer.write_row([spell(name), "{sheet.version.revision}", "{sheet.version.first_set}", status])
  }

  // Without the byte-order mark, Excel garbles names that aren't ASCII.
  "\u{feff}{writer.take_text()}"
}

fn spell_rows(rows: [List<Text>]) -> List<List<Text>> {
  rows.map(row => row.map(cell => spell(cell)))
}

// Writes each byte that can't be printed as \xNN. The layout would show them all as U+FFFD, and two
// sheets could then have one name.
fn spell(text: Str) -> Text {
  var spelled = ""
  for char in text.replace(`\x`, `\x5cx`).chars {
    // These marks are common in Hebrew and Arabic names, and the layout leaves them out.
    is_mark = char is '\u{200e}' | '\u{200f}' | '\u{61c}'
    if char.is_unsafe_to_print() and not is_mark {
      for byte in system.raw_name_bytes("{char}") { spelled.add("\\x{byte.hex(2)}") }
    } else {
      spelled.push_char(char)
    }
  }

  spelled
}

expect spell("Façade\\2\u{200f}.dwg") == "Façade\\2\u{200f}.dwg"
expect spell("a\tb\\x09") == `a\x09b\x5cx09`

// A renamed sheet has one row, under its new name.
fn listed_names(register: Register) -> List<Text> {
  register.sheets.keys()
    .filter(name => register.sheets[name].event is not :renamed_to(_) | :absent)
    .sorted()
}

fn sheet_rows(register: Register, names: [Text]) -> List<List<Text>> {
  proved require every name in names { register.sheets.has(name) }
  claim result.size == names.size + 1
  claim every at, name in names { shows(result[at + 1], name, register.sheets[name]) }

  var rows: List<List<Text>> = [["Sheet", "Old", "New", "Change"]]
  for name in names { rows.push(sheet_row(name, register.sheets[name])) }
  rows
}

fn sheet_row(name: Str, sheet: Sheet) -> List<Text> {
  claim shows(result, name, sheet)

  [name, old_letters(sheet), new_letters(sheet), describe(sheet)]
}

pub fn old_letters(sheet: Sheet) -> Text { sheet.old_revision?.text() else "-" }

pub fn new_letters(sheet: Sheet) -> Text {
  if sheet.is_in_set() { sheet.version.revision.text() } else { "-" }
}

pub fn describe(sheet: Sheet) -> Text {
  revised = if sheet.has_new_revision() { "revised, " } else { "" }
  match sheet.event {
    :added => "new"
    :stayed => if sheet.has_new_revision() { "revised" } else { "unchanged" }
    :restored => "{revised}restored"
    :renamed_from(name) => "{revised}renamed from {name}"
    :renamed_to(name) => "renamed to {name}"
    :deleted | :absent => "deleted"
  }
}

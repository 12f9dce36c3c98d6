// Brings sheets into a set at the letters that they already have, as `--at` asks. Nothing here uses
// a port.
part taking_over_rules

import cli
import error
import ./register { Contents, Register, Sheet, Version }
import ./renames { Moves }
import ./revision { Revision }

// The letters that `--at` asks for, by sheet. They may not be a revision's.
pub type Asked = Map<Text, Text>

// Reads the value of each `--at`. A name may have an "=" in it, so the letters follow the last.
pub fn read_asked(values: [cli.AnyText]) -> Asked {
  // No value is dropped or overridden, and none is made up.
  claim if succeeds {
    every value in values {
      any name, letters in result { spells(value.text(), name, letters) }
    }
  }

  claim if succeeds {
    every name, letters in result {
      any value in values { spells(value.text(), name, letters) }
    }
  }

  var asked = Asked()
  for value in values {
    (name, some(letters)) = value.text().cut_last('=') else fail Mistake.wrong_form
    if name.is_empty() or not is_capitals(letters) { fail Mistake.wrong_form }
    if asked.has(name) { fail Mistake.repeated }
    asked[name] = letters
  }

  asked
}

fn is_capitals(text: Str) -> Bool {
  not text.is_empty() and text.bytes.all(letter => letter is 'A'..='Z')
}

pub table Mistake | message: LogLine {
  wrong_form      | "--at takes SHEET=LETTER, with the letter in capitals"
  repeated        | "--at was given twice for one sheet"
}

// Why a sheet can't be given the letter that's asked for.
type Refusal =
  | not_a_sheet
  | in_latest_set
  | not_a_revision
  | unchanged(Revision)  // It has to keep this letter.
  | too_early(Revision)  // This is the first that it could take.

// Returns the next set with the letters that are asked for in place of the usual ones. If any can't
// be given, it fails and names each such sheet.
pub fn give_letters(take usual: Register, asked: Asked) -> Register {
  claim succeeds == every name, letters in asked { may_give(old usual, name, letters) }
  claim if succeeds {
    has_letters(result, asked) and is_otherwise_same(result, old usual, asked)
  }

  claim if asked.is_empty() { succeeds and identical(result, old usual) }

  // Asking for a letter neither makes nor cancels a set, and it's refused if there's none to make.
  claim if succeeds {
    result.has_changes() == (old usual).has_changes() and (asked.is_empty() or result.has_changes())
  }

  refused = asked.filter_map(
    (name, letters) => refusal(usual.sheets.get(name), letters).map(why => (name, why))
  )
  if not refused.is_empty() { fail explain(refused, asked) }

  var next = usual
  for name, letters in asked {
    next.sheets[name].version.revision = Revision.read(letters) else panic("it wasn't refused")
  }

  next
}

// `usual` is the entry that the set would have for the sheet without `--at`.
fn refusal(usual: Sheet?, letters: Str) -> Refusal? {
  sheet = usual else return :not_a_sheet
  if not sheet.is_in_set() { return :not_a_sheet }
  if sheet.event is :stayed { return :in_latest_set }
  revision = Revision.read(letters) else return :not_a_revision
  if revision == sheet.version.revision { return none }
  if not sheet.has_new_revision() { return :unchanged(sheet.version.revision) }

  // Builders may hold any earlier letter already, and later changes would pass through those again.
  if revision.is_before(sheet.version.revision) { return :too_early(sheet.version.revision) }
  none
}

fn explain(refused: [(Text, Refusal)], asked: Asked) -> error.Error {
  var message: LogLine = ""
  for at, (name, why) in refused {
    if at > 0 { message.add("; ") }
    message.add("can't issue {name} at {asked[name]}: {why}")
  }

  error.other(message)
}

Refusal is Shown {
  fn text(self) -> LogLine {
    match self {
      :not_a_sheet => "it isn't a sheet in the folder"
      :in_latest_set => "the latest set has that name"
      :not_a_revision => "no revision has an I or an O"
      :unchanged(kept) => "its drawing hasn't changed since it went out, so it stays at {kept}"
      :too_early(first) => "it has gone out before, and its next letter is {first}"
    }
  }
}

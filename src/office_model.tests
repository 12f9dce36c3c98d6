// A plain model of a drafting office, and of the builders who read its transmittals. It's written
// from SPEC.md and NOTES.md, and calls none of the program's code.

// Few names and few drawings, so that names come back and sheets are often alike.
pub type Name = a | b | c | d | e
pub type Drawing = plan | section | detail
pub type Step = save(Name, Drawing) | rename(Name, Name) | delete(Name) | issue

// Forty steps can't take a sheet past the last of these letters.
pub type Steps = List<Step> where it.size <= 40
const alphabet = "ABCDEFGHJKLMNPQRSTUVWXYZ"

// The letters that the controller tries with `--at`, for each name of each set in turn. With these,
// forty steps still can't take a sheet past Z.
pub type Wish = a | b | c | d | i
pub type Wishes = List<Wish?> where 1 <= it.size <= 8

// `issued_as` stays with a file through its renames and edits.
data File {
  drawing: Drawing,
  issued_as: Text? = none,
  former_names: List<Text> = [],
  intrusion: Intrusion? = none,
}

// What has happened since a file was renamed to a name that another had.
data Intrusion { is_saved_over: Bool = false, is_replaced: Bool = false }

data Print { letters: Text, drawing: Drawing }
data Row { name: Text, old_letters: Text, new_letters: Text, change: Text }

pub type Office {
  files: Map<Text, File> = Map(),
  last_set: Map<Text, Drawing> = Map(),
  prints: Map<Text, List<Print>> = Map(),  // all that has been sent out under each name
  sets: List<Map<Text, Print>> = [],       // what each set had, by name
  renamed_onto: Set<Text> = Set(),         // since the last set
  contested: Set<Text> = Set(),            // names that another file has been renamed away from
}

pub fn Office.new() -> Office { Office {} }

pub fn Office.contents(self) -> Map<Text, Text> {
  Map.of_pairs(@files.map((name, file) => (name, "{file.drawing.name}")))
}

// Takes a drafter's step. Returns false if there's no file to take it on.
pub fn Office.apply(edit self, step: Step) -> Bool {
  match step {
    :save(name, drawing) => {
      @files.get_or_insert(name.name, File { drawing }).drawing = drawing
      @note_save(name.name)
    }
    :delete(name) => return @files.swap_remove(name.name) is not none
    :rename(from, to) => {
      if from == to { return false }
      var file = @files.swap_remove(from.name) else return false
      if file.issued_as != from.name { @contested.add(from.name) }
      if file.issued_as is none { @note_save(to.name) }  // A program may save by way of a draft.
      file.former_names.push(from.name)
      was_used = @last_set.has(to.name) or @renamed_onto.has(to.name)
      file.intrusion = if was_used { Intrusion {} } else { none }
      @renamed_onto.add(to.name)
      @files[to.name] = file
    }
    :issue => {}
  }

  true
}

// Once an intruder has been saved over, and a name that it left has been saved to, both sheets may
// have been put back. The file then needn't be followed as the sheet that it was.
fn Office.note_save(edit self, saved: Str) {
  for name, edit file in @files {
    edit intrusion = file.intrusion else continue
    if name == saved {
      intrusion.is_saved_over = true
    } else if file.former_names.has(saved) {
      intrusion.is_replaced = true
    }

    if intrusion.is_saved_over and intrusion.is_replaced { file.issued_as = none }
  }
}

// Sorts the next set's wishes into those that have to be granted and those that have to be refused.
// `listed` is the pending list without `--at`, which says what has been renamed.
pub fn Office.sort_wishes(self, wishes: Wishes, listed: Str) -> (Map<Text, Text>, Map<Text, Text>) {
  rows = if listed.starts_with("Nothing is pending") { List<Row>() } else { rows_of(listed) }
  var granted = Map<Text, Text>(), refused = Map<Text, Text>()
  for at, name in Name.all.map(name => name.name) {
    wish = wishes[(@sets.size * Name.all.size + at) % wishes.size] else continue
    letters = wish.name.upper_ascii()
    source = rows.first_where(row => row.name == name)?.old_name() else name
    if @can_give(name, letters, source) { granted[name] = letters } else { refused[name] = letters }
  }

  (granted, refused)
}

fn Office.can_give(self, name: Str, letters: Str, source: Str) -> Bool {
  file = @files.get(name) else return false
  if @last_set.has(name) or not alphabet.contains(letters) { return false }
  was = @latest_print(source) else return true
  if file.drawing == was.drawing { letters == was.letters } else { letters > was.letters }
}

// Checks what `issue` printed, given that the watcher saw every rename, and files the new prints.
// `at` has the letters that it was asked for.
pub fn Office.receive(edit self, printed: Str, at: Map<Text, Text> = Map()) {
  drawings = Map.of_pairs(@files.map((name, file) => (name, file.drawing)))
  expect printed.starts_with("Nothing is pending") == (drawings == @last_set)
  if drawings == @last_set { return }

  rows = rows_of(printed)
  sent = rows.filter(row => row.change != "deleted")
  expect sent.map(row => row.name) == @files.keys().sorted()
  for row in sent { @check_letters(row, at.get(row.name)) }
  @check_departures(rows)
  for name, file in @files { @check_rename(rows, name, file) }
  for row in rows { @check_deletion(rows, row) }

  for row in sent {
    print = Print { letters: row.new_letters, drawing: drawings[row.name] }
    edit held = @prints.get_or_insert(row.name, [])
    expect held.all(earlier => earlier.letters < print.letters or earlier == print)
    held.push(print)
  }

  @sets.push(
    Map.of(sent, row => (row.name, Print { letters: row.new_letters, drawing: drawings[row.name] }))
  )
  @files = Map.of_pairs(drawings.map((name, drawing) => (name, File { drawing, issued_as: name })))
  @last_set = drawings
  @renamed_onto.clear()
  @contested.clear()
}

// Each name that has been issued, with its latest letter and whether it's still in use.
pub fn Office.revision_rows(self) -> List<Text> {
  @prints.keys().sorted().map(name => {
    print = @latest_print(name) else panic("the name has been issued")
    status = if @last_set.has(name) { "current" } else { "withdrawn" }
    "{name} {print.letters} {status}"
  })
}

pub fn Office.set_count(self) -> Int { @sets.size }

// The drawing that went out under a name and letter, if any did.
pub fn Office.drawing_sent(self, name: Str, letters: Str) -> Text? {
  print = try (try @prints.get(name)).first_where(print => print.letters == letters)
  "{print.drawing.name}"
}

// The rows of a pack's contents, and its drawings by name.
pub fn Office.pack(self, set_number: Int, since: Int?) -> (List<Text>, Map<Text, Text>) {
  var rows = List<Text>(), drawings = Map<Text, Text>()
  for name in Name.all.map(name => name.name) {
    held = if since is some(number) { @sets[number - 1].get(name)?.letters } else { none }
    if @sets[set_number - 1].get(name) is some(print) {
      if held == print.letters { continue }
      rows.push("{name} {held else "-"} {print.letters}")
      drawings[name] = print.drawing.name
    } else if held is some(letters) {
      rows.push("{name} {letters} -")
    }
  }

  (rows, drawings)
}

fn rows_of(transmittal: Str) -> List<Row> {
  (_, some(body)) = transmittal.cut_text("Change\n") else panic("a transmittal has a table")
  body.lines().map(line => {
    words = line.words().list()
    Row {
      name: words[0],
      old_letters: words[1],
      new_letters: words[2],
      change: words[3..].join(" "),
    }
  })
}

fn Row.old_name(self) -> Str? { @change.cut_text("renamed from ").1 }

fn Office.latest_print(self, name: Str) -> Print? { @prints.get(name)?.last() }

fn Office.check_letters(self, row: Row, asked: Str?) {
  drawing = @files[row.name].drawing
  was = @latest_print(row.old_name() else row.name) else {
    expect (row.old_letters, row.new_letters, row.change) == ("-", asked else "A", "new")
    return
  }

  later = alphabet.cut_text(was.letters).1 else panic("the letter was checked when it was sent")
  expect row.old_letters == was.letters
  usual = if drawing == was.drawing { was.letters[..] } else { later[..1] }
  expect row.new_letters == (asked else usual)
  expect row.change.starts_with("revised") == (drawing != was.drawing)
  if row.old_name() is not none {
    expect not @last_set.has(row.name)
    expect drawing == was.drawing or @renamed_onto.has(row.name)
  }
}

// Each name that has left is reported once, and no other is.
fn Office.check_departures(self, rows: [Row]) {
  reported = rows.filter_map(row => if row.change == "deleted" {
    row.name
  } else {
    row.old_name().map(name => "{name}")
  })

  expect reported.sorted() == @last_set.keys().filter(name => not @files.has(name)).sorted()
}

// A sheet that has left its name for one that was never issued is followed there.
fn Office.check_rename(self, rows: [Row], name: Str, file: File) {
  from = file.issued_as else return
  if @files.has(from) or @prints.has(name) { return }

  // Once it's edited to be just like another missing sheet, it's that one, if there's no spare
  // file.
  is_taken = rows.any(row => row.name == name and row.change.starts_with("renamed from"))
  has_spare = rows.any(row => row.change == "new" and @files[row.name].drawing == file.drawing)
  if file.drawing != @last_set[from] and is_taken and not has_spare { return }

  row = rows.first_where(row => row.old_name() == from) else panic("{from} was renamed to {name}")
  if not @contested.has(from) { expect row.name == name }
  if file.drawing == @last_set[from] { expect row.new_letters == row.old_letters }
}

// A deleted sheet's drawing isn't under a name that was never issued, except as another sheet's
// own.
fn Office.check_deletion(self, rows: [Row], deletion: Row) {
  if deletion.change != "deleted" { return }
  for row in rows {
    if not @prints.has(row.name) and @files[row.name].drawing == @last_set[deletion.name] {
      expect row.change.starts_with("renamed from")
    }
  }
}

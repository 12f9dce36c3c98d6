// One sheet is renamed over another by mistake, and both may then be put back.
import server/scenarios { read_file, remove_file, run_command, start_command, wait, write_file }
import ../main { plan_followed, with_office, with_taken_over_job }
import ./commands { changed_rows, first_rows, got, issue_rows }
import ./machine { rename, save_in_place }

// Puts a sheet back as it was issued, as `get` does with its output sent to the file.
fn put_back(name: Str, letters: Str) {
  save_in_place(name, got(name, letters) else panic("it was issued"))
}

fn restart(watcher: scenarios.HostProcess) {
  watcher.signal(:term)
  expect watcher.wait_for_exit(1s) == 0
  _ = start_command("watch job")
  wait(1s)
}

test "once a rename over another sheet is undone, later renames are followed as usual"
    with scenarios {
  with_taken_over_job(() => {
    watcher = start_command("watch job")
    wait(1s)
    rename("A-102.dwg", "A-101.dwg")
    restarts_at = each(none, some(0), some(1), some(2))
    sheets = [("A-101.dwg", "D"), ("A-102.dwg", "K")]
    for at, (name, letters) in each(sheets, [sheets[1], sheets[0]]) {
      if restarts_at == at { restart(watcher) }
      put_back(name, letters)
    }

    if restarts_at == 2 { restart(watcher) }
    expect issue_rows() == ""
    rename("A-101.dwg", "A-201.dwg")
    is_edited = each(true, false)
    is_deleted = each(false, true)
    if is_edited { write_file("job/A-201.dwg", "plan\ndoor\n") }
    if is_deleted { remove_file("job/A-102.dwg") }
    section = if is_deleted { "A-102.dwg K - deleted" } else { "A-102.dwg K K unchanged" }
    plan = if is_edited { plan_followed } else { "A-201.dwg D D renamed from A-101.dwg" }
    expect issue_rows() == "{section}; {plan}"
  })
}

test "both sheets can be put back while the watcher is stopped" with scenarios {
  with_taken_over_job(() => {
    watcher = start_command("watch job")
    wait(1s)
    rename("A-102.dwg", "A-101.dwg")
    wait(1s)
    watcher.signal(:kill)
    put_back("A-101.dwg", "D")
    put_back("A-102.dwg", "K")
    _ = start_command("watch job")
    wait(1s)
    rename("A-101.dwg", "A-201.dwg")
    write_file("job/A-201.dwg", "plan\ndoor\n")
    expect changed_rows(run_command("issue job").stdout) == plan_followed
  })
}

test "a sheet that's moved on from another's name is still followed from its own" with scenarios {
  with_taken_over_job(() => {
    watcher = start_command("watch job")
    wait(1s)
    rename("A-102.dwg", "A-101.dwg")
    if each(false, true) { save_in_place("A-101.dwg", "section\nstair\n") }
    if each(false, true) { restart(watcher) }
    rename("A-101.dwg", "A-202.dwg")
    write_file("job/A-202.dwg", "section\nstair\nrail\n")
    is_plan_back = each(false, true)
    if is_plan_back { put_back("A-101.dwg", "D") }
    plan = if is_plan_back { "A-101.dwg D D unchanged" } else { "A-101.dwg D - deleted" }
    expect issue_rows() == "{plan}; A-202.dwg K L revised, renamed from A-102.dwg"
  })
}

test "a sheet that's still in another's place doesn't take its letters" with scenarios {
  with_taken_over_job(() => {
    _ = start_command("watch job")
    wait(1s)
    rename("A-102.dwg", "A-101.dwg")
    put_back("A-102.dwg", "K")
    rename("A-101.dwg", "A-202.dwg")
    expect changed_rows(run_command("issue job").stdout)
      == "A-101.dwg D - deleted; A-202.dwg - A new"
  })
}

type Drafted = a | b | c | d
type Way = in_place | by_ignored_name | by_sheet_name | by_rename

// The sheets are each renamed over the first of them, or else to the name of the one before. Then
// each is put back, in the order of `mending`.
data Mistake { sheets: List<Drafted>, is_shift: Bool, mending: List<(Drafted, Way)> }

type Work = renumber(Drafted) | revise(Drafted) | blunder(Mistake) | pause
type Works = List<Work> where it.size <= 8

// Makes the mistake and undoes it, which leaves each name with the drawing that it had.
fn make_and_undo(mistake: Mistake, names: Map<Drafted, Text>) {
  sheets = Set.of(mistake.sheets).keys()
  drawings =
    Map.of(sheets, sheet => (sheet, read_file("job/{names[sheet]}") else panic("it's there")))
  var lying = Map.of(sheets, sheet => (names[sheet], sheet))
  for at in 1..sheets.size {
    to = names[sheets[if mistake.is_shift { at - 1 } else { 0 }]]
    rename(names[sheets[at]], to)
    _ = lying.swap_remove(names[sheets[at]])
    lying[to] = sheets[at]
  }

  var ways = Map.of_pairs(mistake.mending.filter(((sheet, _)) => sheets.has(sheet)))
  for sheet in sheets { _ = ways.get_or_insert(sheet, :in_place) }
  for sheet, way in ways {
    stray = lying.keys().first_where(name => lying[name] == sheet and name != names[sheet])
    if way is :by_rename and stray is some(name) {
      rename(name, names[sheet])
      _ = lying.swap_remove(name)
    } else {
      draft = match way {
        :by_ignored_name => "mend.tmp"
        :by_sheet_name => "mend.dwg"
        :in_place | :by_rename => names[sheet]
      }

      save_in_place(draft, drawings[sheet])
      if draft != names[sheet] { rename(draft, names[sheet]) }
    }

    lying[names[sheet]] = sheet
  }
}

fn check_works(works: [Work]) {
  with_office(() => {
    for name in ["c.dwg", "d.dwg"] { write_file("job/{name}", name) }
    _ = first_rows()
    _ = start_command("watch job")
    wait(1s)

    // Each sheet is renamed and edited at the end, so that only the watcher can tell which it is.
    var names = Map.of(Drafted.all, sheet => (sheet, "{sheet.name}.dwg"))
    ending = Drafted.all.flat_map(sheet => [Work.renumber(sheet), Work.revise(sheet)])
    for at, work in works + ending {
      match work {
        :renumber(sheet) => {
          rename(names[sheet], "{sheet.name}{at}.dwg")
          names[sheet] = "{sheet.name}{at}.dwg"
        }
        :revise(sheet) => save_in_place(names[sheet], "edit {at}")
        :blunder(mistake) => make_and_undo(mistake, names)
        :pause => wait(1s)
      }
    }

    expect issue_rows()
      == names.map((sheet, name) => "{name} A B revised, renamed from {sheet.name}.dwg").join("; ")
  })
}

test "mistakes that have been undone change no transmittal" (works: Works) with scenarios {
  set_time_limit(120s)
  check_works(works)
}

test "a sheet can be put back by a rename over one that has already been put back" with scenarios {
  mending: List<(Drafted, Way)> = [(:d, :in_place), (:c, :by_rename)]
  check_works([:renumber(:d), :blunder(Mistake { sheets: [:a, :c, :d], is_shift: true, mending })])
}

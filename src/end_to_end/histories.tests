// Drawn histories go through the real commands, and are checked against the model of an office.
import server/scenarios {
  read_file, remove_file, run_command, set_disk_fault, start_command, wait, write_file,
}
import ../main { with_office }
import ../office_model { Name, Office, Step, Wishes }
import ../overwrites { Overwrites }
import ../register { Register }
import ../renames { Moves }
import ./commands { changed_rows, got, issue_command, issue_rows, load_saved, marked_rows, rows }
import ./machine { keep_watcher_busy, rename, save_in_place, tree }

// The drafter may go straight on after a step, or give the watcher time to look.
type TimedSteps = List<(Step, Bool)> where it.size <= 16

fn change_files(step: Step) {
  match step {
    :save(name, drawing) => save_in_place(name.name, drawing.name)
    :rename(from, to) => rename(from.name, to.name)
    :delete(name) => remove_file("job/{name.name}")
    :issue => {}
  }
}

// Edits each file that's renamed, so that only the watcher can tell where it came from.
fn with_edits(steps: TimedSteps) -> List<(Step, Bool)> {
  var edited = List<(Step, Bool)>()
  for (step, pauses) in steps {
    edited.push((step, pauses))
    if step is :rename(_, to) { edited.push((:save(to, :detail), false)) }
  }

  edited
}

// Each row of the revision table, less the set that gave the letter.
fn revision_rows() -> List<Text> {
  saved = read_file("job/register/revisions.csv") else panic("a set was issued")
  saved.lines()[1..].map(line => {
    cells = line.split(',').list()
    "{cells[0]} {cells[1]} {cells[3]}"
  })
}

fn at_options(asked: Map<Text, Text>) -> Text {
  asked.map((name, letters) => " --at {name}={letters}").join("")
}

// Asks for every wish, and then issues a set with just those that the model grants.
fn check_wishes(edit office: Office, command: Str, wishes: Wishes) {
  wait(1s)  // The watcher saves the renames.
  (granted, refused) = office.sort_wishes(wishes, run_command("status job").stdout)
  if not refused.is_empty() {
    options = at_options(granted) + at_options(refused)
    refusal = run_command("{command}{options}")
    expect refusal.exit_code == 1 and refusal.stdout == ""
    expect refusal.stderr.count("can't issue") == refused.size
    expect refused.all((name, letters) => refusal.stderr.contains("issue {name} at {letters}:"))
    expect run_command("status job{options}") == refusal
    expect load_saved().0.set_number == office.set_count()
  }

  listed = run_command("status job{at_options(granted)}")
  result = run_command("{command}{at_options(granted)}")
  expect listed.exit_code == 0 and result.exit_code == 0
  expect rows(listed.stdout) == changed_rows(result.stdout)
  office.receive(result.stdout, at: granted)
  expect revision_rows() == office.revision_rows()
}

// Takes the steps in an office that has issued two sheets, and then issues a last set. The
// watcher's pending list is checked at each pause if `is_list_current`.
fn check_commands(steps: [(Step, Bool)], is_list_current: Bool, wishes: Wishes? = none) -> Office {
  var office = Office.new()
  for name in ["a.dwg", "b.dwg"] { remove_file("job/{name}") }
  opening: List<(Step, Bool)> = [
    (:save(:a, :plan), false),
    (:save(:b, :section), false),
    (:issue, false),
  ]
  for (step, pauses) in opening + steps + [(:issue, true)] {
    if not office.apply(step) { continue }
    change_files(step)
    if step is :issue {
      if pauses { wait(1s) }
      listed = read_file("job/register/pending.txt") else panic("the watcher writes the list")
      command = issue_command(is_first: office.revision_rows().is_empty())
      if wishes is some(tried) {
        check_wishes(edit office, command, tried)
        continue
      }

      result = run_command(command)
      expect result.exit_code == 0
      office.receive(result.stdout)
      if pauses and is_list_current { expect rows(listed) == changed_rows(result.stdout) }
      expect revision_rows() == office.revision_rows()
    }

    if pauses {
      marked = marked_rows()
      if is_list_current { expect marked == rows(run_command("status job").stdout) }
    }
  }

  office
}

fn check_pack(office: Office, set_number: Int, since: Int?) {
  dest = "out-{set_number}-{since else 0}"
  option = if since is some(number) { " --since {number}" } else { "" }
  result = run_command("pack job {set_number} {dest}{option}")
  (listed, drawings) = office.pack(set_number, since)
  expect result.exit_code == 0
  expect result.stdout.lines()[3..].map(line => line.words().list().join(" ")) == listed

  transmittal = "transmittal-{set_number.zero_pad(3)}.txt"
  var expected = Map<Text, Text?>()
  for name, drawing in drawings { expected["sheets/{name}"] = drawing }
  expected[transmittal] = read_file("job/register/{transmittal}")
  expected["contents.txt"] = result.stdout
  expect tree(dest) == expected
}

test "over any history, the watcher, status and issue agree with the model" (steps: TimedSteps)
    with scenarios {
  with_office(() => {
    _ = start_command("watch job")
    wait(1s)
    _ = check_commands(steps, is_list_current: true)
  })
}

test "over any history, a busy watcher changes no transmittal, and then catches up" (
  steps: TimedSteps,
) with scenarios {
  with_office(() => {
    _ = start_command("watch job")
    wait(1s)
    keep_watcher_busy()
    _ = check_commands(with_edits(steps), is_list_current: false)
    write_file("job/f.dwg", "roof")
    set_disk_fault(:ok)
    wait(1s)  // The stalled call takes a moment to return.
    expect marked_rows() == "f.dwg - A new"
  })
}

test "however late the watcher sees a history, it saves just the moves since the last set" (
  steps: TimedSteps,
) with scenarios {
  with_office(() => {
    watcher = start_command("watch job")
    wait(1s)
    watcher.signal(:stop)
    var office = Office.new(), register = Register {}, expected = Moves {}
    var overwrites = Overwrites.new(register, expected)
    opening: List<Step> = [:save(:a, :plan), :save(:b, :section), :save(:c, :detail), :issue]
    for step in opening + steps.map(((step, _)) => step) {
      if not office.apply(step) { continue }
      change_files(step)
      if step is :rename(from, to) {
        overwrites.note(edit expected, register, :renamed(from.name, to.name))
      }

      if step is :save(name, _) { overwrites.note(edit expected, register, :saved(name.name)) }
      if step is :issue and not issue_rows(is_first: register.set_number == 0).is_empty() {
        register = load_saved().0
        expected = Moves { after_set: register.set_number }
        overwrites = Overwrites.new(register, expected)
      }
    }

    watcher.signal(:cont)
    wait(1s)
    expect load_saved().1 == expected
  })
}

test "after any history, get and pack hand back what the model's builders were sent" (
  steps: TimedSteps,
) with scenarios {
  set_time_limit(120s)
  with_office(() => {
    _ = start_command("watch job")
    wait(1s)
    office = check_commands(steps, is_list_current: false)
    for name in Name.all {
      write_file("job/{name.name}", "unissued work")
      for letters in ["A", "B", "C"] {
        expect got(name.name, letters) == office.drawing_sent(name.name, letters)
      }
    }

    for set_number in 1..=office.set_count() {
      check_pack(office, set_number, since: none)
      for since in 1..set_number { check_pack(office, set_number, since) }
    }
  })
}

test "over any history with --at, each command agrees with the model" (
  steps: TimedSteps,
  wishes: Wishes,
) with scenarios {
  set_time_limit(120s)
  with_office(() => {
    _ = start_command("watch job")
    wait(1s)
    office = check_commands(steps, is_list_current: false, wishes)
    for name in Name.all {
      for letters in ["A", "B", "C", "D", "E"] {
        expect got(name.name, letters) == office.drawing_sent(name.name, letters)
      }
    }

    for set_number in 2..=office.set_count() { check_pack(office, set_number, set_number - 1) }
  })
}

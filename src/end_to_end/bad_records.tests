// Records that are damaged, and a register that has been lost or put back from an old backup.
import server/scenarios {
  CommandResult, read_file, remove_file, run_command, start_command, wait, write_file,
}
import ../main { with_office }
import ./commands { every_command, first_rows, issue_rows, marked_rows }
import ./machine { copy_count, has_file, register_files, rename, set_mode }
import ./old_jobs { write_set }

// Issues the first set, and returns what register.json then holds.
fn first_register() -> Text {
  _ = first_rows()
  read_file("job/register/register.json") else panic("a set was issued")
}

fn remove_records(names: [Text]) {
  for name in names { remove_file("job/register/{name}") }
}

// Has the test run twice. The register is either replaced by its backup, or lost with these files.
fn lose_or_put_back(backup: Str, lost_with: [Text] = []) {
  remove_records(["register.json"])
  if each(true, false) {
    write_file("job/register/register.json", backup)
  } else {
    remove_records(lost_with)
  }
}

fn out_of_date(evidence: Str) -> Text {
  "sheet-register: {evidence}, so the register is missing or out of date\n"
}

// Each command has to stop at once, change no record, and leave set 2's transmittal unwritten.
fn check_every_command_refuses(evidence: Str) {
  before = register_files()
  process = start_command(each(every_command))
  expect process.wait_for_exit(1s) == 1 and process.stdout() == ""
  expect process.stderr() == out_of_date(evidence)
  expect before.all((name, text) => read_file("job/register/{name}") == text)
  expect not has_file("register/transmittal-002.txt")
}

test "a damaged register is refused, and left as it is" with scenarios {
  with_office(() => {
    saved = first_register()
    damaged = each(
      "",
      "\{}",
      saved.first_bytes(90),
      saved.replace(`"A"`, `"I"`),
      saved.replace(`"set_number": 1,`, ""),
      `{"issued_at": "2027-01-07T08:00:00Z", "register": {"set_number": 1}}`,
    )
    write_file("job/register/register.json", damaged)
    result = run_command(each("issue job", "issue job --first", "status job", "watch job"))
    expect result.exit_code == 1 and result.stderr.contains("is damaged")
    expect read_file("job/register/register.json") == damaged
  })
}

test "a register whose number is too large to go on from is damaged" with scenarios {
  with_office(() => {
    write_set(
      ["A-101.dwg"],
      set_number: each(72057594037927936, 72057594037927937, Int.max_value()),
    )
    write_file("job/A-101.dwg", "plan\n")
    before = register_files()
    process = start_command(each(every_command))
    expect process.wait_for_exit(1s) == 1 and process.stdout() == ""
    expect process.stderr().contains(`register.json" is damaged`)
    expect register_files().keys().filter(name => name != ".watch-lock") == before.keys()
    expect before.all((name, text) => read_file("job/register/{name}") == text)
  })
}

test "the largest number that can be gone on from is accepted" with scenarios {
  with_office(() => {
    write_set(["A-101.dwg"], set_number: 72057594037927935)
    expect run_command("status job").stdout.starts_with("Pending for issue set 72057594037927936\n")
  })
}

test "a damaged list of moves is refused until it's removed" with scenarios {
  with_office(() => {
    _ = first_rows()
    rename("a.dwg", "c.dwg")
    write_file("job/register/moves.json", "\{")
    result = run_command(each("issue job", "status job", "watch job"))
    expect result.exit_code == 1 and result.stderr.contains(`moves.json" is damaged`)
    remove_file("job/register/moves.json")
    expect issue_rows() == "b.dwg A A unchanged; c.dwg A A renamed from a.dwg"
  })
}

test "a revision table that can't be read isn't taken for a missing one" with scenarios {
  with_office(() => {
    _ = first_rows()
    set_mode("register/revisions.csv", 0)
    result = run_command(each(every_command))
    expect result.exit_code == 1 and result.stderr.contains("revisions.csv")
  })
}

test "a row of the revision table that can't be understood stops nothing" with scenarios {
  with_office(() => {
    _ = first_rows()
    write_file(
      "job/register/revisions.csv",
      each(
        "Sheet,Revision,Since set,Status\na.dwg,A,1,current\n"
          + "Checked on site,,next week,\nPrinted 7 January\n",
        "Sheet;Revision;Since set;Status\nDetails 1,2,3,4.dwg;A;1;current\n",
        "Sheet,Revision,Copies,Since set,Status\na.dwg,A,12,1,current\n",
        "\"Sheet,Revision",
        "",
      ),
    )

    write_file("job/a.dwg", "plan and door")
    expect run_command("status job") == CommandResult {
      stdout: "Pending for issue set 2\n\nSheet  Old  New  Change\na.dwg  A    B    revised\n",
    }

    expect issue_rows() == "a.dwg A B revised; b.dwg A A unchanged"
  })
}

test "a lost register doesn't start the letters again" with scenarios {
  with_office(() => {
    _ = first_rows()
    remove_file("job/register/register.json")
    result = run_command(each("issue job", "issue job --first"))
    expect result.exit_code == 1 and result.stderr.contains("missing or out of date")
    expect read_file("job/register/register.json") is none
  })
}

test "a lost or old register is refused while any later transmittal is left" with scenarios {
  with_office(() => {
    backup = first_register()
    for drawing in ["plan, with a door", "plan, with two doors"] {
      write_file("job/a.dwg", drawing)
      _ = issue_rows()
    }

    // The first two transmittals have been filed somewhere else.
    remove_records(["transmittal-001.txt", "transmittal-002.txt"])
    lose_or_put_back(backup)
    write_file("job/a.dwg", each("plan", "another plan"))
    before = register_files()
    expect run_command(each("issue job", "issue job --first")) == CommandResult {
      exit_code: 1,
      stderr: out_of_date(`"job/register/transmittal-003.txt" already exists`),
    }

    expect register_files() == before
  })
}

test "status and watch refuse a lost or old register too" with scenarios {
  with_office(() => {
    backup = first_register()
    write_file("job/a.dwg", "plan, with a door")
    _ = issue_rows()
    lose_or_put_back(backup)
    process = start_command(each("status job", "watch job"))
    expect process.wait_for_exit(1s) == 1 and process.stdout() == ""
    expect process.stderr().contains("so the register is missing or out of date")
  })
}

test "a lost or old register is refused while the revision table shows a later set" with scenarios {
  with_office(() => {
    backup = first_register()
    write_file("job/a.dwg", "plan and door")
    _ = issue_rows()
    remove_records(["transmittal-002.txt"])
    lose_or_put_back(backup, lost_with: ["transmittal-001.txt"])
    write_file("job/a.dwg", "plan and window")
    check_every_command_refuses(`"job/register/revisions.csv" has a revision from set 2`)
  })
}

test "a lost or old register is refused while a later set is kept" with scenarios {
  with_office(() => {
    backup = first_register()
    rename("a.dwg", "c.dwg")  // So the table shows nothing from set 2.
    _ = issue_rows()
    remove_records(["transmittal-002.txt"])
    lose_or_put_back(backup, lost_with: ["transmittal-001.txt", "revisions.csv"])
    write_file("job/c.dwg", "plan and window")
    check_every_command_refuses(`"job/register/sets/set-002.txt" already exists`)
    expect copy_count() == 2
  })
}

test "a register that's lost under the watcher is reported, and isn't logged as a set"
    with scenarios {
  with_office(() => {
    backup = first_register()
    watcher = start_command("watch job")
    wait(1s)
    if each(false, true) { remove_file("job/register/transmittal-001.txt") }
    remove_file("job/register/register.json")
    expect marked_rows() == "" and watcher.stderr().contains("missing or out of date")

    write_file("job/register/register.json", backup)
    write_file("job/a.dwg", "plan, with a door")
    expect marked_rows() == "a.dwg A B revised" and not watcher.stderr().contains("set issued")
  })
}

test "a set that's issued at any moment of a status doesn't make the register look old"
    with scenarios {
  with_office(() => {
    _ = first_rows()
    write_file("job/a.dwg", "plan and door")
    process = start_command("status job")
    wait(1ms * each(0..20))
    process.signal(:stop)
    _ = issue_rows()
    process.signal(:cont)
    expect process.wait_for_exit(1m) == 0
  })
}

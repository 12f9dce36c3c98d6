// What issue and status do about a save that is under way.
import server/scenarios {
  read_file, remove_file, run_command, set_disk_fault, start_command, wait, write_file,
}
import ../main { plan_followed, with_office, with_taken_over_job }
import ./commands { changed_rows, first_rows, load_saved, rows }
import ./machine { Gap, rename }

test "an issue waits for a save that's under way" with scenarios {
  with_office(() => {
    _ = first_rows()
    remove_file("job/a.dwg")  // The drafter's program has moved the old file away.
    process = start_command("issue job")
    for part in ["plan", "plan, with", "plan, with a door"] {
      wait(300ms)
      write_file("job/a.dwg", part)
    }

    expect process.wait_for_exit(1m) == 0
    expect rows(process.stdout()) == "a.dwg A B revised; b.dwg A A unchanged"
    expect run_command("status job").stdout == "Nothing is pending for issue set 3.\n"
  })
}

test "an issue outwaits four seconds of saves, even if they keep the size" with scenarios {
  with_office(() => {
    process = start_command("issue job --first")
    for count in 1000..1014 {
      wait(300ms)
      write_file("job/a.dwg", "{count}")
    }

    expect process.wait_for_exit(1m) == 0
    expect run_command("status job").stdout == "Nothing is pending for issue set 2.\n"
  })
}

test "a sheet that's deleted during an issue is left out, or is reported in the next set"
    with scenarios {
  with_office(() => {
    set_disk_fault(:slow(100ms))
    process = start_command("issue job --first")
    wait(100ms * each(1..30) + 50ms)
    remove_file("job/b.dwg")
    expect process.wait_for_exit(1m) == 0

    // If it went too late for this set, it's reported in the next.
    outcome = (rows(process.stdout()), rows(run_command("status job").stdout))
    expect outcome == ("a.dwg - A new", "")
      or outcome == ("a.dwg - A new; b.dwg - A new", "b.dwg A - deleted")
  })
}

test "a sheet that goes or arrives while an issue waits is in that set" with scenarios {
  with_office(() => {
    _ = first_rows()
    process = start_command("issue job")
    wait(300ms)
    remove_file("job/b.dwg")
    wait(500ms)
    write_file("job/c.dwg", "roof")
    expect process.wait_for_exit(1m) == 0
    expect rows(process.stdout()) == "a.dwg A A unchanged; b.dwg A - deleted; c.dwg - A new"
  })
}

test "nothing is issued while a sheet keeps changing" with scenarios {
  with_office(() => {
    process = start_command("issue job --first")
    for size in 1..30 {
      wait(300ms)
      write_file("job/a.dwg", "x".repeat(size))
    }

    expect process.exit_code() == 1
      and process.stderr().contains(`"job/a.dwg" is still being saved`)
    expect read_file("job/register/register.json") is none
  })
}

// The drafter's program writes a draft ten times a second, for this many tenths.
fn write_draft(name: Str, tenths: Int) {
  for count in 0..tenths {
    write_file("job/{name}", "line\n".repeat(count))
    wait(100ms)
  }
}

test "a sheet that's being saved by way of ignored files isn't called deleted" with scenarios {
  with_taken_over_job(() => {
    rename("A-101.dwg", "A-101.bak")
    process = start_command(each("issue job", "status job"))
    write_draft("A-101.tmp", tenths: 20)
    rename("A-101.tmp", "A-101.dwg")
    expect process.wait_for_exit(1m) == 0
    expect changed_rows(process.stdout()) == "A-101.dwg D E revised"
  })
}

test "no sheet is called deleted while an ignored file keeps changing" with scenarios {
  with_taken_over_job(() => {
    rename("A-101.dwg", "A-101.bak")
    process = start_command(each("issue job", "status job"))
    write_draft("A-101.tmp", tenths: 48)
    expect process.exit_code() is none
    write_draft("A-101.tmp", tenths: 7)
    expect process.exit_code() == 1 and process.stdout() == ""
    expect process.stderr().contains(`"job/A-101.tmp" is still being saved`)
    expect load_saved().0.set_number == 1
  })
}

test "a save that has stalled looks like a deletion" with scenarios {
  with_taken_over_job(() => {
    rename("A-101.dwg", "A-101.bak")
    write_file("job/A-101.tmp", "pl")
    expect changed_rows(run_command(each("status job", "issue job")).stdout)
      == "A-101.dwg D - deleted"
  })
}

type Fate = untouched | edited | renamed | renamed_and_edited | missing
type Stir = grown | rewritten | added | removed | moved
type Stirs = List<(Stir, Gap)> where 8 <= it.size <= 10

table Scratch | prefix: Str | ending: Str | is_in_folder: Bool {
  temporary   | "A-101."    | ".TMP"      | true
  hidden      | ".save"     | ""          | true
  office      | "~$"        | ".dwg"      | true
  backup      | "Tower "    | ".0001.rvt" | true
  filed       | "old/"      | ".tmp"      | false
  filed_away  | ".trash/"   | ".tmp"      | false
}

test "ignored files hold up a command just while they change and a sheet would be deleted" (
  fate: Fate,
  scratch: Scratch,
  stirs: Stirs,
  is_issue: Bool,
) with scenarios {
  set_time_limit(120s)
  with_taken_over_job(() => {
    names = List.filled_by(stirs.size, at => "{scratch.prefix}{at}{scratch.ending}")
    for name in names { write_file("job/{name}", "old") }
    _ = start_command("watch job")
    wait(1s)
    if fate is :renamed | :renamed_and_edited { rename("A-101.dwg", "A-201.dwg") }
    if fate is :renamed_and_edited { write_file("job/A-201.dwg", "door") }
    if fate is :edited { write_file("job/A-101.dwg", "door") }
    if fate is :missing { remove_file("job/A-101.dwg") }

    process = start_command(if is_issue { "issue job" } else { "status job" })
    for at, (stir, gap) in stirs {
      wait(100ms + 1ms * gap)
      other = "{scratch.prefix}new {names[at].replace("/", "")}"
      match stir {
        :grown => write_file("job/{names[at]}", "older")
        :rewritten => write_file("job/{names[at]}", "new")
        :added => write_file("job/{other}", "new")
        :removed => remove_file("job/{names[at]}")
        :moved => rename(names[at], other)
      }
    }

    is_held_up = fate is :missing and scratch.is_in_folder
    expect (process.exit_code() is none) == is_held_up
    if is_held_up { write_file("job/A-101.dwg", "door") }
    expect process.wait_for_exit(2s) == 0
    expect changed_rows(process.stdout()) == match fate {
      :untouched => ""
      :edited => "A-101.dwg D E revised"
      :renamed => "A-201.dwg D D renamed from A-101.dwg"
      :renamed_and_edited => plan_followed
      :missing => if is_held_up { "A-101.dwg D E revised" } else { "A-101.dwg D - deleted" }
    }
  })
}

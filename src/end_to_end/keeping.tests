// The copies of the issued drawings, and the kept sets.
import server/scenarios {
  main_host, read_file, remove_file, run_command, start_command, wait, write_file,
}
import ../main { with_office }
import ../samples { copy_path }
import ./commands { first_rows, got, issue_rows, load_saved, rows }
import ./machine { copy_count, has_file, register_files, rename, set_mode }

test "whenever a sheet is saved during an issue, its letter and its copy are of the same bytes"
    with scenarios {
  with_office(() => {
    _ = first_rows()
    write_file("job/a.dwg", "plan and door")
    process = start_command("issue job")
    wait(500ms + 2ms * each(0..50))  // These cover its last check of the folder, and its copying.
    process.signal(:stop)
    write_file("job/a.dwg", "plan and DOOR")
    process.signal(:cont)
    expect process.wait_for_exit(1m) == 0
    expect rows(process.stdout()) == "a.dwg A B revised; b.dwg A A unchanged"

    is_pending = rows(run_command("status job").stdout) != ""
    issued = if is_pending { "plan and door" } else { "plan and DOOR" }
    expect read_file(copy_path(issued)) == issued and got("a.dwg", "B") == issued
  })
}

test "no set is made while saves that keep a sheet's size and time get between it and its copy"
    with scenarios {
  with_office(() => {
    process = start_command("issue job --first")
    for count in 1000..1100 {
      wait(100ms)
      main_host().edit_disk(disk => { disk.files["job/a.dwg"] = copy "{count}".bytes })
    }

    expect process.exit_code() == 1 and process.stdout() == ""
    expect process.stderr().contains(`"job/a.dwg" keeps changing before it can be copied`)
    expect not has_file("register/register.json") and copy_count() == 1
  })
}

test "if a copy can't be made, no letter or set number is used" with scenarios {
  with_office(() => {
    _ = first_rows()
    write_file("job/a.dwg", "x".repeat(20_000))
    before = register_files()
    main_host().edit_disk(disk => { disk.free_bytes = 10_000 })  // That's room for the register.
    result = run_command("issue job")
    expect result.exit_code == 1 and result.stdout == "" and register_files() == before

    main_host().edit_disk(disk => { disk.free_bytes = 100_000 })
    expect issue_rows() == "a.dwg A B revised; b.dwg A A unchanged"
    expect has_file("register/transmittal-002.txt")
  })
}

test "the copy of an unchanged or renamed sheet isn't read or stored again" with scenarios {
  with_office(() => {
    _ = first_rows()
    for drawing in ["plan", "section"] {
      main_host().edit_disk(disk => disk.denied.push(copy_path(drawing)))
    }

    rename("a.dwg", "c.dwg")
    expect issue_rows() == "b.dwg A A unchanged; c.dwg A A renamed from a.dwg"
    expect copy_count() == 2
  })
}

test "a drawing that goes out again doesn't rely on an old copy that's damaged" with scenarios {
  with_office(() => {
    _ = first_rows()
    write_file("job/a.dwg", "plan and door")
    _ = issue_rows()
    write_file(copy_path("plan"), "pl")
    write_file("job/a.dwg", "plan")
    expect issue_rows() == "a.dwg B C revised; b.dwg A A unchanged"
    expect read_file(copy_path("plan")) == "pl" and read_file(copy_path("plan") + "+") == "plan"
    expect got("a.dwg", "C") == "plan"
  })
}

test "a lost copy comes back, under any name and whether or not anything is pending"
    with scenarios {
  with_office(() => {
    _ = first_rows()
    remove_file(copy_path("plan"))
    if each(false, true) { rename("a.dwg", "c.dwg") }
    _ = issue_rows()
    expect read_file(copy_path("plan")) == "plan"
  })
}

test "the latest set is kept again if it's lost, whether or not anything is pending"
    with scenarios {
  with_office(() => {
    _ = first_rows()
    kept = read_file("job/register/sets/set-001.txt") else panic("the set was kept")
    remove_file("job/register/sets/set-001.txt")
    if each(false, true) { remove_file("job/register/transmittal-001.txt") }
    if each(false, true) { write_file("job/a.dwg", "plan and door") }
    _ = issue_rows()
    expect read_file("job/register/sets/set-001.txt") == kept
  })
}

test "the copies of a set that was never made are under no letter, and stop nothing"
    with scenarios {
  with_office(() => {
    _ = first_rows()
    write_file("job/a.dwg", "plan and door")
    set_mode("register/register.json", 0o444)
    expect run_command("issue job").exit_code == 1 and copy_count() == 3
    expect got("a.dwg", "B") is none
      and rows(run_command("status job").stdout) == "a.dwg A B revised"

    set_mode("register/register.json", 0o644)
    write_file(copy_path("plan and door"), each("plan and door", ""))
    drawing = each("plan and door", "plan and window")
    write_file("job/a.dwg", drawing)
    expect issue_rows() == "a.dwg A B revised; b.dwg A A unchanged" and got("a.dwg", "B") == drawing
  })
}

test "whatever fails, a letter that's given has its drawing, though the sheet is then saved over"
    with scenarios {
  set_time_limit(120s)
  with_office(() => {
    _ = first_rows()
    write_file("job/a.dwg", "plan and door")
    simulate(() => { _ = run_command("issue job") })
    scenarios.power_loss()
    was_made = load_saved().0.set_number == 2
    write_file("job/a.dwg", "plan and window")
    _ = issue_rows()
    expect got("a.dwg", "A") == "plan"
    expect got("a.dwg", "B") == if was_made { "plan and door" } else { "plan and window" }
  })
}

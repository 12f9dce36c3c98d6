// The watcher's pending list and log, and how it starts and stops.
import io
import server/scenarios {
  remove_file, run_command, set_disk_fault, start_command, wait, write_file,
}
import ../main { with_office }
import ./commands { first_rows, issue_rows, marked_rows }
import ./machine { on_machine, rename, set_mode }

test "the watcher marks and logs sheets as they're saved, put back, issued and deleted"
    with scenarios {
  with_office(() => {
    _ = first_rows()
    watcher = start_command("watch job")
    expect marked_rows() == ""
    write_file("job/a.dwg", "PLAN")
    write_file("job/a.bak", "plan")
    expect marked_rows() == "a.dwg A B revised"
    write_file("job/a.dwg", "plan")
    expect marked_rows() == ""
    write_file("job/b.dwg", "section, with a stair")
    expect marked_rows() == "b.dwg A B revised"
    write_file("job/b.dwg", "section, with two stairs")
    expect marked_rows() == "b.dwg A B revised"
    expect issue_rows() == "a.dwg A A unchanged; b.dwg A B revised"
    expect marked_rows() == ""
    remove_file("job/a.dwg")
    expect marked_rows() == "a.dwg A - deleted"

    watcher.signal(each(:int, :term, :hup))
    expect watcher.wait_for_exit(1s) == 0
    expect watcher.stderr() == """
      info: sheet pending sheet="a.dwg" old="A" new="B" change="revised"
      info: sheet no longer pending sheet="a.dwg"
      info: sheet pending sheet="b.dwg" old="A" new="B" change="revised"
      info: set issued set=2 sheets=2 new_revisions=1
      info: sheet pending sheet="a.dwg" old="A" new="-" change="deleted"
      info: sheet left pending sheet="a.dwg" old="A" new="-" change="deleted"

      """
  })
}

test "the watcher logs a pending sheet again if the reason changes" with scenarios {
  with_office(() => {
    _ = first_rows()
    write_file("job/a.dwg", "plan, with a door")
    watcher = start_command("watch job")
    wait(1s)
    remove_file("job/a.dwg")
    wait(1s)
    expect watcher.stderr() == """
      info: sheet pending sheet="a.dwg" old="A" new="B" change="revised"
      info: sheet pending sheet="a.dwg" old="A" new="-" change="deleted"

      """
  })
}

test "the watcher finds what was saved before it started, and a second one is refused"
    with scenarios {
  with_office(() => {
    _ = first_rows()
    write_file("job/a.dwg", "plan, with a door")
    _ = start_command("watch job")
    expect marked_rows() == "a.dwg A B revised"
    second = run_command("watch job")
    expect second.exit_code == 1 and second.stderr.contains("already being watched")
  })
}

test "a sheet that's saved without a pause doesn't keep others from being marked" with scenarios {
  with_office(() => {
    _ = first_rows()
    watcher = start_command("watch job")
    wait(1s)
    remove_file("job/b.dwg")
    for size in 1..30 {
      write_file("job/a.dwg", "x".repeat(size))
      wait(100ms)
    }

    expect watcher.stderr().contains(`sheet pending sheet="b.dwg"`)
  })
}

test "the watcher outlasts a full disk" with scenarios {
  with_office(() => {
    _ = first_rows()
    watcher = start_command("watch job")
    expect marked_rows() == ""
    remove_file("job/a.dwg")
    set_disk_fault(:full)
    expect marked_rows() == "" and watcher.stderr().contains("can't update the pending list")
    set_disk_fault(:ok)
    wait(30s)
    expect marked_rows() == "a.dwg A - deleted"
  })
}

test "a sheet that can't be read is reported, and the others are still marked" with scenarios {
  with_office(() => {
    _ = first_rows()
    set_mode("a.dwg", 0)
    watcher = start_command("watch job")
    wait(1s)
    write_file("job/b.dwg", "section, with a stair")
    expect marked_rows()
      == "b.dwg A B revised; ; These can't be read, so they may be pending too:; a.dwg"
    expect watcher.stderr().count("can't read a sheet") == 1
    expect run_command("status job").exit_code == 1
    set_mode("a.dwg", 0x1a4)
    expect marked_rows() == "b.dwg A B revised"
  })
}

test "the watcher says so and stops if its folder is moved" with scenarios {
  with_office(() => {
    watcher = start_command("watch job")
    wait(1s)
    on_machine(() => io.rename("job", "archive"))
    expect watcher.wait_for_exit(5s) == 1 and watcher.stderr().contains("was moved or removed")
  })
}

test "a watcher that's stopped during its first look ends cleanly" with scenarios {
  with_office(() => {
    set_disk_fault(:slow(1s))
    watcher = start_command("watch job")
    wait(each(500ms, 1500ms, 2500ms, 3500ms))
    watcher.signal(:term)
    expect watcher.wait_for_exit(5s) == 0
  })
}

test "what's done just before the watcher is stopped is still marked and remembered"
    with scenarios {
  with_office(() => {
    _ = first_rows()
    watcher = start_command("watch job")
    wait(1s)
    rename("a.dwg", "c.dwg")
    write_file("job/c.dwg", "plan, with a door")
    wait(each(0s, 100ms, 201ms))
    watcher.signal(each(:int, :term, :hup))
    expect watcher.wait_for_exit(1s) == 0
    expect watcher.stderr().contains(`sheet left pending sheet="c.dwg" old="A" new="B"`)
    expect marked_rows() == "c.dwg A B revised, renamed from a.dwg"
    expect issue_rows() == "b.dwg A A unchanged; c.dwg A B revised, renamed from a.dwg"
  })
}

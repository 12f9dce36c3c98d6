// The first set, and --first.
import io
import server/scenarios {
  CommandResult, check_all_or_nothing, read_file, remove_file, run_command, start_command, wait,
  write_file,
}
import ../main { main_as_advised, with_office }
import ./commands { first_rows, issue_rows, marked_rows }
import ./machine { has_file, on_machine, register_files }

test "the watcher works before the first set, but doesn't start the job" with scenarios {
  with_office(() => {
    _ = start_command("watch job")
    expect marked_rows() == "a.dwg - A new; b.dwg - A new"
    before = register_files()
    result = run_command("issue job")
    expect result.exit_code == 1 and result.stdout == "" and result.stderr.contains("--first")
    expect register_files() == before
    expect first_rows() == "a.dwg - A new; b.dwg - A new"
  })
}

test "a job with no sheets isn't started" with scenarios {
  with_office(() => {
    for name in ["a.dwg", "b.dwg"] { remove_file("job/{name}") }
    expect run_command("issue job --first")
      == CommandResult { stdout: "Nothing is pending for issue set 1.\n" }
    expect run_command("issue job").exit_code == 1 and register_files().is_empty()
  })
}

test "a job can't be started twice, even if there's something to issue or to finish"
    with scenarios {
  with_office(() => {
    _ = first_rows()
    write_file("job/a.dwg", each("plan", "plan and door"))
    if each(false, true) { remove_file("job/register/transmittal-001.txt") }
    if each(false, true) { remove_file("job/register/revisions.csv") }
    before = register_files()
    expect run_command("issue job --first") == CommandResult {
      exit_code: 1,
      stderr: "sheet-register: the job has already been started, so leave out --first\n",
    }

    expect register_files() == before
  })
}

test "a job whose whole register folder is lost doesn't start again" with scenarios {
  with_office(() => {
    _ = first_rows()
    write_file("job/a.dwg", "plan, with a door")
    expect issue_rows() == "a.dwg A B revised; b.dwg A A unchanged"
    on_machine(() => io.remove_tree("job/register"))
    write_file("job/a.dwg", "plan, with a window")
    expect run_command("issue job") == CommandResult {
      exit_code: 1,
      stderr: "sheet-register: \"job/register/register.json\" is missing: "
        + "put back the backup, or use --first if this is a new job\n",
    }

    expect not has_file("register")
  })
}

test "of two controllers who start a job at once, one is refused" with scenarios {
  with_office(() => {
    one = start_command("issue job --first")
    wait(each(0s, 300ms))
    other = start_command("issue job --first")
    codes = (one.wait_for_exit(1m), other.wait_for_exit(1m))
    expect codes == (0, 1) or codes == (1, 0)
    expect read_file("job/register/transmittal-001.txt") == one.stdout() + other.stdout()
    expect (one.stderr() + other.stderr()).contains("already been started")
  })
}

test "whatever fails, the first set is issued whole and once" with scenarios {
  set_time_limit(120s)
  files: List<(Str, [u8])> = [("job/a.dwg", "plan, with a door"), ("job/b.dwg", "section")]
  scenarios.run(main_as_advised, autostart: false, files: files, () => {
    check_all_or_nothing("issue job --first", reads: ["status job"])
  })
}

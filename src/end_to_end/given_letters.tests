// Bringing sheets in at the letters that they already have, by --at.
import server/scenarios {
  CommandResult, check_concurrent, read_file, remove_file, run_command, start_command, wait,
  write_file,
}
import ../main { with_files, with_office }
import ./commands {
  changed_rows, first_rows, got, link_warning, load_saved, marked_rows, refusal_report, rows,
}
import ./machine { has_file, link }
import ./old_jobs { write_set }

test "a job is taken over at the letters that status showed" with scenarios {
  files: List<(Str, [u8])> = [
    ("job/A-101.dwg", "plan\n"),
    ("job/A-102.dwg", "section\n"),
    ("job/A-103.dwg", "roof\n"),
  ]
  with_files(files, () => {
    listed = """
      Sheet      Old  New  Change
      A-101.dwg  -    D    new
      A-102.dwg  -    A    new
      A-103.dwg  -    AB   new

      """
    expect run_command("status job --at A-101.dwg=D --at A-103.dwg=AB")
      == CommandResult { stdout: "Pending for issue set 1\n\n{listed}" }
    expect not has_file("register")

    expect run_command("issue job --first --at A-101.dwg=D --at A-999.dwg=C")
      == refusal_report("A-999.dwg at C: it isn't a sheet in the folder")
    expect rows(run_command("status job").stdout)
      == "A-101.dwg - A new; A-102.dwg - A new; A-103.dwg - A new"

    result = run_command("issue job --first --at A-101.dwg=D --at A-103.dwg=AB")
    expect result.exit_code == 0 and result.stdout.ends_with(listed)
    expect result.stderr == "info: set issued set=1 sheets=3 new_revisions=3\n"
    expect read_file("job/register/transmittal-001.txt") == result.stdout
  })
}

test "the table, get and pack use a sheet's own letter, and its next change goes on from there"
    with scenarios {
  with_office(() => {
    _ = first_rows()
    write_file("job/c.dwg", "footings")
    expect changed_rows(run_command("issue job --at c.dwg=H").stdout) == "c.dwg - H new"
    expect read_file("job/register/revisions.csv")?.ends_with("c.dwg,H,2,current\r\n") == true
    write_file("job/c.dwg", "footings and piles")
    expect changed_rows(run_command("issue job").stdout) == "c.dwg H J revised"

    expect got("c.dwg", "A") is none and got("c.dwg", "H") == "footings"
    expect run_command("pack job 2 out --since 1").stdout.ends_with("New\nc.dwg  -    H\n")
    expect read_file("out/sheets/c.dwg") == "footings"
  })
}

test "a sheet joins a later set at its letter, whatever its name has in it" with scenarios {
  with_office(() => {
    write_set(["A-101.dwg"])
    write_file("job/A-101.dwg", "plan\ndoor\n")
    write_file("job/S-1 scale=50.pdf", "footings\n")
    write_file("job/S-2.pdf", "beams\n")
    expect run_command("status job --at 'S-1 scale=50.pdf=F'") == CommandResult {
      stdout: """
        Pending for issue set 2

        Sheet             Old  New  Change
        A-101.dwg         A    B    revised
        S-1 scale=50.pdf  -    F    new
        S-2.pdf           -    A    new

        """,
    }

    write_file("job/-north=B", "elevation\n")
    expect rows(run_command("issue --at -north=B=C job").stdout).starts_with("-north=B - C new;")
  })
}

test "an --at in another form, or two for one sheet, is a wrong command line" with scenarios {
  with_office(() => {
    command = each("status job", "issue job --first")
    values = "a.dwg=d a.dwg a.dwg= =D D a.dwg=D1 a.dwg=É a.dwg=D= 'a.dwg=A\tB' ''"
    repeats: List<Str> = ["a.dwg=D --at a.dwg=E", "a.dwg=D --at b.dwg=D --at a.dwg=D"]
    for value in values.split(' ').list() + repeats + ["", "c.dwg=D --at a.dwg=d"] {
      result = run_command("{command} --at {value}")
      expect result.exit_code == 2 and result.stdout == "" and result.stderr.contains("--at")
    }

    expect run_command("watch job --at a.dwg=D").exit_code == 2 and not has_file("register")
  })
}

test "status and issue refuse the same letters, whether or not anything is pending" with scenarios {
  with_office(() => {
    write_set(["A-101.dwg"])
    write_file("job/A-101.dwg", each("plan\n", "plan\ndoor\n"))
    for name in ["S-2.bak", "old/S-3.pdf"] { write_file("job/{name}", "old beams\n") }
    for command in ["status", "issue"] {
      expect run_command("{command} job --at A-101.dwg=D")
        == refusal_report("A-101.dwg at D: the latest set has that name")
      for name in ["S-2.bak", "old", "old/S-3.pdf", "a-101.dwg", "job/A-101.dwg"] {
        expect run_command("{command} job --at {name}=C")
          == refusal_report("{name} at C: it isn't a sheet in the folder")
      }
    }

    expect load_saved().0.set_number == 1 and not has_file("register/transmittal-002.txt")
  })
}

test "a link is warned of as well as refused" with scenarios {
  with_office(() => {
    link("c.dwg", target: "a.dwg")
    result = run_command(each("status job", "issue job --first") + " --at c.dwg=D")
    expect result.exit_code == 1
      and result.stderr
        == link_warning("c.dwg")
          + refusal_report("c.dwg at D: it isn't a sheet in the folder").stderr
  })
}

test "the watcher's list takes no letter from status, and goes on from the one that's issued"
    with scenarios {
  with_office(() => {
    _ = start_command("watch job")
    expect run_command("status job --at a.dwg=D").exit_code == 0
    expect marked_rows() == "a.dwg - A new; b.dwg - A new"
    expect run_command("issue job --first --at a.dwg=D").exit_code == 0
    write_file("job/a.dwg", "plan and door")
    expect marked_rows() == "a.dwg D E revised"
  })
}

test "a sheet that goes while an issue waits isn't left out of a set that asked for it"
    with scenarios {
  with_office(() => {
    process = start_command("issue job --first --at a.dwg=D")
    wait(200ms)
    remove_file("job/a.dwg")
    expect process.wait_for_exit(1m) == 1 and process.stdout() == ""
    expect not has_file("register/register.json")
  })
}

test "of two controllers who bring in one sheet at once, one is refused" with scenarios {
  with_office(() => {
    _ = first_rows()
    write_file("job/c.dwg", "footings")
    check_concurrent("issue job --at c.dwg=D", each("issue job --at c.dwg=F", "issue job"), reads: [
      "status job", "get job c.dwg A", "get job c.dwg D", "get job c.dwg F",
    ])
  })
}

test "an interrupted set is finished at its letters, even by a command that's then refused"
    with scenarios {
  with_office(() => {
    _ = first_rows()
    write_file("job/c.dwg", "footings")
    second = run_command("issue job --at c.dwg=D").stdout
    remove_file("job/register/transmittal-002.txt")
    write_file("job/a.dwg", "plan and door")
    result = run_command("issue job --at c.dwg=D")
    expect result.exit_code == 1 and result.stderr.ends_with("the latest set has that name\n")
    expect result.stdout == second and read_file("job/register/transmittal-002.txt") == second
    expect load_saved().0.set_number == 2
  })
}

test "whatever fails, a sheet that's asked for goes out at its letter and no other" with scenarios {
  set_time_limit(120s)
  with_office(() => {
    _ = first_rows()
    write_file("job/c.dwg", "footings")
    simulate(() => { _ = run_command("issue job --at c.dwg=D") })
    scenarios.power_loss()
    was_made = load_saved().0.set_number == 2
    expect run_command("issue job --at c.dwg=D").exit_code == if was_made { 1 } else { 0 }
    transmittal = read_file("job/register/transmittal-002.txt") else panic("the set is finished")
    expect changed_rows(transmittal) == "c.dwg - D new"
    expect got("c.dwg", "D") == "footings" and got("c.dwg", "A") is none
  })
}

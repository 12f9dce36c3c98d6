// These tests run the real main on a simulated machine.
import server/scenarios { CommandResult, run_command, write_file }

// Runs a test's commands in an office whose folder has two sheets.
fn with_office(scene: fn()) {
  scenarios.run(
    main,
    autostart: false,
    files: [("job/a.dwg", "plan"), ("job/b.dwg", "section")],
    scene,
  )
}

test "before the first set, every sheet is pending, and other files are ignored" with scenarios {
  with_office(() => {
    for name in ["a.bak", "a.dwl", ".hidden", "superseded/c.dwg"] { write_file("job/{name}", "x") }
    expect run_command("status job") == CommandResult {
      stdout: """
        Pending for issue set 1

        Sheet  Old  New  Change
        a.dwg  -    A    new
        b.dwg  -    A    new

        """,
    }
  })
}

test "a wrong folder or command is refused" with scenarios {
  with_office(() => {
    expect run_command("status jbo")
      == CommandResult { exit_code: 1, stderr: "sheet-register: \"jbo\": no such file or folder\n" }
    expect run_command("status").exit_code == 2
  })
}

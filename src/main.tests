// The scenes that run the real main on a simulated machine. The tests that use them are in
// end_to_end/, with a file for each subject. There, machine.tests, commands.tests and
// old_jobs.tests have the other helpers that they share.
import io
import server/scenarios { CommandResult, run_command, write_file }
import ./end_to_end/machine { on_machine }
import ./end_to_end/old_jobs { sheet_json, write_register }

// Runs a test's commands on a machine whose disk starts with these files.
pub fn with_files(files: [(Str, [u8])], scene: fn()) {
  scenarios.run(main, autostart: false, files: files, scene)
}

// Runs a test's commands in an office whose folder has two sheets.
pub fn with_office(scene: fn()) {
  with_files([("job/a.dwg", "plan"), ("job/b.dwg", "section")], scene)
}

// Runs a test's commands on a job that was taken over with its plan at D and its section at K.
pub fn with_taken_over_job(scene: fn()) {
  with_files([("job/A-101.dwg", "plan\n"), ("job/A-102.dwg", "section\n")], () => {
    expect run_command("issue job --first --at A-101.dwg=D --at A-102.dwg=K").exit_code == 0
    scene()
  })
}

// That job's row for a plan that has been renamed and edited.
pub const plan_followed = "A-201.dwg D E revised, renamed from A-101.dwg"

// Runs a test's commands on a job whose first set was issued before sets were kept.
pub fn with_existing_job(scene: fn()) {
  with_files([], () => {
    write_register(1, [
      sheet_json("A-101.dwg", "plan\n", "A", 1),
      sheet_json("A-102.dwg", "section\n", "A", 1),
    ])
    write_file(
      "job/register/transmittal-001.txt",
      "Transmittal for issue set 1\nIssued 2027-01-04 09:30:00 UTC\n\n"
        + "Sheet      Old  New  Change\nA-101.dwg  -    A    new\nA-102.dwg  -    A    new\n",
    )
    write_file("job/A-101.dwg", "plan\n")
    write_file("job/A-102.dwg", "section\n")
    scene()
  })
}

// Runs main for a controller who does as it says, and leaves out --first once there's a register.
pub fn main_as_advised() -> u8 {
  is_started = io.exists("job/register/register.json") catch _ { return 1 }
  if not is_started or not Env.args().any(arg => "{arg}" == "--first") { return main() }
  issuing.issue("job", is_first: false) catch e { return io.report(1, "{e}") }
  0
}

test "a wrong folder or command is refused" with scenarios {
  with_office(() => {
    expect run_command(each("status jbo", "issue jbo", "issue jbo --first", "watch jbo"))
      == CommandResult { exit_code: 1, stderr: "sheet-register: \"jbo\": no such file or folder\n" }
    expect not on_machine(() => io.exists("jbo"))
    expect run_command("status").exit_code == 2
  })
}

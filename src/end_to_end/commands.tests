// Runs the program's commands on the folder "job", and reads what they print.
import io
import server/scenarios { CommandResult, read_file, run_command, wait }
import ../records
import ../register { Register }
import ../renames { Moves }
import ./machine { on_machine }

pub const every_command: List<Text> = [
  "issue job", "issue job --first", "status job", "watch job", "get job a.dwg A", "pack job 1 out",
]

// The rows of a transmittal or a pending list, on one line.
pub fn rows(report: Str) -> Text {
  (_, some(body)) = report.cut_text("Change\n") else return ""
  body.lines().map(line => line.words().list().join(" ")).join("; ")
}

// The same, without the sheets that are unchanged.
pub fn changed_rows(transmittal: Str) -> Text {
  rows(transmittal).split_text("; ").filter(row => not row.ends_with("unchanged")).join("; ")
}

pub fn issue_command(is_first: Bool) -> Text {
  if is_first { "issue job --first" } else { "issue job" }
}

// Issues a set, and returns the rows of its transmittal.
pub fn issue_rows(is_first: Bool = false) -> Text {
  result = run_command(issue_command(is_first))
  expect result.exit_code == 0
  rows(result.stdout)
}

// Issues the first set.
pub fn first_rows() -> Text { issue_rows(is_first: true) }

// The rows of the watcher's pending list, once it has had time to notice a change.
pub fn marked_rows() -> Text {
  wait(1s)
  rows(read_file("job/register/pending.txt") else panic("the watcher writes the list"))
}

// What `get` prints, or none if it has no copy.
pub fn got(name: Str, letters: Str) -> Text? {
  result = run_command("get job {name} {letters}")
  if result.exit_code == 0 { return result.stdout }
  expect result.exit_code == 1 and result.stdout == "" and result.stderr.contains("no copy")
  none
}

// The register and the renames that the next command would find.
pub fn load_saved() -> (Register, Moves) {
  on_machine(() => {
    folder = io.Folder.open_to_read("job")
    register = records.load_register(folder)
    (register, records.load_moves(folder, register))
  })
}

pub fn link_warning(name: Str) -> Text {
  "warn: a link isn't a sheet, so it's left out link=\"{name}\"\n"
}

pub fn refusal_report(reason: Str) -> CommandResult {
  CommandResult { exit_code: 1, stderr: "sheet-register: can't issue {reason}\n" }
}

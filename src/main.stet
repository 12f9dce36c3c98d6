// sheet-register status FOLDER
//
// Keeps the revision letters of the drawing sheets in FOLDER.
import cli
import io
import ./register { Register }
import ./reports
import ./sheets

// Keeps the revision letters of a folder of drawing sheets.
type Command =
  | status(folder: cli.File)  // list the sheets that are pending

Command is cli.Cli

fn status(top: Path) {
  next = Register {}.next_set(sheets.read_contents(io.Folder.open_to_read(top)))
  io.write_stdout(reports.pending(next))
}

fn run(command: Command) {
  match command {
    :status(folder) => status(folder.path())
  }
}

fn main() -> u8 {
  command = cli.read<Command>("sheet-register") catch e { return cli.report(e) }
  run(command) catch e { return io.report(1, "sheet-register: {e}") }
  0
}

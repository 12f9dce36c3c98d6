// sheet-register watch|status|issue FOLDER
//
// Keeps the revision letters of the drawing sheets in FOLDER.
import cli
import io
import sockets
import ./issuing
import ./records
import ./reports
import ./sheets
import ./watching

// Keeps the revision letters of a folder of drawing sheets.
type Command =
  | watch(folder: cli.File)   // keep running, and mark sheets as pending as they're saved
  | status(folder: cli.File)  // list the sheets that are pending
  | issue(folder: cli.File)   // declare an issue set, and print its transmittal

Command is cli.Cli

// No transmittal is even composed until the register that it describes has been saved.
claim before reports.transmittal(register, _) {
  last records.save_register(_, set) returned _ and identical(set.register, register)
}

fn status(top: Path) {
  folder = io.Folder.open_to_read(top)
  var scanner = sheets.Scanner.new()
  register = records.load_register(folder)
  contents = scanner.scan(folder).whole_contents()
  next = register.next_set(contents, records.load_moves(folder, register))
  io.write_stdout(reports.pending(next))
}

fn run(command: Command) {
  match command {
    :watch(folder) =>
      _ = sockets.until_signal([:int, :term, :hup], 5s, () => watching.watch(folder.path()))
    :status(folder) => status(folder.path())
    :issue(folder) => issuing.issue(folder.path())
  }
}

fn main() -> u8 {
  command = cli.read<Command>("sheet-register") catch e { return cli.report(e) }
  run(command) catch e { return io.report(1, "sheet-register: {e}") }
  0
}

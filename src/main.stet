// sheet-register watch|status|issue|get|pack FOLDER ...
//
// Keeps the revision letters of the drawing sheets in FOLDER.
import cli
import io
import sockets
import ./copies
import ./handing_back
import ./issuing
import ./kept_sets
import ./previewing
import ./records { IssueSet }
import ./register { Register }
import ./reports
import ./revision_table
import ./sheets
import ./taking_over { Asked }
import ./watching

// Keeps the revision letters of a folder of drawing sheets.
type Command =
  | watch(folder: cli.File)  // keep running, and mark sheets as pending as they're saved
  | status(folder: cli.File, Status)  // list the sheets that are pending
  | issue(folder: cli.File, Issue)  // declare an issue set, and print its transmittal
  | get(folder: cli.File, sheet: Text, letter: Text)  // print a drawing as it was issued
  | pack(folder: cli.File, set: SetNumber, dest: cli.File, Pack)  // gather a set as it went out

type SetNumber = Int where it >= 1, "has to be a whole number from 1"

data Status {
  at: List<cli.AnyText>,  // list a sheet that joins the set at the letter that it already has
}

data Issue {
  first: Bool,            // start a new job, by making its first set
  at: List<cli.AnyText>,  // issue a sheet that joins the set at the letter that it already has
}

data Pack {
  since: SetNumber?,  // pack only what a builder who holds set N doesn't have
}

Command is cli.Cli
Status is cli.Cli { at as "--at SHEET=LETTER" }
Issue is cli.Cli { at as "--at SHEET=LETTER" }
Pack is cli.Cli { since as "--since N" }

// The register is only ever saved as it was just loaded, or as the set that follows that one.
claim before records.save_register(_, set) inside issuing.issue {
  last records.latest_set returned latest
    and ((latest is some(loaded) and identical(set, loaded) and Register.next_set never called)
      or is_next_set(set.register, latest))
}

// It's what `next_set` made of the loaded register, the sheets that were read and the saved moves,
// once `give_letters` has had it.
spec fn is_next_set(saved: Register, latest: IssueSet?) -> Bool {
  last Register.next_set(before, contents, moves) returned usual
    and last taking_over.give_letters(given, _) returned next
    and identical(given, usual)
    and identical(saved, next)
    and saved.has_changes()
    and (if latest is some(loaded) {
      identical(before, loaded.register)
    } else {
      before.set_number == 0 and before.sheets.is_empty()
    })
    and last sheets.read_settled returned settled
    and identical(contents, settled)
    and last records.load_moves returned seen
    and identical(moves, seen)
}

// A set numbered 1 is only made when the command line asks for it, and no other set is made then.
// With --first, not even the loaded set is saved again.
claim before records.save_register(_, set) {
  last cli.read<Command> returned command
    and command is :issue(_, options)
    and last records.latest_set returned latest
    and options.first == (latest is none)
    and (Register.next_set never called or options.first == (set.register.set_number == 1))
}

// A new set has each sheet that `--at` names at that letter, and no other letter is given.
claim before records.save_register(_, set) {
  Register.next_set never called
    or (last cli.read<Command> returned command
      and command is :issue(_, options)
      and last taking_over.read_asked(values) returned asked
      and values == options.at
      and taking_over.has_letters(set.register, asked)
      and last taking_over.give_letters(_, given) returned _
      and identical(given, asked))
}

// No new set is saved until each of its drawings has a copy.
claim before records.save_register(_, set) {
  Register.next_set never called
    or (last copies.keep(_, _, copied, _) returned none
      and every name, sheet in set.register.sheets {
        if sheet.is_in_set() { copied.get(name) == sheet.version.digest }
      })
}

// Only a set that has been made is kept, so a crash leaves nothing that makes the register look
// old.
claim before kept_sets.keep(_, register, _) { is_on_disk(register) }

// No transmittal is even composed until the register that it describes has been saved.
claim before reports.transmittal(register, _) {
  last records.save_register(_, set) returned _ and identical(set.register, register)
}

// The revision table is made from the register that's on the disk, and never from a pending one.
claim before revision_table.save(_, register) { is_on_disk(register) }

// A table that's there is only replaced for a new set, or for one that was found not to be kept. A
// set is kept after its table is saved, so a kept one has had its own.
claim before revision_table.save(_, register) {
  (last taking_over.give_letters returned next and identical(register, next))
    or any io.Folder.exists(_, name) returned false {
      name == "revisions.csv" or name.starts_with("sets/")
    }
}

spec fn is_on_disk(register: Register) -> Bool {
  (last records.save_register(_, set) returned _ and identical(set.register, register))
    or (records.save_register never called
      and last records.latest_set returned latest
      and latest is some(loaded)
      and identical(loaded.register, register))
}

// A transmittal's file gets the text that was just composed, under its own set's number.
claim before records.save_transmittal(_, set_number, text) {
  last reports.transmittal(described, _) returned composed
    and text == composed
    and set_number == described.set_number
}

// There's no other way to write, rename or remove a file.
claim never uses files except [
  files.read,
  io.Folder.open_or_create,
  io.Folder.lock,
  io.Folder.sync,
  io.Folder.save,
  io.Folder.save_new,
  io.Folder.make_folders,
  io.Folder.stage_with,
  io.Folder.sync_tree,
  io.Folder.rename_new,
  io.Folder.remove_tree,
]

// Each of these claims the one file that it replaces, so a transmittal is never overwritten.
claim never uses io.Folder.save except [
  records.save_register,
  revision_table.save,
  records.save_pending_list,
  records.save_moves,
]

// These claim the names that they give to new files, and none of them can replace one.
claim never uses io.Folder.save_new except [
  records.save_transmittal,
  kept_sets.keep,
  handing_back.pack,
]

// `keep` claims that it renames and removes only drafts, so a copy is never changed or removed.
claim never uses io.Folder.rename_new except [copies.keep]
claim never uses io.Folder.remove_tree except [copies.keep]
claim never uses io.Folder.stage_with except [copies.keep, handing_back.add_sheet]

fn Command.at_values(self) -> List<cli.AnyText> {
  match self {
    :status(_, options) => options.at
    :issue(_, options) => options.at
    :watch(_) | :get(_, _, _) | :pack(_, _, _, _) => []
  }
}

fn run(command: Command, asked: Asked) {
  match command {
    :watch(folder) =>
      _ = sockets.until_signal([:int, :term, :hup], 5s, () => watching.watch(folder.path()))
    :status(folder, _) => previewing.status(folder.path(), asked)
    :issue(folder, options) => issuing.issue(folder.path(), is_first: options.first, asked)
    :get(folder, sheet, letter) => handing_back.get(folder.path(), sheet, letter)
    :pack(folder, set, dest, options) =>
      handing_back.pack(folder.path(), set, dest.path(), options.since)
  }
}

fn main() -> u8 {
  command = cli.read<Command>("sheet-register") catch e { return cli.report(e) }
  if command is :pack(_, set, _, options) and options.since is some(since) and since >= set {
    return cli.report(cli.invalid("sheet-register", "--since has to be less than SET"))
  }

  asked = taking_over.read_asked(command.at_values()) catch e {
    return cli.report(cli.invalid("sheet-register", e.message))
  }

  run(command, asked) catch e { return io.report(1, "sheet-register: {e}") }
  0
}

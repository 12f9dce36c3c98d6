// The status command, which lists what an issue would change. It writes no file and takes no lock.
import io
import ./records
import ./register { Register }
import ./reports
import ./sheets
import ./taking_over { Asked }

pub fn status(top: Path, asked: Asked) {
  // It lists what `next_set` makes of the register and the sheets that it read, with the letters
  // that are asked for.
  claim before reports.pending(listed) {
    last Register.next_set(before, contents, _) returned usual
      and last taking_over.give_letters(given, letters) returned next
      and identical(given, usual)
      and identical(letters, asked)
      and identical(listed, next)
      and last records.load_register returned loaded
      and identical(before, loaded)
      and last sheets.Scan.whole_contents returned whole
      and identical(contents, whole)
  }

  folder = io.Folder.open_to_read(top)
  register = records.load_register(folder)
  contents = sheets.read_current(folder, register)
  sheets.warn_of_links(folder)
  usual = register.next_set(contents, records.load_moves(folder, register))
  io.write_stdout(reports.pending(taking_over.give_letters(usual, asked)))
}

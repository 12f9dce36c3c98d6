import system { FakeDisk }

with Fs, Disk, FileInfo, FileControl = FakeDisk.new()

// Issues this many sets, each of which revises one sheet, and files their transmittals elsewhere.
fn job_at_set(set_number: Int) -> io.Folder {
  store = open("job")
  var register = Register {}
  for number in 1..=set_number {
    register = register.next_set(Map.of_pairs([("a.dwg", "{number}")]))
    _ = publish(store, IssueSet { issued_at: Moment.epoch(), register }, :new_set)
    store.remove(transmittal_name(number))
  }

  io.Folder.open_to_read("job")
}

type SetNumber = Int where 0 <= it <= 3

// A sheet's name, as a cell.
table Name    | cell: List<u8> {
  plain       | "a.dwg".bytes
  with_commas | `"Details 1,2,3,4.dwg"`.bytes
  with_quote  | `"6"" pipe.dwg"`.bytes
  two_lines   | "\"a\nb.dwg\"".bytes
  latin1      | [0xe7]
}

// What else a person or a spreadsheet may leave in the table.
table Clutter | line: List<u8> {
  blank       | []
  short       | "Printed 7 January".bytes
  wordy       | "Checked on site,,next week,".bytes
  semicolons  | "a.dwg;D;4;current".bytes
  bare_quote  | `6" pipe`.bytes
  open_quote  | `"see Jo`.bytes
  long_note   | "\"It was\nx,D,4,current\nonce\"".bytes
  not_text    | [0xff, 0]
}

type Line = row(Name, SetNumber) | clutter(Clutter)
type Heading = first | last | removed

test "a register is refused exactly if a row of the table is from a later set" (
  set_number: SetNumber,
  lines: List<Line>,
  heading: Heading,
  has_crlf: Bool,
) {
  folder = job_at_set(set_number)
  var written = lines.map(line => match line {
    :row(name, since) => concat([name.cell, ",B,{since},current"])
    :clutter(clutter) => clutter.line
  })

  titles = copy "Sheet,Revision,Since set,Status".bytes
  match heading {
    :first => written.insert(0, concat(["\u{feff}", titles]))
    :last => written.push(titles)
    :removed => {}
  }

  ending = if has_crlf { "\r\n" } else { "\n" }
  io.save("job/register/revisions.csv", written.join(ending.bytes))
  if lines.any(line => line is :row(_, since) and since > set_number) {
    expect load_register(folder) fails error.Error { .. }
  } else {
    expect load_register(folder).set_number == set_number
  }
}

import system

// The third of three sets, which has every kind of change.
fn third_set() -> Register {
  Register {}
    .next_set(Map.of_pairs([
      ("same", "1"),
      ("edited", "2"),
      ("old", "3"),
      ("gone", "4"),
      ("back", "5"),
      ("long gone", "6"),
    ]))
    .next_set(Map.of_pairs([("same", "1"), ("edited", "7"), ("old", "3"), ("gone", "4")]))
    .next_set(Map.of_pairs([
      ("same", "1"),
      ("edited", "8"),
      ("moved", "3"),
      ("back", "9"),
      ("added", "0"),
    ]))
}

test "the transmittal lists each sheet with its old and new letters" {
  expect transmittal(third_set(), Moment.from_ms(1_799_307_115_250)) == """
    Transmittal for issue set 3
    Issued 2027-01-07 07:31:55 UTC

    Sheet   Old  New  Change
    added   -    A    new
    back    A    B    revised, restored
    edited  B    C    revised
    gone    A    -    deleted
    moved   A    A    renamed from old
    same    A    A    unchanged

    """
}

test "the pending list leaves out the sheets that haven't changed" {
  expect pending_names(third_set()) == ["added", "back", "edited", "gone", "moved"]
  expect pending(third_set()).starts_with("Pending for issue set 3\n\nSheet   Old  New  Change\n")
  expect pending(Register {}.next_set(Map())) == "Nothing is pending for issue set 1.\n"
}

test "the revision table has every name that has been issued" {
  expect revision_table(third_set()).replace("\r\n", "\n") == """
    \u{feff}Sheet,Revision,Since set,Status
    added,A,3,current
    back,B,3,current
    edited,C,3,current
    gone,A,1,withdrawn
    long gone,A,1,withdrawn
    moved,A,1,current
    old,A,1,withdrawn
    same,A,1,current

    """
}

test "a file name can't forge a row, or run as a formula" {
  register = Register {}.next_set(Map.of_pairs([("=1+1\nb  A  B", "1")]))
  expect transmittal(register, Moment.epoch()).lines().size == 5
  expect revision_table(register).contains("\"'=1+1")
}

test "names that aren't UTF-8 can be told apart" {
  // These are two Russian words, as an archive from Windows names them.
  plan = system.decode_file_name([0xcf, 0xeb, 0xe0, 0xed])
  joint = system.decode_file_name([0xd3, 0xe7, 0xe5, 0xeb])
  register = Register {}.next_set(Map.of_pairs([(plan, "1"), (joint, "2")]))
  report = each(transmittal(register, Moment.epoch()), pending(register), revision_table(register))
  expect report.contains(`\xcf\xeb\xe0\xed`) and report.contains(`\xd3\xe7\xe5\xeb`)
}

table Piece   | bytes: List<u8> {
  cedilla     | [0xe7]
  grave       | [0xe8]
  tab         | "\t".bytes
  line_break  | "\n".bytes
  replacement | "\u{fffd}".bytes
  backslash   | `\`.bytes
  like_escape | "xe7".bytes
}

type Pieces = List<Piece> where it.size <= 3

test "different names never have the same row" (names: List<Pieces>) {
  var contents = Contents()
  for pieces in names {
    middle = pieces.map(piece => piece.bytes).join([])
    contents[system.decode_file_name(concat(["a", middle, ".dwg"]))] = "1"
  }

  register = Register {}.next_set(contents)
  printed = transmittal(register, Moment.epoch()).lines()[4..]
  expect printed.size == contents.size and Set.of(printed).size == contents.size
}

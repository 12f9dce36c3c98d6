// What an issue writes and prints, and how one that was interrupted is finished.
import server/scenarios {
  CommandResult, check_all_or_nothing, check_concurrent, read_file, remove_file, run_command, wait,
  write_file,
}
import ../main { with_files, with_office, with_taken_over_job }
import ../samples { pairs }
import ./commands { first_rows, issue_rows, refusal_report, rows }

test "an issue set writes the table and the transmittal, and is logged" with scenarios {
  with_office(() => {
    expect first_rows() == "a.dwg - A new; b.dwg - A new"
    write_file("job/a.dwg", "plan, with a door")
    write_file("job/b.dwg", "section")  // It's saved again with no change.
    expect rows(run_command("status job").stdout) == "a.dwg A B revised"

    result = run_command("issue job")
    expect rows(result.stdout) == "a.dwg A B revised; b.dwg A A unchanged"
    expect result.stderr == "info: set issued set=2 sheets=2 new_revisions=1\n"
    expect read_file("job/register/transmittal-002.txt") == result.stdout
    expect read_file("job/register/revisions.csv")
      == "\u{feff}Sheet,Revision,Since set,Status\r\na.dwg,B,2,current\r\nb.dwg,A,1,current\r\n"
  })
}

test "a set has the time of its issue, and its log counts only the sheets that are in it"
    with scenarios {
  with_office(() => {
    _ = first_rows()
    remove_file("job/a.dwg")
    wait(25h)
    result = run_command("issue job")
    expect result.stdout.starts_with(
      "Transmittal for issue set 2\nIssued 2027-03-02 10:00:01 UTC\n"
    )
    expect result.stderr == "info: set issued set=2 sheets=1 new_revisions=0\n"
  })
}

test "no set is issued if nothing has changed" with scenarios {
  with_office(() => {
    _ = first_rows()
    expect run_command("issue job")
      == CommandResult { stdout: "Nothing is pending for issue set 2.\n" }
    expect read_file("job/register/transmittal-002.txt") is none
  })
}

test "renamed and deleted sheets are on the transmittal" with scenarios {
  with_office(() => {
    _ = first_rows()
    for name in ["a.dwg", "b.dwg"] { remove_file("job/{name}") }
    write_file("job/c.dwg", "plan")
    expect issue_rows() == "b.dwg A - deleted; c.dwg A A renamed from a.dwg"
  })
}

test "an edit counts wherever it is in a large sheet" with scenarios {
  with_office(() => {
    var drawing = List<u8>.filled(600_000, 'x')
    write_file("job/a.dwg", drawing)
    _ = first_rows()
    drawing[each(0, 300_000, 599_999)] = 'y'
    write_file("job/a.dwg", drawing)
    expect issue_rows() == "a.dwg A B revised; b.dwg A A unchanged"
  })
}

test "a sheet's letters go on past Z, through the saved register" with scenarios {
  with_office(() => {
    _ = first_rows()
    var previous = "A"
    for letters in "B C D E F G H J K L M N P Q R S T U V W X Y Z AA AB".words() {
      write_file("job/a.dwg", "plan {letters}")
      expect issue_rows() == "a.dwg {previous} {letters} revised; b.dwg A A unchanged"
      previous = letters
    }
  })
}

test "the next letter passes over I and O, and rolls over at Z" with scenarios {
  with_files([], () => {
    letters = pairs("101=H 102=N 103=Z 104=AZ 105=ZZ")
    for number, _ in letters { write_file("job/A-{number}.dwg", "sheet {number}\n") }
    options = letters.map((number, letter) => " --at A-{number}.dwg={letter}").join("")
    expect run_command("issue job --first{options}").exit_code == 0
    for number, _ in letters {
      write_file("job/A-{number}.dwg", "sheet {number}, revised\n")
    }

    expect run_command("status job") == CommandResult {
      stdout: """
        Pending for issue set 2

        Sheet      Old  New  Change
        A-101.dwg  H    J    revised
        A-102.dwg  N    P    revised
        A-103.dwg  Z    AA   revised
        A-104.dwg  AZ   BA   revised
        A-105.dwg  ZZ   AAA  revised

        """,
    }
  })
}

test "a deleted sheet that comes back goes on from its last letter" with scenarios {
  with_taken_over_job(() => {
    write_file("job/A-103.dwg", "roof\n")
    expect run_command("issue job --at A-103.dwg=C").exit_code == 0
    for name in ["A-102.dwg", "A-103.dwg"] { remove_file("job/{name}") }
    _ = issue_rows()
    write_file("job/A-102.dwg", "section\n")
    write_file("job/A-103.dwg", "roof and hatch\n")
    expect rows(run_command("status job").stdout)
      == "A-102.dwg K K restored; A-103.dwg C D revised, restored"
    expect run_command("status job --at A-103.dwg=C")
      == refusal_report("A-103.dwg at C: it has gone out before, and its next letter is D")
  })
}

test "two commands at once act as if one ran after the other" with scenarios {
  with_office(() => {
    _ = first_rows()
    write_file("job/a.dwg", "plan, with a door")
    check_concurrent(each("issue job", "status job"), each("issue job", "status job"), reads: [
      "status job",
    ])
  })
}

test "a set that has no transmittal is finished before the next one is issued" with scenarios {
  with_office(() => {
    first = run_command("issue job --first").stdout
    remove_file("job/register/transmittal-001.txt")
    expect run_command("issue job").stdout == first

    remove_file("job/register/transmittal-001.txt")
    write_file("job/a.dwg", "plan, with a door")
    printed = run_command("issue job").stdout
    second = read_file("job/register/transmittal-002.txt") else panic("the set was issued")
    expect read_file("job/register/transmittal-001.txt") == first and printed == first + second
    expect rows(second) == "a.dwg A B revised; b.dwg A A unchanged"
  })
}

test "whatever fails, a set is issued whole and once" with scenarios {
  set_time_limit(120s)
  with_office(() => {
    _ = first_rows()
    write_file("job/a.dwg", "plan, with a door")
    check_all_or_nothing("issue job", reads: ["status job"])
  })
}

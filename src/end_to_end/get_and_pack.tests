// Handing back what was issued.
import server/scenarios {
  CommandResult, check_concurrent, read_file, remove_file, run_command, start_command, wait,
  write_file,
}
import ../main { with_office }
import ../samples { copy_path }
import ./commands { first_rows, got, issue_rows }
import ./machine { has_file, rename, tree }

// Issues three sets, and leaves other work in the folder.
fn issue_three_sets() {
  _ = first_rows()
  write_file("job/a.dwg", "plan and door")
  write_file("job/c.dwg", "roof")
  expect issue_rows() == "a.dwg A B revised; b.dwg A A unchanged; c.dwg - A new"
  write_file("job/a.dwg", "plan and window")
  rename("b.dwg", "d.dwg")
  expect issue_rows() == "a.dwg B C revised; c.dwg A A unchanged; d.dwg A A renamed from b.dwg"
  write_file("job/a.dwg", "plan and half a stair")
  remove_file("job/c.dwg")
}

fn damage_report(path: Str) -> CommandResult {
  CommandResult { exit_code: 1, stderr: "sheet-register: \"{path}\" is damaged\n" }
}

test "get prints what went out, though the sheet has been revised, renamed or deleted"
    with scenarios {
  with_office(() => {
    issue_three_sets()
    expect issue_rows() == "a.dwg C D revised; c.dwg A - deleted; d.dwg A A unchanged"
    expect got("a.dwg", "A") == "plan" and got("a.dwg", "B") == "plan and door"
    expect got("b.dwg", "A") == "section" and got("d.dwg", "A") == "section"
    expect run_command("get job c.dwg A") == CommandResult { stdout: "roof" }
  })
}

test "get has no copy of a pair that was never issued" with scenarios {
  with_office(() => {
    expect got("a.dwg", "A") is none and not has_file("register")
    issue_three_sets()
    expect run_command("get job a.dwg D")
      == CommandResult { exit_code: 1, stderr: "sheet-register: no copy of a.dwg at D\n" }
    for (name, letters) in [
      ("b.dwg", "B"),
      ("A.dwg", "A"),
      ("a.dwg", "a"),
      ("a.dwg", "I"),
      ("../job/a.dwg", "A"),
    ] {
      expect got(name, letters) is none
    }
  })
}

test "get hands back any bytes" with scenarios {
  with_office(() => {
    drawing = List<u8>.filled_by(each(0, 600_000), at => u8(at % 251))
    write_file("job/a.dwg", drawing)
    _ = first_rows()
    process = start_command("get job a.dwg A")
    expect process.wait_for_exit(1m) == 0 and process.stdout_bytes() == drawing
  })
}

test "get names a damaged copy, which issue leaves until it's removed" with scenarios {
  with_office(() => {
    _ = first_rows()
    write_file(copy_path("plan"), each("", "pla", "plaN", "plan\n", "section"))
    _ = issue_rows()
    expect run_command("get job a.dwg A") == damage_report(copy_path("plan"))
    remove_file(copy_path("plan"))
    expect got("a.dwg", "A") is none
    _ = issue_rows()
    expect got("a.dwg", "A") == "plan"
  })
}

test "a damaged kept set stops get only if no other set has the pair" with scenarios {
  with_office(() => {
    issue_three_sets()
    path = "job/register/sets/set-002.txt"
    write_file(path, (read_file(path) else panic("the set was kept")).replace(`"B"`, `"A"`))
    expect got("a.dwg", "A") == "plan" and got("b.dwg", "A") == "section"
    expect run_command("get job a.dwg B") == damage_report(path)
  })
}

test "a pack has a set as it went out, though its transmittal has been filed" with scenarios {
  with_office(() => {
    issue_three_sets()
    transmittal = read_file("job/register/transmittal-002.txt")
    remove_file("job/register/transmittal-002.txt")
    before = tree("job")
    contents = """
      Pack of issue set 2

      Sheet  Old  New
      a.dwg  -    B
      b.dwg  -    A
      c.dwg  -    A

      """
    expect run_command("pack job 2 out") == CommandResult { stdout: contents }
    expected: List<(Text, Text?)> = [
      ("contents.txt", contents),
      ("sheets/a.dwg", "plan and door"),
      ("sheets/b.dwg", "section"),
      ("sheets/c.dwg", "roof"),
      ("transmittal-002.txt", transmittal),
    ]
    expect tree("out") == Map.of_pairs(expected)

    write_file("out/sheets/b.dwg", "section, marked up")
    expect tree("job") == before and got("b.dwg", "A") == "section"
  })
}

test "a pack goes only in a folder that's empty" with scenarios {
  with_office(() => {
    _ = first_rows()
    name = each("notes.txt", ".hidden", "sheets/a.dwg")
    write_file("out/{name}", "mine")
    before = tree("out")
    expect run_command("pack job 1 out")
      == CommandResult { exit_code: 1, stderr: "sheet-register: \"out\" isn't empty\n" }
    expect run_command("pack job 1 out/{name}").exit_code == 1 and tree("out") == before

    remove_file("out/{name}")
    expect run_command("pack job 1 out").exit_code == if name == "sheets/a.dwg" { 1 } else { 0 }
  })
}

test "pack names all that has no copy, and writes nothing" with scenarios {
  with_office(() => {
    issue_three_sets()
    expect run_command("pack job 4 out")
      == CommandResult { exit_code: 1, stderr: "sheet-register: no copy of issue set 4\n" }
    for drawing in ["plan and door", "roof"] { remove_file(copy_path(drawing)) }
    expect run_command("pack job 2 out") == CommandResult {
      exit_code: 1,
      stderr: "sheet-register: no copy of a.dwg at B, c.dwg at A\n",
    }

    expect tree("out") is none and run_command("pack job 1 out").exit_code == 0
  })
}

test "pack names a damaged copy or kept set, and writes nothing" with scenarios {
  with_office(() => {
    _ = first_rows()
    path = each(copy_path("plan"), copy_path("section"), "job/register/sets/set-001.txt")
    write_file(path, ((read_file(path) else panic("it was kept")).bytes) + "\n")
    expect run_command("pack job 1 out") == damage_report(path) and tree("out") is none
  })
}

test "a copy that's damaged at any moment of a pack isn't packed" with scenarios {
  with_office(() => {
    _ = first_rows()
    process = start_command("pack job 1 out")
    wait(2ms * each(0..30))
    process.signal(:stop)
    write_file(copy_path("section"), "SECTION")
    process.signal(:cont)
    if process.wait_for_exit(1m) == 0 {
      expect read_file("out/sheets/b.dwg") == "section"
    } else {
      expect process.stderr() == damage_report(copy_path("section")).stderr
        and process.stdout() == ""
      expect read_file("out/sheets/b.dwg") is none and read_file("out/contents.txt") is none
    }
  })
}

test "whatever fails, a pack that has its contents.txt is whole" with scenarios {
  set_time_limit(120s)
  with_office(() => {
    _ = first_rows()
    expect run_command("pack job 1 whole").exit_code == 0
    var exit_code = 1
    simulate(() => { exit_code = run_command("pack job 1 out").exit_code })
    scenarios.power_loss()
    if exit_code == 0 or read_file("out/contents.txt") is not none {
      expect (tree("whole") else panic("it was packed")).all(
        (name, text) => read_file("out/{name}") == text
      )
    }
  })
}

test "of two packs into one folder at once, one is refused" with scenarios {
  with_office(() => {
    issue_three_sets()
    check_concurrent("pack job 1 out", "pack job 2 out")
  })
}

test "get and pack work at any moment of an issue, and beside the watcher" with scenarios {
  with_office(() => {
    _ = first_rows()
    _ = start_command("watch job")
    write_file("job/a.dwg", "plan and door")
    process = start_command("issue job")
    wait(500ms + 4ms * each(0..50))
    process.signal(:stop)
    expect got("a.dwg", "A") == "plan" and run_command("pack job 1 out").exit_code == 0

    // The new set is there whole or not at all, and it's there before its transmittal is.
    is_packed = run_command("pack job 2 next").exit_code == 0
    expect is_packed or not has_file("register/transmittal-002.txt")
    expect got("a.dwg", "B") == read_file("next/sheets/a.dwg")
    expect got("a.dwg", "B") == if is_packed { "plan and door" } else { none }
    process.signal(:cont)
    expect process.wait_for_exit(1m) == 0
  })
}

test "a pack since a set has just what that set didn't, and lists what has gone" with scenarios {
  with_office(() => {
    issue_three_sets()
    _ = issue_rows()
    for drawing in ["plan", "roof"] { remove_file(copy_path(drawing)) }  // Neither is packed.
    expect run_command("pack job 4 out --since 1") == CommandResult {
      stdout: """
        Pack of issue set 4 since set 1

        Sheet  Old  New
        a.dwg  A    D
        b.dwg  A    -
        d.dwg  -    A

        """,
    }

    expect tree("out")?.keys()
      == ["contents.txt", "sheets/a.dwg", "sheets/d.dwg", "transmittal-004.txt"]
  })
}

test "a pack since a set that's no different has just the headings" with scenarios {
  with_office(() => {
    _ = first_rows()
    for (from, to) in [("a.dwg", "c.dwg"), ("c.dwg", "a.dwg")] {
      rename(from, to)
      _ = issue_rows()
    }

    expect run_command("pack job 3 job/out --since 1")
      == CommandResult { stdout: "Pack of issue set 3 since set 1\n\nSheet  Old  New\n" }
    expect has_file("out/sheets") and has_file("out/transmittal-003.txt")
  })
}

test "pack names each of its two sets that wasn't kept" with scenarios {
  with_office(() => {
    issue_three_sets()
    remove_file("job/register/sets/set-001.txt")
    (set, since, missing) = each((3, 1, "1"), (4, 2, "4"), (4, 1, "1 or 4"))
    expect run_command("pack job {set} out --since {since}")
      == CommandResult { exit_code: 1, stderr: "sheet-register: no copy of issue set {missing}\n" }
    expect tree("out") is none
  })
}

test "SET and N are whole numbers from 1, and N is less than SET" with scenarios {
  with_office(() => {
    issue_three_sets()
    wrong = each(
      "0 out",
      "-1 out",
      "1.5 out",
      "B out",
      "2",
      "2 out --since 0",
      "2 out --since x",
      "2 out --since 2",
      "2 out --since 3",
      "2 out --since",
    )
    result = run_command("pack job {wrong}")
    expect result.exit_code == 2 and result.stdout == "" and tree("out") is none
  })
}

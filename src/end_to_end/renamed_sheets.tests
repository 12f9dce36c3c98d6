// Which sheet a file is taken for, once sheets have been renamed.
import server/scenarios { remove_file, run_command, start_command, wait, write_file }
import ../main { with_office, with_taken_over_job }
import ../samples { pairs }
import ./commands { first_rows, issue_rows, marked_rows, refusal_report, rows }
import ./machine { rename }

const both_renamed = "A-201.dwg K K renamed from A-102.dwg; A-202.dwg D D renamed from A-101.dwg"

// Lists what's pending when the folder has just these sheets, and the watcher has saved these
// renames. Each is written as in "201=plan" or "201=101".
fn pending_rows(sheets: Str, seen: Str) -> Text {
  for name in ["A-101.dwg", "A-102.dwg"] { remove_file("job/{name}") }
  for number, drawing in pairs(sheets) { write_file("job/A-{number}.dwg", "{drawing}\n") }
  moves = pairs(seen).map((to, from) => "\"A-{to}.dwg\": \"A-{from}.dwg\"").join(", ")
  write_file("job/register/moves.json", "\{\"after_set\": 1, \"issued_names\": \{{moves}}}")
  rows(run_command("status job").stdout)
}

test "a sheet that's renamed and edited goes on from its letter, even if the watcher has stopped"
    with scenarios {
  with_office(() => {
    _ = first_rows()
    watcher = start_command("watch job")
    wait(1s)
    rename("a.dwg", "c.dwg")
    write_file("job/c.dwg", "plan, with a door")
    wait(each(0s, 1s))
    rename("c.dwg", "d.dwg")
    expect marked_rows() == "d.dwg A B revised, renamed from a.dwg"
    watcher.signal(:kill)
    expect rows(run_command("status job").stdout) == "d.dwg A B revised, renamed from a.dwg"
    expect issue_rows() == "b.dwg A A unchanged; d.dwg A B revised, renamed from a.dwg"
  })
}

test "a save that swaps files is an edit, and doesn't lose track of a rename" with scenarios {
  with_office(() => {
    _ = first_rows()
    _ = start_command("watch job")
    wait(1s)
    rename("b.dwg", "c.dwg")
    temporary = each("save.tmp", "sedX4k2")
    for name in ["a", "c"] {
      write_file("job/{temporary}", "a new {name}")
      rename("{name}.dwg", "{name}.bak")
      rename(temporary, "{name}.dwg")
    }

    // It's issued at once, before the watcher has had its pause.
    expect issue_rows() == "a.dwg A B revised; c.dwg A B revised, renamed from b.dwg"
  })
}

test "a renamed sheet that's deleted and written again is still that sheet" with scenarios {
  with_office(() => {
    _ = first_rows()
    _ = start_command("watch job")
    wait(1s)
    rename("a.dwg", "c.dwg")
    remove_file("job/c.dwg")
    if each(false, true) { expect marked_rows() == "a.dwg A - deleted" }
    write_file("job/c.dwg", "roof")
    expect issue_rows() == "b.dwg A A unchanged; c.dwg A B revised, renamed from a.dwg"
  })
}

test "a letter stays with its name when sheets are renumbered onto each other's" with scenarios {
  with_office(() => {
    _ = first_rows()
    _ = start_command("watch job")
    wait(1s)
    rename("b.dwg", "c.dwg")
    rename("a.dwg", "b.dwg")
    expect issue_rows() == "a.dwg A - deleted; b.dwg A B revised; c.dwg - A new"
  })
}

test "a letter stays with its name without the watcher too" with scenarios {
  with_taken_over_job(() => {
    expect pending_rows("102=plan 103=section", seen: "")
      == "A-101.dwg D - deleted; A-102.dwg K L revised; A-103.dwg - A new"
  })
}

test "a sheet that's renamed onto a withdrawn name doesn't take it back to an earlier letter"
    with scenarios {
  with_taken_over_job(() => {
    remove_file("job/A-102.dwg")
    _ = issue_rows()
    rename("A-101.dwg", "A-102.dwg")
    expect rows(run_command("status job").stdout)
      == "A-101.dwg D - deleted; A-102.dwg K L revised, restored"
  })
}

test "names that differ in case are two sheets" with scenarios {
  with_office(() => {
    _ = first_rows()
    remove_file("job/a.dwg")
    write_file("job/a.DWG", "plan, with a door")
    expect issue_rows() == "a.DWG - A new; a.dwg A - deleted; b.dwg A A unchanged"
  })
}

test "an edited sheet isn't followed by way of a name that isn't a sheet's" with scenarios {
  with_office(() => {
    _ = first_rows()
    _ = start_command("watch job")
    wait(1s)
    between = each("a.bak", "a.0001.rvt")
    rename("a.dwg", between)
    rename(between, "c.dwg")
    write_file("job/c.dwg", "plan, with a door")
    expect issue_rows() == "a.dwg A - deleted; b.dwg A A unchanged; c.dwg - A new"
  })
}

test "a move into a subfolder and another out of it aren't one rename" with scenarios {
  with_office(() => {
    write_file("job/superseded/c.dwg", "roof")
    _ = first_rows()
    _ = start_command("watch job")
    wait(1s)
    rename("a.dwg", "superseded/a.dwg")
    rename("superseded/c.dwg", "c.dwg")
    expect marked_rows() == "a.dwg A - deleted; c.dwg - A new"
    expect issue_rows() == "a.dwg A - deleted; b.dwg A A unchanged; c.dwg - A new"
  })
}

test "unedited sheets keep their letters if the watcher saw only the first rename" with scenarios {
  with_taken_over_job(() => {
    watcher = start_command("watch job")
    wait(1s)
    rename("A-101.dwg", "A-201.dwg")
    watcher.signal(:term)
    expect watcher.wait_for_exit(1s) == 0
    rename("A-201.dwg", "A-202.dwg")
    rename("A-102.dwg", "A-201.dwg")
    expect run_command("issue job --at A-202.dwg=E") == refusal_report(
      "A-202.dwg at E: its drawing hasn't changed since it went out, so it stays at D"
    )
    expect issue_rows() == both_renamed
  })
}

test "a file with a missing sheet's drawing is that sheet, whatever the watcher took it for"
    with scenarios {
  with_taken_over_job(() => {
    expect pending_rows("201=plan", seen: "201=102")
      == "A-102.dwg K - deleted; A-201.dwg D D renamed from A-101.dwg"
    expect pending_rows("201=section 202=plan", seen: each("201=101", "201=101 202=102"))
      == both_renamed
  })
}

test "a watched sheet that's edited carries on its letters, unless another sheet needs its file"
    with scenarios {
  with_taken_over_job(() => {
    (sheets, seen, other) = each(
      ("102=section 201=door 301=plan", "201=101", "A-301.dwg - A new"),
      ("201=section 202=section", "201=101 202=102", "A-202.dwg K K renamed from A-102.dwg"),
      ("201=section 202=section", "201=101", "A-202.dwg K K renamed from A-102.dwg"),
      ("201=section 202=stair", "201=101 202=102", "A-202.dwg K L revised, renamed from A-102.dwg"),
    )

    expect pending_rows(sheets, seen) == "A-201.dwg D E revised, renamed from A-101.dwg; {other}"
  })
}

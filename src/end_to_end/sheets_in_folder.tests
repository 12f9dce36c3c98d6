// Which of the files in the folder are sheets.
import server/scenarios { CommandResult, run_command, start_command, wait, write_file }
import ../main { with_office }
import ./commands { changed_rows, first_rows, issue_rows, link_warning, marked_rows, rows }
import ./machine { link }
import ./old_jobs { write_set }

test "before the first set, every sheet is pending, and other files are ignored" with scenarios {
  with_office(() => {
    for name in ["a.bak", "a.dwl", ".hidden", "superseded/c.dwg"] { write_file("job/{name}", "x") }
    expect run_command("status job") == CommandResult {
      stdout: """
        Pending for issue set 1

        Sheet  Old  New  Change
        a.dwg  -    A    new
        b.dwg  -    A    new

        """,
    }
  })
}

test "none of the names that NOTES.md lists is a sheet, in either case" with scenarios {
  with_office(() => {
    _ = first_rows()
    _ = start_command("watch job")
    wait(1s)
    names = ".a.dwg ~a.dwg Thumbs.db desktop.ini plot.log a.dwg~ "
      + "a.bak a.tmp a.swp a.lck a.dwl a.dwl2 a.sv$ a.ac$ "
      + "a.skb a.bpn a.0001.rvt a.0012.rfa"
    for name in names.words() {
      for spelling in [name.lower_ascii(), name.upper_ascii()] { write_file("job/{spelling}", "x") }
    }

    expect marked_rows() == ""
    expect run_command("issue job").stdout == "Nothing is pending for issue set 2.\n"
  })
}

test "a name that's only like an ignored one is a sheet" with scenarios {
  with_office(() => {
    _ = first_rows()
    name = each("a~1.dwg", "a.tmp.dwg", "a.dwl3", "bak", "site-plot.log", "plot.log.pdf", "a.ini")
    write_file("job/{name}", "x")
    expect rows(run_command("status job").stdout) == "{name} - A new"
  })
}

test "backups aren't sheets, and one that was issued is reported as deleted, once" with scenarios {
  with_office(() => {
    write_set(["A-101.rvt", "Site.skb"])
    write_file("job/A-101.0001.rvt", "plan\n")
    names = "A-101.rvt Door.0012.RFA Plan.BPN Site.skb A.102.rvt A.10003.rvt A.1004.dwg"
    for name in names.words() { write_file("job/{name}", name) }
    expect run_command("status job") == CommandResult {
      stdout: """
        Pending for issue set 2

        Sheet        Old  New  Change
        A-101.rvt    A    B    revised
        A.10003.rvt  -    A    new
        A.1004.dwg   -    A    new
        A.102.rvt    -    A    new
        Site.skb     A    -    deleted

        """,
    }

    expect issue_rows().ends_with("A.102.rvt - A new; Site.skb A - deleted")
    write_file("job/A-101.rvt", "plan and window")
    expect issue_rows().ends_with("A.102.rvt A A unchanged")
  })
}

test "a backup that was issued doesn't pass for the old name of a sheet that's like it"
    with scenarios {
  with_office(() => {
    write_set(["Site.skb", "Site.skp"])
    for name in ["Site.skb", "Yard.skp"] { write_file("job/{name}", "plan\n") }
    expect issue_rows() == "Site.skb A - deleted; Yard.skp A A renamed from Site.skp"
  })
}

test "a linked drawing is left out with one warning, however long the issue waits" with scenarios {
  with_office(() => {
    link("S-201.dwg", target: "a.dwg")
    process = start_command("issue job --first")
    for drawing in ["plan, with", "plan, with a door"] {
      wait(400ms)
      write_file("job/a.dwg", drawing)
    }

    expect process.wait_for_exit(1m) == 0
    expect rows(process.stdout()) == "a.dwg - A new; b.dwg - A new"
    expect process.stderr()
      == link_warning("S-201.dwg") + "info: set issued set=1 sheets=2 new_revisions=2\n"
    expect run_command(each("status job", "issue job")) == CommandResult {
      stdout: "Nothing is pending for issue set 2.\n",
      stderr: link_warning("S-201.dwg"),
    }
  })
}

type Kind = file | folder | link_to_file | link_to_folder | broken_link

table Candidate | file_name: Str | is_sheet_name: Bool {
  drawing       | "c.dwg"        | true
  model         | "d.rvt"        | true
  bare          | "e"            | true
  backup        | "d.0001.rvt"   | false
  hidden        | ".f.dwg"       | false
}

test "whatever could be taken for a sheet is either listed or warned of, once" (
  drawn: List<(Candidate, Kind)>,
  is_issue: Bool,
) with scenarios {
  with_office(() => {
    _ = first_rows()
    kinds = Map.of_pairs(drawn)
    var listed = List<Text>(), warnings = ""
    for candidate in Candidate.all {
      kind = kinds.get(candidate) else continue
      name = candidate.file_name
      match kind {
        :file => write_file("job/{name}", name)
        :folder => write_file("job/{name}/a.dwg", name)
        :link_to_file => link(name, target: "a.dwg")
        :link_to_folder => link(name, target: "register")
        :broken_link => link(name, target: "gone.dwg")
      }

      if not candidate.is_sheet_name or kind is :folder { continue }
      if kind is :file { listed.push("{name} - A new") } else { warnings.add(link_warning(name)) }
    }

    result = run_command(if is_issue { "issue job" } else { "status job" })
    expect result.exit_code == 0 and changed_rows(result.stdout) == listed.join("; ")
    expect result.stderr.cut_text("info: set issued").0 == warnings
  })
}

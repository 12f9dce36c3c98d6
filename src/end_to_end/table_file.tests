// When revisions.csv is written, and when it is left with its notes.
import io
import server/scenarios { CommandResult, read_file, remove_file, run_command, write_file }
import ../main { with_office, with_taken_over_job }
import ./commands { first_rows, issue_rows }
import ./machine { has_file, on_machine, register_files, rename }

const table_path = "job/register/revisions.csv"

// How far the latest set got. The last two are for a job from before sets were kept.
table Progress    | has_own_table: Bool | is_kept: Bool | has_copies: Bool {
  register_saved  | false               | false         | true
  table_saved     | true                | false         | true
  filed           | true                | true          | true
  old_and_stopped | false               | false         | false
  old_and_filed   | true                | false         | false
}

type Notes = below | above | beside | with_semicolons | alone

fn annotate(saved: Str, notes: Notes) -> Text {
  match notes {
    :below => "{saved}Printed 7 January\n"
    :above => "6\" pipe\n{saved.trim_prefix("\u{feff}")}"
    :beside => saved.replace("\r\n", ",checked\n")
    :with_semicolons => saved.replace(",", ";")
    :alone => "Printed 7 January\n"
  }
}

test "a deleted revision table is written again, even if nothing is pending" with scenarios {
  with_office(() => {
    _ = first_rows()
    write_file("job/a.dwg", "plan, with a door")
    _ = issue_rows()
    before = register_files()
    remove_file("job/register/revisions.csv")
    expect run_command("status job").exit_code == 0 and not has_file("register/revisions.csv")
    expect run_command("issue job")
      == CommandResult { stdout: "Nothing is pending for issue set 3.\n" }
    expect register_files() == before
  })
}

test "a revision table that has been annotated is left until the next set" with scenarios {
  with_office(() => {
    _ = first_rows()
    write_file("job/register/revisions.csv", "Printed 7 January\n")
    expect issue_rows() == "" and read_file("job/register/revisions.csv") == "Printed 7 January\n"
  })
}

test "notes in the revision table outlast an issue that only writes a filed transmittal again"
    with scenarios {
  with_taken_over_job(() => {
    annotated = (read_file(table_path) else panic("a set was issued")) + "Printed 7 January\n"
    write_file(table_path, annotated)
    transmittal = read_file("job/register/transmittal-001.txt")
    remove_file("job/register/transmittal-001.txt")
    (command, exit_code) = each(("issue job", u8(0)), ("issue job --at A-101.dwg=F", u8(1)))
    result = run_command(command)
    expect result.exit_code == exit_code and transmittal == result.stdout
    expect read_file("job/register/transmittal-001.txt") == transmittal
    expect read_file(table_path) == annotated
  })
}

test "an issue that makes no set replaces the table just if it's left from an earlier set"
    with scenarios {
  set_time_limit(120s)
  with_office(() => {
    _ = first_rows()
    earlier = read_file(table_path) else panic("a set was issued")
    match each("revised", "renamed", "deleted") {
      "revised" => write_file("job/a.dwg", "plan and door")
      "renamed" => rename("a.dwg", "c.dwg")
      else => remove_file("job/a.dwg")
    }

    transmittal = run_command("issue job").stdout
    own = read_file(table_path) else panic("a set was issued")
    (progress, notes) = (each(Progress.all), each(Notes.all))
    annotated = annotate(if progress.has_own_table { own } else { earlier }, notes)
    write_file(table_path, annotated)
    remove_file("job/register/transmittal-002.txt")
    if not progress.is_kept { remove_file("job/register/sets/set-002.txt") }
    if not progress.has_copies {
      for name in ["sets", "drawings"] { on_machine(() => io.remove_tree("job/register/{name}")) }
    }

    expect run_command(each("issue job", "issue job --at b.dwg=F")).stdout == transmittal

    // Without a kept set, a table that can't be understood doesn't show which set it's from. It's
    // replaced if the set was surely interrupted, and otherwise left.
    is_unclear = not progress.is_kept and notes is :with_semicolons | :alone
    is_left = if is_unclear { not progress.has_copies } else { progress.has_own_table }
    expect read_file(table_path) == if is_left { annotated } else { own }
  })
}

test "whatever fails, a set that's made ends with its own table" with scenarios {
  set_time_limit(120s)
  with_office(() => {
    _ = first_rows()
    write_file(table_path, annotate(read_file(table_path) else panic("a set was issued"), :below))
    remove_file("job/a.dwg")
    simulate(() => { _ = run_command("issue job") })
    scenarios.power_loss()
    _ = issue_rows()
    expect read_file(table_path)
      == "\u{feff}Sheet,Revision,Since set,Status\r\na.dwg,A,1,withdrawn\r\nb.dwg,A,1,current\r\n"
  })
}

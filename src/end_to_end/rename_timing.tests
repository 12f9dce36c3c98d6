// The watcher saves each rename in time for an issue, and counts it toward the right set.
import server/scenarios { remove_file, run_command, start_command, wait, write_file }
import ../main { plan_followed, with_office, with_taken_over_job }
import ./commands { changed_rows, first_rows, issue_rows, load_saved, marked_rows, rows }
import ./machine { Gap, keep_watcher_busy, open_and_close, rename, set_mode }
import ./old_jobs { write_set }

test "a move that was seen before the last set isn't used again" with scenarios {
  with_office(() => {
    _ = first_rows()
    _ = start_command("watch job")
    wait(1s)
    rename("a.dwg", "c.dwg")
    wait(1s)
    rename("c.dwg", "c.bak")
    write_file("job/a.dwg", "plan, redrawn")
    expect issue_rows() == "a.dwg A B revised; b.dwg A A unchanged"
    remove_file("job/a.dwg")
    write_file("job/c.dwg", "roof")
    expect marked_rows() == "a.dwg B - deleted; c.dwg - A new"
  })
}

test "saved renames count only toward the set that they were seen for" with scenarios {
  with_office(() => {
    write_set(["A-101.dwg"])
    write_file("job/A-201.dwg", "section\n")
    after_set = each(0, 1, 2, 5)
    write_file(
      "job/register/moves.json",
      "\{\"after_set\":{after_set}," + `"issued_names":{"A-201.dwg":"A-101.dwg"}}`,
    )

    expect rows(run_command(each("status job", "issue job")).stdout)
      == if after_set == 1 {
        "A-201.dwg A B revised, renamed from A-101.dwg"
      } else {
        "A-101.dwg A - deleted; A-201.dwg - A new"
      }
  })
}

test "a rename that the watcher only sees after the set isn't taken for a later one"
    with scenarios {
  with_office(() => {
    _ = first_rows()
    watcher = start_command("watch job")
    wait(1s)
    watcher.signal(:stop)
    rename("a.dwg", "c.dwg")
    write_file("job/a.dwg", "roof")
    expect issue_rows() == "a.dwg A B revised; b.dwg A A unchanged; c.dwg - A new"
    watcher.signal(:cont)
    wait(1s)
    rename("c.dwg", "d.dwg")
    remove_file("job/a.dwg")
    expect issue_rows() == "a.dwg B - deleted; b.dwg A A unchanged; d.dwg A A renamed from c.dwg"
  })
}

test "a rename at any moment of an issue is followed, in that set or the next" with scenarios {
  with_office(() => {
    _ = first_rows()
    _ = start_command("watch job")
    write_file("job/b.dwg", "section, with a stair")
    wait(1s)
    process = start_command("issue job")
    wait(500ms + 2ms * each(0..35))  // These cover its last check of the folder, and its saves.
    process.signal(:stop)
    rename("a.dwg", "c.dwg")
    write_file("job/c.dwg", "plan, with a door")
    rename("c.dwg", "d.dwg")
    wait(1s)
    process.signal(:cont)
    expect process.wait_for_exit(1m) == 0

    followed = "d.dwg A B revised, renamed from a.dwg"
    outcome = (rows(process.stdout()), issue_rows())
    expect outcome == ("b.dwg A B revised; {followed}", "")
      or outcome == ("a.dwg A A unchanged; b.dwg A B revised", "b.dwg B B unchanged; {followed}")
  })
}

test "finishing a set doesn't lose the renames that have been saved since" with scenarios {
  with_office(() => {
    _ = first_rows()
    first = start_command("watch job")
    wait(1s)
    rename("a.dwg", "c.dwg")
    write_file("job/c.dwg", "plan, with a door")
    first.signal(:term)
    expect first.wait_for_exit(1s) == 0
    _ = start_command("watch job")
    wait(1s)
    remove_file("job/register/transmittal-001.txt")
    expect issue_rows().ends_with("b.dwg A A unchanged; c.dwg A B revised, renamed from a.dwg")
  })
}

test "a rename is followed while the watcher is busy reading another sheet" with scenarios {
  with_office(() => {
    _ = first_rows()
    _ = start_command("watch job")
    wait(1s)
    keep_watcher_busy()
    rename("a.dwg", "c.dwg")
    write_file("job/c.dwg", "plan, with a door")
    expect issue_rows() == "b.dwg A A unchanged; c.dwg A B revised, renamed from a.dwg"
  })
}

test "a rename is followed while another sheet keeps being opened and closed" with scenarios {
  with_taken_over_job(() => {
    _ = start_command("watch job")
    wait(1s)
    open_and_close("A-102.dwg")
    rename("A-101.dwg", "A-201.dwg")
    write_file("job/A-201.dwg", "plan\ndoor\n")
    process = start_command("issue job")
    for _ in 0..80 {
      wait(50ms)
      open_and_close("A-102.dwg")
    }

    expect process.exit_code() == 0 and changed_rows(process.stdout()) == plan_followed
  })
}

type Bustle = opened | mode_set | saved | created | renamed | backed_up
type Bustles = List<(Bustle, Gap)> where 1 <= it.size <= 4
type Lead = Int where 0 <= it <= 2500  // in milliseconds

// Takes the steps in turn, over and over, for just that long. None of them touches A-101.dwg.
fn bustle(steps: Bustles, milliseconds: Int) {
  var left = milliseconds, count = 0
  while left > 0 {
    (step, gap) = steps[count % steps.size]
    match step {
      :opened => open_and_close("A-102.dwg")
      :mode_set => set_mode("A-102.dwg", 0o644)
      :saved => write_file("job/A-102.dwg", "section {count}")
      :created => write_file("job/S-{count % 3}.dwg", "footings")
      :renamed => for (from, to) in [("102", "302"), ("302", "102")] {
        rename("A-{from}.dwg", "A-{to}.dwg")
      }
      :backed_up => write_file("job/A-102.bak", "section {count}")
    }

    wait(1ms * min(gap, left))
    (left, count) = (left - gap, count + 1)
  }
}

test "whatever is happening to other files, a rename is saved before an issue could need it" (
  steps: Bustles,
  lead: Lead,
) with scenarios {
  set_time_limit(120s)
  with_taken_over_job(() => {
    _ = start_command("watch job")
    wait(1s)
    bustle(steps, lead)
    rename("A-101.dwg", "A-201.dwg")
    bustle(steps, 400)  // An issue that starts now waits for half a second.
    expect load_saved().1.issued_names.get("A-201.dwg") == "A-101.dwg"
  })
}

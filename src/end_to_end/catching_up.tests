// A job that was started before drawings were kept.
import server/scenarios {
  CommandResult, check_all_or_nothing, read_file, remove_file, run_command, write_file,
}
import ../main { with_existing_job, with_office }
import ../samples { copy_path }
import ./commands { got, issue_rows }
import ./machine { has_file }
import ./old_jobs { sheet_json, write_register, write_set }

test "an existing job catches up, and its sets are handed back" with scenarios {
  with_existing_job(() => {
    expect run_command("issue job")
      == CommandResult { stdout: "Nothing is pending for issue set 2.\n" }

    // The next set was interrupted once its register was saved.
    write_register(
      2,
      sheets: [
        sheet_json("A-101.dwg", "plan and door\n", "B", 2, was: "A"),
        sheet_json("A-102.dwg", "section\n", "A", 1, was: "A"),
        sheet_json("A-103.dwg", "roof\n", "A", 2),
      ],
      issued_at: "2027-01-06T16:00:00Z",
    )
    write_file("job/A-101.dwg", "plan and door\n")
    write_file("job/A-103.dwg", "roof\n")
    finished = run_command("issue job")
    expect finished.exit_code == 0 and finished.stdout == """
      Transmittal for issue set 2
      Issued 2027-01-06 16:00:00 UTC

      Sheet      Old  New  Change
      A-101.dwg  A    B    revised
      A-102.dwg  A    A    unchanged
      A-103.dwg  -    A    new

      """

    write_file("job/A-101.dwg", "plan, door and half a stair\n")
    expect got("A-101.dwg", "A") == "plan\n" and got("A-101.dwg", "C") is none
    headings = "\n\nSheet      Old  New\n"
    expect run_command("pack job 1 tender") == CommandResult {
      stdout: "Pack of issue set 1{headings}A-101.dwg  -    A\nA-102.dwg  -    A\n",
    }

    expect run_command("pack job 2 update --since 1") == CommandResult {
      stdout: "Pack of issue set 2 since set 1{headings}A-101.dwg  A    B\nA-103.dwg  -    A\n",
    }

    refused = run_command("pack job 2 tender")
    expect refused.exit_code == 1 and refused.stdout == "" and refused.stderr.contains("empty")
  })
}

test "a job that catches up keeps its transmittal word for word" with scenarios {
  with_office(() => {
    write_set(["A-101.dwg"])
    write_file("job/A-101.dwg", "plan\n")
    expect issue_rows() == ""
    write_file("job/register/transmittal-001.txt", "Sent by post\n")
    expect issue_rows() == "" and run_command("pack job 1 out").exit_code == 0
    expect read_file("out/transmittal-001.txt") == "Transmittal for issue set 1\n"
  })
}

test "a drawing that was saved over before the job caught up is never packed" with scenarios {
  with_existing_job(() => {
    write_file("job/A-101.dwg", "plan and door\n")
    if each(false, true) {
      _ = issue_rows()
      expect got("A-102.dwg", "A") == "section\n"
    }

    result = run_command("pack job 1 tender")
    expect result.exit_code == 1 and result.stdout == "" and result.stderr.contains("no copy")
    expect got("A-101.dwg", "A") is none
  })
}

test "a backup that was issued is copied, if it's still as it was" with scenarios {
  with_office(() => {
    write_set(["Site.skb"])
    kind = each("as issued", "edited", "folder")
    write_file(
      if kind == "folder" { "job/Site.skb/x" } else { "job/Site.skb" },
      if kind == "edited" { "site" } else { "plan\n" },
    )
    expect issue_rows() == "Site.skb A - deleted"
    expect has_file(copy_path("plan\n").trim_prefix("job/")) == (kind == "as issued")
  })
}

test "a set that was interrupted is finished and kept, even if a drawing is gone" with scenarios {
  with_office(() => {
    write_set(["A-101.dwg"])
    remove_file("job/register/transmittal-001.txt")
    write_file("job/A-101.dwg", "plan and door\n")
    result = run_command("issue job")
    expect result.exit_code == 0 and result.stdout.count("Transmittal for issue set") == 2
    expect got("A-101.dwg", "A") is none and got("A-101.dwg", "B") == "plan and door\n"
  })
}

test "whatever fails, a job that catches up ends with its set and its copies" with scenarios {
  set_time_limit(120s)
  with_office(() => {
    write_set(["A-101.dwg"])
    write_file("job/A-101.dwg", "plan\n")
    check_all_or_nothing("issue job", reads: ["get job A-101.dwg A"])
  })
}

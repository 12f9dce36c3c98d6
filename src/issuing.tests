import file_details
import system { FakeDisk, FakeLog, FakeStdout }

fn office() -> FakeDisk {
  var disk = FakeDisk.new()
  disk.files["job/a.dwg"] = "plan".bytes
  disk
}

with Fs, Disk, FileInfo, FileControl = office(),
  Log = FakeLog.new(),
  Stdout, Console = FakeStdout.new()

// A save drafts a hidden file, and then publishes it, which syncs it and gives it its name.
fn is_register_saved() -> Bool {
  Disk.draft(name: "register.json") called
    and Disk.publish.calls.size == Disk.draft.calls.size
    and every Disk.publish(_, _, _) returned outcome { outcome is :done }
}

test "the register is fully written before the transmittal is begun or printed" {
  issue("job", is_first: true)
  expect Disk.draft(name: "transmittal-001.txt") called and Stdout.write_unbuffered called
  expect before Disk.draft(_, name, _, _) {
    if name == "transmittal-001.txt" { is_register_saved() }
  }

  expect before Stdout.write_unbuffered(_, _) { is_register_saved() }
}

test "there's no transmittal if the register can't be written" {
  Disk.publish.answer_next(:failed(each(:full, :other)))
  expect issue("job", is_first: true) fails io.Error { path: "job/register/register.json", .. }
  expect io.list_names("job/register") == ["drawings"]
  expect Stdout.out.is_empty() and Log.lines.is_empty()
}

test "a sheet that can't be read stops the issue, and isn't taken as deleted" {
  issue("job", is_first: true)
  file_details.chmod("job/a.dwg", 0)
  expect issue("job", is_first: false) fails io.Error { path: "job/a.dwg", reason: :denied, .. }
  expect not io.exists("job/register/transmittal-002.txt")
}

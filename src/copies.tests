import system { FakeDisk }
import ./samples { copy_path, digest }

with Fs, Disk, FileInfo, FileControl = FakeDisk.new()

fn save_sheets(drawings: [(Text, Text)]) {
  for (name, drawing) in drawings { Fs.files["job/{name}"] = copy drawing.bytes }
}

// Keeps the sheets as they were read, whatever they now hold.
fn keep_as_read(drawings: [(Text, Text)]) -> Text? {
  contents = Map.of(drawings, ((name, drawing)) => (name, digest(drawing)))
  keep(io.Folder.open_to_read("job"), records.open("job"), contents, trusted: Set())
}

// What each file below FOLDER/register holds.
fn stored() -> List<Text> {
  Fs.files
    .filter_map((path, bytes) => if path.contains("/register/") {
      bytes.utf8_lossy()
    } else {
      none
    })
    .sorted()
}

const job: List<(Text, Text)> = [("a.dwg", "plan"), ("b.dwg", "section"), ("c.dwg", "plan")]

test "each drawing is stored once, whatever its names" {
  save_sheets(job)
  expect keep_as_read(job) is none and stored() == ["plan", "section"]
  expect Fs.files[copy_path("plan")] == "plan".bytes

  Fs.free_bytes = 0
  io.rename("job/b.dwg", "job/d.dwg")
  expect keep_as_read([("a.dwg", "plan"), ("d.dwg", "section")]) is none
}

test "a sheet that has changed or gone since it was read gets no copy, and the others do" {
  save_sheets(job)
  save_sheets([("b.dwg", each("SECTION", "sec", "section and stair", ""))])
  if each(false, true) { io.remove("job/b.dwg") }
  expect keep_as_read(job) == "b.dwg" and stored() == ["plan"]
}

test "a full disk is left with no part of a copy" {
  save_sheets(job)
  Fs.free_bytes = each(0..11)
  expect keep_as_read(job) fails io.Error { reason: :full, .. }
  expect stored() == []
}

test "the drafts of a run that was killed aren't trusted or left" {
  save_sheets(job)
  for drawing in ["plan", "roof"] { Fs.files["job/register/.drafts/{digest(drawing)}"] = [] }
  expect keep_as_read(job) is none and stored() == ["plan", "section"]
}

test "whenever a run fails, the next one's copies outlast a power cut" {
  save_sheets(job)
  Fs.failing_changes = [each(0..25)]
  _ = keep_as_read(job) catch _ { none }
  Fs.failing_changes = []
  expect keep_as_read(job) is none
  Disk.restart(each(0..10))
  for drawing in ["plan", "section"] { expect Fs.files.get(copy_path(drawing)) == drawing.bytes }
}

test "a damaged copy is left as it is, and a good one is made beside it, once" {
  save_sheets(job)
  Fs.files[copy_path("plan")] = "pla".bytes
  Fs.files[copy_path("plan") + "+"] = "PLAN".bytes
  for _ in 0..2 { expect keep_as_read(job) is none }
  expect stored() == ["PLAN", "pla", "plan", "section"]
  expect Fs.files[copy_path("plan") + "++"] == "plan".bytes
}

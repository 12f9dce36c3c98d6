import system { FakeDisk }

with Fs, Disk, FileInfo, FileControl = FakeDisk.new()

fn first_set(names: [Text]) -> Register {
  Register {}.next_set(Map.of(names, name => (name, "hash of {name}")))
}

fn keep_in_job(register: Register, transmittal: [u8]) -> io.Folder {
  keep(records.open("job"), register, () => copy transmittal)
  io.Folder.open_to_read("job")
}

test "a kept set reads back, whatever its names and its transmittal hold" (
  names: List<Text>,
  transmittal: List<u8>,
) {
  register = first_set(names)
  folder = keep_in_job(register, transmittal)
  expect load(folder, 1) == KeptSet { listing: Listing.of(register), transmittal }
  expect load(folder, 2) is none and numbers(folder) == [1]
}

test "a set is only kept once" {
  _ = keep_in_job(first_set(["a.dwg"]), "as it was sent")
  folder = keep_in_job(first_set(["a.dwg"]), "with a note")
  expect load(folder, 1)?.transmittal == "as it was sent".bytes
}

test "a kept set with any byte changed, or cut short anywhere, is damaged" {
  folder = keep_in_job(first_set(["a.dwg"]), "Transmittal\n")
  saved = io.read("job/register/sets/set-001.txt")
  for at in 0..saved.size {
    var changed = copy saved
    changed[at] ^= 3  // That turns an A into a B.
    for damaged in [changed, copy saved[..at]] {
      io.save("job/register/sets/set-001.txt", damaged)
      expect load(folder, 1) fails error.Error { .. }
    }
  }
}

test "a kept set doesn't pass for another" {
  folder = keep_in_job(first_set(["a.dwg"]), "Transmittal\n")
  io.rename("job/register/sets/set-001.txt", "job/register/sets/set-002.txt")
  expect load(folder, 2) fails error.Error { .. }
}

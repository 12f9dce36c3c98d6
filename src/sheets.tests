import system { FakeDisk }

fn office() -> FakeDisk {
  var disk = FakeDisk.new()
  for name in ["a.dwg", "b.dwg"] { disk.files["job/{name}"] = name.bytes }
  disk
}

with Fs, Disk, FileInfo, FileControl = office()

test "a sheet that goes between the listing and the reading isn't taken as unreadable" {
  folder = io.Folder.open_to_read("job")
  var scanner = Scanner.new()
  Disk.open.answer_next(:failed(:missing))
  expect scanner.scan(folder).whole_contents().keys() == ["b.dwg"]
}

import system { FakeDisk }

fn office() -> FakeDisk {
  var disk = FakeDisk.new()
  for name in ["a.dwg", "b.dwg"] { disk.files["job/{name}"] = name.bytes }
  disk
}

with Fs, Disk, FileInfo, FileControl = office()

test "a sheet that goes between the listing and the reading isn't taken as unreadable" {
  folder = io.Folder.open_to_read("job")
  var scanner = Scanner.new()
  Disk.open.answer_next(:failed(:missing))
  expect scanner.scan(folder).whole_contents().keys() == ["b.dwg"]
}

test "whatever it's a copy of, a name is a backup's just if its ending says so" {
  stem = each("A-101", "A.2027", "Site.skb", "façade.0001.rvt")
  (middle, is_numbered) = each(
    ("", false),
    (".0001", true),
    (".9990", true),
    (".102", false),
    (".10003", false),
    ("-0001", false),
    (".00a1", false),
    (".+001", false),
    (".0001.x", false),
  )
  ending = each("rvt", "rfa", "skb", "bpn", "dwg", "skp", "rvt2", "askb")
  is_backup = ending is "skb" | "bpn"
    or (ending is "rvt" | "rfa" and (is_numbered or (middle == "" and stem == "A.2027")))
  name = "{stem}{middle}.{ending}"
  expect is_sheet_name(each(name, name.upper_ascii())) == not is_backup
}

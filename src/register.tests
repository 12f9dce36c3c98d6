import ./samples { pairs }

fn issue_each(folders: [Str]) -> Register {
  var register = Register {}
  for text in folders { register = register.next_set(pairs(text)) }
  register
}

// Issues each folder in turn, and describes the last set.
fn last_set(folders: [Str]) -> Text {
  register = issue_each(folders)
  var lines = List<Text>()
  for name, sheet in register.sheets {
    if sheet.event is :absent { continue }
    old_letters = sheet.old_revision?.text() else "-"
    lines.push("{name} {old_letters}>{sheet.version.revision} {sheet.event}")
  }

  lines.sorted().join(", ").replace(":", "").replace(`"`, "")
}

test "new sheets start at A" { expect last_set(["a=1 b=2"]) == "a ->A added, b ->A added" }

test "only a sheet whose contents changed gets a new letter" {
  expect last_set(["a=1 b=2", "a=3 b=2"]) == "a A>B stayed, b A>A stayed"
  expect issue_each(["a=1", "a=2"]).has_changes()
  expect not issue_each(["a=1", "a=2", "a=2"]).has_changes()
}

test "going back to the contents of an older set is a new revision" {
  expect last_set(["a=1", "a=2", "a=1"]) == "a B>C stayed"
}

test "a deleted sheet is reported once" {
  expect last_set(["a=1 b=2", "b=2"]) == "a A>A deleted, b A>A stayed"
  expect issue_each(["a=1", ""]).has_changes()
  expect last_set(["a=1 b=2", "b=2", "b=2"]) == "b A>A stayed"
}

test "a deleted sheet that comes back goes on from its last letter" {
  expect last_set(["a=1", "a=2", "", "a=2"]) == "a B>B restored"
  expect last_set(["a=1", "a=2", "", "", "a=3"]) == "a B>C restored"
}

test "a renamed sheet keeps its letter" {
  expect last_set(["a=1", "a=2", "b=2"]) == "a B>B renamed_to(b), b B>B renamed_from(a)"
  expect last_set(["a=1", "b=1", "b=2"]) == "b A>B stayed"
}

test "a sheet can be renamed back to a name that it had" {
  expect last_set(["a=1", "b=1", "a=1"]) == "a A>A renamed_from(b), b A>A renamed_to(a)"
  expect last_set(["a=1", "b=1", "b=2", "a=2"]) == "a B>B renamed_from(b), b B>B renamed_to(a)"
}

test "a copy is a new sheet, even if the original is then edited" {
  expect last_set(["a=1", "a=2", "a=3 b=2"]) == "a B>C stayed, b ->A added"
}

test "sheets with the same contents pair up one to one" {
  expect last_set(["a=1", "b=1 c=1"]) == "a A>A renamed_to(b), b A>A renamed_from(a), c ->A added"
  expect last_set(["a=1 b=1", "c=1"]) == "a A>A renamed_to(c), b A>A deleted, c A>A renamed_from(a)"
}

test "a name that's still in the folder is the same sheet" {
  expect last_set(["a=1 b=2", "a=2 b=1"]) == "a A>B stayed, b A>B stayed"
  expect last_set(["a=1 b=2", "b=1"]) == "a A>A deleted, b A>B stayed"
}

test "a rename onto an old name doesn't reuse that name's letters" {
  expect last_set(["a=1 b=3", "a=2 b=3", "b=3", "a=3"]) == "a B>C restored, b A>A deleted"
}

test "a sheet that can't take an old name doesn't hide the rename of one that's like it" {
  expect last_set(["a=0 b=1 c=1", "a=0 b=2 c=2", "a=0 b=0", "c=0"])
    == "a A>A deleted, b C>C renamed_to(c), c C>C renamed_from(b)"
}

// Few names and few contents, so that names come back and sheets are often alike.
type Name = a | b | c | d
type Drawing = plan | section | detail

test "over any history, a name and a letter stand for one drawing" (
  history: List<List<(Name, Drawing)>>,
) {
  var register = Register {}, previous = Contents(), prints = Map<(Text, Text), Digest>()
  for files in history {
    var contents = Contents()
    for (name, drawing) in files { contents[name.name] = drawing.name }
    register = register.next_set(contents)
    expect register.has_changes() == (contents != previous)
    for name, digest in contents {
      letters = register.sheets[name].version.revision.text()
      expect prints.get_or_insert((name, letters), digest) == digest
    }

    previous = contents
  }
}

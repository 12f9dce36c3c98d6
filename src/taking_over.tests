import ./renames { Moves }
import ./reports
import ./samples { pairs }

// The pending rows, or the refusal, for a job whose latest set has "kept" and "old" at B, and which
// has withdrawn "gone" at C. The watcher has seen "old" move to "moved".
fn outcome(folder: Str, at: Str) -> Text {
  var register = Register {}
  for set in ["kept=1 old=2 gone=3", "kept=4 old=5 gone=6", "kept=4 old=5 gone=7", "kept=4 old=5"] {
    register = register.next_set(pairs(set))
  }

  usual = register.next_set(pairs(folder), Moves { issued_names: pairs("moved=old") })
  next = give_letters(usual, pairs(at)) catch e { return "{e}" }
  reports.pending(next).lines()[3..].map(line => line.words().list().join(" ")).join("; ")
}

test "a new sheet comes in at any letter, and the others are as usual" {
  letters = each("A", "D", "Z", "AB", "ZZZZZZZZZZZZZZZZZZZZ")
  expect outcome("kept=8 old=5 x=9 y=9", at: "x={letters}")
    == "kept B C revised; x - {letters} new; y - A new"
}

test "a name that's no sheet, or is in the latest set, is refused" {
  name = each("never", "gone", "old")
  expect outcome("kept=4", at: "{name}=F")
    == "can't issue {name} at F: it isn't a sheet in the folder"

  letters = each("B", "C", "F")
  expect outcome(each("kept=4 old=5", "kept=8 old=5"), at: "kept={letters}")
    == "can't issue kept at {letters}: the latest set has that name"
}

test "no sheet comes in at an I or an O" {
  letters = each("I", "O", "AI", "OA")
  expect outcome("x=9", at: "x={letters}")
    == "can't issue x at {letters}: no revision has an I or an O"
}

test "a changed sheet that's restored or renamed can skip ahead" {
  expect outcome("kept=4 old=5 gone=9", at: "gone=D") == "gone C D revised, restored"
  expect outcome("kept=4 old=5 gone=9", at: "gone=AA") == "gone C AA revised, restored"
  expect outcome("kept=4 moved=9", at: "moved=F") == "moved B F revised, renamed from old"
}

test "a changed sheet can't stay or go back, even to the letter that its drawing once had" {
  letters = each("A", "B", "C")
  expect outcome(each("gone=9", "gone=6"), at: "gone={letters}")
    == "can't issue gone at {letters}: it has gone out before, and its next letter is D"
  expect outcome("moved=9", at: "moved=B")
    == "can't issue moved at B: it has gone out before, and its next letter is C"
}

test "an unchanged sheet that's restored or renamed can only keep its letter" {
  expect outcome("kept=4 moved=5 gone=7", at: "gone=C moved=B")
    == "gone C C restored; moved B B renamed from old"

  (name, kept) = each(("gone", "C"), ("moved", "B"))
  letters = each("A", "F")
  expect outcome("kept=4 moved=5 gone=7", at: "{name}={letters}")
    == "can't issue {name} at {letters}: its drawing hasn't changed since it went out, "
      + "so it stays at {kept}"
}

test "a later letter doesn't make a rename of what's usually a restored name" {
  expect outcome("kept=4 gone=5", at: "gone=F") == "gone C F revised, restored; old B - deleted"
}

test "each sheet that's refused is named" {
  expect outcome("kept=4 x=9 y=9", at: "kept=D x=D y=O")
    == "can't issue kept at D: the latest set has that name; "
      + "can't issue y at O: no revision has an I or an O"
}

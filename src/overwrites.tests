import ./samples { pairs }

// The sheets that files a and b are taken for after these sightings, in a set that has both.
fn sheets_after(sightings: [Sighting]) -> (Text?, Text?) {
  register = Register {}.next_set(pairs("a=plan b=section"))
  var moves = Moves { after_set: 1 }
  var overwrites = Overwrites.new(register, moves)
  for sighting in sightings { overwrites.note(edit moves, register, sighting) }
  (moves.sheet_at(register, "a"), moves.sheet_at(register, "b"))
}

test "a rename over another sheet is undone by a save under each name, in either order" {
  (first, second) = each(("a", "b"), ("b", "a"))
  expect sheets_after([:renamed("b", "a")]).0 == "b"
  expect sheets_after([:renamed("b", "a"), :saved(first)]).0 == "b"
  (at_a, at_b) = sheets_after([:renamed("b", "a"), :saved(first), :saved(second)])
  expect at_a == "a" and at_b == "b"
}

// The watcher isn't told of a set if events are lost, or if it's issued from another machine.
test "an overwrite from before the latest set is never undone" {
  first = Register {}.next_set(Map.of_pairs([("a", "plan"), ("b", "section")]))
  var moves = Moves { after_set: 1 }
  var overwrites = Overwrites.new(first, moves)
  overwrites.note(edit moves, first, :renamed("a", "c"))
  overwrites.note(edit moves, first, :renamed("b", "c"))

  second = first.next_set(Map.of_pairs([("c", "section")]), moves)
  moves = Moves { after_set: 2 }
  overwrites.note(edit moves, second, :saved("c"))
  overwrites.note(edit moves, second, :renamed("c", "d"))
  expect moves.issued_names == Map.of_pairs([("d", "c")])
}

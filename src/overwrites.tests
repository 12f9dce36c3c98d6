import ./samples { pairs }

// The sheets that files a and b are taken for after these sightings, in a set that has both.
fn sheets_after(sightings: [Sighting]) -> (Text?, Text?) {
  register = Register {}.next_set(pairs("a=plan b=section"))
  var moves = Moves { after_set: 1 }
  var overwrites = Overwrites.new(register, moves)
  for sighting in sightings { overwrites.note(edit moves, register, sighting) }
  (moves.sheet_at(register, "a"), moves.sheet_at(register, "b"))
}

test "a rename over another sheet is undone by a save under each name, in either order" {
  (first, second) = each(("a", "b"), ("b", "a"))
  expect sheets_after([:renamed("b", "a")]).0 == "b"
  expect sheets_after([:renamed("b", "a"), :saved(first)]).0 == "b"
  (at_a, at_b) = sheets_after([:renamed("b", "a"), :saved(first), :saved(second)])
  expect at_a == "a" and at_b == "b"
}

// The watcher isn't told of a set if events are lost, or if it's issued from another machine.
test "an overwrite from before the latest set is never undone" {
  first = Register {}.next_set(Map.of_pairs([("a", "plan"), ("b", "section")]))
  var moves = Moves { after_set: 1 }
  var overwrites = Overwrites.new(first, moves)
  overwrites.note(edit moves, first, :renamed("a", "c"))
  overwrites.note(edit moves, first, :renamed("b", "c"))

  second = first.next_set(Map.of_pairs([("c", "section")]), moves)
  moves = Moves { after_set: 2 }
  overwrites.note(edit moves, second, :saved("c"))
  overwrites.note(edit moves, second, :renamed("c", "d"))
  expect moves.issued_names == Map.of_pairs([("d", "c")])
}

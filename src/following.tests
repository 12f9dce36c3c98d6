import system { FakeDisk, FakeLog }
import ./records { IssueSet }
import ./samples { pairs }

with Fs, Disk, FileInfo, FileControl = FakeDisk.new(), Log = FakeLog.new()

// Issues a set with these sheets. The follower only learns of it from `register_saved`.
fn issue(sheets: Str) {
  store = records.open("job")
  folder = io.Folder.open_to_read("job")
  register = records.load_register(folder)
  next = register.next_set(pairs(sheets), records.load_moves(folder, register))
  _ = records.publish(store, IssueSet { issued_at: Moment.epoch(), register: next }, :new_set)
}

fn event(kind: unix.ChangeKind, name: Str = "", move_id: Int = 0) -> List<unix.Change> {
  [unix.Change { id: 1, kind, move_id, name: name.bytes }]
}

fn renamed(from: Str, to: Str) -> List<unix.Change> {
  event(:moved_away, from, move_id: 1) + event(:moved_here, to, move_id: 1)
}

fn register_saved() -> List<unix.Change> { event(:moved_here, records.register_path) }

fn saved_moves() -> Map<Text, Text> {
  folder = io.Folder.open_to_read("job")
  records.load_moves(folder, records.load_register(folder)).issued_names
}

test "an overwrite from before the latest set is never undone" {
  issue("a=plan b=section")
  var follower = Follower.start("job")
  follower.follow(renamed("a", "c") + renamed("b", "c"))

  // The watcher isn't told of a set if events are lost, or if it's issued from another machine.
  issue("c=section")
  if each(false, true) { follower.follow(register_saved()) }
  follower.follow(event(:written, "c") + renamed("c", "d"))
  expect saved_moves() == pairs("d=c")
}

test "a rename before a set is saved counts toward the next, unless its name may have been filled" {
  issue("a=plan b=section")
  var follower = Follower.start("job")
  (between, moves) = each(
    (List<unix.Change>(), "c=a"),
    (event(:written, "a"), "c=a"),
    (event(:created, "a"), ""),
    (event(:written, "a") + event(:created, "a"), ""),
    (event(:events_lost), ""),
    (renamed("a", "d"), "d=a"),
  )

  issue("a=plan b=stair")
  follower.follow(renamed("a", "c") + between + register_saved())
  expect saved_moves() == pairs(moves)
}

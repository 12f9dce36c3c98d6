// Revision letters: A to Z, then AA, AB and onward, without I and O.

pub type Revision { pub readonly letters: List<u8> }
  claim not @letters.is_empty() and every letter in @letters { is_allowed(letter) },
    "must be capital letters other than I and O"

// I and O are left out because they look like 1 and 0 on a print.
fn is_allowed(letter: u8) -> Bool { letter is 'A'..='Z' and letter != 'I' and letter != 'O' }

pub fn Revision.first() -> Revision {
  claim result.letters == ['A']

  Revision { letters: ['A'] }
}

// Shorter revisions come first, and those of one length are in alphabetical order.
pub fn Revision.is_before(self, other: Revision) -> Bool {
  @letters.size < other.letters.size
    or (@letters.size == other.letters.size and @letters < other.letters)
}

// It comes strictly after `earlier`, and no revision lies between them.
pub spec fn Revision.is_next_after(self, earlier: Revision) -> Bool {
  earlier.is_before(self)
    and every other: Revision { not (earlier.is_before(other) and other.is_before(self)) }
}

pub fn Revision.next(self) -> Revision {
  claim not result.letters.has('I') and not result.letters.has('O')
  claim @is_before(result)

  // No revision is skipped.
  claim every other: Revision { not (@is_before(other) and other.is_before(result)) }

  // As on an odometer, the last letter that isn't a Z moves on, and the Zs after it roll over.
  moving = @letters.find_last_where(letter => letter != 'Z')
  var letters = List<u8>.filled(@letters.size + if moving is none { 1 } else { 0 }, 'A')
  if moving is some(at) {
    for index in 0..at { letters[index] = @letters[index] }

    letters[at] = if @letters[at] is 'H' | 'N' { @letters[at] + 2 } else { @letters[at] + 1 }
  }

  next = Revision { letters }
  prove every other: Revision { not (@is_before(other) and other.is_before(next)) } by {
    first_difference_decides(@letters, other.letters)
    first_difference_decides(other.letters, next.letters)
  }

  next
}

// How many letters two revisions share at their start.
spec fn shared_size(a: [u8], b: [u8]) -> Int {
  claim 0 <= result <= min(a.size, b.size) and a[..result] == b[..result]
  claim result == min(a.size, b.size) or a[result] != b[result]

  if a.is_empty() or b.is_empty() or a[0] != b[0] { 0 } else { 1 + shared_size(a[1..], b[1..]) }
}

proof fn first_difference_decides(a: [u8], b: [u8]) {
  spec at = shared_size(a, b)
  claim every index in 0..at { a[index] == b[index] }
  claim if a.size == b.size { (a < b) == (at < a.size and a[at] < b[at]) }
}

// The order has no cycles, so a sheet never comes back to a letter that it has had.
pub proof fn order_is_strict(a: Revision, b: Revision, c: Revision) {
  claim not a.is_before(a)
  claim if a.is_before(b) and b.is_before(c) { a.is_before(c) }
}

// The claims above rely on `is_allowed`, so this spells out the alphabet without it.
pub proof fn alphabet_is_complete(letter: u8) {
  claim is_allowed(letter) == "ABCDEFGHJKLMNPQRSTUVWXYZ".bytes.has(letter)
}

pub Revision is Shown, FromText {
  misfit = "must be capital letters other than I and O"

  fn text(self) -> Text {
    claim result.bytes == @letters

    @letters.utf8() else panic("the letters are ASCII")
  }

  fn read(text: Str) -> Revision? {
    claim if result is some(revision) { revision.letters == text.bytes }
    claim every revision: Revision {
      if revision.letters == text.bytes { result is not none }
    }

    if text.is_empty() or not text.bytes.all(letter => is_allowed(letter)) { return none }
    Revision { letters: text.bytes }
  }
}

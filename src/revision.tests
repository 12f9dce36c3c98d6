fn after(text: Str) -> Text {
  revision = Revision.read(text) else panic("the test's revision is valid")
  revision.next().text()
}

expect after("H") == "J" and after("N") == "P"
expect after("Z") == "AA" and after("AA") == "AB" and after("AZ") == "BA"
expect after("HZ") == "JA" and after("NZZ") == "PAA" and after("ZZ") == "AAA"

test "the revisions of up to three letters come in the order of a written-out list" {
  singles = "A B C D E F G H J K L M N P Q R S T U V W X Y Z".split(' ').map(letter => "{letter}")
  pairs = singles.flat_map(first => singles.map(last => first + last))
  triples = pairs.flat_map(first => singles.map(last => first + last))

  var revision = Revision.first()
  for expected in singles + pairs + triples {
    expect revision.text() == expected
    next = revision.next()
    expect revision.is_before(next) and not next.is_before(revision)
    revision = next
  }

  expect revision.text() == "AAAA"
}

test "only revision letters can be read" {
  expect Revision.read(each("", "I", "O", "AI", "a", "1", "A ", "É")) is none
}

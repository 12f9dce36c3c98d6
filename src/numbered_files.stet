// The names of the files that each set has one of, such as transmittal-007.txt and set-007.txt.

pub fn name(prefix: Str, set_number: Int) -> Text { "{prefix}-{set_number.zero_pad(3)}.txt" }

// Returns none if the name isn't one of those that have this prefix.
pub fn number_in(prefix: Str, file_name: Str) -> Int? {
  rest = try file_name.strip_prefix(prefix)
  digits = try (try rest.strip_prefix("-")).strip_suffix(".txt")
  digits.parse_digits(10)
}

test "a name gives back its number" {
  (prefix, number) = (each("transmittal", "set"), each(7, 1000))
  expect number_in(prefix, name(prefix, number)) == number
}

expect number_in("transmittal", each("transmittal-007.pdf", "transmittal-007 sent.txt", "007.txt"))
  is none

expect number_in("set", each(".set-007.txt", "set-007.txt.bak", "set-.txt")) is none

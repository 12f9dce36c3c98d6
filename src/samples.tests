// Helpers that make up sheets and drawings for several modules' tests. They call none of the
// program's code.
import codec
import sha256

// Reads pairs that are written as "a=1 b=2", such as each sheet's name and its contents.
pub fn pairs(text: Str) -> Map<Text, Text> {
  var read = Map<Text, Text>()
  for word in text.words() {
    (name, value) = word.cut('=')
    read[name] = value else panic("each name has a value")
  }

  read
}

pub fn digest(drawing: Str) -> Text { codec.hex(sha256.sha256(drawing)) }

// Where the folder "job" keeps its copy of a drawing.
pub fn copy_path(drawing: Str) -> Text { "job/register/drawings/{digest(drawing)}" }

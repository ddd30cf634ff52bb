// Helpers that the tests share.
import ./food { Part, Recipe }
import ./records

// A recipe with a gram of each of these parts.
pub fn recipe_of(names: [Str]) -> Recipe {
  Recipe { yield: 1, parts: names.sorted().map(name => Part { name, grams: 1 }) }
}

// A file that has these bodies, numbered from `first_seq`.
pub fn file_of(first_seq: Int, bodies: [Str]) -> Text {
  var text = ""
  for at, body in bodies { text.add(records.line(first_seq + at, body)) }
  text
}

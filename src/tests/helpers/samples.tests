// Small values for tests to work with.
import /src/batch { Batch }
import /src/food { Part, Recipe }
import /src/graph { Graph }
import /src/records
import /src/syntax

// The start of a record, as an interrupted append leaves it.
pub const torn_end = "1234abcd 9 ingr"

// A recipe with a gram of each of these parts.
pub fn recipe_of(names: [Str]) -> Recipe {
  Recipe { yield: 1, parts: names.sorted().map(name => Part { name, grams: 1 }) }
}

// `cake` reaches `egg` in two ways.
pub fn glazed_cake() -> Graph {
  var graph = Graph.new()
  graph.put("mix", recipe_of(["egg", "flour"]))
  graph.put("glaze", recipe_of(["egg"]))
  graph.put("cake", recipe_of(["glaze", "mix"]))
  graph
}

// A file that has these bodies, numbered from `first_seq`.
pub fn file_of(first_seq: Int, bodies: [Str]) -> Text {
  var text = ""
  for at, body in bodies { text.add(records.line(first_seq + at, body)) }
  text
}

// A batch that has these changes, which are joined by `;`.
pub fn batch_of(changes: Str) -> Batch {
  var batch = Batch.new()
  for line in changes.split(';') {
    :change(change) = syntax.parse_operation(line) else panic("it's a change")
    batch.stage(change)
  }

  batch
}

// Helpers that the tests share.
import ./food { Part, Recipe }

// A recipe with a gram of each of these parts.
pub fn recipe_of(names: [Str]) -> Recipe {
  Recipe { yield: 1, parts: names.sorted().map(name => Part { name, grams: 1 }) }
}

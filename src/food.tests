fn recipe_with(parts: [(Str, Grams)]) -> Recipe {
  Recipe { yield: 7, parts: parts.map(((name, grams)) => Part { name, grams }) }
}

test "a new part takes the old one's grams, and its own place in name order" {
  recipe = recipe_with([("b", 1), ("d", 2), ("f", 3)])
  expect recipe.rewritten("d", "a") == recipe_with([("a", 2), ("b", 1), ("f", 3)])
  expect recipe.rewritten("d", "e") == recipe_with([("b", 1), ("e", 2), ("f", 3)])
  expect recipe.rewritten("b", "g") == recipe_with([("d", 2), ("f", 3), ("g", 1)])
}

test "a new part that's there already gains the old one's grams, up to the limit" {
  recipe = recipe_with([("a", 999_999), ("b", 1), ("c", 2)])
  expect recipe.rewritten("a", "b") == recipe_with([("b", 1_000_000), ("c", 2)])
  expect recipe.rewritten("b", "a") == recipe_with([("a", 1_000_000), ("c", 2)])
  expect recipe.rewritten("a", "c") is none
  expect recipe.rewritten("c", "a") is none
}

test "a recipe that has the most parts can be rewritten" {
  parts = List.filled_by(max_parts, at => Part { name: at.zero_pad(3), grams: 1 })
  expect Recipe { yield: 1, parts }.rewritten("000", "z")?.parts
    == parts[1..] + [Part { name: "z", grams: 1 }]
}

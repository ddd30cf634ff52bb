import ./tests/helpers/samples { batch_of, glazed_cake, recipe_of }

fn boxed_cake() -> Graph {
  var stored = Graph.new()
  stored.put("mix", recipe_of(["egg"]))
  stored.put("cake", recipe_of(["mix"]))
  stored.put("box", recipe_of(["cake"]))
  stored
}

test "a recipe can't have itself as a part, or anything that contains it" {
  stored = glazed_cake()
  expect not allows_recipe(stored, "tart", recipe_of(["tart"]))
  expect not allows_recipe(stored, "mix", recipe_of(["cake", "egg"]))
  expect not allows_recipe(stored, "egg", recipe_of(["cake"]))
}

test "sharing a part isn't a cycle" {
  stored = glazed_cake()
  expect allows_recipe(stored, "mix", recipe_of(["egg", "glaze"]))
  expect allows_recipe(stored, "tart", recipe_of(["cake", "mix"]))
}

test "a batch may turn recipes inside out, and share a part" {
  batch = batch_of(
    each(
      "recipe mix 1 box=1;recipe cake 1 egg=1",
      "recipe mix 1 box=1;remove cake",
      "recipe a 1 b=1 c=1;recipe b 1 d=1;recipe c 1 d=1;recipe d 1 box=1 mix=1",
    )
  )
  expect allows_batch(boxed_cake(), batch)
}

test "the name of a cycle is the least staged one on it, and not above, below or between" {
  (changes, least) = each(
    ("recipe z 1 z=1", "z"),
    ("recipe mix 1 box=1", "mix"),
    ("recipe mix 1 box=1;recipe cake 1 mix=1", "cake"),
    ("recipe a 1 y=1;recipe y 1 b=1 z=1;recipe z 1 y=1;recipe b 1 mix=1", "y"),
    ("recipe y 1 a=1 y=1;recipe a 1 mix=1;recipe mix 1 box=1", "mix"),
  )
  expect not allows_batch(boxed_cake(), batch_of(changes))
  expect least_on_cycle(boxed_cake(), batch_of(changes)) == least
}

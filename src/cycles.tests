import ./tests/helpers/samples { batch_of, recipe_of }

fn boxed_cake() -> Graph {
  var stored = Graph.new()
  stored.put("mix", recipe_of(["egg"]))
  stored.put("cake", recipe_of(["mix"]))
  stored.put("box", recipe_of(["cake"]))
  stored
}

test "a batch may turn recipes inside out, and share a part" {
  batch = batch_of(
    each(
      "recipe mix 1 box=1;recipe cake 1 egg=1",
      "recipe mix 1 box=1;remove cake",
      "recipe a 1 b=1 c=1;recipe b 1 d=1;recipe c 1 d=1;recipe d 1 box=1 mix=1",
    )
  )
  expect stays_acyclic(boxed_cake(), batch)
}

test "the name of a cycle is the least staged one on it, and not above, below or between" {
  (changes, least) = each(
    ("recipe z 1 z=1", "z"),
    ("recipe mix 1 box=1", "mix"),
    ("recipe mix 1 box=1;recipe cake 1 mix=1", "cake"),
    ("recipe a 1 y=1;recipe y 1 b=1 z=1;recipe z 1 y=1;recipe b 1 mix=1", "y"),
    ("recipe y 1 a=1 y=1;recipe a 1 mix=1;recipe mix 1 box=1", "mix"),
  )
  expect not stays_acyclic(boxed_cake(), batch_of(changes))
  expect least_on_cycle(boxed_cake(), batch_of(changes)) == least
}

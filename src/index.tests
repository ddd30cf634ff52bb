import ./tests/helpers/samples { batch_of, recipe_of }

const egg = Values { energy: 600_000, fat: 10_000, sugars: 0, salt: 300 }

fn cake_index() -> Index {
  var index = Index.new()
  expect index.set_ingredient("egg", egg)
  expect index.set_recipe("mix", recipe_of(["egg"]))
  expect index.set_recipe("cake", recipe_of(["mix"]))
  index
}

test "a new recipe is stale until it's removed" {
  var index = cake_index()
  expect index.pending() == ["cake", "mix"]
  index.remove("cake")
  expect index.pending() == ["mix"]
}

test "storing the same thing again isn't a change" {
  var index = cake_index()
  expect not index.set_ingredient("egg", egg)
  expect not index.set_recipe("mix", recipe_of(["egg"]))
  expect index.set_recipe("mix", Recipe { ..recipe_of(["egg"]), yield: 2 })
}

test "the first of R5's errors is the one that's given" {
  var index = cake_index()
  expect index.set_ingredient("mix", egg) fails :kind
  expect index.set_recipe("egg", recipe_of(["absent", "cake"])) fails :kind
  expect index.set_recipe("mix", recipe_of(["absent", "cake"])) fails :cycle
  expect index.set_recipe("new", recipe_of(["new"])) fails :cycle
  expect index.set_recipe("mix", recipe_of(["absent", "egg"])) fails :missing
  expect index.remove("absent") fails :missing
  expect index.remove("egg") fails :used
}

test "a name that was removed can come back as the other kind" {
  var index = cake_index()
  index.remove("cake")
  expect index.set_ingredient("cake", egg)
  expect index.set_recipe("mix", recipe_of(["cake"]))
  index.remove("egg")
  expect index.set_recipe("egg", recipe_of(["mix"]))
}

test "a recipe is computed after its parts, and only while it's stale" {
  var index = cake_index()
  expect index.compute("cake") is none
  expect index.next() == "mix"
  expect index.compute("mix") == :values(egg)
  expect index.compute("mix") is none
  expect index.compute("egg") is none
  expect index.compute("cake") == :values(egg)
  expect index.next() is none
}

test "a change hides the labels above it, and no others" {
  var index = cake_index()
  expect index.set_ingredient("salt", egg)
  expect index.set_recipe("brine", recipe_of(["salt"]))
  while index.next() is some(name) { _ = index.compute(name) }

  expect index.set_ingredient("egg", Values { ..egg, fat: 20_000 })
  expect index.status("mix") == :stale and index.status("cake") == :stale
  expect index.status("brine") == :computed(:values(egg))
  expect index.status("absent") is none
}

test "a batch is refused for the first of R15's errors, with the least name that has it" {
  (changes, refusal, name) = each(
    ("recipe a 1 a=1;ingredient mix 1 2 3 4;recipe egg 1 a=1", Refusal.kind, "egg"),
    ("recipe a 1 absent=1;recipe mix 1 cake=1", Refusal.cycle, "mix"),
    ("remove z;remove egg;remove y", Refusal.missing, "y"),
    ("remove egg;recipe mix 1 egg=1", Refusal.missing, "mix"),
    ("remove mix;ingredient a 1 2 3 4", Refusal.used, "mix"),
    ("remove mix;remove egg", Refusal.used, "mix"),
  )
  expect cake_index().judge(batch_of(changes)) fails Fault { refusal, name }
}

test "a batch is judged by the state that it would leave" {
  expect cake_index().judge(
    batch_of(
      each(
        "remove egg;remove mix;remove cake",
        "remove egg;recipe mix 2 yolk=1;ingredient yolk 1 2 3 4",
        "recipe mix 1 cake=1;recipe cake 1 egg=1",
      )
    )
  ) succeeds
}

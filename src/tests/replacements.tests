// Replacing one part with another (R19 and R20).
import io
import server/scenarios
import /src/food { Part, Recipe, Refusal }
import /src/main { with_tool }
import ./helpers/driver { expect_answers }
import ./helpers/library { cake_store, egg }
import ./helpers/samples { file_of, recipe_of }

test "example: a dropped ingredient is replaced, and then removed" with scenarios {
  with_tool(() => {
    expect_answers([
      ("ingredient flour 1400000 1000 300 0", "changed 0"),
      ("ingredient salt 0 0 0 100000", "changed 0"),
      ("ingredient lo-salt 0 0 0 35000", "changed 0"),
      ("recipe dough 1000 flour=980 salt=20", "changed 1"),
      ("recipe loaf 800 dough=1000", "changed 1"),
      ("recipe brine 100 salt=10", "changed 1"),
      ("recipe paste 200 flour=100", "changed 1"),
      ("compute 9", "computed 4 left 0"),
      ("label loaf", "current loaf 1715000 1225 368 2500"),
      ("replace salt lo-salt", "changed 3"),
      ("pending", "pending brine dough loaf"),
      ("label paste", "current paste 700000 500 150 0"),
      ("show dough", "recipe dough 1000 flour=980 lo-salt=20"),
      ("show loaf", "recipe loaf 800 dough=1000"),
      ("users salt", "users"),
      ("users lo-salt", "users brine dough loaf"),
      ("label salt", "current salt 0 0 0 100000"),
      ("compute 1", "computed 1 left 2"),
      ("halt", ""),
    ])

    expect_answers([
      ("pending", "pending dough loaf"),
      ("label brine", "current brine 0 0 0 3500"),
      ("label loaf", "stale loaf"),
      ("replace salt lo-salt", "unchanged"),
      ("remove salt", "removed"),
      ("remove lo-salt", "error used"),
      ("compute 9", "computed 2 left 0"),
      ("label loaf", "current loaf 1715000 1225 368 875"),
      ("checkpoint", "checkpointed"),
      ("show brine", "recipe brine 100 lo-salt=10"),
    ])
  })
}

test "example: a recipe that has both parts gets their grams added" with scenarios {
  with_tool(() => {
    expect_answers([
      ("ingredient butter 3000000 80000 0 1000", "changed 0"),
      ("ingredient oil 3700000 100000 0 0", "changed 0"),
      ("ingredient flour 1400000 1000 300 0", "changed 0"),
      ("recipe pastry 100 butter=20 flour=70 oil=10", "changed 1"),
      ("recipe glaze 10 oil=10", "changed 1"),
      ("recipe pie 110 pastry=100 butter=10", "changed 1"),
      ("compute 9", "computed 3 left 0"),
      ("replace butter oil", "changed 2"),
      ("show pastry", "recipe pastry 100 flour=70 oil=30"),
      ("show pie", "recipe pie 110 oil=10 pastry=100"),
      ("label glaze", "current glaze 3700000 100000 0 0"),
      ("compute 9", "computed 2 left 0"),
      ("label pastry", "current pastry 2090000 30700 210 0"),
      ("label pie", "current pie 2236364 37000 191 0"),
      ("ingredient butter 1 1 1 1", "changed 0"),
      ("ingredient oil 3600000 100000 0 0", "changed 3"),
    ])
  })
}

test "example: ingredients and recipes replace each other" with scenarios {
  with_tool(() => {
    expect_answers([
      ("ingredient fruit 200000 0 10000 0", "changed 0"),
      ("ingredient jam 1000000 0 60000 0", "changed 0"),
      ("recipe tart 2 jam=1", "changed 1"),
      ("recipe box 1 tart=1", "changed 1"),
      ("compute 9", "computed 2 left 0"),
      ("recipe zest-jam 1 fruit=4", "changed 1"),
      ("replace jam zest-jam", "changed 2"),
      ("compute 1", "computed 1 left 2"),
      ("pending", "pending box tart"),
      ("compute 9", "computed 2 left 0"),
      ("label box", "current box 400000 0 20000 0"),
      ("recipe syrup 1 fruit=11", "changed 1"),
      ("replace zest-jam syrup", "changed 2"),
      ("label zest-jam", "current zest-jam 800000 0 40000 0"),
      ("compute 9", "computed 3 left 0"),
      ("label box", "impossible box"),
      ("replace syrup jam", "changed 2"),
      ("replace jam fruit", "changed 2"),
      ("compute 9", "computed 2 left 0"),
      ("label box", "current box 100000 0 5000 0"),
    ])
  })
}

test "a replacement is one batch record, even if it rewrites one recipe" with library {
  var store = cake_store()
  expect store.set_ingredient("yolk", egg) == :changed(0)
  expect store.set_recipe("brine", recipe_of(["egg", "yolk"])) == :changed(1)
  store.checkpoint()

  expect store.replace("egg", "egg") == :unchanged
  expect store.replace("egg", "yolk") == :changed(3)
  expect store.replace("egg", "yolk") == :unchanged
  expect store.replace("mix", "brine") == :changed(1)
  expect io.read_text("d/log") == file_of(6, [
    "batch recipe brine 1 yolk=2;recipe mix 1 yolk=1",
    "batch recipe cake 1 brine=1",
  ])
}

test "example: replacements that are refused or change nothing" with scenarios {
  with_tool(() => {
    expect_answers([
      ("ingredient a 1 2 3 4", "changed 0"),
      ("ingredient b 1 2 3 4", "changed 0"),
      ("recipe c 5 a=5", "changed 1"),
      ("compute 1", "computed 1 left 0"),
      ("replace a", "error malformed"),
      ("replace a b c", "error malformed"),
      ("replace x B", "error malformed"),
      ("replace a b=1", "error malformed"),
      ("replace a x", "error missing"),
      ("replace x a", "error missing"),
      ("replace b x", "error missing"),
      ("replace x x", "error missing"),
      ("replace a a", "unchanged"),
      ("replace b a", "unchanged"),
      ("show c", "recipe c 5 a=5"),
      ("label c", "current c 1 2 3 4"),
      ("replace a b", "changed 1"),
      ("label c", "stale c"),
    ])

    expect_answers([
      ("show c", "recipe c 5 b=5"),
      ("compute 1", "computed 1 left 0"),
      ("begin", "begun"),
      ("ingredient e 5 6 7 8", "staged"),
      ("replace b", "error malformed"),
      ("replace b a", "error batch"),
      ("replace b b", "error batch"),
      ("replace b e", "error batch"),
      ("preview", "preview"),
      ("commit 1", "changed 0"),
      ("label c", "current c 1 2 3 4"),
      ("replace b e", "changed 1"),
      ("abort", "error batch"),
      ("compute 1", "computed 1 left 0"),
      ("label c", "current c 5 6 7 8"),
    ])
  })
}

test "example: a refused replacement makes nothing stale, and a later one outlasts a halt"
    with scenarios {
  with_tool(() => {
    expect_answers([
      ("ingredient fruit 200000 0 10000 0", "changed 0"),
      ("ingredient jam 1000000 0 60000 0", "changed 0"),
      ("recipe own-jam 1 jam=1", "changed 1"),
      ("recipe vat 2000000 fruit=1000000 jam=1", "changed 1"),
      ("compute 9", "computed 2 left 0"),
      ("replace jam own-jam", "error cycle"),
      ("replace jam fruit", "error malformed"),
      ("pending", "pending"),
      ("show own-jam", "recipe own-jam 1 jam=1"),
      ("label vat", "current vat 100001 0 5000 0"),
      ("recipe vat 2000000 fruit=999999 jam=1", "changed 1"),
      ("replace jam fruit", "changed 2"),
      ("halt", ""),
    ])

    expect_answers([
      ("show vat", "recipe vat 2000000 fruit=1000000"),
      ("remove jam", "removed"),
      ("recipe jam 1 own-jam=2", "changed 1"),
      ("compute 9", "computed 3 left 0"),
      ("label jam", "current jam 400000 0 20000 0"),
      ("label vat", "current vat 100000 0 5000 0"),
    ])
  })
}

test "a replacement is refused for the first of R20's errors, and then changes nothing"
    with library {
  var store = cake_store()
  heavy = Recipe.new(1, [Part { name: "cake", grams: 1_000_000 }, Part { name: "mix", grams: 1 }])
  expect store.set_recipe("tier", heavy) == :changed(1)
  _ = store.compute(9)
  log = io.read_text("d/log")

  store.begin()
  expect store.remove("tier") == :staged
  expect store.replace("egg", "absent") fails Refusal.batch
  expect store.remove("tier") fails Refusal.repeat
  store.abort()

  expect store.replace("absent", "absent") fails Refusal.missing
  expect store.replace("tier", "absent") fails Refusal.missing
  expect store.replace("cake", "mix") fails Refusal.malformed
  expect store.replace("mix", "cake") fails Refusal.malformed  // It would make a cycle too.
  expect store.replace("egg", "mix") fails Refusal.cycle
  expect store.replace("egg", "tier") fails Refusal.cycle
  expect store.replace("tier", "cake") == :unchanged

  expect store.pending() == [] and store.users("mix") == ["cake", "tier"]
  expect store.show("cake") == :recipe("cake", recipe_of(["mix"]))
  expect store.show("tier") == :recipe("tier", heavy)
  expect io.read_text("d/log") == log
}

test "a replacement that couldn't be opened again is refused, and one at the limit isn't"
    with scenarios {
  with_tool(() => {
    expect_answers([
      ("ingredient fruit 0 0 0 0", "changed 0"),
      ("ingredient jam 0 0 0 0", "changed 0"),
      ("recipe own-jam 1 jam=1", "changed 1"),
      ("recipe tart 1 jam=1", "changed 1"),
      ("recipe vat 1 fruit=1000000 jam=1", "changed 1"),
      ("replace jam own-jam", "error cycle"),
      ("replace jam fruit", "error malformed"),
      ("show tart", "recipe tart 1 jam=1"),
      ("recipe vat 1 fruit=999999 jam=1", "changed 1"),
      ("replace jam fruit", "changed 3"),
    ])

    expect_answers([("show vat", "recipe vat 1 fruit=1000000"), ("users jam", "users")])
  })
}

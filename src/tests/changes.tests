// Single changes, their refusals, and the labels that they make stale (R1 to R9).
import io
import server/scenarios
import /src/food { Refusal }
import /src/labels { Progress }
import /src/main { with_tool }
import ./helpers/driver { expect_answers }
import ./helpers/library { cake_store, egg, saltier_egg }
import ./helpers/samples { file_of }

test "example: a label is stale until it's computed" with scenarios {
  with_tool(() => {
    expect_answers([
      ("ingredient flour 1400000 1000 300 10", "changed 0"),
      ("ingredient sugar 1700000 0 100000 0", "changed 0"),
      ("recipe dough 100 sugar=50 flour=50", "changed 1"),
      ("label dough", "stale dough"),
      ("compute 5", "computed 1 left 0"),
      ("label dough", "current dough 1550000 500 50150 5"),
      ("show dough", "recipe dough 100 flour=50 sugar=50"),
    ])
  })
}

test "example: recomputing carries on after a halt, and its labels outlast a checkpoint"
    with scenarios {
  with_tool(() => {
    expect_answers([
      ("ingredient egg 600000 10000 0 300", "changed 0"),
      ("recipe mix 100 egg=100", "changed 1"),
      ("recipe cake 200 mix=100", "changed 1"),
      ("compute 9", "computed 2 left 0"),
      ("ingredient egg 600000 20000 0 300", "changed 2"),
      ("compute 1", "computed 1 left 1"),
      ("label mix", "current mix 600000 20000 0 300"),
      ("label cake", "stale cake"),
      ("halt", ""),
      ("label cake", ""),
    ])

    expect_answers([
      ("label cake", "stale cake"),
      ("pending", "pending cake"),
      ("users egg", "users cake mix"),
      ("compute 1", "computed 1 left 0"),
      ("label cake", "current cake 300000 10000 0 150"),
      ("checkpoint", "checkpointed"),
    ])

    expect_answers([
      ("label cake", "current cake 300000 10000 0 150"),
      ("label mix", "current mix 600000 20000 0 300"),
      ("ingredient egg 600000 20000 0 300", "unchanged"),
      ("remove mix", "error used"),
      ("remove cake", "removed"),
      ("label cake", "error missing"),
    ])
  })
}

test "example: a half rounds up, and a value past its cap makes a recipe impossible"
    with scenarios {
  with_tool(() => {
    expect_answers([
      ("ingredient oil 3700000 100000 0 1", "changed 0"),
      ("recipe half 2 oil=1", "changed 1"),
      ("recipe dry 1 oil=2", "changed 1"),
      ("recipe wet 100 dry=1", "changed 1"),
      ("compute 0", "computed 0 left 3"),
      ("compute 3", "computed 3 left 0"),
      ("label half", "current half 1850000 50000 0 1"),
      ("label dry", "impossible dry"),
      ("label wet", "impossible wet"),
      ("label oil", "current oil 3700000 100000 0 1"),
    ])
  })
}

test "example: a refused change answers its error, and stores nothing" with scenarios {
  with_tool(() => {
    expect_answers([
      ("ingredient a 0 0 0 0", "changed 0"),
      ("recipe b 1 a=1", "changed 1"),
      ("recipe c 1 b=1", "changed 1"),
      ("recipe b 1 c=1", "error cycle"),
      ("recipe d 1 d=1", "error cycle"),
      ("recipe a 1 b=1", "error kind"),
      ("recipe e 1 zz=1", "error missing"),
      ("recipe e 1 a=1 a=2", "error repeat"),
      ("ingredient a 01 0 0 0", "error malformed"),
      ("pending", "pending b c"),
    ])
  })
}

test "each change and each label is one record, and nothing else is written" with library {
  var store = cake_store()
  expect store.set_ingredient("egg", egg) == :unchanged
  expect store.remove("egg") fails Refusal.used
  expect store.compute(1) == Progress { computed: 1, left: 1 }
  expect store.set_ingredient("egg", saltier_egg) == :changed(2)
  store.remove("cake")
  expect io.read_text("d/log") == file_of(1, [
    "ingredient egg 1 2 3 4",
    "recipe mix 1 egg=1",
    "recipe cake 1 mix=1",
    "label mix 1 2 3 4",
    "ingredient egg 1 2 3 5",
    "remove cake",
  ])
}

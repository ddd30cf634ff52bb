// Staging, previewing and committing a batch (R14 to R18).
import io
import server/scenarios { read_file, write_file }
import /src/batch { Fault }
import /src/food { Refusal }
import /src/main { with_tool }
import ./helpers/driver { expect_answers }
import ./helpers/library { cake_store, egg }
import ./helpers/samples { file_of, recipe_of }

test "example: a reformulation is previewed and committed, and a halt discards a batch"
    with scenarios {
  with_tool(() => {
    expect_answers([
      ("ingredient flour 1400000 1000 300 0", "changed 0"),
      ("ingredient salt 0 0 0 100000", "changed 0"),
      ("recipe dough 1000 flour=980 salt=20", "changed 1"),
      ("recipe loaf 800 dough=1000", "changed 1"),
      ("recipe paste 200 flour=100", "changed 1"),
      ("compute 9", "computed 3 left 0"),
      ("begin", "begun"),
      ("remove salt", "staged"),
      ("recipe dough 1000 lo-salt=20 flour=980", "staged"),
      ("ingredient lo-salt 0 0 0 35000", "staged"),
      ("ingredient flour 1400000 1000 300 0", "staged"),
      ("preview", "preview dough=1372000,980,294,700 loaf=1715000,1225,368,875"),
      ("label loaf", "current loaf 1715000 1225 368 2500"),
      ("show lo-salt", "error missing"),
      ("users salt", "users dough loaf"),
      ("pending", "pending"),
      ("commit 4", "changed 2"),
      ("pending", "pending dough loaf"),
      ("begin", "begun"),
      ("remove paste", "staged"),
      ("halt", ""),
    ])

    expect_answers([
      ("commit 1", "error batch"),
      ("show salt", "error missing"),
      ("label paste", "current paste 700000 500 150 0"),
      ("label loaf", "stale loaf"),
      ("begin", "begun"),
      ("recipe loaf 1000 dough=1000", "staged"),
      ("preview", "preview loaf=1372000,980,294,700"),
      ("compute 9", "computed 2 left 0"),
      ("label loaf", "current loaf 1715000 1225 368 875"),
      ("checkpoint", "checkpointed"),
      ("commit 1", "changed 1"),
      ("label dough", "current dough 1372000 980 294 700"),
      ("compute 9", "computed 1 left 0"),
      ("label loaf", "current loaf 1372000 980 294 700"),
    ])
  })
}

test "staging stores nothing, and other operations leave the batch open" with scenarios {
  with_tool(() => {
    expect_answers([
      ("ingredient egg 1 2 3 4", "changed 0"),
      ("recipe mix 1 egg=1", "changed 1"),
      ("abort", "error batch"),
      ("begin", "begun"),
      ("remove egg", "staged"),
      ("begin", "error batch"),
      ("recipe tart 1 tart=1", "staged"),
      ("recipe pie 1 egg=1 egg=2", "error repeat"),
      ("ingredient egg 1 2 3 04", "error malformed"),
      ("show egg", "ingredient egg 1 2 3 4"),
      ("label tart", "error missing"),
      ("compute 9", "computed 1 left 0"),
      ("checkpoint", "checkpointed"),
      ("ingredient egg 1 2 3 5", "error repeat"),
      ("abort", "aborted"),
      ("remove egg", "error used"),
      ("begin", "begun"),
      ("ingredient egg 1 2 3 5", "staged"),
      (each("halt", ""), ""),
    ])

    expect read_file("d/log") == ""
    expect_answers([("abort", "error batch"), ("label mix", "current mix 1 2 3 4")])
  })
}

test "example: batches that are absent, empty, miscounted or unchanged" with scenarios {
  with_tool(() => {
    expect_answers([
      ("preview", "error batch"),
      ("abort", "error batch"),
      ("commit", "error malformed"),
      ("commit 1000001", "error malformed"),
      ("begin 1", "error malformed"),
      ("begin", "begun"),
      ("preview", "preview"),
      ("commit 0", "unchanged"),
      ("begin", "begun"),
      ("ingredient a 1 2 3 4", "staged"),
      ("begin", "error batch"),
      ("ingredient b 1 2 3 04", "error malformed"),
      ("remove a", "error repeat"),
      ("recipe c 1 a=1 a=2", "error repeat"),
      ("recipe c 1 b=1", "staged"),
      ("commit 3", "error count"),
      ("commit 2", "error missing c"),
      ("ingredient b 1 2 3 4", "staged"),
      ("commit 3", "changed 1"),
      ("compute 1", "computed 1 left 0"),
      ("begin", "begun"),
      ("recipe c 1 b=1", "staged"),
      ("commit 1", "unchanged"),
      ("label c", "current c 1 2 3 4"),
      ("begin", "begun"),
      ("remove b", "staged"),
      ("remove c", "staged"),
      ("commit 2", "changed 0"),
      ("show c", "error missing"),
      ("show a", "ingredient a 1 2 3 4"),
    ])
  })
}

test "example: the order of a batch's refusals" with scenarios {
  with_tool(() => {
    expect_answers([
      ("ingredient e 1 2 3 4", "changed 0"),
      ("recipe m 1 e=1", "changed 1"),
      ("recipe t 1 m=1", "changed 1"),
      ("begin", "begun"),
      ("remove e", "staged"),
      ("preview", "error used e"),
      ("remove z", "staged"),
      ("preview", "error missing z"),
      ("recipe b 1 e=1", "staged"),
      ("preview", "error missing b"),
      ("recipe a 1 p=1", "staged"),
      ("recipe q 1 p=1", "staged"),
      ("recipe p 1 q=1", "staged"),
      ("preview", "error cycle p"),
      ("ingredient t 0 0 0 0", "staged"),
      ("commit 7", "error kind t"),
      ("abort", "aborted"),
      ("begin", "begun"),
      ("recipe m 1 t=1", "staged"),
      ("commit 1", "error cycle m"),
      ("recipe t 1 e=1", "staged"),
      ("preview", "preview"),
      ("commit 2", "changed 2"),
      ("users t", "users m"),
      ("compute 1", "computed 1 left 1"),
      ("pending", "pending m"),
    ])
  })
}

test "example: a preview of stale, impossible and barely changed labels" with scenarios {
  with_tool(() => {
    expect_answers([
      ("ingredient oil 3700000 100000 0 0", "changed 0"),
      ("ingredient herb 0 0 0 100", "changed 0"),
      ("recipe dry 1 oil=2", "changed 1"),
      ("recipe fix 1 oil=2", "changed 1"),
      ("recipe dip 1000 herb=1 oil=500", "changed 1"),
      ("recipe rub 1 herb=1", "changed 1"),
      ("recipe old 1 herb=1", "changed 1"),
      ("recipe top 1 fix=1", "changed 1"),
      ("recipe wet 2 oil=1", "changed 1"),
      ("begin", "begun"),
      ("ingredient herb 0 0 0 499", "staged"),
      ("recipe dry 1 oil=3", "staged"),
      ("recipe fix 4 oil=2", "staged"),
      ("recipe wet 1 dry=1", "staged"),
      ("recipe rub-2 2 rub=1", "staged"),
      ("remove old", "staged"),
      (
        "preview",
        "preview fix=1850000,50000,0,0 rub=0,0,0,499 rub-2=0,0,0,250 top=1850000,50000,0,0 wet=impossible",
      ),
      ("pending", "pending dip dry fix old rub top wet"),
      ("commit 6", "changed 7"),
      ("compute 9", "computed 7 left 0"),
      ("label dip", "current dip 1850000 50000 0 0"),
      ("label rub-2", "current rub-2 0 0 0 250"),
    ])
  })
}

test "a commit is one record, of the changes that remain, in name order" with library {
  var store = cake_store()
  expect store.set_recipe("brine", recipe_of(["egg"])) == :changed(1)
  store.checkpoint()

  store.begin()
  expect store.set_ingredient("yolk", egg) == :staged
  expect store.set_recipe("cake", recipe_of(["mix"])) == :staged
  expect store.set_recipe("mix", recipe_of(["yolk"])) == :staged
  expect store.remove("egg") == :staged
  expect store.commit(5) fails Refusal.count
  expect store.commit(4) fails Fault { refusal: :used, name: "egg" }
  expect store.remove("brine") == :staged
  expect io.read_text("d/log") == ""
  expect store.commit(5) == :changed(2)

  store.begin()
  expect store.set_ingredient("yolk", egg) == :staged
  expect store.commit(1) == :unchanged
  expect store.commit(1) fails Refusal.batch
  expect io.read_text("d/log")
    == file_of(5, ["batch remove brine;remove egg;recipe mix 1 yolk=1;ingredient yolk 1 2 3 4"])
}

test "example: a batch is replayed with its staleness, and a torn one isn't" with scenarios {
  with_tool(() => {
    write_file(
      "d/log",
      """
        bf053d56 1 ingredient egg 1 2 3 4
        1b9fb013 2 recipe mix 1 egg=1
        ea7da702 3 label mix 1 2 3 4
        f1963c3e 4 batch recipe cake 1 mix=1;remove egg;recipe mix 2 yolk=1;ingredient yolk 10 20 30 40
        32e6c0b1 5 label mix 5 10 15 20
        fa55e18c 6 batch remove cake;
        """,
    )
    expect_answers([
      ("show egg", "error missing"),
      ("users yolk", "users cake mix"),
      ("label mix", "current mix 5 10 15 20"),
      ("label cake", "stale cake"),
    ])
  })
}

// Checkpoints, and how a log is read beside a base (R10 and R11).
import io
import server/scenarios { read_file, write_file }
import /src/main { with_tool }
import ./helpers/driver { expect_answers, expect_like_model }
import ./helpers/folders { change_of_a, computed_chain, pantry_base, pantry_log }
import ./helpers/library { cake_store }
import ./helpers/model { Model, questions }
import ./helpers/samples { file_of }

test "a checkpoint empties the log, and SEQ carries on" with library {
  var store = cake_store()
  store.checkpoint()
  store.checkpoint()
  expect io.list_names("d") == ["base", "log"] and io.read_text("d/log") == ""
  store.remove("cake")
  expect io.read_text("d/log") == file_of(4, ["remove cake"])
}

test "a kill between the rename and the truncation leaves records that are skipped" with scenarios {
  with_tool(() => {
    var model = Model.new()
    expect_like_model(edit model, computed_chain, false)
    log = read_file("d/log") else panic("it was just written")
    expect_like_model(edit model, [:checkpoint], true)
    write_file("d/log", log)
    model.put_back_log(log)
    expect_like_model(edit model, questions() + [change_of_a], true)
    expect_like_model(edit model, questions(), false)
  })
}

test "example: a log that runs past Q is replayed from there" with scenarios {
  with_tool(() => {
    write_file("d/base", pantry_base)
    write_file("d/log", pantry_log + "603f4033 4 ingredient egg 9 9 9 9\n")
    expect_answers([
      ("label mix", "stale mix"),
      ("show egg", "ingredient egg 9 9 9 9"),
      ("compute 9", "computed 1 left 0"),
      ("label mix", "current mix 9 9 9 9"),
    ])
  })
}

test "example: a log that ends before Q is skipped and emptied" with scenarios {
  with_tool(() => {
    write_file("d/base", pantry_base)
    write_file(
      "d/log",
      """
        bf053d56 1 ingredient egg 1 2 3 4
        1b9fb013 2 recipe mix 1 egg=1

        """,
    )
    expect_answers([
      ("label mix", "current mix 1 2 3 4"),
      ("ingredient egg 1 2 3 5", "changed 1"),
      ("halt", ""),
    ])

    expect_answers([("label mix", "stale mix"), ("show egg", "ingredient egg 1 2 3 5")])
  })
}

test "example: Q isn't compared with how much the base holds" with scenarios {
  with_tool(() => {
    write_file(
      "d/base",
      """
        865d570d 1 base 0
        e71b947e 2 ingredient egg 1 2 3 4
        7f2c70d6 3 end

        """,
    )
    write_file(
      "d/log",
      """
        b436fdd9 1 recipe mix 1 egg=1

        """,
    )
    expect_answers([
      ("users egg", "users mix"),
      ("compute 9", "computed 1 left 0"),
      ("label mix", "current mix 1 2 3 4"),
    ])
  })
}

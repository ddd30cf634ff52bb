// The folders that tests of the driver start from.
import io
import server/scenarios { write_file }
import ./driver { expect_answers, expect_like_model }
import ./model { Model, Step }
import ./samples { torn_end }

pub const original_a = Step.ingredient(:a, :odd, :one)
pub const change_of_a = Step.ingredient(:a, :one, :odd)

// `d`, `b` and `c` are nested over `a`. Their labels are current, some in `base` and some in `log`.
pub const computed_chain: List<Step> = [
  original_a,
  :recipe(:c, 2, [(:a, 1)]),
  :recipe(:b, 3, [(:c, 2), (:a, 1)]),
  :compute(4),
  :checkpoint,
  :recipe(:d, 1, [(:b, 1)]),
  :compute(4),
]

pub table Log | keeps_records: Bool | needs_cut: Bool {
  absent      | false               | false
  empty       | false               | false
  whole       | true                | false
  torn        | true                | true
  only_torn   | false               | true
  short_of_q  | false               | true
}

// Leaves a base and this kind of log, and returns the model of what they hold.
pub fn folder_with(log: Log) -> Model {
  var model = Model.new()
  expect_like_model(edit model, computed_chain + [change_of_a], false)
  first_line = "{model.files.log.lines()[0]}\n"
  if not log.keeps_records { expect_like_model(edit model, [:checkpoint], false) }
  match log {
    :absent => io.remove("d/log")
    :empty | :whole => {}
    :torn | :only_torn => write_file("d/log", "{model.files.log}{torn_end}")
    :short_of_q => write_file("d/log", first_line)
  }

  model
}

pub fn make_pantry() {
  expect_answers([
    ("ingredient egg 1 2 3 4", "changed 0"),
    ("recipe mix 1 egg=1", "changed 1"),
    ("compute 1", "computed 1 left 0"),
  ])
}

// What `make_pantry` writes.
pub const pantry_log = "bf053d56 1 ingredient egg 1 2 3 4\n"
  + "1b9fb013 2 recipe mix 1 egg=1\n"
  + "ea7da702 3 label mix 1 2 3 4\n"

// What a checkpoint makes of `pantry_log`.
pub const pantry_base = "1f5406b7 1 base 3\n"
  + "e71b947e 2 ingredient egg 1 2 3 4\n"
  + "7ef88b55 3 recipe mix 1 egg=1\n"
  + "a0432c49 4 label mix 1 2 3 4\n"
  + "f06c8576 5 end\n"

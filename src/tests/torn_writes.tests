// Which ends of a log are cut off as torn writes, and which are damage (R11 and P7).
// src/journal.tests tries every byte at each place of such an end.
import server/scenarios { CommandResult, read_file, run_command, write_file }
import /src/main { with_tool }
import ./helpers/driver { expect_answers, expect_like_model, input_of, visible_state }
import ./helpers/folders { change_of_a, computed_chain, pantry_log }
import ./helpers/model { Model, Step, questions }

test "example: a torn log opens, an empty line is skipped, and the last LF may be absent"
    with scenarios {
  with_tool(() => {
    write_file("d/log", "1234abcd 1 ingr")
    expect_answers([("pending", "pending"), ("ingredient x 1 2 3 4", "changed 0")])
    expect run_command("d", "show x\n\nusers x")
      == CommandResult { stdout: "ingredient x 1 2 3 4\nusers\n" }
  })
}

test "example: a torn write may have zero bytes" with scenarios {
  with_tool(() => {
    torn =
      "\0".repeat(12) + "atch remove egg;ingredient egg-yolk 10 20 30 40;recipe mix 2 egg-yolk=1"
    write_file("d/log", pantry_log + torn)
    expect_answers([
      ("label mix", "current mix 1 2 3 4"),
      ("show egg-yolk", "error missing"),
      ("ingredient egg 9 9 9 9", "changed 1"),
      ("halt", ""),
    ])

    expect_answers([
      ("label mix", "stale mix"),
      ("compute 1", "computed 1 left 0"),
      ("label mix", "current mix 9 9 9 9"),
    ])
  })
}

test "P7: a last record that's cut anywhere before its LF never happened" with scenarios {
  last: List<Step> = each(
    [change_of_a],
    [:recipe(:b, 1, [(:c, 1)])],
    [:remove(:e)],
    [:compute(1)],
    [:begin, change_of_a, :remove(:e), :recipe(:f, 1, [(:d, 1)]), :commit(3)],
    [:replace(:c, :a)],
  )
  with_tool(() => {
    var model = Model.new()
    expect_like_model(edit model, computed_chain + [:recipe(:e, 1, [(:d, 1)])], false)
    before = read_file("d/log") else panic("it was just written")
    state = visible_state(model)
    expect_like_model(edit model, last, false)
    after = read_file("d/log") else panic("it was just written")
    expect visible_state(model) != state

    for size in before.size..after.size {
      write_file("d/log", after[..size])
      expect run_command("d", input_of(questions())) == CommandResult { stdout: state }
      expect read_file("d/log") == before
    }
  })
}

test "example: an end that no torn write could leave is damage" with scenarios {
  (log, line_number) = each(
    (pantry_log + "603f4033 4 ingredient egg 9 9 9 9*", 4),
    (pantry_log.replace("\n", "\r"), 1),
    ("oven 2 serviced", 1),
  )
  with_tool(() => {
    write_file("d/log", log)
    for input in ["label mix\n", "pending\n", "ingredient egg 1 2 3 4\n"] {
      expect run_command("d", input)
        == CommandResult { exit_code: 2, stderr: "damaged log: line {line_number}\n" }
      expect read_file("d/log") == log
    }
  })
}

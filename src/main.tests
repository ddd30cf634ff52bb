// These tests run the real main on a simulated machine.
import random
import server/scenarios {
  CommandResult, becomes_true, read_file, run_command, start_command, write_file,
}
import ./model { Model, Step, likely_step, questions }

fn with_tool(scene: fn()) { scenarios.run(main, autostart: false, scene) }

// One run on the folder d. Each pair is a line of input and its answer, or "" if it has none.
fn expect_answers(pairs: [(Str, Str)]) {
  var input = "", stdout = ""
  for (line, reply) in pairs {
    input.add("{line}\n")
    if not reply.is_empty() { stdout.add("{reply}\n") }
  }

  expect run_command("d", input) == CommandResult { stdout }
}

test "example: a label is stale until it's computed" with scenarios {
  with_tool(() => {
    expect_answers([
      ("ingredient flour 1400000 1000 300 10", "changed 0"),
      ("ingredient sugar 1700000 0 100000 0", "changed 0"),
      ("recipe dough 100 sugar=50 flour=50", "changed 1"),
      ("label dough", "stale dough"),
      ("compute 5", "computed 1 left 0"),
      ("label dough", "current dough 1550000 500 50150 5"),
      ("show dough", "recipe dough 100 flour=50 sugar=50"),
    ])
  })
}

test "example: a halt in the middle of recomputing, and then a checkpoint" with scenarios {
  with_tool(() => {
    expect_answers([
      ("ingredient egg 600000 10000 0 300", "changed 0"),
      ("recipe mix 100 egg=100", "changed 1"),
      ("recipe cake 200 mix=100", "changed 1"),
      ("compute 9", "computed 2 left 0"),
      ("ingredient egg 600000 20000 0 300", "changed 2"),
      ("compute 1", "computed 1 left 1"),
      ("label mix", "current mix 600000 20000 0 300"),
      ("label cake", "stale cake"),
      ("halt", ""),
      ("label cake", ""),
    ])

    expect_answers([
      ("label cake", "stale cake"),
      ("pending", "pending cake"),
      ("users egg", "users cake mix"),
      ("compute 1", "computed 1 left 0"),
      ("label cake", "current cake 300000 10000 0 150"),
      ("checkpoint", "checkpointed"),
    ])

    expect_answers([
      ("label cake", "current cake 300000 10000 0 150"),
      ("label mix", "current mix 600000 20000 0 300"),
      ("ingredient egg 600000 20000 0 300", "unchanged"),
      ("remove mix", "error used"),
      ("remove cake", "removed"),
      ("label cake", "error missing"),
    ])
  })
}

test "example: refusals" with scenarios {
  with_tool(() => {
    expect_answers([
      ("ingredient a 0 0 0 0", "changed 0"),
      ("recipe b 1 a=1", "changed 1"),
      ("recipe c 1 b=1", "changed 1"),
      ("recipe b 1 c=1", "error cycle"),
      ("recipe d 1 d=1", "error cycle"),
      ("recipe a 1 b=1", "error kind"),
      ("recipe e 1 zz=1", "error missing"),
      ("recipe e 1 a=1 a=2", "error repeat"),
      ("ingredient a 01 0 0 0", "error malformed"),
      ("pending", "pending b c"),
    ])
  })
}

test "example: rounding and impossible recipes" with scenarios {
  with_tool(() => {
    expect_answers([
      ("ingredient oil 3700000 100000 0 1", "changed 0"),
      ("recipe half 2 oil=1", "changed 1"),
      ("recipe dry 1 oil=2", "changed 1"),
      ("recipe wet 100 dry=1", "changed 1"),
      ("compute 0", "computed 0 left 3"),
      ("compute 3", "computed 3 left 0"),
      ("label half", "current half 1850000 50000 0 1"),
      ("label dry", "impossible dry"),
      ("label wet", "impossible wet"),
      ("label oil", "current oil 3700000 100000 0 1"),
    ])
  })
}

test "example: a torn log, an empty line and a last line without LF" with scenarios {
  with_tool(() => {
    write_file("d/log", "1234abcd 1 ingr")
    expect_answers([("pending", "pending"), ("ingredient x 1 2 3 4", "changed 0")])
    expect run_command("d", "show x\n\nusers x")
      == CommandResult { stdout: "ingredient x 1 2 3 4\nusers\n" }
  })
}

test "example: a damaged log" with scenarios {
  with_tool(() => {
    write_file("d/log", "bad\n")
    expect run_command("d", "pending\n")
      == CommandResult { exit_code: 2, stderr: "damaged log: line 1\n" }
  })
}

test "example: a wrong count of arguments" with scenarios {
  with_tool(() => {
    expect run_command(each("", "d e"))
      == CommandResult { exit_code: 1, stderr: "usage: labels DIR\n" }
    expect read_file("d/log") is none
  })
}

test "a folder's parents aren't created" with scenarios {
  with_tool(() => {
    expect run_command("a/b")
      == CommandResult { exit_code: 2, stderr: "folder: \"a/b\": no such file or folder\n" }
  })
}

test "a line that's too long gets one answer, and so does one with a CR" with scenarios {
  with_tool(() => {
    line = each("x".repeat(16_384), "x".repeat(16_385), " ".repeat(200_000), "\r", "pending\r")
    expect run_command("d", "{line}\npending\n{line}")
      == CommandResult { stdout: "error malformed\npending\nerror malformed\n" }
  })
}

test "each answer is written before the next line is read" with scenarios {
  with_tool(() => {
    process = start_command("d")
    process.type_text("pending\n")
    expect becomes_true(1s, () => process.stdout() == "pending\n")
    process.type_text("halt\n")
    expect process.wait_for_exit(1s) == 0
  })
}

fn input_of(steps: [Step]) -> Text { steps.map(step => "{step.line()}\n").join("") }

fn answers_of(edit model: Model, steps: [Step]) -> Text {
  var answers = ""
  for step in steps { answers.add("{model.answer(step)}\n") }
  answers
}

// One run, which either halts or closes the folder.
fn expect_like_model(edit model: Model, steps: [Step], halts: Bool) {
  input = input_of(steps) + if halts { "halt\nremove f\n" } else { "" }
  expect run_command("d", input) == CommandResult { stdout: answers_of(edit model, steps) }
}

test "P6: any runs answer as the model does" (runs: [(List<Step>, Bool); 3]) with scenarios {
  with_tool(() => {
    var model = Model.new()
    for (steps, halts) in runs { expect_like_model(edit model, steps, halts) }
    expect_like_model(edit model, questions(), false)
  })
}

test "P6: so do long histories with nested recipes" with scenarios {
  var rng = random.new(each(0..30))
  with_tool(() => {
    var model = Model.new()
    for _ in 0..10 {
      var steps = questions()
      for _ in 0..rng.below(30) { steps.append([likely_step(edit rng)] + questions()) }
      expect_like_model(edit model, steps, rng.below(2) == 0)
    }
  })
}

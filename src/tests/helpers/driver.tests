// Ways to run the driver on the folder d, inside `with_tool`, and to check what it did.
import io
import server/scenarios { CommandResult, read_file, run_command }
import ./model { Files, Model, Step, questions }

// One run on the folder d. Each pair is a line of input and its answer, or "" if it has none.
pub fn expect_answers(pairs: [(Str, Str)]) {
  var input = "", stdout = ""
  for (line, reply) in pairs {
    input.add("{line}\n")
    if not reply.is_empty() { stdout.add("{reply}\n") }
  }

  expect run_command("d", input) == CommandResult { stdout }
}

pub fn input_of(steps: [Step]) -> Text { steps.map(step => "{step.line()}\n").join("") }

pub fn answers_of(edit model: Model, steps: [Step]) -> Text {
  var answers = ""
  for step in steps { answers.add("{model.answer(step)}\n") }
  answers
}

pub fn visible_state(take model: Model) -> Text { answers_of(edit model, questions()) }

// One run, which either halts or closes the folder. Its answers and its files have to be the
// model's.
pub fn expect_like_model(edit model: Model, steps: [Step], halts: Bool) {
  input = input_of(steps) + if halts { "halt\nremove f\n" } else { "" }
  expect run_command("d", input) == CommandResult { stdout: answers_of(edit model, steps) }
  model.end_run()
  expect files_on_disk() == model.files
}

pub fn files_on_disk() -> Files {
  expect read_file("d/base.new") is none
  Files { base: read_file("d/base"), log: read_file("d/log") else panic("opening creates it") }
}

// All that's in a folder: each file's name, bytes, identity and time.
pub fn contents_of(folder: Path) -> List<(Text, List<u8>, io.Stat?)> {
  io.list_names(folder).map(name => (name, io.read("{folder}/{name}"), io.stat("{folder}/{name}")))
}

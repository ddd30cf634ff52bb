// What's left when one run is killed, loses power or meets a failing disk (P5, P8 and P12).
import server/scenarios { power_loss, run_command, set_disk_fault }
import /src/main { with_tool }
import ./helpers/driver {
  answers_of, expect_answers, expect_like_model, files_on_disk, input_of, visible_state,
}
import ./helpers/folders { change_of_a, computed_chain }
import ./helpers/model { Files, Model, Step, questions }

// It turns `b` and `c` inside out, so it has a cycle or a missing part if only some of it is
// stored.
const reformulation: List<Step> = [
  :begin,
  :recipe(:c, 1, [(:b, 1), (:e, 1)]),
  :remove(:a),
  :recipe(:b, 2, [(:e, 1)]),
  :ingredient(:e, :one, :odd),
  :preview,
  :commit(4),
]

// It rewrites `b` and `c`, and `d` is above them.
const substitution: List<Step> = [:ingredient(:e, :one, :odd), :replace(:a, :e)]

// What may be seen, and be in the files, if `step` was interrupted: none of it, all of it, or some
// of its labels.
fn states_during(model: Model, step: Step) -> List<(Text, Files)> {
  portions: List<Step> = if step is :compute(count) {
    List.filled(count, Step.compute(1))
  } else {
    [step]
  }

  var states: List<(Text, Files)> = [(visible_state(model), model.files)], later = copy model
  for portion in portions {
    _ = later.answer(portion)
    states.push((visible_state(later), later.files))
  }

  // A checkpoint may also stop between the rename and the truncation.
  if step is :checkpoint {
    states.push((visible_state(model), Files { base: later.files.base, log: model.files.log }))
  }

  states
}

table Work   | is_first_run: Bool | steps: List<Step> {
  create     | true               | [change_of_a, :checkpoint]
  change     | false              | [change_of_a, :recipe(:b, 1, [(:c, 1)]), :remove(:d)]
  recompute  | false              | [change_of_a, :compute(3)]
  checkpoint | false              | [change_of_a, :compute(1), :checkpoint, :compute(1)]
  batch      | false              | reformulation + [:compute(1)]
  replace    | false              | substitution + [:compute(1), :replace(:c, :e)]
}

test "P5: after a kill, a power cut or a failing disk, nothing is lost or out of date"
    with scenarios {
  work = each(Work.all)
  steps = work.steps
  with_tool(() => {
    var model = Model.new()
    if not work.is_first_run { expect_like_model(edit model, computed_chain, false) }
    ended = simulate(() => run_command("d", input_of(steps)))

    answered = ended.stdout.count("\n")
    expect ended.stdout == answers_of(edit model, steps[..answered])
    if ended.exit_code == 0 { expect answered == steps.size }

    reopened = run_command("d", input_of(questions()))
    expect reopened.exit_code == 0
    expect states_during(model, steps.get(answered) else :pending)
      .has((reopened.stdout, files_on_disk()))

    // What has been seen once stays, and the folder can still be added to.
    power_loss()
    expect run_command("d", input_of(questions())) == reopened
    expect_answers([("ingredient z 1 2 3 4", "changed 0")])
    power_loss()
    expect_answers([("label z", "current z 1 2 3 4")])
  })
}

test "a full disk gives no answer, and exit code 3" with scenarios {
  with_tool(() => {
    var model = Model.new()
    expect_like_model(edit model, computed_chain, false)
    set_disk_fault(:full)
    ended = run_command("d", input_of([
      :pending,
      each(change_of_a, :replace(:c, :a), :checkpoint),
      :pending,
    ]))
    expect ended.exit_code == 3
      and ended.stdout == "pending\n"
      and ended.stderr.starts_with("storage: ")
    set_disk_fault(:ok)
    expect_like_model(edit model, questions(), false)
  })
}

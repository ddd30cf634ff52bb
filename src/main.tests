// These tests run the real main on a simulated machine.
import file_details
import server/scenarios {
  CommandResult, becomes_true, main_host, power_loss, read_file, run_command, set_disk_fault,
  start_command, write_file,
}
import ./tests/helpers/driver {
  answers_of, contents_of, expect_answers, expect_like_model, files_on_disk, input_of,
  visible_state,
}
import ./tests/helpers/folders {
  Log, change_of_a, computed_chain, folder_with, make_pantry, original_a,
}
import ./tests/helpers/model { Files, Model, Step, questions }

// Runs the scene on a simulated machine, whose command is the real main.
pub fn with_tool(scene: fn()) { scenarios.run(main, autostart: false, scene) }

test "example: a wrong count of arguments gets the usage, and touches nothing" with scenarios {
  with_tool(() => {
    expect run_command(each("", "d e"))
      == CommandResult { exit_code: 1, stderr: "usage: labels DIR\n" }
    expect read_file("d/log") is none
  })
}

test "a line that's too long gets one answer, and so does one with a CR" with scenarios {
  with_tool(() => {
    line = each("x".repeat(16_384), "x".repeat(16_385), " ".repeat(200_000), "\r", "pending\r")
    expect run_command("d", "{line}\npending\n{line}")
      == CommandResult { stdout: "error malformed\npending\nerror malformed\n" }
  })
}

test "each answer is written before the next line is read" with scenarios {
  with_tool(() => {
    process = start_command("d")
    process.type_text("pending\n")
    expect becomes_true(1s, () => process.stdout() == "pending\n")
    process.type_text("halt\n")
    expect process.wait_for_exit(1s) == 0
  })
}

// It turns `b` and `c` inside out, so it has a cycle or a missing part if only some of it is
// stored.
const reformulation: List<Step> = [
  :begin,
  :recipe(:c, 1, [(:b, 1), (:e, 1)]),
  :remove(:a),
  :recipe(:b, 2, [(:e, 1)]),
  :ingredient(:e, :one, :odd),
  :preview,
  :commit(4),
]

// It rewrites `b` and `c`, and `d` is above them.
const substitution: List<Step> = [:ingredient(:e, :one, :odd), :replace(:a, :e)]

// What may be seen, and be in the files, if `step` was interrupted: none of it, all of it, or some
// of its labels.
fn states_during(model: Model, step: Step) -> List<(Text, Files)> {
  portions: List<Step> = if step is :compute(count) {
    List.filled(count, Step.compute(1))
  } else {
    [step]
  }

  var states: List<(Text, Files)> = [(visible_state(model), model.files)], later = copy model
  for portion in portions {
    _ = later.answer(portion)
    states.push((visible_state(later), later.files))
  }

  // A checkpoint may also stop between the rename and the truncation.
  if step is :checkpoint {
    states.push((visible_state(model), Files { base: later.files.base, log: model.files.log }))
  }

  states
}

table Work   | is_first_run: Bool | steps: List<Step> {
  create     | true               | [change_of_a, :checkpoint]
  change     | false              | [change_of_a, :recipe(:b, 1, [(:c, 1)]), :remove(:d)]
  recompute  | false              | [change_of_a, :compute(3)]
  checkpoint | false              | [change_of_a, :compute(1), :checkpoint, :compute(1)]
  batch      | false              | reformulation + [:compute(1)]
  replace    | false              | substitution + [:compute(1), :replace(:c, :e)]
}

test "P5: after a kill, a power cut or a failing disk, nothing is lost or out of date"
    with scenarios {
  work = each(Work.all)
  steps = work.steps
  with_tool(() => {
    var model = Model.new()
    if not work.is_first_run { expect_like_model(edit model, computed_chain, false) }
    ended = simulate(() => run_command("d", input_of(steps)))

    answered = ended.stdout.count("\n")
    expect ended.stdout == answers_of(edit model, steps[..answered])
    if ended.exit_code == 0 { expect answered == steps.size }

    reopened = run_command("d", input_of(questions()))
    expect reopened.exit_code == 0
    expect states_during(model, steps.get(answered) else :pending)
      .has((reopened.stdout, files_on_disk()))

    // What has been seen once stays, and the folder can still be added to.
    power_loss()
    expect run_command("d", input_of(questions())) == reopened
    expect_answers([("ingredient z 1 2 3 4", "changed 0")])
    power_loss()
    expect_answers([("label z", "current z 1 2 3 4")])
  })
}

test "a full disk gives no answer, and exit code 3" with scenarios {
  with_tool(() => {
    var model = Model.new()
    expect_like_model(edit model, computed_chain, false)
    set_disk_fault(:full)
    ended = run_command("d", input_of([
      :pending,
      each(change_of_a, :replace(:c, :a), :checkpoint),
      :pending,
    ]))
    expect ended.exit_code == 3
      and ended.stdout == "pending\n"
      and ended.stderr.starts_with("storage: ")
    set_disk_fault(:ok)
    expect_like_model(edit model, questions(), false)
  })
}

// Does what `cp -al d snapshot` does.
fn take_snapshot() {
  io.make_folders("snapshot")
  for name in io.list_names("d") { file_details.make_hard_link("d/{name}", "snapshot/{name}") }
  io.sync("snapshot")
}

test "example: a folder and its copy by hard links go their own ways" with scenarios {
  with_tool(() => {
    make_pantry()
    expect_answers([("checkpoint", "checkpointed")])
    take_snapshot()
    if each(true, false) {
      expect run_command("snapshot", "remove mix\n") == CommandResult { stdout: "removed\n" }
      expect_answers([("label mix", "current mix 1 2 3 4")])
    } else {
      expect_answers([
        ("ingredient egg 9 9 9 9", "changed 1"),
        ("checkpoint", "checkpointed"),
        ("compute 1", "computed 1 left 0"),
      ])
      expect run_command("snapshot", "label mix\n")
        == CommandResult { stdout: "current mix 1 2 3 4\n" }
    }
  })
}

// Between them, these use every way to write.
const snapshot_work: List<List<Step>> = [
  [change_of_a, original_a, :compute(1), :checkpoint],
  [:checkpoint, original_a, :replace(:c, :a)],
]

test "work beside a snapshot is ordinary, and never alters it, whatever fails" with scenarios {
  log = each(Log.all)
  steps = snapshot_work[each(0..2)]
  with_tool(() => {
    var model = folder_with(log)
    write_file("d/base.new", "half")
    take_snapshot()
    before = contents_of("snapshot")
    if each(true, false) {
      expect_like_model(edit model, questions() + steps, false)
    } else {
      _ = simulate(() => run_command("d", input_of(steps)))
      expect_answers([("ingredient z 1 2 3 4", "changed 0")])
    }

    expect contents_of("snapshot") == before
  })
}

type Lack = right_to_log | right_to_folder | room

test "a log that can't be parted from a snapshot's can be queried, but not cut or added to"
    with scenarios {
  log = each(Log.all.filter(kind => kind is not :absent))
  lack = each(Lack.all)
  step = each(original_a, :compute(1), :checkpoint)
  if lack is :room and not log.keeps_records { return }  // On this disk, an empty file takes none.
  with_tool(() => {
    model = folder_with(log)
    take_snapshot()
    match lack {
      :right_to_log => file_details.chmod("d/log", 0o444)
      :right_to_folder => file_details.chmod("d", 0o555)
      :room => main_host().edit_disk(disk => { disk.free_bytes = 0 })
    }

    before = contents_of("snapshot")
    ended = run_command("d", input_of(questions() + [step]))
    expect contents_of("snapshot") == before and io.is_same_file("d/log", "snapshot/log")
    expect ended.exit_code == 3 and ended.stderr.starts_with("storage: ")
    expect ended.stdout == if log.needs_cut { "" } else { visible_state(model) }
  })
}

test "with room for a base but not for the log, a checkpoint parts it from a snapshot's"
    with scenarios {
  with_tool(() => {
    var model = folder_with(:whole)
    for _ in 0..20 {
      expect_like_model(edit model, [original_a, change_of_a], false)
    }

    take_snapshot()
    before = contents_of("snapshot")
    main_host().edit_disk(disk => { disk.free_bytes = model.files.log.size - 1 })
    expect run_command("d", "compute 0\n").exit_code == 3
    expect_like_model(edit model, snapshot_work[1], true)
    expect contents_of("snapshot") == before
    power_loss()
    expect_like_model(edit model, questions(), false)
  })
}

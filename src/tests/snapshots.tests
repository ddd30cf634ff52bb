// Work in a folder never alters a copy of it by hard links (R22 and P14). troubles.tests also
// takes snapshots between runs that fail.
import file_details
import io
import server/scenarios { CommandResult, main_host, power_loss, run_command, write_file }
import /src/main { with_tool }
import ./helpers/driver { contents_of, expect_answers, expect_like_model, input_of, visible_state }
import ./helpers/folders { Log, change_of_a, folder_with, make_pantry, original_a }
import ./helpers/model { Step, questions }

// Does what `cp -al d snapshot` does.
fn take_snapshot() {
  io.make_folders("snapshot")
  for name in io.list_names("d") { file_details.make_hard_link("d/{name}", "snapshot/{name}") }
  io.sync("snapshot")
}

test "example: a folder and its copy by hard links go their own ways" with scenarios {
  with_tool(() => {
    make_pantry()
    expect_answers([("checkpoint", "checkpointed")])
    take_snapshot()
    if each(true, false) {
      expect run_command("snapshot", "remove mix\n") == CommandResult { stdout: "removed\n" }
      expect_answers([("label mix", "current mix 1 2 3 4")])
    } else {
      expect_answers([
        ("ingredient egg 9 9 9 9", "changed 1"),
        ("checkpoint", "checkpointed"),
        ("compute 1", "computed 1 left 0"),
      ])
      expect run_command("snapshot", "label mix\n")
        == CommandResult { stdout: "current mix 1 2 3 4\n" }
    }
  })
}

// Between them, these use every way to write.
const snapshot_work: List<List<Step>> = [
  [change_of_a, original_a, :compute(1), :checkpoint],
  [:checkpoint, original_a, :replace(:c, :a)],
]

test "work beside a snapshot is ordinary, and never alters it, whatever fails" with scenarios {
  log = each(Log.all)
  steps = snapshot_work[each(0..2)]
  with_tool(() => {
    var model = folder_with(log)
    write_file("d/base.new", "half")
    take_snapshot()
    before = contents_of("snapshot")
    if each(true, false) {
      expect_like_model(edit model, questions() + steps, false)
    } else {
      _ = simulate(() => run_command("d", input_of(steps)))
      expect_answers([("ingredient z 1 2 3 4", "changed 0")])
    }

    expect contents_of("snapshot") == before
  })
}

type Lack = right_to_log | right_to_folder | room

test "a log that can't be parted from a snapshot's can be queried, but not cut or added to"
    with scenarios {
  log = each(Log.all.filter(kind => kind is not :absent))
  lack = each(Lack.all)
  step = each(original_a, :compute(1), :checkpoint)
  if lack is :room and not log.keeps_records { return }  // On this disk, an empty file takes none.
  with_tool(() => {
    model = folder_with(log)
    take_snapshot()
    match lack {
      :right_to_log => file_details.chmod("d/log", 0o444)
      :right_to_folder => file_details.chmod("d", 0o555)
      :room => main_host().edit_disk(disk => { disk.free_bytes = 0 })
    }

    before = contents_of("snapshot")
    ended = run_command("d", input_of(questions() + [step]))
    expect contents_of("snapshot") == before and io.is_same_file("d/log", "snapshot/log")
    expect ended.exit_code == 3 and ended.stderr.starts_with("storage: ")
    expect ended.stdout == if log.needs_cut { "" } else { visible_state(model) }
  })
}

test "with room for a base but not for the log, a checkpoint parts it from a snapshot's"
    with scenarios {
  with_tool(() => {
    var model = folder_with(:whole)
    for _ in 0..20 {
      expect_like_model(edit model, [original_a, change_of_a], false)
    }

    take_snapshot()
    before = contents_of("snapshot")
    main_host().edit_disk(disk => { disk.free_bytes = model.files.log.size - 1 })
    expect run_command("d", "compute 0\n").exit_code == 3
    expect_like_model(edit model, snapshot_work[1], true)
    expect contents_of("snapshot") == before
    power_loss()
    expect_like_model(edit model, questions(), false)
  })
}

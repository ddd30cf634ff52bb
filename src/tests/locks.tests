// A folder has one opening at a time (R21 and P13).
import file_details
import server/scenarios {
  CommandResult, HostProcess, becomes_true, power_loss, run_command, start_command, write_file,
}
import /src/food { Refusal }
import /src/labels { open }
import /src/main { with_tool }
import ./helpers/driver { contents_of, expect_answers, input_of, visible_state }
import ./helpers/folders { Log, change_of_a, folder_with, make_pantry }
import ./helpers/library { cake_store }
import ./helpers/model { questions }

// Returns a run that has opened the folder, and is waiting for input.
fn start_open(folder: Str) -> HostProcess {
  process = start_command(folder)
  process.type_text("abort\n")
  expect becomes_true(1s, () => process.stdout() == "error batch\n")
  process
}

const busy = CommandResult { exit_code: 2, stderr: "busy: DIR is already open\n" }

test "example: a second opening is busy until the first has closed" with scenarios {
  with_tool(() => {
    make_pantry()
    expect_answers([("checkpoint", "checkpointed")])
    first = start_open("d")
    expect run_command("d", "ingredient egg 9 9 9 9\n") == busy

    first.type_text("ingredient oil 5 5 5 5\n")
    first.close_input()
    expect first.wait_for_exit(1s) == 0
    expect_answers([
      ("label oil", "current oil 5 5 5 5"),
      ("label mix", "current mix 1 2 3 4"),
      ("ingredient egg 9 9 9 9", "changed 1"),
    ])
  })
}

type Ending = close | halt | kill | power_cut | storage

test "however a folder was opened, it's busy and left alone until that run ends, in any way"
    with scenarios {
  log = each(Log.all)
  is_protected = not log.needs_cut and each(true, false)
  ending = each(Ending.all)
  with_tool(() => {
    var model = folder_with(log)
    file_details.make_symlink("d", "link")
    if is_protected {
      if log is not :absent { file_details.chmod("d/log", 0o444) }
      file_details.chmod("d", 0o555)
    }

    first = start_open("d")
    if not is_protected {
      // It has replaced `base`, and seems to be halfway through doing so again.
      first.type_text("checkpoint\n")
      expect becomes_true(1s, () => first.stdout().ends_with("checkpointed\n"))
      write_file("d/base.new", "half")
    }

    before = contents_of("d")
    expect before.all(file => file.0 is "base" | "base.new" | "log")
    for path in ["d", "d/", "./d/../d", "/here/d", "link"] {
      expect run_command(path, input_of([change_of_a, :checkpoint])) == busy
      expect contents_of("d") == before
    }

    match ending {
      :close => first.close_input()
      :halt => first.type_text("halt\n")
      :kill => first.signal(:kill)
      :power_cut => power_loss()
      :storage => first.type_text("checkpoint\n")  // It can't create `base.new`.
    }

    exit_code = first.wait_for_exit(1s)
    if ending is :storage { expect exit_code == 3 }
    expect run_command("d", input_of(questions())) == CommandResult { stdout: visible_state(model) }
  })
}

test "two runs at once act as if they took turns, even if both create the folder" with scenarios {
  log: Log? = each(none, Log.empty, Log.torn)
  with_tool(() => {
    if log is some(kind) { _ = folder_with(kind) }
    scenarios.check_concurrent(
      "d",
      "./d",
      busy: ["busy"],
      first_input: "ingredient x 1 1 1 1\ncheckpoint\nrecipe y 1 x=1\n",
      second_input: "ingredient x 2 2 2 2\nusers x\n",
    )
  })
}

test "one process can't open a folder twice, until it closes it or meets a storage failure"
    with library {
  var store = cake_store()
  is_query_only = each(true, false)
  if is_query_only {
    store.close()
    file_details.chmod("d", 0o555)
    store = open("d")
  }

  expect store.remove("egg") fails Refusal.used
  expect open("d") fails :busy
  match each(0..3) {
    0 => store.close()
    1 => {
      Fs.failing_syncs = Int(not is_query_only)
      expect store.compute(1) fails :storage(_)
      expect open("d") succeeds
      expect store.pending() fails :storage(_)
    }
    else => {
      Fs.failing_syncs = Int(not is_query_only)
      expect store.checkpoint() fails :storage(_)
      next = open("d")
      store.close()
      expect open("d") fails :busy
      next.close()
    }
  }

  expect open("d").pending() == ["cake", "mix"]
}

test "a failed opening frees the folder, whichever call failed" with library {
  cake_store().close()
  Fs.failing_calls = [each(0..60)]
  open("d").close() catch :folder(_) | :storage(_) {}
  Fs.failing_calls = []
  expect open("d").pending() == ["cake", "mix"]
}

test "a system that has no locks, or refuses this one, opens the folder without it" with library {
  cake_store().close()
  FileControl.flock.answer_next(:failed(:other))
  expect open("d") fails :folder(_)
  FileControl.flock.answer_next(:failed(each(:unsupported, :invalid, :denied, :read_only)))
  expect open("d").remove("cake") == :removed
}

// Runs that have no room or no right to make the log safe to add to (R13).
import file_details
import io
import server/scenarios { CommandResult, main_host, power_loss, read_file, run_command, write_file }
import /src/batch { Fault }
import /src/failures { Failure }
import /src/food { Label, Refusal }
import /src/labels { open }
import /src/main { with_tool }
import /src/safe_log { make_safe }
import ./helpers/driver { answers_of, expect_like_model, files_on_disk, input_of, visible_state }
import ./helpers/folders { Log, change_of_a, computed_chain, folder_with, original_a }
import ./helpers/library { cake_store, egg, end_troubles, saltier_egg }
import ./helpers/model { Files, Model, Step, questions }
import ./helpers/samples { file_of, torn_end }

// The last three are refused.
const writes: List<Step> = [
  change_of_a,
  :ingredient(:e, :one, :one),
  :recipe(:d, 1, [(:b, 1)]),
  :recipe(:d, 2, [(:b, 1)]),
  :remove(:d),
  :compute(1),
  :replace(:c, :a),
  :replace(:d, :a),
  :replace(:a, :d),
  :remove(:a),
  :ingredient(:b, :one, :one),
]

test "R13: whatever is write-protected, a run does all that it has the right to, and no more"
    with scenarios {
  log = each(Log.all)
  may_edit_folder = each(true, false)
  may_write_log = if log is :absent { may_edit_folder } else { each(true, false) }
  has_draft = each(true, false)
  step = each(writes)
  with_tool(() => {
    var model = folder_with(log)
    if has_draft { write_file("d/base.new", "half") }
    if not may_write_log and log is not :absent { file_details.chmod("d/log", 0o444) }
    if not may_edit_folder { file_details.chmod("d", 0o555) }
    (files_before, log_before) = (model.files, io.stat("d/log"))

    ended = run_command("d", input_of(questions() + [step]))
    if not may_write_log { expect io.stat("d/log") == log_before }
    if (has_draft and not may_edit_folder) or (log.needs_cut and not may_write_log) {
      expect ended.exit_code == 3 and ended.stdout == "" and ended.stderr.starts_with("storage: ")
      return
    }

    state = visible_state(model)
    reply = answers_of(edit model, [step])
    is_query_only = not may_write_log or (log.keeps_records and not may_edit_folder)
    if is_query_only and not reply.starts_with("error") {
      expect ended.exit_code == 3 and ended.stdout == state
      expect ended.stderr.contains("a checkpoint must succeed first")
      expect Files { base: read_file("d/base"), log: read_file("d/log") else "" } == files_before
    } else {
      expect ended == CommandResult { stdout: state + reply }
      expect Files { base: read_file("d/base"), log: read_file("d/log") else "" } == model.files
    }
  })
}

test "a log that has outgrown the free space takes no change until a checkpoint" with scenarios {
  with_tool(() => {
    var model = Model.new()
    expect_like_model(edit model, computed_chain, false)
    for _ in 0..20 {
      expect_like_model(edit model, [change_of_a, original_a], false)
    }

    main_host().edit_disk(disk => { disk.free_bytes = model.files.log.size - 1 })
    expect_like_model(edit model, questions() + [:remove(:a), :recipe(:c, 1, [(:b, 1)])], true)

    expect run_command("d", input_of([each(change_of_a, original_a), :checkpoint]))
      == CommandResult {
        exit_code: 3,
        stderr: "storage: this run is query-only, so a checkpoint must succeed first: "
          + "\"d/base.new\": the disk is full\n",
      }

    expect files_on_disk() == model.files
    expect_like_model(edit model, [:checkpoint, original_a, change_of_a, :compute(4)], true)
    power_loss()
    expect_like_model(edit model, questions(), false)
  })
}

test "a folder with no place for a copy of its log opens, and takes changes after a checkpoint"
    with library {
  cake_store().close()
  log = io.read_text("d/log")
  Fs.files["d/log"].extend(torn_end)
  if each(true, false) { Fs.free_bytes = log.size - 1 } else { file_details.chmod("d", 0o555) }

  var store = open("d")
  expect store.pending() == ["cake", "mix"]
  expect store.remove("cake") fails Failure.storage(:query_only(_))
  expect store.show("cake") fails Failure.storage(_)
  store.close()
  expect io.list_names("d") == ["log"]
  expect io.read_text("d/log") == log

  store = open("d")
  end_troubles()
  store.checkpoint()
  store.remove("cake")
  expect io.read_text("d/log") == file_of(4, ["remove cake"])
}

test "a run is query-only if the log's copy mayn't be renamed, as in a sticky folder" with library {
  cake_store().close()
  Fs.rename.answer_next(:failed(each(:denied, :read_only, :full)))
  expect open("d").compute(0) fails :storage(:query_only(_))
  expect io.list_names("d") == ["log"]
}

test "a read-only disk makes a run query-only, but having no room to create the log doesn't"
    with library {
  io.make_folders("d")
  Disk.open.answer_next(:failed(:read_only))
  expect make_safe("d", 0) is :query_only(io.Error { reason: :read_only, .. })
  Disk.open.answer_next(:failed(:full))
  expect make_safe("d", 0) fails io.Error { reason: :full, .. }
}

test "an empty log needs no copy, so it takes changes even in a write-protected folder"
    with library {
  cake_store().checkpoint()
  file_details.chmod("d", 0o555)
  open("d").remove("cake")
  expect io.read_text("d/log") == file_of(4, ["remove cake"])
}

test "an archived folder, which is read-only, can be queried" with library {
  _ = cake_store().compute(2)
  file_details.chmod("d/log", 0o444)
  file_details.chmod("d", 0o555)
  expect open("d").label("mix") == :computed(:values(egg))
}

test "a write-protected log isn't replaced" with library {
  cake_store().close()
  file_details.chmod("d/log", 0o444)
  before = io.stat("d/log")
  open("d").close()
  expect io.stat("d/log") == before
}

test "a query-only run stages, previews and refuses as usual, and commits only after a checkpoint"
    with library {
  cake_store().close()
  log = io.read_text("d/log")
  file_details.chmod("d", 0o555)
  var store = open("d")
  store.begin()
  expect store.remove("egg") == :staged
  expect store.commit(2) fails Refusal.count
  expect store.commit(1) fails Fault { refusal: :used, name: "egg" }
  store.abort()

  store.begin()
  values = each(egg, saltier_egg)
  expect store.set_ingredient("egg", values) == :staged
  expect store.preview().map(entry => entry.label)
    == List.filled(if values == egg { 0 } else { 2 }, Label.values(values))
  if each(true, false) {
    expect store.commit(1) fails Failure.storage(:query_only(_))
    expect io.read_text("d/log") == log
  } else {
    end_troubles()
    store.checkpoint()
    expect store.commit(1) == if values == egg { :unchanged } else { :changed(2) }
  }
}

test "a query-only run refuses a replacement as usual, and fails any other" with library {
  cake_store().close()
  log = io.read_text("d/log")
  file_details.chmod("d", 0o555)
  var store = open("d")
  expect store.replace("egg", "absent") fails Refusal.missing
  expect store.replace("egg", "cake") fails Refusal.cycle
  expect store.replace(each("mix", "egg", "cake"), "egg") fails Failure.storage(:query_only(_))
  expect store.show("cake") fails Failure.storage(_)
  expect io.read_text("d/log") == log
}

test "a checkpoint can't empty a write-protected log until the right is given" with library {
  cake_store().close()
  log = io.read_text("d/log")
  file_details.chmod("d/log", 0o444)
  expect open("d").checkpoint() fails :storage(:failed(io.Error { reason: :denied, .. }))
  expect io.read_text("d/log") == log

  var store = open("d")
  end_troubles()
  store.checkpoint()
  store.remove("cake")
  expect io.read_text("d/log") == file_of(4, ["remove cake"])
}

test "a checkpoint creates the log that opening had no right to" with library {
  cake_store().checkpoint()
  io.remove("d/log")
  file_details.chmod("d", 0o555)
  var store = open("d")
  file_details.chmod("d", 0o755)
  store.checkpoint()
  store.remove("cake")
  store.close()

  Disk.restart(each(0..9))
  expect open("d").pending() == ["mix"]
}

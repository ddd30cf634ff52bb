// A damaged folder is reported, and left as it is (R12). src/base.tests and src/journal.tests try
// each file's reader on more kinds of damage.
import io
import server/scenarios { CommandResult, read_file, read_file_bytes, run_command, write_file }
import /src/labels { open }
import /src/main { with_tool }
import ./helpers/driver { contents_of, expect_like_model }
import ./helpers/folders { Log, computed_chain, folder_with, pantry_base }
import ./helpers/library
import ./helpers/model { Model }
import ./helpers/samples { torn_end }

test "example: a log with a line that isn't a record is damage" with scenarios {
  with_tool(() => {
    write_file("d/log", "bad\n")
    expect run_command("d", "pending\n")
      == CommandResult { exit_code: 2, stderr: "damaged log: line 1\n" }
  })
}

test "example: a base with a torn-looking tail after its end is damage" with scenarios {
  with_tool(() => {
    write_file("d/base", pantry_base + "1234abcd 9 ingr")
    expect run_command("d", "label mix\n")
      == CommandResult { exit_code: 2, stderr: "damaged base: line 6\n" }
  })
}

test "example: a gap between the base and the log is damage" with scenarios {
  with_tool(() => {
    write_file("d/base", pantry_base)
    write_file("d/log", "e11a2514 5 ingredient egg 9 9 9 9\n")
    expect run_command("d", "label mix\n")
      == CommandResult { exit_code: 2, stderr: "damaged log: line 1\n" }
  })
}

test "example: a logged label with a wrong figure is damage" with scenarios {
  with_tool(() => {
    write_file(
      "d/log",
      """
        bf053d56 1 ingredient egg 1 2 3 4
        1b9fb013 2 recipe mix 1 egg=1
        9d7a9794 3 label mix 1 2 3 5

        """,
    )
    expect run_command("d", "label mix\n")
      == CommandResult { exit_code: 2, stderr: "damaged log: line 3\n" }
  })
}

test "example: a batch that no commit could have written is damage" with scenarios {
  record = each(
    "72741222 2 batch recipe a 1 b=1;recipe b 1 a=1",
    "2df2c721 2 batch ingredient egg 1 2 3 4;recipe mix 1 egg=1",
  )
  with_tool(() => {
    write_file("d/log", "bf053d56 1 ingredient egg 1 2 3 4\n{record}\n")
    expect run_command("d", "pending\n")
      == CommandResult { exit_code: 2, stderr: "damaged log: line 2\n" }
  })
}

test "any one wrong byte in a base or a log is damage" with scenarios {
  file = each("base", "log")
  with_tool(() => {
    var model = Model.new()
    expect_like_model(edit model, computed_chain, false)
    sound = read_file_bytes("d/{file}") else panic("it was just written")
    for at in 0..sound.size {
      var damaged = copy sound
      damaged[at] ^= 0x20
      write_file("d/{file}", damaged)
      ended = run_command("d", "pending\n")
      expect ended.exit_code == 2
        and ended.stdout == ""
        and ended.stderr.starts_with("damaged {file}")
      expect read_file_bytes("d/{file}") == damaged
    }
  })
}

test "opening alters nothing in a damaged folder, whatever else it would have tidied"
    with scenarios {
  log = each(Log.all)
  file = each("base", "log")
  end = each("*", "*\n")
  has_draft = each(false, true)
  with_tool(() => {
    _ = folder_with(log)
    write_file("d/{file}", ((read_file("d/{file}") else "").bytes) + end)
    if has_draft { write_file("d/base.new", "half") }
    before = contents_of("d")
    ended = run_command("d", "checkpoint\n")
    expect contents_of("d") == before
    expect ended.exit_code == 2
      and ended.stdout == ""
      and ended.stderr.starts_with("damaged {file}")
  })
}

test "opening removes base.new, but a damaged base leaves that and the log alone" with library {
  Fs.files["d/base.new"] = copy "half".bytes
  Fs.files["d/base"] = copy "bad\n".bytes
  Fs.files["d/log"] = copy torn_end.bytes
  expect open("d") fails :damaged(:base, 1)
  expect io.list_names("d") == ["base", "base.new", "log"] and io.read_text("d/log") == torn_end
  io.remove("d/base")
  open("d").close()
  expect io.list_names("d") == ["log"]
}

// What opening replays and tidies, and the folders that it can't use (R11).
import file_details
import io
import server/scenarios { CommandResult, read_file, run_command, write_file }
import /src/labels { open }
import /src/main { with_tool }
import ./helpers/driver { expect_answers }
import ./helpers/library { cake_store }
import ./helpers/samples { torn_end }

test "example: a ready recipe's label is valid out of R8's order" with scenarios {
  with_tool(() => {
    write_file(
      "d/log",
      """
        bf053d56 1 ingredient egg 1 2 3 4
        1fe323d3 2 recipe a 1 egg=1
        f8d4b36a 3 recipe b 2 egg=1
        8d6aed82 4 label b 1 1 2 2

        """,
    )
    expect_answers([
      ("label a", "stale a"),
      ("label b", "current b 1 1 2 2"),
      ("pending", "pending a"),
      ("compute 9", "computed 1 left 0"),
      ("label a", "current a 1 2 3 4"),
    ])
  })
}

test "example: half a copy of the log doesn't get in the way" with scenarios {
  with_tool(() => {
    write_file(
      "d/log",
      """
        bf053d56 1 ingredient egg 1 2 3 4
        1b9fb013 2 recipe mix 1 egg=1
        cd6bae1a 3 recipe cake 1 mix=1
        a0432c49 4 label mix 1 2 3 4
        c5fb272e 5 label cake 1 2 3 4
        f91a3ab7 6 ingredient egg 1 2 3 5

        """,
    )
    write_file(
      "d/base.new",
      """
        bf053d56 1 ingredient egg 1 2 3 4
        1b9fb013 2 recip
        """,
    )
    expect_answers([
      ("ingredient egg 1 2 3 5", "unchanged"),
      ("label cake", "stale cake"),
      ("compute 0", "computed 0 left 2"),
      ("compute 1", "computed 1 left 1"),
      ("halt", ""),
    ])

    expect_answers([
      ("label mix", "current mix 1 2 3 5"),
      ("pending", "pending cake"),
      ("compute 9", "computed 1 left 0"),
      ("label cake", "current cake 1 2 3 5"),
    ])
  })
}

test "example: a file isn't opened as a folder" with scenarios {
  with_tool(() => {
    write_file("d", "not a folder\n")
    ended = run_command("d", "label mix\n")
    expect ended.exit_code == 2 and ended.stdout == "" and ended.stderr.starts_with("folder: ")
    expect read_file("d") == "not a folder\n"
  })
}

test "a folder's parents aren't created" with scenarios {
  with_tool(() => {
    expect run_command("a/b")
      == CommandResult { exit_code: 2, stderr: "folder: \"a/b\": no such file or folder\n" }
  })
}

test "a path that's a file, has no parent or can't be read isn't a folder" with library {
  Fs.files["file"] = []
  Fs.files["odd/log/inside"] = []
  expect open(each("file", "file/d", "absent/d", "odd")) fails :folder(_)
  expect not io.exists("absent")
}

test "only a read-only disk may refuse to flush the folder's name" with library {
  cake_store().close()
  Fs.failing_syncs = 1
  expect open("d") fails :folder(_)
  Fs.failing_syncs = 1
  FileInfo.check_access.answer_next(:failed(:read_only))
  expect open("d").pending() == ["cake", "mix"]
}

test "a file that can't be read isn't taken for an absent one" with library {
  cake_store().checkpoint()
  Fs.denied = ["d/{each("base", "log")}"]
  expect open("d") fails :folder(_)
}

test "a link that leads nowhere, or a pipe, isn't taken for an absent file" with library {
  name = each("base", "log")
  io.make_folders("d")
  if each(true, false) {
    file_details.make_symlink("elsewhere", "d/{name}")
  } else {
    file_details.make_pipe("d/{name}", 0o600)
  }

  expect open("d") fails :folder(_)
  expect io.list_names("d") == [name]
}

test "a base.new that can't be deleted is a storage failure" with library {
  Fs.files["d/base.new/inside"] = []
  expect open("d") fails :storage(_)
}

test "a log that can't be copied or cut on opening is a storage failure" with library {
  cake_store().close()
  Fs.files["d/log"].extend(torn_end)
  if each(true, false) {
    Disk.write_at.answer_next(:failed(:other))
  } else {
    Fs.free_bytes = 0
    Disk.resize.answer_next(:failed(:other))
  }

  expect open("d") fails :storage(_)
  expect open("d").pending() == ["cake", "mix"]
}

// The driver's arguments and streams. Each rule of the spec has its tests in a file in tests/.
import server/scenarios { CommandResult, becomes_true, read_file, run_command, start_command }

// Runs the scene on a simulated machine, whose command is the real main.
pub fn with_tool(scene: fn()) { scenarios.run(main, autostart: false, scene) }

test "example: a wrong count of arguments gets the usage, and touches nothing" with scenarios {
  with_tool(() => {
    expect run_command(each("", "d e"))
      == CommandResult { exit_code: 1, stderr: "usage: labels DIR\n" }
    expect read_file("d/log") is none
  })
}

test "a line that's too long gets one answer, and so does one with a CR" with scenarios {
  with_tool(() => {
    line = each("x".repeat(16_384), "x".repeat(16_385), " ".repeat(200_000), "\r", "pending\r")
    expect run_command("d", "{line}\npending\n{line}")
      == CommandResult { stdout: "error malformed\npending\nerror malformed\n" }
  })
}

test "each answer is written before the next line is read" with scenarios {
  with_tool(() => {
    process = start_command("d")
    process.type_text("pending\n")
    expect becomes_true(1s, () => process.stdout() == "pending\n")
    process.type_text("halt\n")
    expect process.wait_for_exit(1s) == 0
  })
}

// Recipes that gain sub-recipes, and the cycles that this could make (R5 and R12).
import server/scenarios { CommandResult, run_command, write_file }
import /src/main { with_tool }
import ./helpers/driver { expect_answers }
import ./helpers/samples { file_of }

test "example: a recipe may keep or gain a sub-recipe, unless that leads back to it"
    with scenarios {
  with_tool(() => {
    expect_answers([
      ("ingredient egg 8 8 8 8", "changed 0"),
      ("recipe mix 1 egg=1", "changed 1"),
      ("recipe glaze 2 egg=1", "changed 1"),
      ("recipe cake 2 glaze=1 mix=1", "changed 1"),
      ("recipe box 1 cake=1", "changed 1"),
      ("recipe mix 2 egg=1 glaze=1", "changed 3"),
      ("recipe glaze 1 mix=1", "error cycle"),
      ("recipe glaze 1 absent=1 box=1", "error cycle"),
      ("recipe cake 4 glaze=1 mix=2", "changed 2"),
      ("recipe box 2 cake=1 mix=1", "changed 1"),
      ("users glaze", "users box cake mix"),
      ("compute 9", "computed 4 left 0"),
      ("label box", "current box 5 5 5 5"),
      ("recipe mix 1 egg=1", "changed 3"),
      ("recipe glaze 1 mix=1", "changed 3"),
      ("pending\r", "error malformed"),
      ("pending", "pending box cake glaze mix"),
    ])
  })
}

const chain_from_top = """
  bf053d56 1 ingredient egg 1 2 3 4
  65337d7a 2 recipe r0 1 egg=1
  a5aae961 3 recipe r1 1 egg=1
  6eafb41b 4 recipe r0 1 r1=1
  01fbdeb7 5 recipe r2 1 egg=1
  a597615f 6 recipe r1 1 r2=1

  """

test "example: a chain that was built from the top is replayed" with scenarios {
  rest = """
    8005e459 7 label r2 1 2 3 4
    4ff77cf4 8 label r1 1 2 3 4
    b7dede56 9 label r0 1 2 3 4
    628ad5c4 10 recipe r3 1 egg=1
    94c3cd8b 11 recipe r2 1 r3=1

    """
  with_tool(() => {
    write_file("d/log", chain_from_top + rest)
    expect_answers([
      ("pending", "pending r0 r1 r2 r3"),
      ("users r3", "users r0 r1 r2"),
      ("recipe r3 1 r0=1", "error cycle"),
      ("compute 9", "computed 4 left 0"),
      ("label r0", "current r0 1 2 3 4"),
    ])
  })
}

test "example: a record that closes a chain into a cycle is damage" with scenarios {
  rest = """
    6234cc05 7 recipe r3 1 egg=1
    33f71e02 8 recipe r2 1 r3=1
    12491624 9 recipe r3 1 r0=1

    """
  undoing = each("", file_of(10, ["recipe r3 1 egg=1"]))
  with_tool(() => {
    write_file("d/log", chain_from_top + rest + undoing)
    expect run_command("d", "label r0\n")
      == CommandResult { exit_code: 2, stderr: "damaged log: line 9\n" }
  })
}

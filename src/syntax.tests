fn recipe_line(parts: Size, name_size: Size = 3) -> Text {
  var line = "recipe {"r".repeat(name_size)} 1000000000"
  for number in 0..parts { line.add(" {number.zero_pad(name_size)}=1000000") }
  line
}

test "each limit is allowed" {
  line = each(
    "ingredient a-0 3700000 100000 100000 100000",
    "ingredient - 0 0 0 0",
    "recipe a 1 b=1",
    "remove label",
    recipe_line(200, 64),
  )
  expect parse_operation(line) is :change(change) and change.text() == line
  expect parse_operation("compute 0") == :compute(0)
  expect parse_operation("compute 1000000") == :compute(1_000_000)
  expect parse_operation("commit 1000000") == :commit(1_000_000)
}

test "anything past a limit is malformed" {
  line = each(
    "ingredient a 3700001 0 0 0",
    "ingredient a 0 100001 0 0",
    "ingredient a 0 0 100001 0",
    "ingredient a 0 0 0 100001",
    "ingredient a 18446744073709551617 0 0 0",
    "recipe a 0 b=1",
    "recipe a 1000000001 b=1",
    "recipe a 1 b=0",
    "recipe a 1 b=1000001",
    "compute 1000001",
    "commit 1000001",
    recipe_line(0),
    recipe_line(201),
    recipe_line(1, 65),
  )
  expect parse_operation(line) fails :malformed
}

test "a bad field, space or count of fields is malformed" {
  line = each(
    " ",
    " pending",
    "pending ",
    "pending\r",
    "Pending",
    "halt now",
    "label",
    "label ",
    "label  a",
    "label a b",
    "label A",
    "label é",
    "label a_b",
    "label\ta",
    "compute 01",
    "compute +1",
    "compute -0",
    "compute 1_0",
    "compute ",
    "ingredient a 0 0 0",
    "ingredient a 0 0 0 0 0",
    "recipe a 1 b",
    "recipe a 1 b=",
    "recipe a 1 =1",
    "recipe a 1 b=1=1",
    "recipe a 1 b=1 ",
  )
  expect parse_operation(line) fails :malformed
  expect parse_operation([0xff]) fails :malformed
}

test "a name has just the spec's characters" {
  for byte in 0..256 {
    line = concat(["show a", [u8(byte)]])
    if u8(byte) is 'a'..='z' | '0'..='9' | '-' {
      expect parse_operation(line) == :show("a{Char(u8(byte))}")
    } else {
      expect parse_operation(line) fails :malformed
    }
  }
}

test "each operation is malformed with a field more or a field less" {
  line = each(
    "ingredient a 1 1 1 1",
    "recipe a 1 b=1",
    "remove a",
    "replace a b",
    "label a",
    "compute 1",
    "pending",
    "users a",
    "show a",
    "checkpoint",
    "begin",
    "preview",
    "commit 1",
    "abort",
    "halt",
  )
  expect parse_operation(line) succeeds
  expect parse_operation("{line} {each("a", "1")}") fails :malformed
  if line.cut_last(' ') is (shorter, some(_)) { expect parse_operation(shorter) fails :malformed }
}

test "a part that's named twice is a repeat, unless the line is malformed too" {
  expect parse_operation("recipe a 1 b=1 c=1 b=2") fails :repeat
  expect parse_operation("recipe a 1 b=1 b=1 c=0") fails :malformed
  expect parse_operation("recipe A 1 b=1 b=1") fails :malformed
  expect parse_operation("{recipe_line(200)} 000=1") fails :malformed
}

test "parts are sorted by the bytes of their names alone" {
  expect parse_operation("recipe r 1 aa=1 a0=2 a=3 a-=4") is :change(change)
    and change.text() == "recipe r 1 a=3 a-=4 a0=2 aa=1"
}

test "a body is only read in the form that's written" {
  expect parse_body("label a impossible") == :label("a", :impossible)
  expect parse_body(each("recipe r 1 b=1 a=1", "label a", "label a 0 0 0 100001", "pending", ""))
    is none
}

test "a label's body reads back" (label: Label) {
  body = Body.label("a", label)
  expect parse_body(body.text()) == body
}

test "a batch's body is its changes in name order, however long that is" {
  text = "batch remove a;{recipe_line(200, 63)};{recipe_line(200, 64)};ingredient z 1 2 3 4"
  expect text.size > max_line_bytes
  expect parse_body(text) is some(:batch(changes)) and changes.size == 4
  expect parse_body("batch remove a") == :batch([:remove("a")])
  expect parse_operation("batch remove a") fails :malformed
}

test "a batch's body is only read in the form that's written" {
  expect parse_body(
    each(
      "batch",
      "batch ",
      "batch remove a;",
      "batch ;remove a",
      "batch remove a; remove b",
      "batch remove b;remove a",
      "batch remove a;ingredient a 1 2 3 4",
      "batch recipe r 1 b=1 a=1",
      "batch label a impossible",
      "batch batch remove a",
      "remove a;remove b",
    )
  ) is none
}

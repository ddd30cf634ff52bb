// These checksums come from zlib.
test "a line begins with its CRC-32, in eight lowercase digits" {
  expect line(1, "ingredient egg 1 2 3 4") == "bf053d56 1 ingredient egg 1 2 3 4\n"
  expect line(30, "remove a") == "0787163a 30 remove a\n"
  expect parse("0787163a 30 remove a") == Record { seq: 30, body: "remove a" }
  expect parse("BF053D56 1 ingredient egg 1 2 3 4") is none
}

test "a line needs a body" { expect parse("{checksum("1")} 1") is none }

test "a SEQ is a positive number with no leading zero" {
  covered = "{each("0", "01", "+1", "", "9223372036854775808")} remove a"
  expect parse("{checksum(covered)} {covered}") is none
}

test "any record that's cut before its LF is a torn write" (seq: Size, body: Body) {
  written = line(seq + 1, body.text())
  expect is_torn_write(written[..written.size - 1])
  for size in 0..min(written.size, 100) { expect is_torn_write(written[..size]) }
}

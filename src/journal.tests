import system { FakeDisk }
import ./tests/helpers/samples { file_of, torn_end }

with Fs, Disk, FileInfo, FileControl = FakeDisk.new()

const egg = "ingredient egg 1 2 3 4"
const mix = "recipe mix 1 egg=1"

fn open_with(log: [u8], base_seq: Int = 0) -> (Journal, Index) {
  Fs.files["d/log"] = copy log
  var index = Index.new()
  journal = Journal.open("d", base_seq, edit index)
  (journal, index)
}

fn append_egg(take journal: Journal) {
  journal.append(syntax.parse_body(egg) else panic("it's valid"))
}

test "records are replayed, and a torn end is cut off" {
  log = file_of(1, [egg, mix, "label mix 1 2 3 4", "remove mix"])
  (journal, index) = open_with("{log}1234abcd 5 ingr")
  expect journal.last_seq == 4 and index.has("egg") and not index.has("mix")
  expect io.read_text("d/log") == log
}

test "an end is torn exactly if each byte is zero, or one that a record could have there" {
  log = each("", file_of(1, [egg]))
  places = List.filled(8, "0123456789abcdef")
    + [" "]
    + List.filled(3, "abcdefghijklmnopqrstuvwxyz0123456789 -=;")
  at = each(0..12)
  var end = copy each("09af09af 2 r", "\0".repeat(12)).bytes[..each(at + 1, 12)]
  for byte in 0..256 {
    end[at] = u8(byte)
    contents = concat([log, end])
    if byte == 0 or places[at].bytes.has(end[at]) {
      _ = open_with(contents)
      expect io.read_text("d/log") == log
    } else {
      expect open_with(contents) fails :damaged(:log, _)
      expect io.read("d/log") == contents
    }
  }
}

test "bytes that are longer than any record are torn without an LF, and damage with one" {
  log = file_of(1, [egg])
  long = "\0".repeat(100_000)
  expect open_with("{log}{long}\n") fails :damaged(:log, 2)
  _ = open_with(log + long)
  expect io.read_text("d/log") == log
}

test "a body that couldn't have been written is damage, and the torn end stays" {
  body = each(
    egg,
    mix,
    "ingredient mix 1 2 3 4",
    "recipe mix 1 cake=1",
    "recipe tart 1 absent=1",
    "recipe tart 1 mix=1 egg=1",
    "remove egg",
    "label egg 1 2 3 4",
    "label cake 1 2 3 4",
    "label mix 1 2 3 5",
    "label mix impossible",
    "end",
    "batch ingredient mix 1 2 3 4",
    "batch recipe mix 1 cake=1;ingredient salt 0 0 0 1",
    "batch remove absent",
    "batch remove cake;remove egg",
    "batch remove cake;{mix}",
  )
  log = file_of(1, [egg, mix, "recipe cake 1 mix=1", body]) + torn_end
  expect open_with(log) fails :damaged(:log, 4)
  expect io.read_text("d/log") == log
}

test "a gap, a repeat, a blank line, a CR or a byte-order mark is damage" {
  first = file_of(1, [egg])
  expect open_with(file_of(2, [egg])) fails :damaged(:log, 1)
  expect open_with(first + file_of(each(1, 3), [mix]), each(0, 2)) fails :damaged(:log, 2)
  expect open_with(first + "\n") fails :damaged(:log, 2)
  expect open_with(first.replace("\n", "\r\n")) fails :damaged(:log, 1)
  expect open_with("\u{feff}{each(first, torn_end, "")}") fails :damaged(:log, 1)
}

test "records up to the base's are skipped, if they're well formed" {
  log = file_of(4, ["remove absent", "label absent impossible"])
  (journal, _) = open_with(log, 5)
  append_egg(journal)
  expect io.read_text("d/log") == log + file_of(6, [egg])
  expect open_with(file_of(5, ["remove"]), 5) fails :damaged(:log, 1)
}

test "a log that stops short of the base isn't left with a gap" {
  (journal, _) = open_with(file_of(1, [egg, mix]), 5)
  append_egg(journal)
  expect io.read_text("d/log") == file_of(6, [egg])
}

test "a record whose flush failed isn't left for the next run" {
  log = file_of(1, ["ingredient salt 0 0 0 1"])
  (journal, _) = open_with(log)
  Fs.failing_syncs = 1
  expect append_egg(journal) fails io.Error { .. }
  expect io.read_text("d/log") == log
}

test "a SEQ never wraps" {
  (journal, _) = open_with("", Int.max_value())
  expect append_egg(journal) fails io.Error { reason: :too_large, .. }
}

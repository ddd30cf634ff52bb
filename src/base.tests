import random
import system { FakeDisk }
import ./tests/helpers/model { Model, likely_step, numbered }
import ./tests/helpers/samples { file_of, torn_end }

with Fs, Disk, FileInfo, FileControl = FakeDisk.new()

// `cake` has to wait for `mix`, and then comes before `tart`. `glaze` is stale.
const bodies: List<Text> = [
  "base 12",
  "ingredient egg 1 2 3 4",
  "ingredient oil 0 100000 0 0",
  "recipe glaze 1 egg=1",
  "recipe mix 1 egg=1",
  "recipe cake 1 mix=1 oil=2",
  "recipe tart 1 egg=2",
  "label mix 1 2 3 4",
  "label cake impossible",
  "label tart 2 4 6 8",
  "end",
]

fn file_with(lines: [Text]) -> Text { file_of(1, lines.map(line => line[..])) }

fn load_from(contents: [u8]) -> (Index, Int) {
  Fs.files["d/base"] = copy contents
  load("d")
}

test "a base is saved just as it was loaded" {
  contents = each(file_with(bodies), file_of(1, ["base 0", "end"]))
  (index, last_seq) = load_from(contents)
  io.remove("d/base")
  save("d", index, last_seq)
  expect io.read_text("d/base") == contents
}

test "any two lines that change places are damage" {
  var lines = copy bodies
  later = each(1..11)
  lines.swap(each(0..later), later)
  expect load_from(file_with(lines)) fails :damaged(:base, _)
}

// `load` checks the order with the code that `save` uses, so these come from the model instead.
test "the model's bases are loaded, and no other order of their lines is" {
  var rng = random.new(each(0..20)), model = Model.new()
  for _ in 0..100 { _ = model.answer(likely_step(edit rng)) }
  lines = model.base_bodies()
  expect load_from(numbered(lines)) succeeds

  for from in 0..lines.size {
    for to in 0..lines.size {
      var moved = copy lines
      line = moved.remove(from)
      moved.insert(to, line)
      if to != from { expect load_from(numbered(moved)) fails :damaged(:base, _) }

      var repeated = copy lines
      repeated.insert(to, lines[from])
      expect load_from(numbered(repeated)) fails :damaged(:base, _)
    }
  }
}

test "a base that's cut short anywhere is damage" {
  contents = file_with(bodies)
  for size in 0..contents.size { expect load_from(contents[..size]) fails :damaged(:base, _) }
}

test "anything after the end, or a wrong SEQ, is damage" {
  expect load_from(file_with(bodies) + each("x", "\n", file_of(12, ["end"]))) fails :damaged(
    :base,
    12,
  )
  expect load_from(file_of(2, ["base 0", "end"])) fails :damaged(:base, 1)
  expect load_from(file_of(1, ["base 00", "end"])) fails :damaged(:base, 1)
}

test "a base is never appended to, so what looks like a torn write after its end is damage" {
  expect load_from(file_with(bodies) + each(torn_end, "1", "\0")) fails :damaged(:base, 12)
}

test "a batch is damage in a base" {
  expect load_from(file_of(1, ["base 1", "batch ingredient egg 1 2 3 4", "end"])) fails :damaged(
    :base,
    2,
  )
}

test "a body that only a log could have is damage" {
  var lines = copy bodies
  lines.insert(10, each("remove tart", "ingredient oil 0 0 0 0", "label glaze 1 2 3 4"))
  expect load_from(file_with(lines)) fails :damaged(:base, _)
}

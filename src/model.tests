// A slow, plain model of SPEC.md, which calls none of the program's code. It stores no labels, but
// works each one out afresh when it's asked for. It also says what each file has to hold.
import random

// There are few names, so that steps often meet.
pub type Id = a | b | c | d | e | f
pub type Amount = zero | one | odd | cap
pub type Weight = Int where 1 <= it <= 4

pub type Step =
  | ingredient(Id, Amount, Amount)
  | recipe(Id, Weight, List<(Id, Weight)>)
  | remove(Id)
  | label(Id)
  | compute(Weight)
  | pending
  | users(Id)
  | show(Id)
  | checkpoint

// An ingredient has `values`, and a recipe has the other two.
data Item { values: List<Int> = [], yield: Int = 0, parts: List<(Text, Int)> = [] }

pub data Files { base: Text? = none, log: Text = "" }

pub type Model {
  items: Map<Text, Item> = Map(),
  stale: Set<Text> = Set(),
  last_seq: Int = 0,
  pub readonly files: Files = Files {},
}

const caps = [3_700_000, 100_000, 100_000, 100_000]

pub fn Model.new() -> Model { Model {} }

// Undoes a checkpoint's truncation.
pub fn Model.put_back_log(edit self, take log: Text) { @files.log = log }

pub fn Step.line(self) -> Text {
  match self {
    :ingredient(id, x, y) => item_line(id.name, ingredient_of(x, y))
    :recipe(id, yield, parts) => item_line(id.name, recipe_of(yield, parts))
    :remove(id) => "remove {id}"
    :label(id) => "label {id}"
    :compute(count) => "compute {count}"
    :pending => "pending"
    :users(id) => "users {id}"
    :show(id) => "show {id}"
    :checkpoint => "checkpoint"
  }
}

// Steps that ask for all that can be seen.
pub fn questions() -> List<Step> {
  var steps: List<Step> = [:pending]
  for id in Id.all { steps.append([:show(id), :label(id), :users(id)]) }
  steps
}

// Unlike most generated steps, these are often accepted, so they build deep recipes.
pub fn likely_step(edit rng: random.Rng) -> Step {
  at = rng.below(Id.all.size)
  id = Id.all[at]
  match rng.below(12) {
    0..=2 => :ingredient(Id.all[at % 3], Amount.all[rng.below(4)], Amount.all[rng.below(4)])
    3..=6 => :recipe(
      id,
      1 + rng.below(4),
      Id.all.filter(_ => rng.below(4) == 0).map(part => (part, Weight(1 + rng.below(2)))),
    )
    7..=9 => :compute(1 + rng.below(4))
    10 => :remove(id)
    else => :checkpoint
  }
}

pub fn Model.answer(edit self, step: Step) -> Text {
  if step is :remove(id) | :label(id) | :users(id) | :show(id) and not @items.has(id.name) {
    return "error missing"
  }

  match step {
    :ingredient(id, x, y) => @store(id.name, ingredient_of(x, y))
    :recipe(_, _, []) => "error malformed"
    :recipe(id, yield, parts) => @store(id.name, recipe_of(yield, parts))
    :remove(id) => {
      if @users(id.name).size > 0 { return "error used" }
      _ = @items.swap_remove(id.name)
      @stale.swap_remove(id.name)
      @append("remove {id}")
      "removed"
    }
    :label(id) => {
      if @stale.has(id.name) { return "stale {id}" }
      values = @values(id.name) else return "impossible {id}"
      "current {id} {values.map(value => "{value}").join(" ")}"
    }
    :compute(count) => {
      done = min(count, @stale.size)
      for _ in 0..done {
        ready = @stale.keys().filter(name => not @items[name].parts.any(part => @stale.has(part.0)))
        least = ready.sorted()[0]
        @stale.swap_remove(least)
        @append(@label_body(least))
      }

      "computed {done} left {@stale.size}"
    }
    :pending => listing("pending", @stale.keys())
    :users(id) => listing("users", @users(id.name))
    :show(id) => item_line(id.name, @items[id.name])
    :checkpoint => {
      @files = Files { base: numbered(@base_bodies()) }
      "checkpointed"
    }
  }
}

fn Model.store(edit self, name: Text, take item: Item) -> Text {
  parts = item.parts.map(part => part.0)
  is_recipe = parts.size > 0
  if parts.size > 200 { return "error malformed" }
  if Set.of(parts).size < parts.size { return "error repeat" }
  if @items.get(name) is some(had) and (had.parts.size > 0) != is_recipe { return "error kind" }
  if parts.any(part => part == name or @contains(part, name)) { return "error cycle" }
  if parts.any(part => not @items.has(part)) { return "error missing" }

  item.parts.sort()
  if @items.get(name) == item { return "unchanged" }
  @append(item_line(name, item))
  @items[name] = item

  var covered = @users(name)
  if is_recipe { covered.push(name) }
  @stale.extend(covered)
  "changed {covered.size}"
}

fn Model.append(edit self, body: Str) {
  @last_seq += 1
  @files.log.add(record_line(@last_seq, body))
}

pub fn Model.base_bodies(self) -> List<Text> {
  names = @items.keys().sorted()
  var written = names.filter(name => @items[name].parts.is_empty())
  while names.first_where(
    name => not written.has(name) and @items[name].parts.all(part => written.has(part.0))
  ) is some(least) {
    written.push(least)
  }

  labeled = written.filter(name => @items[name].parts.size > 0 and not @stale.has(name))
  var bodies: List<Text> = ["base {@last_seq}"]
  bodies.append(written.map(name => item_line(name, @items[name])))
  bodies.append(labeled.map(name => @label_body(name)))
  bodies.push("end")
  bodies
}

fn Model.label_body(self, name: Text) -> Text {
  values = @values(name) else return "label {name} impossible"
  "label {name} {values.map(value => "{value}").join(" ")}"
}

// A base that has these bodies.
pub fn numbered(bodies: [Text]) -> Text {
  var text = ""
  for at, body in bodies { text.add(record_line(at + 1, body)) }
  text
}

// The CRC is worked out a bit at a time, from the spec's constants.
fn record_line(seq: Int, body: Str) -> Text {
  covered = "{seq} {body}"
  var crc = 0xffff_ffff
  for byte in covered.bytes {
    crc ^= Int(byte)
    for _ in 0..8 { crc = (crc >> 1) ^ (crc % 2 * 0xedb8_8320) }
  }

  "{(crc ^ 0xffff_ffff).hex(8)} {covered}\n"
}

fn Model.contains(self, outer: Text, inner: Text) -> Bool {
  @items.get(outer) is some(item)
    and item.parts.any(part => part.0 == inner or @contains(part.0, inner))
}

fn Model.users(self, name: Text) -> List<Text> {
  @items.keys().filter(outer => @contains(outer, name))
}

fn Model.values(self, name: Text) -> List<Int>? {
  item = @items[name]
  if item.parts.is_empty() { return item.values }

  var values = List<Int>()
  for at, cap in caps {
    var total = 0
    for (part, grams) in item.parts { total += grams * (try @values(part))[at] }
    value = total / item.yield + Int(total % item.yield * 2 >= item.yield)
    if value > cap { return none }
    values.push(value)
  }

  values
}

fn ingredient_of(x: Amount, y: Amount) -> Item {
  var values = List<Int>()
  for at, amount in [x, y, y, x] {
    values.push(match amount {
      :zero => 0
      :one => 1
      :odd => 101 + 2 * at
      :cap => caps[at]
    })
  }

  Item { values }
}

fn recipe_of(yield: Weight, parts: [(Id, Weight)]) -> Item {
  Item { yield, parts: parts.map(part => ("{part.0}", Int(part.1))) }
}

fn item_line(name: Str, item: Item) -> Text {
  var line = if item.values.is_empty() { "recipe {name} {item.yield}" } else { "ingredient {name}" }
  for value in item.values { line.add(" {value}") }
  for (part, grams) in item.parts { line.add(" {part}={grams}") }
  line
}

fn listing(word: Str, names: [Text]) -> Text {
  var line = "{word}"
  for name in names.sorted() { line.add(" {name}") }
  line
}

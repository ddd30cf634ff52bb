// A slow, plain model of SPEC.md, which calls none of the program's code. It stores no labels, but
// works each one out afresh when it's asked for. It also says what each file has to hold.
import random

// There are few names, so that steps often meet.
pub type Id = a | b | c | d | e | f
pub type Amount = zero | one | odd | cap
pub type Weight = Int where 1 <= it <= 4
pub type Tally = Int where 0 <= it <= 6

pub type Step =
  | ingredient(Id, Amount, Amount)
  | recipe(Id, Weight, List<(Id, Weight)>)
  | remove(Id)
  | replace(Id, Id)
  | label(Id)
  | compute(Weight)
  | pending
  | users(Id)
  | show(Id)
  | checkpoint
  | begin
  | preview
  | commit(Tally)
  | abort

// An ingredient has `values`, and a recipe has the other two.
data Item { values: List<Int> = [], yield: Int = 0, parts: List<(Text, Int)> = [] }

// A name that's to be removed has none.
type Staged = Map<Text, Item?>

pub data Files { base: Text? = none, log: Text = "" }

pub type Model {
  items: Map<Text, Item> = Map(),
  stale: Set<Text> = Set(),
  batch: Staged? = none,
  last_seq: Int = 0,
  pub readonly files: Files = Files {},
}

const caps = [3_700_000, 100_000, 100_000, 100_000]

pub fn Model.new() -> Model { Model {} }

pub fn Model.end_run(edit self) { @batch = none }

// Undoes a checkpoint's truncation.
pub fn Model.put_back_log(edit self, take log: Text) { @files.log = log }

pub fn Step.line(self) -> Text {
  match self {
    :ingredient(id, x, y) => item_line(id.name, ingredient_of(x, y))
    :recipe(id, yield, parts) => item_line(id.name, recipe_of(yield, parts))
    :remove(id) => "remove {id}"
    :replace(old_id, new_id) => "replace {old_id} {new_id}"
    :label(id) => "label {id}"
    :compute(count) => "compute {count}"
    :pending => "pending"
    :users(id) => "users {id}"
    :show(id) => "show {id}"
    :checkpoint => "checkpoint"
    :begin => "begin"
    :preview => "preview"
    :commit(count) => "commit {count}"
    :abort => "abort"
  }
}

// Steps that ask for all that can be seen.
pub fn questions() -> List<Step> {
  var steps: List<Step> = [:pending]
  for id in Id.all { steps.append([:show(id), :label(id), :users(id)]) }
  steps
}

// Unlike most generated steps, these are often accepted, so they build deep recipes.
pub fn likely_step(edit rng: random.Rng) -> Step {
  at = rng.below(Id.all.size)
  id = Id.all[at]
  match rng.below(12) {
    0..=2 => :ingredient(Id.all[at % 3], Amount.all[rng.below(4)], Amount.all[rng.below(4)])
    3..=6 => :recipe(
      id,
      1 + rng.below(4),
      Id.all.filter(_ => rng.below(4) == 0).map(part => (part, Weight(1 + rng.below(2)))),
    )
    7..=9 => :compute(1 + rng.below(4))
    10 => :remove(id)
    else => :checkpoint
  }
}

pub fn any_replacement(edit rng: random.Rng) -> Step {
  :replace(Id.all[rng.below(Id.all.size)], Id.all[rng.below(Id.all.size)])
}

// A batch that's previewed as it grows, among other work. It's aborted if its commit is refused.
pub fn likely_batch(edit rng: random.Rng) -> List<Step> {
  var ids = Id.all.filter(_ => rng.below(2) == 0), steps: List<Step> = [:begin]
  rng.shuffle(edit ids)
  for id in ids {
    parts = Id.all.filter(part => part != id and rng.below(4) == 0)
    steps.push(
      if rng.below(5) == 0 {
        :remove(id)
      } else if parts.is_empty() or id is :a {
        :ingredient(id, Amount.all[rng.below(4)], Amount.all[rng.below(4)])
      } else {
        :recipe(id, 1 + rng.below(2), parts.map(part => (part, Weight(1))))
      }
    )

    steps.push(:preview)
    if rng.below(4) == 0 {
      steps.push(if rng.below(4) == 0 { :checkpoint } else { :compute(1) })
    }
  }

  steps + [:commit(ids.size), :abort]
}

pub fn Model.answer(edit self, step: Step) -> Text {
  if step is :remove(id) and @batch is not none { return @stage(id.name, none) }
  if step is :remove(id) | :label(id) | :users(id) | :show(id) and not @items.has(id.name) {
    return "error missing"
  }

  match step {
    :ingredient(id, x, y) => @store(id.name, ingredient_of(x, y))
    :recipe(_, _, []) => "error malformed"
    :recipe(id, yield, parts) => @store(id.name, recipe_of(yield, parts))
    :remove(id) => {
      if @users(id.name).size > 0 { return "error used" }
      _ = @items.swap_remove(id.name)
      @stale.swap_remove(id.name)
      @append("remove {id}")
      "removed"
    }
    :replace(old_id, new_id) => @replace(old_id.name, new_id.name)
    :label(id) => {
      if @stale.has(id.name) { return "stale {id}" }
      values = @values(id.name) else return "impossible {id}"
      "current {id} {values.map(value => "{value}").join(" ")}"
    }
    :compute(count) => {
      done = min(count, @stale.size)
      for _ in 0..done {
        ready = @stale.keys().filter(name => not @items[name].parts.any(part => @stale.has(part.0)))
        least = ready.sorted()[0]
        @stale.swap_remove(least)
        @append(@label_body(least))
      }

      "computed {done} left {@stale.size}"
    }
    :pending => listing("pending", @stale.keys())
    :users(id) => listing("users", @users(id.name))
    :show(id) => item_line(id.name, @items[id.name])
    :checkpoint => {
      @files = Files { base: numbered(@base_bodies()) }
      "checkpointed"
    }
    :begin => {
      if @batch is not none { return "error batch" }
      @batch = Map()
      "begun"
    }
    :preview => @preview(@batch else return "error batch")
    :commit(count) => @commit(@batch else return "error batch", count)
    :abort => if @batch.take() is none { "error batch" } else { "aborted" }
  }
}

fn Model.stage(edit self, name: Text, take item: Item?) -> Text {
  edit staged = @batch else panic("a batch is open")
  if staged.has(name) { return "error repeat" }
  staged[name] = item
  "staged"
}

fn Model.after(self, staged: Staged) -> Model {
  var later = copy self
  for name, item in staged {
    if item is some(kept) { later.items[name] = kept } else { _ = later.items.swap_remove(name) }
  }

  later
}

fn Model.refusal(self, staged: Staged) -> Text? {
  later = @after(staged)
  for word in ["kind", "cycle", "missing", "used"] {
    for name in staged.keys().sorted() {
      has_error = match (word, staged[name]) {
        ("kind", some(item)) =>
          @items.get(name) is some(had) and had.parts.is_empty() != item.parts.is_empty()
        ("cycle", _) => later.contains(name, name)
        ("missing", some(item)) => item.parts.any(part => not later.items.has(part.0))
        ("missing", none) => not @items.has(name)
        ("used", none) => later.users(name).size > 0
        else => false
      }

      if has_error { return "error {word} {name}" }
    }
  }

  none
}

fn Model.preview(self, staged: Staged) -> Text {
  if @refusal(staged) is some(error) { return error }
  later = @after(staged)
  var line = "preview"
  for name in later.items.keys().sorted() {
    if later.items[name].parts.is_empty() { continue }
    if @items.has(name) and @values(name) == later.values(name) { continue }
    figures = later.values(name).map(values => values.map(value => "{value}").join(","))
    line.add(" {name}={figures else "impossible"}")
  }

  line
}

fn Model.commit(edit self, staged: Staged, count: Int) -> Text {
  if count != staged.size { return "error count" }
  if @refusal(staged) is some(error) { return error }
  @batch = none
  changed = staged.keys().sorted().filter(name => @items.get(name) != staged[name])
  if changed.is_empty() { return "unchanged" }

  @items = @after(staged).items
  var lines = List<Text>(), covered = Set<Text>()
  for name in changed {
    covered.extend(@users(name))
    if staged[name] is some(item) {
      lines.push(item_line(name, item))
      if item.parts.size > 0 { covered.add(name) }
    } else {
      lines.push("remove {name}")
      @stale.swap_remove(name)
    }
  }

  @append("batch {lines.join(";")}")
  @stale.add_all(covered)
  "changed {covered.size}"
}

fn Model.replace(edit self, old_part: Text, new_part: Text) -> Text {
  if @batch is not none { return "error batch" }
  if not @items.has(old_part) or not @items.has(new_part) { return "error missing" }

  var staged: Staged = Map()
  for name, item in @items {
    var grams_of = Map<Text, Int>()
    for (part, grams) in item.parts {
      grams_of.get_or_insert(if part == old_part { new_part } else { part }, 0) += grams
    }

    if grams_of.any((_, grams) => grams > 1_000_000) { return "error malformed" }
    staged[name] = Item { ..item, parts: grams_of.map((part, grams) => (part, grams)).sorted() }
  }

  later = @after(staged)
  if later.items.any((name, _) => later.contains(name, name)) { return "error cycle" }
  @commit(staged, staged.size)  // That leaves out the items that are as they were.
}

fn Model.store(edit self, name: Text, take item: Item) -> Text {
  parts = item.parts.map(part => part.0)
  is_recipe = parts.size > 0
  if parts.size > 200 { return "error malformed" }
  if Set.of(parts).size < parts.size { return "error repeat" }
  item.parts.sort()
  if @batch is not none { return @stage(name, item) }

  if @items.get(name) is some(had) and (had.parts.size > 0) != is_recipe { return "error kind" }
  if parts.any(part => part == name or @contains(part, name)) { return "error cycle" }
  if parts.any(part => not @items.has(part)) { return "error missing" }

  if @items.get(name) == item { return "unchanged" }
  @append(item_line(name, item))
  @items[name] = item

  var covered = @users(name)
  if is_recipe { covered.push(name) }
  @stale.extend(covered)
  "changed {covered.size}"
}

fn Model.append(edit self, body: Str) {
  @last_seq += 1
  @files.log.add(record_line(@last_seq, body))
}

pub fn Model.base_bodies(self) -> List<Text> {
  names = @items.keys().sorted()
  var written = names.filter(name => @items[name].parts.is_empty())
  while names.first_where(
    name => not written.has(name) and @items[name].parts.all(part => written.has(part.0))
  ) is some(least) {
    written.push(least)
  }

  labeled = written.filter(name => @items[name].parts.size > 0 and not @stale.has(name))
  var bodies: List<Text> = ["base {@last_seq}"]
  bodies.append(written.map(name => item_line(name, @items[name])))
  bodies.append(labeled.map(name => @label_body(name)))
  bodies.push("end")
  bodies
}

fn Model.label_body(self, name: Text) -> Text {
  values = @values(name) else return "label {name} impossible"
  "label {name} {values.map(value => "{value}").join(" ")}"
}

// A base that has these bodies.
pub fn numbered(bodies: [Text]) -> Text {
  var text = ""
  for at, body in bodies { text.add(record_line(at + 1, body)) }
  text
}

// The CRC is worked out a bit at a time, from the spec's constants.
fn record_line(seq: Int, body: Str) -> Text {
  covered = "{seq} {body}"
  var crc = 0xffff_ffff
  for byte in covered.bytes {
    crc ^= Int(byte)
    for _ in 0..8 { crc = (crc >> 1) ^ (crc % 2 * 0xedb8_8320) }
  }

  "{(crc ^ 0xffff_ffff).hex(8)} {covered}\n"
}

// A batch may make a cycle, but the shortest way has no more links than there are names.
fn Model.contains(self, outer: Text, inner: Text, links: Int = 6) -> Bool {
  links > 0
    and @items.get(outer) is some(item)
    and item.parts.any(part => part.0 == inner or @contains(part.0, inner, links - 1))
}

fn Model.users(self, name: Text) -> List<Text> {
  @items.keys().filter(outer => @contains(outer, name))
}

fn Model.values(self, name: Text) -> List<Int>? {
  item = @items[name]
  if item.parts.is_empty() { return item.values }

  var values = List<Int>()
  for at, cap in caps {
    var total = 0
    for (part, grams) in item.parts { total += grams * (try @values(part))[at] }
    value = total / item.yield + Int(total % item.yield * 2 >= item.yield)
    if value > cap { return none }
    values.push(value)
  }

  values
}

fn ingredient_of(x: Amount, y: Amount) -> Item {
  var values = List<Int>()
  for at, amount in [x, y, y, x] {
    values.push(match amount {
      :zero => 0
      :one => 1
      :odd => 101 + 2 * at
      :cap => caps[at]
    })
  }

  Item { values }
}

fn recipe_of(yield: Weight, parts: [(Id, Weight)]) -> Item {
  Item { yield, parts: parts.map(part => ("{part.0}", Int(part.1))) }
}

fn item_line(name: Str, item: Item) -> Text {
  var line = if item.values.is_empty() { "recipe {name} {item.yield}" } else { "ingredient {name}" }
  for value in item.values { line.add(" {value}") }
  for (part, grams) in item.parts { line.add(" {part}={grams}") }
  line
}

fn listing(word: Str, names: [Text]) -> Text {
  var line = "{word}"
  for name in names.sorted() { line.add(" {name}") }
  line
}

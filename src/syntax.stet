// Reads and writes the text of an operation, and of a record's body.
import ./food { Energy, Grams, Label, Mass, Name, Part, Recipe, Refusal, Values, Yield, max_parts }

pub const max_line_bytes = 16_384

const max_count = 1_000_000

pub type Count = Int where 0 <= it <= max_count

pub type Change = ingredient(Name, Values) | recipe(Name, Recipe) | remove(Name)

// What one commit can write (R17). It's never empty, and a COUNT said how many were staged.
pub type Changes = List<Change> where is_batch(it)

pub fn is_batch(changes: [Change]) -> Bool {
  1 <= changes.size <= max_count
    and every at in 1..changes.size { changes[at - 1].name() < changes[at].name() }
}

pub type Operation =
  | change(Change)
  | replace(Name, Name)
  | label(Name)
  | compute(Count)
  | pending
  | users(Name)
  | show(Name)
  | checkpoint
  | begin
  | preview
  | commit(Count)
  | abort
  | halt

// What a record in `log` says, or one between the first and last lines of `base`.
pub type Body = change(Change) | label(Name, Label) | batch(Changes)

// What the spec says that a change's text has between its spaces.
spec fn Change.fields(self) -> [[u8]] {
  match self {
    :ingredient(name, values) => ["ingredient".bytes, name.bytes] + values_fields(values)
    :recipe(name, recipe) => ["recipe".bytes, name.bytes, decimal(recipe.yield)]
      + recipe.parts.map(part => part_field(part))
    :remove(name) => ["remove".bytes, name.bytes]
  }
}

spec fn label_fields(name: Name, label: Label) -> [[u8]] {
  match label {
    :values(values) => ["label".bytes, name.bytes] + values_fields(values)
    :impossible => ["label".bytes, name.bytes, "impossible".bytes]
  }
}

spec fn values_fields(values: Values) -> [[u8]] {
  [decimal(values.energy), decimal(values.fat), decimal(values.sugars), decimal(values.salt)]
}

spec fn part_field(part: Part) -> [u8] { part.name.bytes + ['='] + decimal(part.grams) }

// `text` is these fields with a space between each two, and fits on an operation's line.
spec fn is_line_of(text: [u8], fields: [[u8]]) -> Bool {
  text.parts(' ') == fields and not text.has('\n') and text.size <= max_line_bytes
}

// `text` is the lines of these changes with a `;` between each two.
spec fn joins(text: [u8], changes: [Change]) -> Bool {
  lines = text.parts(';')
  lines.size == changes.size
    and every at, change in changes { is_line_of(lines[at], change.fields()) }
}

// `text` is what the spec says to write for this body.
pub spec fn spells(text: [u8], body: Body) -> Bool {
  match body {
    :change(change) => is_line_of(text, change.fields())
    :label(name, label) => is_line_of(text, label_fields(name, label))
    :batch(changes) =>
      "batch ".bytes.is_prefix_of(text) and joins(text[6..], changes) and not text.has('\n')
  }
}

// The name that it's about, or the first of them.
pub spec fn Body.name(self) -> Text {
  match self {
    :change(change) => change.name()
    :label(name, _) => name
    :batch(changes) => changes[0].name()
  }
}

pub fn Change.name(self) -> read Name {
  match self {
    :ingredient(name, _) | :recipe(name, _) | :remove(name) => name
  }
}

pub fn parse_operation(line: [u8]) -> Operation fails Refusal {
  claim every change: Change {
    if is_utf8(line) and spells(line, :change(change)) { succeeds and result == :change(change) }
  }

  if line.size > max_line_bytes { fail :malformed }
  text = line.utf8() else fail :malformed
  fields = text.split(' ').list()
  match fields {
    ["ingredient", name, e, f, s, n] =>
      :change(:ingredient(parse_name(name), parse_values(e, f, s, n)))
    ["recipe", name, yield, ..] =>
      :change(:recipe(parse_name(name), parse_recipe(yield, fields[3..])))
    ["remove", name] => :change(:remove(parse_name(name)))
    ["replace", old_part, new_part] => :replace(parse_name(old_part), parse_name(new_part))
    ["label", name] => :label(parse_name(name))
    ["compute", count] => :compute(parse_count(count))
    ["pending"] => :pending
    ["users", name] => :users(parse_name(name))
    ["show", name] => :show(parse_name(name))
    ["checkpoint"] => :checkpoint
    ["begin"] => :begin
    ["preview"] => :preview
    ["commit", count] => :commit(parse_count(count))
    ["abort"] => :abort
    ["halt"] => :halt
    else => fail :malformed
  }
}

// Accepts only what `Body.text` writes, so a recipe's parts have to be in name order.
pub fn parse_body(text: Str) -> Body? {
  claim every body: Body { (result == body) == spells(text, body) }

  body = parse_loose_body(text) catch _ { return none }
  proof if spells(text, body) { spelling_is_unique(text, body.text(), body) }
  if body.text() == text { body } else { none }
}

proof fn spelling_is_unique(one: [u8], other: [u8], body: Body) {
  require spells(one, body), spells(other, body)
  claim one == other

  if body is :batch(_) {
    lines = one[6..].parts(';')
    other_lines = other[6..].parts(';')
    prove every at in 0..lines.size { lines[at] == other_lines[at] } by {
      same_parts(lines[at], other_lines[at], ' ')
    }

    same_parts(one[6..], other[6..], ';')
  } else {
    same_parts(one, other, ' ')
  }
}

proof fn same_parts(one: [u8], other: [u8], separator: u8) {
  require one.parts(separator) == other.parts(separator)
  claim one == other

  parts_rejoin(one, one.parts(separator), [separator])    // Each is those parts joined again,
  parts_rejoin(other, one.parts(separator), [separator])  // so they're the same text.
}

fn parse_loose_body(text: Str) -> Body fails Refusal {
  claim every body: Body {
    if spells(text, body) { succeeds and result == body }
  }

  if text.strip_prefix("batch ") is some(lines) {
    return :batch(Changes.of(lines.split(';').map(parse_change)) else fail :malformed)
  }

  if not text.starts_with("label ") { return :change(parse_change(text)) }

  match text.split(' ').list() {
    [_, name, "impossible"] => :label(parse_name(name), :impossible)
    [_, name, e, f, s, n] => :label(parse_name(name), :values(parse_values(e, f, s, n)))
    else => fail :malformed
  }
}

fn parse_change(line: Str) -> Change fails Refusal {
  claim every change: Change {
    if is_line_of(line, change.fields()) { succeeds and result == change }
  }

  :change(change) = parse_operation(line) else fail :malformed
  change
}

fn parse_name(field: Str) -> Name fails Refusal { Name.of(field) else fail :malformed }

fn parse_count(field: Str) -> Count fails Refusal {
  Count.of(parse_number(field)) else fail :malformed
}

// Accepts digits with no sign and no leading zero.
pub fn parse_number(field: Str) -> Int fails Refusal {
  claim every number: Int {
    if number >= 0 and field == decimal(number) { succeeds and result == number }
  }

  claim if succeeds { result >= 0 and field == decimal(result) }

  if field.size > 1 and field.starts_with("0") { fail :malformed }
  proof one_decimal(field)
  field.parse_digits(10) else fail :malformed
}

fn parse_values(energy: Str, fat: Str, sugars: Str, salt: Str) -> Values fails Refusal {
  claim every values: Values {
    if [energy.bytes, fat.bytes, sugars.bytes, salt.bytes] == values_fields(values) {
      succeeds and result == values
    }
  }

  Values {
    energy: Energy.of(parse_number(energy)) else fail :malformed,
    fat: Mass.of(parse_number(fat)) else fail :malformed,
    sugars: Mass.of(parse_number(sugars)) else fail :malformed,
    salt: Mass.of(parse_number(salt)) else fail :malformed,
  }
}

// Every field is parsed before any two are compared, as `malformed` comes before `repeat`.
fn parse_recipe(yield: Str, parts: [Str]) -> Recipe fails Refusal {
  claim every recipe: Recipe {
    if yield == decimal(recipe.yield) and parts == recipe.parts.map(part => part_field(part)) {
      succeeds and result == recipe
    }
  }

  Recipe.new(Yield.of(parse_number(yield)) else fail :malformed, parts.map(parse_part))
}

fn parse_part(field: Str) -> Part fails Refusal {
  claim every part: Part {
    if field == part_field(part) { succeeds and result == part }
  }

  (name, some(grams)) = field.cut('=') else fail :malformed
  Part { name: parse_name(name), grams: Grams.of(parse_number(grams)) else fail :malformed }
}

pub fn Change.text(self) -> Text {
  claim is_line_of(result, @fields())
  claim not result.has(';')

  match self {
    :ingredient(name, values) => "ingredient {name} {values_text(values)}"
    :recipe(name, recipe) => {
      var line = "recipe {name} {recipe.yield}"
      spec head = line.bytes
      for at, part in recipe.parts {
        invariant line.bytes.parts(' ')
          == head.parts(' ') + recipe.parts[..at].map(done => part_field(done))
        invariant not line.has('\n') and not line.has(';')
        invariant line.size <= 82 + 73 * at

        proof parts_join(line, ' ', part_field(part))
        line.add(" {part.name}={part.grams}")
      }

      line
    }
    :remove(name) => "remove {name}"
  }
}

pub fn Body.text(self) -> Text {
  claim spells(result, self)

  match self {
    :change(change) => change.text()
    :label(name, :values(values)) => "label {name} {values_text(values)}"
    :label(name, :impossible) => "label {name} impossible"
    :batch(changes) => "batch {joined_text(changes)}"
  }
}

fn joined_text(changes: Changes) -> Text {
  claim joins(result, changes) and not result.has('\n')

  var text = changes[0].text()
  for at in 1..changes.size {
    invariant joins(text, changes[..at]) and not text.has('\n')

    line = changes[at].text()
    text.add(";{line}")
  }

  text
}

pub fn values_text(values: Values) -> Text {
  claim result.bytes.parts(' ') == values_fields(values)
    and not result.has('\n')
    and not result.has(';')
    and result.size <= 80

  "{values.energy} {values.fat} {values.sugars} {values.salt}"
}

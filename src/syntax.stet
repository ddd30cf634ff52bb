// Reads and writes the text of an operation, and of a record's body.
import ./food { Energy, Grams, Label, Mass, Name, Part, Recipe, Refusal, Values, Yield, max_parts }

pub const max_line_bytes = 16_384

pub type Count = Int where 0 <= it <= 1_000_000

pub type Change = ingredient(Name, Values) | recipe(Name, Recipe) | remove(Name)

pub type Operation =
  | change(Change)
  | label(Name)
  | compute(Count)
  | pending
  | users(Name)
  | show(Name)
  | checkpoint
  | halt

// What a record in `log` says, or one between the first and last lines of `base`.
pub type Body = change(Change) | label(Name, Label)

// The name that it's about.
pub spec fn Body.name(self) -> Text {
  match self {
    :change(:ingredient(name, _) | :recipe(name, _) | :remove(name)) | :label(name, _) => name
  }
}

pub fn parse_operation(line: [u8]) -> Operation fails Refusal {
  if line.size > max_line_bytes { fail :malformed }
  text = line.utf8() else fail :malformed
  fields = text.split(' ').list()
  match fields {
    ["ingredient", name, e, f, s, n] =>
      :change(:ingredient(parse_name(name), parse_values(e, f, s, n)))
    ["recipe", name, yield, ..] =>
      :change(:recipe(parse_name(name), parse_recipe(yield, fields[3..])))
    ["remove", name] => :change(:remove(parse_name(name)))
    ["label", name] => :label(parse_name(name))
    ["compute", count] => :compute(Count.of(parse_number(count)) else fail :malformed)
    ["pending"] => :pending
    ["users", name] => :users(parse_name(name))
    ["show", name] => :show(parse_name(name))
    ["checkpoint"] => :checkpoint
    ["halt"] => :halt
    else => fail :malformed
  }
}

// Accepts only what `Body.text` writes, so a recipe's parts have to be in name order.
pub fn parse_body(text: Str) -> Body? {
  body = parse_loose_body(text) catch _ { return none }
  if body.text() == text { body } else { none }
}

fn parse_loose_body(text: Str) -> Body fails Refusal {
  if not text.starts_with("label ") {
    :change(change) = parse_operation(text) else fail :malformed
    return :change(change)
  }

  match text.split(' ').list() {
    [_, name, "impossible"] => :label(parse_name(name), :impossible)
    [_, name, e, f, s, n] => :label(parse_name(name), :values(parse_values(e, f, s, n)))
    else => fail :malformed
  }
}

fn parse_name(field: Str) -> Name fails Refusal { Name.of(field) else fail :malformed }

// Accepts digits with no sign and no leading zero.
pub fn parse_number(field: Str) -> Int fails Refusal {
  claim every number: Int {
    if number >= 0 and field == decimal(number) { succeeds and result == number }
  }

  claim if succeeds { result >= 0 and field == decimal(result) }

  if field.size > 1 and field.starts_with("0") { fail :malformed }
  proof one_decimal(field)
  field.parse_digits(10) else fail :malformed
}

fn parse_values(energy: Str, fat: Str, sugars: Str, salt: Str) -> Values fails Refusal {
  Values {
    energy: Energy.of(parse_number(energy)) else fail :malformed,
    fat: Mass.of(parse_number(fat)) else fail :malformed,
    sugars: Mass.of(parse_number(sugars)) else fail :malformed,
    salt: Mass.of(parse_number(salt)) else fail :malformed,
  }
}

// Every field is parsed before any two are compared, as `malformed` comes before `repeat`.
fn parse_recipe(yield: Str, parts: [Str]) -> Recipe fails Refusal {
  Recipe.new(Yield.of(parse_number(yield)) else fail :malformed, parts.map(parse_part))
}

fn parse_part(field: Str) -> Part fails Refusal {
  (name, some(grams)) = field.cut('=') else fail :malformed
  Part { name: parse_name(name), grams: Grams.of(parse_number(grams)) else fail :malformed }
}

pub fn Change.text(self) -> Text {
  match self {
    :ingredient(name, values) => "ingredient {name} {values_text(values)}"
    :recipe(name, recipe) => {
      var line = "recipe {name} {recipe.yield}"
      for part in recipe.parts { line.add(" {part.name}={part.grams}") }
      line
    }
    :remove(name) => "remove {name}"
  }
}

pub fn Body.text(self) -> Text {
  match self {
    :change(change) => change.text()
    :label(name, :values(values)) => "label {name} {values_text(values)}"
    :label(name, :impossible) => "label {name} impossible"
  }
}

pub fn values_text(values: Values) -> Text {
  "{values.energy} {values.fat} {values.sugars} {values.salt}"
}

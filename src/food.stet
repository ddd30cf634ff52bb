// The values that the index stores. Their types hold the spec's limits, so a number or a name is
// checked once, where it comes in.

pub const max_energy = 3_700_000
pub const max_mass = 100_000
pub const max_parts = 200

const name_bytes = ascii_set("abcdefghijklmnopqrstuvwxyz0123456789-")

pub type Name = Text where 1 <= it.size <= 64 and it.skip(0, name_bytes) == it.size

// Joules per 100 g.
pub type Energy = Int where 0 <= it <= max_energy

// Milligrams per 100 g.
pub type Mass = Int where 0 <= it <= max_mass

pub type Grams = Int where 1 <= it <= 1_000_000

// What a recipe weighs after cooking, in grams.
pub type Yield = Int where 1 <= it <= 1_000_000_000

pub data Values { energy: Energy, fat: Mass, sugars: Mass, salt: Mass }

// The result of computing a recipe.
pub type Label = values(Values) | impossible

pub data Part { name: Name, grams: Grams }

// The parts are in name order, so two recipes are equal whatever order their parts were given in.
pub data Recipe { yield: Yield, parts: List<Part> }
  where 1 <= parts.size <= max_parts and is_in_name_order(parts)

// Takes the parts in any order.
pub fn Recipe.new(yield: Yield, take parts: List<Part>) -> Recipe fails Refusal {
  spec has_repeat = not (old parts).all_distinct(part => part.name)

  claim if not (1 <= (old parts).size <= 200) {
    fails :malformed
  } else if has_repeat {
    fails :repeat
  } else {
    succeeds and result.yield == yield and is_permutation(result.parts, old parts)
  }

  claim if succeeds and is_in_name_order(old parts) { result.parts == old parts }

  if not (1 <= parts.size <= max_parts) { fail :malformed }
  parts.sort_by(part => part.name[..])
  if not is_in_name_order(parts) { fail :repeat }
  Recipe { yield, parts }
}

pub fn is_in_name_order(parts: [Part]) -> Bool {
  every at in 1..parts.size { parts[at - 1].name < parts[at].name }
}

// The names are in ascending byte order, without repeats.
pub spec fn is_ascending(names: [Text]) -> Bool {
  every j in 0..names.size {
    every i in 0..j { names[i] < names[j] }
  }
}

pub spec fn Recipe.has_part(self, name: Text) -> Bool {
  any part in @parts { part.name == name }
}

// It's 0 for a name that isn't a part.
pub spec fn Recipe.grams_of(self, name: Text) -> Int { grams_in(@parts, name) }

spec fn grams_in(parts: [Part], name: Text) -> Int {
  parts.sum(part => if part.name == name { part.grams } else { 0 })
}

pub spec fn Recipe.total_grams(self) -> Int { @parts.sum(part => part.grams) }

// R19: this is `before` with all of its grams of `old_part` moved to `new_part`.
pub spec fn Recipe.is_rewrite_of(self, before: Recipe, old_part: Text, new_part: Text) -> Bool {
  @yield == before.yield
    and not @has_part(old_part)
    and @has_part(new_part)
    and @grams_of(new_part) == before.grams_of(old_part) + before.grams_of(new_part)
    and @total_grams() == before.total_grams()
    and every part: Part {
      part.name == old_part or part.name == new_part or @parts.has(part) == before.parts.has(part)
    }
}

// Any other name is a part afterward exactly if it was before.
pub proof fn keeps_other_parts(
  before: Recipe,
  after: Recipe,
  old_part: Text,
  new_part: Text,
  name: Text,
) {
  require after.is_rewrite_of(before, old_part, new_part)
  claim name == old_part or name == new_part or after.has_part(name) == before.has_part(name)
}

// Returns this recipe with `new_part` in place of `old_part`, or none if that part would be too
// heavy.
pub fn Recipe.rewritten(self, old_part: Name, new_part: Name) -> Recipe? {
  proved require @has_part(old_part) and old_part != new_part
  claim (result is none) == (@grams_of(old_part) + @grams_of(new_part) > 1_000_000)
  claim if result is some(recipe) { recipe.is_rewrite_of(self, old_part, new_part) }

  var parts = List<Part>(), moved = 0
  for at, part in @parts {
    invariant moved == grams_in(@parts[..at], old_part) + grams_in(@parts[..at], new_part)
    invariant moved + parts.sum(kept => kept.grams) == @parts[..at].sum(done => done.grams)
    invariant parts == @parts[..at].filter(done => done.name != old_part and done.name != new_part)
    invariant grams_in(parts, new_part) == 0

    if part.name == old_part or part.name == new_part {
      moved += part.grams
    } else {
      parts.push(part)
    }
  }

  parts.push(Part { name: new_part, grams: try Grams.of(moved) })
  prove every part: Part {
    part.name == old_part or part.name == new_part or parts.has(part) == @parts.has(part)
  }

  spec unsorted = parts
  recipe = Recipe.new(@yield, parts) catch _ {
    panic("it has no more parts than before, and no repeat")
  }

  prove every part: Part { recipe.parts.has(part) == unsorted.has(part) }
  recipe
}

// Why an operation was refused, in the order that R5 and R15 check them. R20 has its own.
pub type Refusal = malformed | repeat | batch | count | kind | cycle | missing | used

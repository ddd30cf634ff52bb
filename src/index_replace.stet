// The rules for replacing one part with another: what that's refused for, and the batch it makes.
part of index

// R19: whether replacing `old_part` with `new_part` rewrites the recipe `name`.
pub spec fn Index.is_rewritten(self, name: Text, old_part: Text, new_part: Text) -> Bool {
  old_part != new_part and links(@graph.view(), name, old_part)
}

// The first of R20's errors that this replacement meets, if no batch is open.
pub spec fn Index.replacement_refusal(self, old_part: Text, new_part: Text) -> Refusal? {
  recipes = @graph.view()
  if not @has(old_part) or not @has(new_part) { return :missing }
  if old_part == new_part { return none }
  if any name: Text {
    recipes.get(name) is some(recipe)
      and recipe.has_part(old_part)
      and recipe.grams_of(old_part) + recipe.grams_of(new_part) > 1_000_000
  } {
    return :malformed
  }

  if recipes.keys().count(name => links(recipes, name, old_part)) > 1_000_000 { return :count }
  if reaches(recipes, new_part, old_part) { :cycle } else { none }
}

// Returns the recipes that have `old_part`, rewritten, as a batch that's ready to commit.
pub fn Index.replacement(self, old_part: Name, new_part: Name) -> Batch fails Refusal {
  if not @has(old_part) or not @has(new_part) { fail :missing }
  if old_part == new_part { return Batch.new() }

  users = @graph.direct_users(old_part)
  var rewrites = Batch.new()
  for name in users {
    recipe = @graph.recipes[name].rewritten(old_part, new_part) else fail :malformed
    rewrites.stage(:recipe(name, recipe))
  }

  if Count.of(users.size) is none { fail :count }
  if @graph.affected_set(old_part).has(new_part) { fail :cycle }
  rewrites
}

// The rules for replacing one part with another: what that's refused for, and the batch it makes.
part of index

// R19: whether replacing `old_part` with `new_part` rewrites the recipe `name`.
pub spec fn Index.is_rewritten(self, name: Text, old_part: Text, new_part: Text) -> Bool {
  old_part != new_part and links(@graph.view(), name, old_part)
}

// Whether the recipe `name` would get more grams of `new_part` than a part may have.
spec fn Index.would_overfill(self, name: Text, old_part: Text, new_part: Text) -> Bool {
  @graph.recipes.get(name) is some(recipe)
    and recipe.has_part(old_part)
    and recipe.grams_of(old_part) + recipe.grams_of(new_part) > 1_000_000
}

// The first of R20's errors that this replacement meets, if no batch is open.
pub spec fn Index.replacement_refusal(self, old_part: Text, new_part: Text) -> Refusal? {
  recipes = @graph.view()
  if not @has(old_part) or not @has(new_part) { return :missing }
  if old_part == new_part { return none }
  if any name: Text { @would_overfill(name, old_part, new_part) } { return :malformed }
  if recipes.keys().count(name => links(recipes, name, old_part)) > 1_000_000 { return :count }
  if reaches(recipes, new_part, old_part) { :cycle } else { none }
}

// R19: `staged` has each recipe that the replacement rewrites, as it becomes, and nothing else.
pub spec fn Index.is_replacement(self, staged: Staged, old_part: Text, new_part: Text) -> Bool {
  every name: Text {
    if @is_rewritten(name, old_part, new_part) {
      staged.get(name) is some(:recipe(_, recipe))
        and @graph.recipes.get(name) is some(stored)
        and recipe.is_rewrite_of(stored, old_part, new_part)
    } else {
      not staged.has(name)
    }
  }
}

// Returns the recipes that have `old_part`, rewritten, as a batch that's ready to commit.
pub fn Index.replacement(self, old_part: Name, new_part: Name) -> Batch fails Refusal {
  claim if @replacement_refusal(old_part, new_part) is some(why) { fails why } else { succeeds }
  claim if succeeds { @is_replacement(result.view(), old_part, new_part) }
  claim if succeeds { @accepts_batch(result.view()) }

  // A record can hold them all.
  claim if succeeds { result.changes.size <= 1_000_000 }

  if not @has(old_part) or not @has(new_part) { fail :missing }
  if old_part == new_part {
    nothing = Batch.new()
    proof chains.keeps_chains(recipes_after(@graph.view(), nothing.view()), @graph.view())
    return nothing
  }

  users = @graph.direct_users(old_part)
  var rewrites = Batch.new()
  for name in users {
    invariant every other: Text {
      if users.has(other) and not _rest.has(other) {
        rewrites.changes.get(other) is some(:recipe(_, recipe))
          and @graph.recipes.get(other) is some(stored)
          and recipe.is_rewrite_of(stored, old_part, new_part)
          and not @would_overfill(other, old_part, new_part)
      } else {
        not rewrites.changes.has(other)
      }
    }

    recipe = @graph.recipes[name].rewritten(old_part, new_part) else fail :malformed
    rewrites.stage(:recipe(name, recipe))
  }

  prove every name: Text { not @would_overfill(name, old_part, new_part) }
  prove every name: Text {
    rewrites.changes.has(name) == links(@graph.view(), name, old_part)
  }

  proof chains.counts_recipes(
    @graph.view(),
    name => links(@graph.view(), name, old_part),
    rewrites.changes.keys(),
  )
  if Count.of(rewrites.changes.size) is none { fail :count }

  proof rewrites_redirect(self, rewrites.view(), old_part, new_part)
  proof chains.replacing_needs_way_back(
    @graph.view(),
    recipes_after(@graph.view(), rewrites.view()),
    old_part,
    new_part,
  )
  if @graph.affected_set(old_part).has(new_part) { fail :cycle }
  proof rewrites_are_accepted(self, rewrites.view(), old_part, new_part)
  rewrites
}

proof fn rewrites_redirect(index: Index, staged: Staged, old_part: Text, new_part: Text) {
  spec before = index.graph.view()
  spec after = recipes_after(before, staged)

  require old_part != new_part, index.is_replacement(staged, old_part, new_part)

  claim chains.redirects(before, after, old_part, new_part)

  prove every outer: Text {
    every inner: Text {
      links(after, outer, inner)
        == ((inner != old_part and links(before, outer, inner))
          or (inner == new_part and links(before, outer, old_part)))
    }
  } by {
    if staged.get(outer) is some(:recipe(_, recipe)) and before.get(outer) is some(stored) {
      food.keeps_other_parts(stored, recipe, old_part, new_part, inner)
    }
  }
}

// A commit could have written them, so their record can be replayed.
proof fn rewrites_are_accepted(index: Index, staged: Staged, old_part: Text, new_part: Text) {
  spec after = recipes_after(index.graph.view(), staged)

  require index.has(new_part), index.is_replacement(staged, old_part, new_part)
  require every name: Text {
    if staged.get(name) is some(change) { change.name() == name }
  }

  require chains.redirects(index.graph.view(), after, old_part, new_part), chains.is_acyclic(after)

  claim index.accepts_batch(staged)

  prove every name: Text { index.keeps(staged, name) == index.has(name) }
  prove every name: Text { not index.has_fault(staged, :kind, name) }
  prove every name: Text { not index.has_fault(staged, :missing, name) } by {
    if staged.get(name) is some(:recipe(_, recipe)) {
      prove every part in recipe.parts { links(after, name, part.name) and index.has(part.name) }
    }
  }

  prove every name: Text { not index.has_fault(staged, :used, name) }
}

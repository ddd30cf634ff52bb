// All that a folder stores, in memory, with the rules for changing it. It uses no files, and both
// a caller's changes and those that are replayed go through it.
import ./chains { links, reaches }
import ./food { Name, Recipe, Refusal, Values }
import ./graph { Graph }
import ./schedule { Schedule }

pub type Index {
  pub readonly ingredients: Map<Text, Values>,
  pub readonly graph: Graph,
  schedule: Schedule,
}
  claim @schedule.fits(@graph.view())

  // No name is both an ingredient and a recipe.
  claim every name: Text { not (@ingredients.has(name) and @graph.recipes.has(name)) }

  // Every part exists, and a recipe that has a stale part is stale.
  claim every outer: Text {
    every inner: Text {
      if links(@graph.view(), outer, inner) {
        (@ingredients.has(inner) or @graph.recipes.has(inner))
          and if @schedule.stale.has(inner) { @schedule.stale.has(outer) }
      }
    }
  }

pub fn Index.new() -> Index {
  Index { ingredients: Map(), graph: Graph.new(), schedule: Schedule.new() }
}

pub fn Index.has(self, name: Text) -> Bool { @ingredients.has(name) or @graph.recipes.has(name) }

pub fn Index.is_stale(self, name: Text) -> Bool { @schedule.stale.has(name) }

// Returns the stale recipes, in name order.
pub fn Index.pending(self) -> List<Text> { @schedule.stale.keys().sorted() }

// Returns false if it was already stored with these values.
pub fn Index.set_ingredient(edit self, name: Name, values: Values) -> Bool fails Refusal {
  claim fails == (old @graph).recipes.has(name)
  claim if succeeds {
    @ingredients.get(name) == values and result == ((old @ingredients).get(name) != values)
  }

  // R2, R3 and R5.
  claim if succeeds and result {
    every other: Text {
      @is_stale(other) == ((old self).is_stale(other) or reaches(@graph.view(), other, name))
    }
  } else {
    identical(self, old self)
  }

  if @graph.recipes.has(name) { fail :kind }
  if @ingredients.get(name) == values { return false }

  @ingredients[name] = values
  @schedule.add_affected(@graph, name)
  true
}

// Returns false if it was already stored with this yield and these parts.
pub fn Index.set_recipe(edit self, name: Name, recipe: Recipe) -> Bool fails Refusal {
  claim succeeds
    == (not (old @ingredients).has(name)
      and chains.is_acyclic((old @graph).view().with_entry(name, recipe))
      and every part in recipe.parts { (old self).has(part.name) })
  claim if succeeds {
    @graph.recipes.get(name) == recipe and result == ((old @graph).recipes.get(name) != recipe)
  }

  // R2, R3 and R5.
  claim if succeeds and result {
    every other: Text {
      @is_stale(other)
        == ((old self).is_stale(other) or chains.is_above(@graph.view(), other, name))
    }
  } else {
    identical(self, old self)
  }

  if @ingredients.has(name) { fail :kind }
  if not @graph.allows(name, recipe) { fail :cycle }
  if not recipe.parts.all(part => @has(part.name)) { fail :missing }
  if @graph.recipes.get(name) == recipe { return false }

  // The schedule counts a recipe's stale parts, so it can't hold one whose parts are changing.
  @schedule.remove(@graph, name)
  @graph.put(name, recipe)
  @schedule.add(@graph, name)
  @schedule.add_affected(@graph, name)
  true
}

pub fn Index.remove(edit self, name: Name) fails Refusal {
  claim succeeds
    == ((old self).has(name) and every outer: Text { not links((old @graph).view(), outer, name) })
  claim if succeeds { not @has(name) } else { identical(self, old self) }

  if not @has(name) { fail :missing }
  if not @graph.direct_users(name).is_empty() { fail :used }

  _ = @ingredients.swap_remove(name)
  @schedule.remove(@graph, name)
  @graph.remove(name)
}

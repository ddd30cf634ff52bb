// The rules for a batch: what it's refused for, and what committing it does.
part of index

// Whether `name` would exist after the batch.
pub spec fn Index.keeps(self, staged: Staged, name: Text) -> Bool {
  if staged.get(name) is some(change) { change is not :remove(_) } else { @has(name) }
}

// Whether `name` is staged, and has this one of R15's errors.
pub spec fn Index.has_fault(self, staged: Staged, refusal: Refusal, name: Text) -> Bool {
  change = staged.get(name) else return false
  after = recipes_after(@graph.view(), staged)
  match (refusal, change) {
    (:kind, :ingredient(_, _)) => @graph.recipes.has(name)
    (:kind, :recipe(_, _)) => @ingredients.has(name)
    (:cycle, _) => reaches(after, name, name)
    (:missing, :recipe(_, recipe)) => any part in recipe.parts { not @keeps(staged, part.name) }
    (:missing, :remove(_)) => not @has(name)
    (:used, :remove(_)) => any outer: Text { links(after, outer, name) }
    else => false
  }
}

// The first of R15's errors that any staged name has.
pub spec fn Index.batch_refusal(self, staged: Staged) -> Refusal? {
  if any name: Text { @has_fault(staged, :kind, name) } { return :kind }
  if not chains.is_acyclic(recipes_after(@graph.view(), staged)) { return :cycle }
  if any name: Text { @has_fault(staged, :missing, name) } { return :missing }
  if any name: Text { @has_fault(staged, :used, name) } { :used } else { none }
}

// Whether a commit could write just these changes now (R12).
pub spec fn Index.accepts_batch(self, staged: Staged) -> Bool {
  @batch_refusal(staged) is none and every name: Text {
    if staged.get(name) is some(change) { not @is_stored(change) }
  }
}

// Whether this has the ingredients and recipes that the batch would leave in `before`.
pub spec fn Index.stores_result(self, before: Index, staged: Staged) -> Bool {
  every name: Text {
    match staged.get(name) {
      some(:ingredient(_, values)) => @ingredients.get(name) == values
      some(:recipe(_, recipe)) => @graph.recipes.get(name) == recipe
      some(:remove(_)) => not @has(name)
      none => @ingredients.get(name) == before.ingredients.get(name)
        and @graph.recipes.get(name) == before.graph.recipes.get(name)
    }
  }
}

// R16: `name` is a changed recipe, or an affected recipe of a changed name.
pub spec fn is_covered(recipes: Recipes, staged: Staged, name: Text) -> Bool {
  (staged.has(name) and recipes.has(name)) or chains.reaches_any(recipes, name, staged.keys())
}

// Whether this is `before` with all of these changes and their staleness, and with no other change.
pub spec fn Index.follows_batch(self, before: Index, staged: Staged) -> Bool {
  @stores_result(before, staged) and every name: Text {
    if is_covered(@graph.view(), staged, name) {
      @is_stale(name)
    } else {
      staged.has(name) or @status(name) == before.status(name)
    }
  }
}

// Fails with the first of R15's errors that names a change.
pub fn Index.judge(self, batch: Batch) fails Fault {
  names = batch.names()
  if names.first_where(name => @is_other_kind(batch.changes[name])) is some(name) {
    fail Fault { refusal: :kind, name }
  }

  if not cycles.stays_acyclic(@graph, batch) {
    fail Fault { refusal: :cycle, name: cycles.least_on_cycle(@graph, batch) }
  }

  if names.first_where(name => @lacks_a_name(batch, batch.changes[name])) is some(name) {
    fail Fault { refusal: :missing, name }
  }

  if names.first_where(name => @removes_a_part(batch, batch.changes[name])) is some(name) {
    fail Fault { refusal: :used, name }
  }
}

fn Index.is_other_kind(self, change: Change) -> Bool {
  match change {
    :ingredient(name, _) => @graph.recipes.has(name)
    :recipe(name, _) => @ingredients.has(name)
    :remove(_) => false
  }
}

fn Index.lacks_a_name(self, batch: Batch, change: Change) -> Bool {
  match change {
    :ingredient(_, _) => false
    :recipe(_, recipe) => recipe.parts.any(part => not @would_have(batch, part.name))
    :remove(name) => not @has(name)
  }
}

fn Index.would_have(self, batch: Batch, name: Text) -> Bool {
  if batch.changes.get(name) is some(change) { change is not :remove(_) } else { @has(name) }
}

// A staged recipe that has a removed part is `missing`, so this only looks at the others.
fn Index.removes_a_part(self, batch: Batch, change: Change) -> Bool {
  change is :remove(name) and @graph.direct_users(name).any(user => not batch.changes.has(user))
}

// Returns whether the change would store what's already stored.
pub fn Index.is_stored(self, change: Change) -> Bool {
  match change {
    :ingredient(name, values) => @ingredients.get(name) == values
    :recipe(name, recipe) => @graph.recipes.get(name) == recipe
    :remove(_) => false
  }
}

// Stores a batch that `judge` allows. Returns its record's changes, or none if it changed nothing.
pub fn Index.commit(edit self, batch: Batch) -> Changes? {
  names = batch.names().filter(name => not @is_stored(batch.changes[name]))
  if names.is_empty() { return none }

  // allow(slow-guard): it compares each name once, which is little beside storing it.
  changes: Changes = names.map(name => batch.changes[name])
  @apply(Batch.of(changes))
  changes
}

// Stores a batch that `judge` allows, and that has nothing that's already stored.
fn Index.apply(edit self, batch: Batch) {
  for name, change in batch.changes {
    match change {
      :ingredient(_, values) => @ingredients[name] = values
      :recipe(_, _) => {}
      :remove(_) => {
        _ = @ingredients.swap_remove(name)
        _ = @labels.swap_remove(name)
        @schedule.remove(@graph, name)
      }
    }
  }

  @graph.apply(batch)
  @schedule.add_batch(@graph, batch)
}

// The rules for a batch: what it's refused for, and what committing it does.
part of index

// Whether `name` would exist after the batch.
pub spec fn Index.keeps(self, staged: Staged, name: Text) -> Bool {
  if staged.get(name) is some(change) { change is not :remove(_) } else { @has(name) }
}

// Whether `name` is staged, and has this one of R15's errors. `batch_refusal` has the cycles.
pub spec fn Index.has_fault(self, staged: Staged, refusal: Refusal, name: Text) -> Bool {
  change = staged.get(name) else return false
  after = recipes_after(@graph.view(), staged)
  match (refusal, change) {
    (:kind, :ingredient(_, _)) => @graph.recipes.has(name)
    (:kind, :recipe(_, _)) => @ingredients.has(name)
    (:missing, :recipe(_, recipe)) => any part in recipe.parts { not @keeps(staged, part.name) }
    (:missing, :remove(_)) => not @has(name)
    (:used, :remove(_)) => any outer: Text { links(after, outer, name) }
    else => false
  }
}

// The first of R15's errors that any staged name has.
pub spec fn Index.batch_refusal(self, staged: Staged) -> Refusal? {
  if any name: Text { @has_fault(staged, :kind, name) } { return :kind }
  if not chains.is_acyclic(recipes_after(@graph.view(), staged)) { return :cycle }
  if any name: Text { @has_fault(staged, :missing, name) } { return :missing }
  if any name: Text { @has_fault(staged, :used, name) } { :used } else { none }
}

// The fault has that error, and the least name that has it. A cycle's name is left to the tests.
pub spec fn Index.is_first_fault(self, staged: Staged, fault: Fault) -> Bool {
  @batch_refusal(staged) == fault.refusal
    and if fault.refusal != :cycle {
      @has_fault(staged, fault.refusal, fault.name) and every other: Text {
        if @has_fault(staged, fault.refusal, other) { fault.name <= other }
      }
    }
}

// Whether a commit could write just these changes now (R12).
pub spec fn Index.accepts_batch(self, staged: Staged) -> Bool {
  @batch_refusal(staged) is none and every name: Text {
    if staged.get(name) is some(change) { not @is_stored(change) }
  }
}

// `remaining` is the staged changes without those that store what's already stored.
pub spec fn Index.is_what_remains(self, remaining: Staged, staged: Staged) -> Bool {
  every name: Text {
    remaining.get(name)
      == if staged.get(name) is some(change) and not @is_stored(change) { change } else { none }
  }
}

// Whether this has the ingredients and recipes that the batch would leave in `before`.
pub spec fn Index.stores_result(self, before: Index, staged: Staged) -> Bool {
  every name: Text {
    match staged.get(name) {
      some(:ingredient(_, values)) => @ingredients.get(name) == values
      some(:recipe(_, recipe)) => @graph.recipes.get(name) == recipe
      some(:remove(_)) => not @has(name)
      none => @ingredients.get(name) == before.ingredients.get(name)
        and @graph.recipes.get(name) == before.graph.recipes.get(name)
    }
  }
}

// Whether this is `before` with all of these changes and their staleness, and with no other change.
pub spec fn Index.follows_batch(self, before: Index, staged: Staged) -> Bool {
  @stores_result(before, staged) and every name: Text {
    if is_covered(@graph.view(), staged, name) {
      @is_stale(name)
    } else {
      staged.has(name) or @status(name) == before.status(name)
    }
  }
}

// Fails with the first of R15's errors that names a change.
pub fn Index.judge(self, batch: Batch) fails Fault {
  claim if @batch_refusal(batch.view()) is none {
    succeeds
  } else {
    fails fault and @is_first_fault(batch.view(), fault)
  }

  names = batch.names()
  prove every name in names {
    @is_other_kind(batch.changes[name]) == @has_fault(batch.view(), :kind, name)
  }

  if names.first_where(name => @is_other_kind(batch.changes[name])) is some(name) {
    fail Fault { refusal: :kind, name }
  }

  if not cycles.allows_batch(@graph, batch) {
    fail Fault { refusal: :cycle, name: cycles.least_on_cycle(@graph, batch) }
  }

  prove every name: Text { not @has_fault(batch.view(), :kind, name) }
  prove every name in names {
    @lacks_a_name(batch, batch.changes[name]) == @has_fault(batch.view(), :missing, name)
  }

  if names.first_where(name => @lacks_a_name(batch, batch.changes[name])) is some(name) {
    fail Fault { refusal: :missing, name }
  }

  prove every name: Text { not @has_fault(batch.view(), :missing, name) }
  prove every name in names {
    @removes_a_part(batch, batch.changes[name]) == @has_fault(batch.view(), :used, name)
  } by {
    only_unstaged_keep_using(self, batch, name)
  }

  if names.first_where(name => @removes_a_part(batch, batch.changes[name])) is some(name) {
    fail Fault { refusal: :used, name }
  }
}

fn Index.is_other_kind(self, change: Change) -> Bool {
  match change {
    :ingredient(name, _) => @graph.recipes.has(name)
    :recipe(name, _) => @ingredients.has(name)
    :remove(_) => false
  }
}

fn Index.lacks_a_name(self, batch: Batch, change: Change) -> Bool {
  match change {
    :ingredient(_, _) => false
    :recipe(_, recipe) => recipe.parts.any(part => not @would_have(batch, part.name))
    :remove(name) => not @has(name)
  }
}

fn Index.would_have(self, batch: Batch, name: Text) -> Bool {
  if batch.changes.get(name) is some(change) { change is not :remove(_) } else { @has(name) }
}

// A staged recipe that has a removed part is `missing`, so this only looks at the others.
fn Index.removes_a_part(self, batch: Batch, change: Change) -> Bool {
  claim result
    == (change is :remove(name) and any outer: Text {
      links(@graph.view(), outer, name) and not batch.changes.has(outer)
    })

  change is :remove(name) and @graph.direct_users(name).any(user => not batch.changes.has(user))
}

// Returns whether the change would store what's already stored.
pub fn Index.is_stored(self, change: Change) -> Bool {
  match change {
    :ingredient(name, values) => @ingredients.get(name) == values
    :recipe(name, recipe) => @graph.recipes.get(name) == recipe
    :remove(_) => false
  }
}

// Stores a batch that `judge` allows. Returns its record's changes, or none if it changed nothing.
pub fn Index.commit(edit self, batch: Batch) -> Changes? {
  proved require @batch_refusal(batch.view()) is none
  claim (result is none) == every _, change in batch.changes { (old self).is_stored(change) }
  claim if result is some(changes) {
    (old self).is_what_remains(by_name(changes), batch.view())
      and (old self).accepts_batch(by_name(changes))
      and @follows_batch(old self, by_name(changes))
  } else {
    identical(self, old self)
  }

  names = batch.names().filter(name => not @is_stored(batch.changes[name]))
  if names.is_empty() { return none }

  // allow(slow-guard): it compares each name once, which is little beside storing it.
  changes: Changes = names.map(name => batch.changes[name])
  proof remainder_is_accepted(self, by_name(changes), batch.view())
  @apply(Batch.of(changes))
  changes
}

// Stores a batch that `judge` allows, and that has nothing that's already stored.
fn Index.apply(edit self, batch: Batch) {
  proved require @batch_refusal(batch.view()) is none
  claim @follows_batch(old self, batch.view())

  proof leaves_no_gap(self, batch.view())
  for name, change in batch.changes {
    invariant @schedule.fits(@graph.view())
    invariant every other: Text {
      done = if _rest.has(other) { none } else { batch.changes.get(other) }
      if done is some(:remove(_)) {
        not @ingredients.has(other) and not @schedule.stale.has(other)
      } else {
        @schedule.stale.has(other) == (old @schedule).stale.has(other)
          and @labels.get(other) == (old @labels).get(other)
          and @ingredients.get(other)
            == if done is some(:ingredient(_, values)) {
              values
            } else {
              (old @ingredients).get(other)
            }
      }
    }

    match change {
      :ingredient(_, values) => @ingredients[name] = values
      :recipe(_, _) => {}
      :remove(_) => {
        _ = @ingredients.swap_remove(name)
        _ = @labels.swap_remove(name)
        @schedule.remove(@graph, name)
      }
    }
  }

  @graph.apply(batch)
  prove every _, recipe in @graph.recipes {
    every part in recipe.parts { (old self).keeps(batch.view(), part.name) }
  }

  @schedule.add_batch(@graph, batch)
  prove every name: Text {
    if not @schedule.stale.has(name) { is_up_to_date(@graph.view(), @ingredients, @labels, name) }
  } by {
    if @graph.recipes.get(name) is some(recipe) {
      prove every part in recipe.parts { not batch.changes.has(part.name) } by {
        chains.link_extends(@graph.view(), name, part.name, part.name)
      }

      prove portions_of(recipe, @ingredients, @labels)
        == portions_of(recipe, old @ingredients, old @labels)
    }
  }
}

proof fn only_unstaged_keep_using(index: Index, batch: Batch, name: Text) {
  require every outer: Text { not index.has_fault(batch.view(), :missing, outer) }
  claim every outer: Text {
    if batch.changes.get(name) is some(:remove(_)) {
      links(recipes_after(index.graph.view(), batch.view()), outer, name)
        == (links(index.graph.view(), outer, name) and not batch.changes.has(outer))
    }
  }
}

// After a batch that isn't refused, no name has changed its kind, and every part exists.
pub proof fn leaves_no_gap(index: Index, staged: Staged) {
  require index.batch_refusal(staged) is none
  claim every name: Text {
    if staged.get(name) is some(change) { not index.is_other_kind(change) or change.name() != name }
  }

  claim every outer: Text {
    every inner: Text {
      if links(recipes_after(index.graph.view(), staged), outer, inner) {
        index.keeps(staged, inner)
      }
    }
  }
}

proof fn remainder_is_accepted(index: Index, remaining: Staged, staged: Staged) {
  require index.batch_refusal(staged) is none, index.is_what_remains(remaining, staged)
  require every name: Text {
    if staged.get(name) is some(change) { change.name() == name }
  }

  claim index.accepts_batch(remaining)

  after = recipes_after(index.graph.view(), staged)
  chains.keeps_chains(recipes_after(index.graph.view(), remaining), after)
  prove every name: Text { index.keeps(remaining, name) == index.keeps(staged, name) }

  prove every name: Text {
    not index.has_fault(staged, :used, name) and not index.has_fault(remaining, :used, name)
  }
}

// The rules for a batch: what it's refused for.
part of index

// Fails with the first of R15's errors that names a change.
pub fn Index.judge(self, batch: Batch) fails Fault {
  names = batch.names()
  if names.first_where(name => @is_other_kind(batch.changes[name])) is some(name) {
    fail Fault { refusal: :kind, name }
  }

  if not cycles.stays_acyclic(@graph, batch) {
    fail Fault { refusal: :cycle, name: cycles.least_on_cycle(@graph, batch) }
  }

  if names.first_where(name => @lacks_a_name(batch, batch.changes[name])) is some(name) {
    fail Fault { refusal: :missing, name }
  }

  if names.first_where(name => @removes_a_part(batch, batch.changes[name])) is some(name) {
    fail Fault { refusal: :used, name }
  }
}

fn Index.is_other_kind(self, change: Change) -> Bool {
  match change {
    :ingredient(name, _) => @graph.recipes.has(name)
    :recipe(name, _) => @ingredients.has(name)
    :remove(_) => false
  }
}

fn Index.lacks_a_name(self, batch: Batch, change: Change) -> Bool {
  match change {
    :ingredient(_, _) => false
    :recipe(_, recipe) => recipe.parts.any(part => not @would_have(batch, part.name))
    :remove(name) => not @has(name)
  }
}

fn Index.would_have(self, batch: Batch, name: Text) -> Bool {
  if batch.changes.get(name) is some(change) { change is not :remove(_) } else { @has(name) }
}

// A staged recipe that has a removed part is `missing`, so this only looks at the others.
fn Index.removes_a_part(self, batch: Batch, change: Change) -> Bool {
  change is :remove(name) and @graph.direct_users(name).any(user => not batch.changes.has(user))
}

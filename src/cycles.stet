// Looks for the cycles that a batch would make, without changing the graph (R15).
part proofs/cycles

import graph as numbered
import ./batch { Batch, recipes_after }
import ./chains { Recipes, is_acyclic, links, reaches }
import ./graph { Graph, Users, lists }

// A name is left once all of its users have been.
type Visit = enter(Text) | leave(Text)

// A name that's been entered is false here until it's left.
type Progress = Map<Text, Bool>

// Returns whether no recipe would contain itself. Like the check of a single change, it only looks
// above the recipes that gain another as a part. It visits each of those names once.
pub fn stays_acyclic(stored: Graph, batch: Batch) -> Bool {
  spec after = recipes_after(stored.view(), batch.view())

  claim result == is_acyclic(after)

  var staged_users: Users = Map(), work = List<Visit>()
  for name, change in batch.changes {
    invariant every visit in work { visit is :enter(_) }
    invariant every outer: Text {
      _rest.has(outer) or not gains_recipe(stored.view(), after, outer) or work.has(:enter(outer))
    }

    invariant every outer: Text {
      every inner: Text {
        lists(staged_users, outer, inner)
          == (batch.changes.has(outer) and not _rest.has(outer) and links(after, outer, inner))
      }
    }

    :recipe(_, recipe) = change else continue
    graph.list(edit staged_users, name, recipe)
    if recipe.parts.any(part => is_gained_recipe(stored, batch, name, part.name)) {
      work.push(:enter(name))
    }
  }

  var is_left: Progress = Map()
  while work.pop() is some(visit) {
    invariant left_are_safe(after, is_left)
      and is_nested(after, work)
      and awaits_users(after, work, is_left)
    invariant every name: Text {
      if is_left.get(name) == false { work.has(:leave(name)) }
    }

    invariant every name: Text {
      if gains_recipe(stored.view(), after, name) { is_left.has(name) or work.has(:enter(name)) }
    }

    match visit {
      :enter(name) => match is_left.get(name) {
        some(true) => {}
        some(false) => return false  // It's on the way that led here.
        none => {
          spec earlier = work
          is_left[name] = false
          work.push(:leave(name))
          push_users(edit work, stored, batch, staged_users, name)
          proof entering_nests(after, earlier, work, name)
        }
      }
      :leave(name) => {
        proof chains.closed_has_all(after, name, outer => is_left.get(outer) == true)
        is_left[name] = true
      }
    }
  }

  proof no_other_cycle(stored.view(), after, is_left)
  true
}

fn is_gained_recipe(stored: Graph, batch: Batch, name: Text, part: Text) -> Bool {
  claim result
    == (recipes_after(stored.view(), batch.view()).has(part)
      and not links(stored.view(), name, part))

  batch.recipe_after(stored.recipes, part) is not none and not stored.direct_users(part).has(name)
}

// Adds a visit to each recipe that would have `name` as a direct part.
fn push_users(
  edit work: List<Visit>,
  stored: Graph,
  batch: Batch,
  staged_users: Users,
  name: Text,
) {
  spec start = (old work).size

  claim (old work).is_prefix_of(work)
  claim every at in start..work.size {
    work[at] is :enter(user) and would_use(stored, batch, staged_users, user, name)
  }

  claim every user: Text {
    if would_use(stored, batch, staged_users, user, name) { work[start..].has(:enter(user)) }
  }

  old_users = stored.direct_users(name)
  for user in old_users {
    invariant (old work).is_prefix_of(work)
    invariant every at in start..work.size {
      work[at] is :enter(outer) and would_use(stored, batch, staged_users, outer, name)
    }

    invariant every outer: Text {
      if links(stored.view(), outer, name) and not batch.changes.has(outer) {
        _rest.has(outer) or work[start..].has(:enter(outer))
      }
    }

    if not batch.changes.has(user) { work.push(:enter(user)) }
  }

  new_users = staged_users.get(name) else return
  for user in new_users {
    invariant (old work).is_prefix_of(work)
    invariant every at in start..work.size {
      work[at] is :enter(outer) and would_use(stored, batch, staged_users, outer, name)
    }

    invariant every outer: Text {
      if would_use(stored, batch, staged_users, outer, name) {
        _rest.has(outer) or work[start..].has(:enter(outer))
      }
    }

    work.push(:enter(user))
  }
}

// Returns the least staged name that would contain itself. There has to be one.
pub fn least_on_cycle(stored: Graph, batch: Batch) -> Text {
  // Each cycle has a staged recipe, so it's among those and the recipes above them.
  var names = batch.names().filter(name => batch.changes[name] is :recipe(_, _))
  names.append(stored.affected_by_any(names).keys().filter(name => not batch.changes.has(name)))

  var numbers = Map<Text, Int>()
  for at, name in names { numbers[name] = at }
  cycles = numbered.Graph
    .of(names, (edges, name) => {
      recipe = batch.recipe_after(stored.recipes, name) else panic("these are all recipes")
      edges.add_all(recipe.parts.filter_map(part => numbers.get(part.name)))
    })
    .cycles()

  guilty = names.filter(name => batch.changes.has(name) and cycles[numbers[name]] is not none)
  guilty.min() else panic("a new cycle has a staged recipe")
}

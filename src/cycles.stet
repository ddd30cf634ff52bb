// The cycle check, for a single recipe (R5) or a batch (R15). It never changes the graph.
//
// What's stored has no cycle. So a new one needs a recipe that gains another as a part, and has
// both of them on it. For each such link, it's enough to find that either of the two is on no
// cycle.
part proofs/cycles

import graph as graph_library  // Stet's own, whose nodes are numbers
import ./batch { Batch, recipes_after }
import ./chains { Recipes, is_acyclic, links, reaches }
import ./food { Name, Recipe }
import ./graph { Graph, Users, lists }

// The walk up may meet this many users for each part that the walk down meets, so that when both
// are long, the two cost little more than one.
const users_per_part = 8

type Direction = up | down

// A name is left once all of its users have been, or on the way down, all of its parts.
type Visit = enter(Text) | leave(Text)

// How far a walk has got with a name. One that it hasn't come to has no mark.
type Mark = entered | left

// A search in one direction. No name that it has left is on a cycle.
data Walk { direction: Direction, work: List<Visit> = [], marks: Map<Text, Mark> = Map() }

// Returns whether no recipe would contain itself if `name` had the parts of `recipe`.
pub fn allows_recipe(stored: Graph, name: Name, recipe: Recipe) -> Bool {
  spec after = stored.view().with_entry(name, recipe)

  // P3.
  claim result == is_acyclic(after)

  // Opening comes here for every `recipe` record, so the usual cases are settled from what's
  // stored, without copying the recipe into a batch. That can't show a recipe naming itself.
  proof chains.cycle_needs_way_back(stored.view(), after, name)
  if recipe.parts.any(part => part.name == name) { return false }

  // With no sub-recipe gained, there's no new link to close a cycle.
  if not recipe.parts.any(part => is_gained_recipe(stored, none, name, part.name)) {
    proof only_gained_lead_back(stored.view(), name)
    return true
  }

  // No part can lead back to a recipe that nothing contains, such as a new one.
  if stored.direct_users(name).is_empty() {
    proof chains.closed_has_all(stored.view(), name, _ => false)
    return true
  }

  batch = Batch.of([:recipe(name, recipe)])
  spec after_batch = recipes_after(stored.view(), batch.view())
  prove every other: Text { after_batch.get(other) == after.get(other) }
  proof chains.keeps_chains(after_batch, after)
  proof chains.keeps_chains(after, after_batch)
  allows_batch(stored, batch)
}

// Returns whether no recipe would contain itself after the batch.
pub fn allows_batch(stored: Graph, batch: Batch) -> Bool {
  spec after = recipes_after(stored.view(), batch.view())

  claim result == is_acyclic(after)

  staged_users = users_in(batch)
  var up = Walk { direction: :up }, down = Walk { direction: :down }
  for name, change in batch.changes {
    invariant up.is_sound(after, :up) and down.is_sound(after, :down)
    invariant every outer: Text {
      every inner: Text {
        if is_gained(stored.view(), after, outer, inner) {
          _rest.has(outer) or up.has_left(outer) or down.has_left(inner)
        }
      }
    }

    :recipe(_, recipe) = change else continue
    spec up_before = up
    spec down_before = down
    for at, part in recipe.parts {
      invariant up.is_sound(after, :up) and down.is_sound(after, :down)
      invariant up.follows(up_before) and down.follows(down_before)
      invariant every done in recipe.parts[..at] {
        if is_gained(stored.view(), after, name, done.name) {
          up.has_left(name) or down.has_left(done.name)
        }
      }

      if up.has_left(name) { break }
      if not is_gained_recipe(stored, batch, name, part.name) { continue }
      if not race(edit up, edit down, stored, batch, staged_users, name, part.name) { return false }
    }
  }

  proof no_other_cycle(stored.view(), after)
  true
}

// Returns whether `part` is a recipe, after the batch if there is one, and isn't yet a direct part
// of `name`.
fn is_gained_recipe(stored: Graph, batch: read Batch?, name: Text, part: Text) -> Bool {
  spec recipes = if batch is some(staged) {
    recipes_after(stored.view(), staged.view())
  } else {
    stored.view()
  }

  claim result == (recipes.has(part) and not links(stored.view(), name, part))

  is_recipe = if batch is some(staged) {
    staged.recipe_after(stored.recipes, part) is not none
  } else {
    stored.recipes.has(part)
  }

  is_recipe and not stored.has_link(name, part)
}

fn users_in(batch: Batch) -> Users {
  claim lists_staged(result, batch)

  var users: Users = Map()
  for name, change in batch.changes {
    invariant every outer: Text {
      every inner: Text {
        lists(users, outer, inner) == (not _rest.has(outer) and stages_link(batch, outer, inner))
      }
    }

    if change is :recipe(_, recipe) { graph.list(edit users, name, recipe) }
  }

  users
}

// Walks up from `outer` and down from `inner` by turns, until either walk ends, so it's quick if
// either is short. Returns false if it meets a cycle.
fn race(
  edit up: Walk,
  edit down: Walk,
  stored: Graph,
  batch: Batch,
  staged_users: Users,
  outer: Text,
  inner: Text,
) -> Bool {
  spec after = recipes_after(stored.view(), batch.view())

  proved require lists_staged(staged_users, batch),
    up.is_sound(after, :up),
    down.is_sound(after, :down)
  claim if result {
    up.is_sound(after, :up)
      and down.is_sound(after, :down)
      and up.follows(old up)
      and down.follows(old down)
      and (up.has_left(outer) or down.has_left(inner))
  } else {
    not is_acyclic(after)
  }

  up.restart(outer)
  down.restart(inner)

  // How many users the walk up has met beyond those that the walk down's parts have allowed it.
  var excess_users = 0
  while up.work.last() is some(visit) {
    invariant up.is_sound(after, :up) and up.follows(old up) and up.covers(outer)
    invariant down.is_sound(after, :down) and down.follows(old down) and down.covers(inner)

    // A name may have very many users, so they're counted before the walk up queues them. The walk
    // down then catches up, and may end first.
    if visit is :enter(name) {
      excess_users += stored.direct_users(name).size + (staged_users.get(name)?.size else 0)
    }

    while excess_users > 0 {
      invariant down.is_sound(after, :down) and down.follows(old down) and down.covers(inner)

      queued = down.work.size
      if not down.step(stored, batch, staged_users) { return false }
      if down.work.is_empty() { return true }

      // Entering a recipe adds a visit for each of its parts, and any other step adds none.
      parts_met = down.work.size - queued
      if parts_met > 0 { excess_users -= users_per_part * parts_met }
    }

    if not up.step(stored, batch, staged_users) { return false }
  }

  true
}

fn Walk.has_left(self, name: Text) -> Bool { @marks.get(name) == :left }

// Gives up what's unfinished. The names that it has left needn't be visited again.
fn Walk.restart(edit self, name: Text) {
  proved require @will_leave_entered()
  claim @direction == old @direction and @work == [:enter(name)]
  claim every other: Text {
    @marks.get(other) != :entered and @has_left(other) == (old self).has_left(other)
  }

  while @work.pop() is some(visit) {
    invariant @will_leave_entered()

    if visit is :leave(entered) and not @has_left(entered) { _ = @marks.swap_remove(entered) }
  }

  @work.push(:enter(name))
}

// Makes the next visit. Returns false if it has found a cycle.
fn Walk.step(edit self, stored: Graph, batch: Batch, staged_users: Users) -> Bool {
  spec after = recipes_after(stored.view(), batch.view())

  proved require lists_staged(staged_users, batch), @is_sound(after, @direction)
  claim if result {
    @is_sound(after, old @direction) and @follows(old self) and every name: Text {
      if (old self).covers(name) { @covers(name) }
    }
  } else {
    not is_acyclic(after)
  }

  visit = @work.pop() else panic("the walk hasn't ended")
  match visit {
    :enter(name) => match @marks.get(name) {
      some(:left) => {}
      some(:entered) => return false  // It's on the way that led here.
      none => {
        spec earlier = @work
        @marks[name] = :entered
        @work.push(:leave(name))
        match @direction {
          :up => push_users(edit @work, stored, batch, staged_users, name)
          :down => push_parts(edit @work, stored, batch, name)
        }

        proof entering_nests(after, @direction, earlier, @work, name)
      }
    }
    :leave(name) => {
      proof leaving_is_safe(after, @direction, name)
      @marks[name] = :left
    }
  }

  true
}

// Adds a visit to each part that `name` would have.
fn push_parts(edit work: List<Visit>, stored: Graph, batch: Batch, name: Text) {
  spec after = recipes_after(stored.view(), batch.view())
  spec start = (old work).size

  claim (old work).is_prefix_of(work)
  claim every at in start..work.size { work[at] is :enter(part) and links(after, name, part) }
  claim every part: Text {
    if links(after, name, part) { work[start..].has(:enter(part)) }
  }

  recipe = batch.recipe_after(stored.recipes, name) else return
  work.append(recipe.parts.map(part => Visit.enter(part.name)))
}

// Adds a visit to each recipe that would have `name` as a direct part.
fn push_users(
  edit work: List<Visit>,
  stored: Graph,
  batch: Batch,
  staged_users: Users,
  name: Text,
) {
  spec start = (old work).size

  claim (old work).is_prefix_of(work)
  claim every at in start..work.size {
    work[at] is :enter(user) and would_use(stored, batch, staged_users, user, name)
  }

  claim every user: Text {
    if would_use(stored, batch, staged_users, user, name) { work[start..].has(:enter(user)) }
  }

  old_users = stored.direct_users(name)
  for user in old_users {
    invariant (old work).is_prefix_of(work)
    invariant every at in start..work.size {
      work[at] is :enter(outer) and would_use(stored, batch, staged_users, outer, name)
    }

    invariant every outer: Text {
      if links(stored.view(), outer, name) and not batch.changes.has(outer) {
        _rest.has(outer) or work[start..].has(:enter(outer))
      }
    }

    if not batch.changes.has(user) { work.push(:enter(user)) }
  }

  new_users = staged_users.get(name) else return
  for user in new_users {
    invariant (old work).is_prefix_of(work)
    invariant every at in start..work.size {
      work[at] is :enter(outer) and would_use(stored, batch, staged_users, outer, name)
    }

    invariant every outer: Text {
      if would_use(stored, batch, staged_users, outer, name) {
        _rest.has(outer) or work[start..].has(:enter(outer))
      }
    }

    work.push(:enter(user))
  }
}

// Returns the least staged name that would contain itself. There has to be one.
pub fn least_on_cycle(stored: Graph, batch: Batch) -> Text {
  // Each cycle has a staged recipe, so it's among those and the recipes above them.
  var names = batch.names().filter(name => batch.changes[name] is :recipe(_, _))
  names.append(stored.affected_by_any(names).keys().filter(name => not batch.changes.has(name)))

  var numbers = Map<Text, Int>()
  for at, name in names { numbers[name] = at }
  by_number = graph_library.Graph.of(names, (edges, name) => {
    recipe = batch.recipe_after(stored.recipes, name) else panic("these are all recipes")
    edges.add_all(recipe.parts.filter_map(part => numbers.get(part.name)))
  })

  cycle_of = by_number.cycles()  // It has none for a number that's on no cycle.
  guilty = names.filter(name => batch.changes.has(name) and cycle_of[numbers[name]] is not none)
  guilty.min() else panic("a new cycle has a staged recipe")
}

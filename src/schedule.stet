// The stale recipes, and the order in which they're computed (R8).
import sorted
import ./batch { Batch, is_covered }
import ./chains { Recipes, links, reaches_any }
import ./food { Part, Recipe }
import ./graph { Graph }

// `stale` gives the number of each stale recipe's parts that are stale too. Those with none are
// also in `ready`, so finding the next one needs no search.
pub type Schedule { pub readonly stale: Map<Text, Int>, ready: sorted.SortedMap<Text, ()> }
  claim @ready.is_valid()
  claim every name: Text { @ready.has(name) == (@stale.get(name) == 0) }

pub fn Schedule.new() -> Schedule {
  claim result.stale.is_empty()

  Schedule { stale: Map(), ready: sorted.SortedMap.new() }
}

// Each stale name is one of these recipes, and has the right count.
pub spec fn Schedule.fits(self, recipes: Recipes) -> Bool {
  every name: Text {
    if @stale.get(name) is some(count) {
      recipes.get(name) is some(recipe) and count == stale_count(recipe.parts, @stale)
    }
  }
}

// The same, but for the counts of recipes whose parts have just changed.
spec fn Schedule.fits_except(self, recipes: Recipes, has_changed: fn(Text) -> Bool) -> Bool {
  every name: Text {
    if @stale.get(name) is some(count) {
      recipes.get(name) is some(recipe)
        and (has_changed(name) or count == stale_count(recipe.parts, @stale))
    }
  }
}

pub spec fn stale_count(parts: [Part], stale: Map<Text, Int>) -> Int {
  parts.count(part => stale.has(part.name))
}

// `name` is stale, and has no stale part.
pub spec fn Schedule.is_ready(self, recipes: Recipes, name: Text) -> Bool {
  @stale.has(name) and every inner: Text {
    if links(recipes, name, inner) { not @stale.has(inner) }
  }
}

// R8's order. Each name is the least stale one with no stale part, once those before it are done.
pub spec fn is_in_turn(recipes: Recipes, was_stale: fn(Text) -> Bool, order: [Text]) -> Bool {
  every at, name in order {
    can_follow(recipes, was_stale, order[..at], name) and every other: Text {
      if can_follow(recipes, was_stale, order[..at], other) { name <= other }
    }
  }
}

// `name` was stale and isn't done yet, but each of its parts that was stale is.
pub spec fn can_follow(
  recipes: Recipes,
  was_stale: fn(Text) -> Bool,
  done: [Text],
  name: Text,
) -> Bool {
  was_stale(name) and not done.has(name) and every inner: Text {
    if links(recipes, name, inner) and was_stale(inner) { done.has(inner) }
  }
}

// The users of each stale recipe are stale too, unless it's one of `unvisited`.
pub spec fn Schedule.has_spread(self, recipes: Recipes, unvisited: [Text]) -> Bool {
  every outer: Text {
    every inner: Text {
      if links(recipes, outer, inner) and @stale.has(inner) {
        @stale.has(outer) or unvisited.has(inner)
      }
    }
  }
}

// Returns the recipe to compute next. Only the claims read `graph`, as the counts stand in for it.
pub fn Schedule.next(self, graph: Graph) -> Text? {
  proved require @fits(graph.view())

  // P4.
  claim (result is none) == every name: Text { not @is_ready(graph.view(), name) }
  claim if result is some(least) {
    @is_ready(graph.view(), least) and every name: Text {
      if @is_ready(graph.view(), name) { least <= name }
    }
  }

  // No stale recipe is left waiting for ever.
  claim (result is none) == @stale.is_empty()

  prove every name: Text { @ready.has(name) == @is_ready(graph.view(), name) }

  proof if not @stale.is_empty() { some_stale_is_ready(self, graph.view()) }
  least = (try @ready.first()).key
  prove @is_ready(graph.view(), least)
  least
}

pub fn Schedule.has_ready(self, graph: Graph, name: Text) -> Bool {
  proved require @fits(graph.view())
  claim result == @is_ready(graph.view(), name)

  @stale.get(name) == 0
}

// Makes one recipe stale, if it isn't already.
pub fn Schedule.add(edit self, graph: Graph, name: Text) {
  proved require @fits(graph.view()), graph.recipes.has(name)
  claim @fits(graph.view())
  claim every other: Text {
    @stale.has(other) == (other == name or (old @stale).has(other))
  }

  if @stale.has(name) { return }
  @recount(graph, name)
  @adjust_counts(graph.direct_users(name), 1)

  prove every _, recipe in graph.recipes {
    stale_count(recipe.parts, @stale)
      == stale_count(recipe.parts, old @stale) + Int(recipe.has_part(name))
  } by {
    one_more_stale(recipe, old @stale, @stale, name)
  }
}

// Counts a recipe's stale parts afresh. Unless it's stale already, use `add`.
pub fn Schedule.recount(edit self, graph: Graph, name: Text) {
  proved require graph.recipes.has(name)
  claim @stale.get(name) == stale_count(graph.recipes[name].parts, old @stale)
  claim every other: Text {
    other == name or @stale.get(other) == (old @stale).get(other)
  }

  claim if (old @stale).has(name) {
    every _, recipe in graph.recipes {
      stale_count(recipe.parts, @stale) == stale_count(recipe.parts, old @stale)
    }
  }

  @set_count(name, graph.recipes[name].parts.count(part => @stale.has(part.name)))
}

// Makes the affected recipes of `names` stale. It stops at those that already are, as all that's
// above them is too, which makes a log of many changes quick to replay.
pub fn Schedule.add_affected(edit self, graph: Graph, names: [Text]) {
  proved require @fits(graph.view()), @has_spread(graph.view(), names)
  claim @fits(graph.view()) and @has_spread(graph.view(), [])
  claim every other: Text {
    @stale.has(other) == ((old @stale).has(other) or reaches_any(graph.view(), other, names))
  }

  var unvisited = copy names
  while unvisited.pop() is some(inner) {
    invariant @fits(graph.view()) and @has_spread(graph.view(), unvisited)
    invariant every other: Text {
      if (old @stale).has(other) { @stale.has(other) }
    }

    invariant every other: Text {
      if @stale.has(other) {
        (old @stale).has(other) or reaches_any(graph.view(), other, names)
      }
    }

    invariant every next in unvisited { names.has(next) or reaches_any(graph.view(), next, names) }
    invariant every name in names {
      unvisited.has(name) or every outer: Text {
        if links(graph.view(), outer, name) { @stale.has(outer) }
      }
    }

    spec stale_before = @stale
    spec unvisited_before = unvisited
    users = graph.direct_users(inner)
    for user in users {
      invariant @fits(graph.view())
      invariant every other: Text {
        if stale_before.has(other) { @stale.has(other) }
      }

      invariant every other: Text {
        if @stale.has(other) {
          stale_before.has(other)
            or (unvisited.has(other) and reaches_any(graph.view(), other, names))
        }
      }

      invariant every next in unvisited {
        names.has(next) or reaches_any(graph.view(), next, names)
      }

      invariant every next in unvisited_before { unvisited.has(next) }
      invariant every outer in users { _rest.has(outer) or @stale.has(outer) }

      proof chains.link_extends_to_any(graph.view(), user, inner, names)
      if not @stale.has(user) {
        @add(graph, user)
        unvisited.push(user)
      }
    }
  }

  proof chains.closed_has_all_above(graph.view(), names, outer => @stale.has(outer))
}

// Makes stale what R16 says, once `graph` has the batch's changes and its removals aren't stale.
pub fn Schedule.add_batch(edit self, graph: Graph, batch: Batch) {
  proved require @fits_except(graph.view(), name => batch.changes.has(name))
  proved require every outer: Text {
    every inner: Text {
      if links(graph.view(), outer, inner) and @stale.has(inner) {
        @stale.has(outer) or batch.changes.has(outer)
      }
    }
  }

  claim @fits(graph.view()) and @has_spread(graph.view(), [])
  claim every name: Text {
    @stale.has(name) == ((old @stale).has(name) or is_covered(graph.view(), batch.view(), name))
  }

  // All that's above a stale recipe is stale already, or else is in the batch too.
  var sources = List<Text>()
  for name, _ in batch.changes {
    invariant @fits_except(graph.view(), other => _rest.has(other))
    invariant every other: Text { @stale.has(other) == (old @stale).has(other) }
    invariant every other: Text {
      sources.has(other)
        == (batch.changes.has(other) and not _rest.has(other) and not @stale.has(other))
    }

    if @stale.has(name) { @recount(graph, name) } else { sources.push(name) }
  }

  for at, name in sources {
    invariant @fits(graph.view())
    invariant every other: Text {
      @stale.has(other)
        == ((old @stale).has(other) or (sources[..at].has(other) and graph.recipes.has(other)))
    }

    if graph.recipes.has(name) { @add(graph, name) }
  }

  @add_affected(graph, sources)
  proof chains.closed_has_all_above(graph.view(), batch.view().keys(), outer => @stale.has(outer))
}

// Makes one recipe not stale, if it is.
pub fn Schedule.remove(edit self, graph: Graph, name: Text) {
  proved require @fits(graph.view())
  claim @fits(graph.view())
  claim every other: Text {
    @stale.has(other) == (other != name and (old @stale).has(other))
  }

  claim @stale.size == (old @stale).size - Int((old @stale).has(name))

  if @stale.swap_remove(name) is none { return }
  _ = @ready.remove(name)
  @adjust_counts(graph.direct_users(name), -1)

  prove every _, recipe in graph.recipes {
    stale_count(recipe.parts, old @stale)
      == stale_count(recipe.parts, @stale) + Int(recipe.has_part(name))
  } by {
    one_more_stale(recipe, @stale, old @stale, name)
  }
}

// Returns the recipes in the order of `base`, which is R8's order when they're all stale.
pub fn parts_first(graph: Graph) -> List<Text> {
  // A checkpoint leaves no recipe out.
  claim every name: Text { result.has(name) == graph.recipes.has(name) }

  // Each time, it takes the least name not yet written whose parts are all written.
  claim is_in_turn(graph.view(), name => graph.recipes.has(name), result)

  // Loading a base never meets a recipe twice, or ahead of one of its parts.
  claim every later in 0..result.size {
    every earlier in 0..later {
      result[earlier] != result[later] and not links(graph.view(), result[earlier], result[later])
    }
  }

  var schedule = Schedule.new()
  for name, _ in graph.recipes { schedule.add(graph, name) }

  var order = List<Text>()
  while schedule.next(graph) is some(name) {
    invariant every other: Text {
      graph.recipes.has(other) == (schedule.stale.has(other) or order.has(other))
    }

    invariant every done in order { not schedule.stale.has(done) }
    invariant is_in_turn(graph.view(), other => graph.recipes.has(other), order)

    prove every other: Text {
      schedule.is_ready(graph.view(), other)
        == can_follow(graph.view(), each => graph.recipes.has(each), order, other)
    }

    schedule.remove(graph, name)
    order.push(name)
  }

  order
}

// Adds `step` to the count of each of `users` that's stale.
fn Schedule.adjust_counts(edit self, users: Set<Text>, step: Int) {
  claim every name: Text { @stale.has(name) == (old @stale).has(name) }
  claim @stale.size == (old @stale).size
  claim every name: Text {
    if (old @stale).get(name) is some(count) {
      @stale.get(name) is some(now) and now == count + if users.has(name) { step } else { 0 }
    }
  }

  for user in users {
    invariant every name: Text {
      if (old @stale).get(name) is some(count) {
        @stale.get(name) is some(now)
          and now == count + if users.has(name) and not _rest.has(name) { step } else { 0 }
      }
    }

    if @stale.get(user) is some(count) { @set_count(user, count + step) }
  }
}

fn Schedule.set_count(edit self, name: Text, count: Int) {
  claim @stale.get(name) == count
  claim every other: Text {
    other == name or @stale.get(other) == (old @stale).get(other)
  }

  was_ready = @stale.put(name, count) == 0
  if count == 0 { _ = @ready.put(name, ()) } else if was_ready { _ = @ready.remove(name) }
}

// No recipe has a part twice, so one more stale name adds at most 1 to its count.
proof fn one_more_stale(recipe: Recipe, before: Map<Text, Int>, after: Map<Text, Int>, name: Text) {
  require not before.has(name)
  require every other: Text { after.has(other) == (other == name or before.has(other)) }
  claim stale_count(recipe.parts, after)
    == stale_count(recipe.parts, before) + Int(recipe.has_part(name))

  parts = recipe.parts
  prove every j in 0..parts.size {
    every i in 0..j { parts[i].name < parts[j].name }
  }
}

proof fn some_stale_is_ready(schedule: Schedule, recipes: Recipes) {
  require chains.is_acyclic(recipes), not schedule.stale.is_empty()
  claim any name: Text { schedule.is_ready(recipes, name) }

  names = SpecMap.of(schedule.stale).keys()
  chains.innermost_reaches_none(recipes, names)
  name = chains.innermost(recipes, names)
  prove every inner: Text {
    if links(recipes, name, inner) { not schedule.stale.has(inner) }
  } by {
    chains.link_extends(recipes, name, inner, inner)
  }
}

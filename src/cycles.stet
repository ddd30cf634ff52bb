// Looks for the cycles that a batch would make, without changing the graph (R15).
import graph as numbered
import ./batch { Batch }
import ./graph { Graph, Users }

// A name is left once all of its users have been.
type Visit = enter(Text) | leave(Text)

// Returns whether no recipe would contain itself. Like the check of a single change, it only looks
// above the recipes that gain another as a part. It visits each of those names once.
pub fn stays_acyclic(stored: Graph, batch: Batch) -> Bool {
  var staged_users: Users = Map(), work = List<Visit>()
  for name, change in batch.changes {
    :recipe(_, recipe) = change else continue
    graph.list(edit staged_users, name, recipe)
    if recipe.parts.any(part => is_gained_recipe(stored, batch, name, part.name)) {
      work.push(:enter(name))
    }
  }

  var is_left = Map<Text, Bool>()
  while work.pop() is some(visit) {
    match take visit {
      :enter(name) => match is_left.get(name) {
        some(true) => {}
        some(false) => return false  // It's on the way that led here.
        none => {
          is_left[name] = false
          work.push(:leave(name))
          for user in stored.direct_users(name) {
            if not batch.changes.has(user) { work.push(:enter(user)) }
          }

          if staged_users.get(name) is some(users) {
            for user in users { work.push(:enter(user)) }
          }
        }
      }
      :leave(name) => is_left[name] = true
    }
  }

  true
}

fn is_gained_recipe(stored: Graph, batch: Batch, name: Text, part: Text) -> Bool {
  batch.recipe_after(stored.recipes, part) is not none and not stored.direct_users(part).has(name)
}

// Returns the least staged name that would contain itself. There has to be one.
pub fn least_on_cycle(stored: Graph, batch: Batch) -> Text {
  // Each cycle has a staged recipe, so it's among those and the recipes above them.
  var names = batch.names().filter(name => batch.changes[name] is :recipe(_, _))
  names.append(stored.affected_by_any(names).keys().filter(name => not batch.changes.has(name)))

  var numbers = Map<Text, Int>()
  for at, name in names { numbers[name] = at }
  cycles = numbered.Graph
    .of(names, (edges, name) => {
      recipe = batch.recipe_after(stored.recipes, name) else panic("these are all recipes")
      edges.add_all(recipe.parts.filter_map(part => numbers.get(part.name)))
    })
    .cycles()

  guilty = names.filter(name => batch.changes.has(name) and cycles[numbers[name]] is not none)
  guilty.min() else panic("a new cycle has a staged recipe")
}

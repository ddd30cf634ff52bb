// The recipes, with an index from each name to the recipes that have it as a part.
import ./batch { Batch, by_name, is_covered, recipes_after }
import ./chains { Recipes, is_acyclic, links, reaches, reaches_any }
import ./food { Recipe, is_ascending }
import ./syntax { Change }

pub type Graph { pub readonly recipes: Map<Text, Recipe>, users: Users }
  // No recipe contains itself.
  claim is_acyclic(SpecMap.of(@recipes))

  claim every outer: Text {
    every inner: Text {
      lists(@users, outer, inner) == links(SpecMap.of(@recipes), outer, inner)
    }
  }

pub type Users = Map<Text, Set<Text>>

pub spec fn lists(users: Users, outer: Text, inner: Text) -> Bool {
  users.get(inner) is some(outers) and outers.has(outer)
}

const nobody: Set<Text> = Set()

pub fn Graph.new() -> Graph {
  claim result.recipes.is_empty()

  Graph { recipes: Map(), users: Map() }
}

pub spec fn Graph.view(self) -> Recipes { SpecMap.of(@recipes) }

// How many recipes contain `name`, directly or not.
pub spec fn Graph.affected_count(self, name: Text) -> Int {
  @view().keys().count(outer => reaches(@view(), outer, name))
}

// Returns the recipes that have `name` as a direct part.
pub fn Graph.direct_users(self, name: Text) -> read Set<Text> {
  claim every outer: Text { result.has(outer) == links(@view(), outer, name) }

  @users.get(name) else nobody
}

// Returns whether `inner` is a direct part of `outer`.
pub fn Graph.has_link(self, outer: Text, inner: Text) -> Bool {
  claim result == links(@view(), outer, inner)

  @users.get(inner) is some(outers) and outers.has(outer)
}

// Returns the recipes that contain `name`, directly or through other recipes (R1).
pub fn Graph.affected(self, name: Text) -> List<Text> {
  // P1.
  claim every outer: Text { result.has(outer) == reaches(@view(), outer, name) }
  claim is_ascending(result)

  var names = @affected_set(name).into_list()
  names.sort()
  names
}

pub fn Graph.affected_set(self, name: Text) -> Set<Text> {
  claim every outer: Text { result.has(outer) == reaches(@view(), outer, name) }
  claim result.size == @affected_count(name)

  found = @affected_by_any([name])
  proof chains.counts_recipes(@view(), outer => reaches(@view(), outer, name), found.keys())
  found
}

// This keeps its own list of work, so deep nesting needs no deep call stack.
pub fn Graph.affected_by_any(self, names: [Text]) -> Set<Text> {
  claim every outer: Text { result.has(outer) == reaches_any(@view(), outer, names) }

  var found = Set<Text>(), unvisited = copy names
  while unvisited.pop() is some(inner) {
    invariant every outer in found { reaches_any(@view(), outer, names) }
    invariant every next in unvisited { names.has(next) or found.has(next) }
    invariant every outer: Text {
      every part: Text {
        if links(@view(), outer, part) and (names.has(part) or found.has(part)) {
          found.has(outer) or unvisited.has(part)
        }
      }
    }

    spec found_before = found
    spec unvisited_before = unvisited
    users = @direct_users(inner)
    for user in users {
      invariant every outer in found { reaches_any(@view(), outer, names) }
      invariant every next in unvisited { names.has(next) or found.has(next) }
      invariant every outer in found_before { found.has(outer) }
      invariant every next in unvisited_before { unvisited.has(next) }
      invariant every outer in found { found_before.has(outer) or unvisited.has(outer) }
      invariant every outer in users { _rest.has(outer) or found.has(outer) }

      proof chains.link_extends_to_any(@view(), user, inner, names)
      if found.add(user) { unvisited.push(user) }
    }
  }

  proof chains.closed_has_all_above(@view(), names, outer => found.has(outer))
  found
}

// Returns R16's K: how many recipes are among these changes, or above any of them.
pub fn Graph.covered_count(self, changes: [Change]) -> Size {
  claim result == @view().keys().count(name => is_covered(@view(), by_name(changes), name))

  names = changes.map(change => Text(change.name()))
  var covered = @affected_by_any(names)
  for at, name in names {
    invariant every other: Text {
      covered.has(other)
        == ((names[..at].has(other) and @recipes.has(other)) or reaches_any(@view(), other, names))
    }

    if @recipes.has(name) { covered.add(name) }
  }

  prove every name: Text { names.has(name) == by_name(changes).has(name) }
  prove every name: Text {
    covered.has(name) == is_covered(@view(), by_name(changes), name)
  }

  proof chains.only_recipes_reach(@view())
  proof chains.counts_recipes(
    @view(),
    name => is_covered(@view(), by_name(changes), name),
    covered.keys(),
  )
  covered.size
}

// Adds a recipe, or replaces the one that has this name.
pub fn Graph.put(edit self, name: Text, take recipe: Recipe) {
  proved require is_acyclic(@view().with_entry(name, recipe))
  claim @recipes.get(name) == old recipe
  claim every other: Text {
    other == name or @recipes.get(other) == (old @recipes).get(other)
  }

  if @recipes.get(name) is some(replaced) { unlist(edit @users, name, replaced) }
  list(edit @users, name, recipe)
  @recipes[name] = recipe
}

pub fn Graph.remove(edit self, name: Text) {
  claim not @recipes.has(name)
  claim every other: Text {
    other == name or @recipes.get(other) == (old @recipes).get(other)
  }

  if @recipes.swap_remove(name) is some(removed) { unlist(edit @users, name, removed) }
  proof chains.cycle_needs_way_back(SpecMap.of(old @recipes), SpecMap.of(@recipes), name)
}

// Makes all of a batch's changes to recipes at once, as there may be a cycle partway through.
pub fn Graph.apply(edit self, batch: Batch) {
  spec after = recipes_after((old self).view(), batch.view())

  proved require is_acyclic(recipes_after(@view(), batch.view()))
  claim every name: Text { @recipes.get(name) == after.get(name) }

  for name, change in batch.changes {
    invariant every other: Text {
      @recipes.get(other)
        == if _rest.has(other) { (old @recipes).get(other) } else { after.get(other) }
    }

    invariant every outer: Text {
      every inner: Text {
        lists(@users, outer, inner) == links(SpecMap.of(@recipes), outer, inner)
      }
    }

    if @recipes.swap_remove(name) is some(replaced) { unlist(edit @users, name, replaced) }
    if change is :recipe(_, recipe) {
      list(edit @users, name, recipe)
      @recipes[name] = recipe
    }
  }

  proof chains.keeps_chains(SpecMap.of(@recipes), after)
}

// Records `name` as a user of each of the recipe's parts.
pub fn list(edit users: Users, name: Text, recipe: Recipe) {
  claim every outer: Text {
    every inner: Text {
      lists(users, outer, inner)
        == (lists(old users, outer, inner) or (outer == name and recipe.has_part(inner)))
    }
  }

  for at, part in recipe.parts {
    invariant every outer: Text {
      every inner: Text {
        lists(users, outer, inner)
          == (lists(old users, outer, inner)
            or (outer == name and any done in recipe.parts[..at] { done.name == inner }))
      }
    }

    users.get_or_insert(part.name, Set()).add(name)
  }
}

fn unlist(edit users: Users, name: Text, recipe: Recipe) {
  claim every outer: Text {
    every inner: Text {
      lists(users, outer, inner)
        == (lists(old users, outer, inner) and not (outer == name and recipe.has_part(inner)))
    }
  }

  for at, part in recipe.parts {
    invariant every outer: Text {
      every inner: Text {
        lists(users, outer, inner)
          == (lists(old users, outer, inner)
            and not (outer == name and any done in recipe.parts[..at] { done.name == inner }))
      }
    }

    edit outers = users.get(part.name) else panic("each part of a recipe lists it as a user")
    outers.swap_remove(name)
    if outers.is_empty() { _ = users.swap_remove(part.name) }
  }
}

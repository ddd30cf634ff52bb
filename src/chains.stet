// What it means for one recipe to contain another, directly or not. This is only for claims.
import ./food { Recipe }

pub type Recipes = SpecMap<Text, Recipe>

// A number of links. Unlike a plain Int, it has no upper limit.
pub spec data Length { links: Int }

// `inner` is a direct part of `outer`.
pub spec fn links(recipes: Recipes, outer: Text, inner: Text) -> Bool {
  recipes.get(outer) is some(recipe) and recipe.has_part(inner)
}

// A chain of exactly `count` links leads from `outer` to `inner`.
pub spec fn has_chain(recipes: Recipes, outer: Text, inner: Text, count: Int) -> Bool {
  decreases max(count, 0)

  if count <= 1 { return count == 1 and links(recipes, outer, inner) }
  recipes.get(outer) is some(recipe)
    and any part in recipe.parts { has_chain(recipes, part.name, inner, count - 1) }
}

// A chain of one or more links leads from `outer` to `inner`.
pub spec fn reaches(recipes: Recipes, outer: Text, inner: Text) -> Bool {
  opaque
  any length: Length { has_chain(recipes, outer, inner, length.links) }
}

proof fn chain_reaches(recipes: Recipes, outer: Text, inner: Text, length: Length) {
  require has_chain(recipes, outer, inner, length.links)
  claim reaches(recipes, outer, inner)
}

// A recipe reaches its parts, and all that they reach.
pub proof fn link_extends(recipes: Recipes, outer: Text, middle: Text, inner: Text) {
  require links(recipes, outer, middle), middle == inner or reaches(recipes, middle, inner)
  claim reaches(recipes, outer, inner)

  if middle == inner {
    chain_reaches(recipes, outer, inner, Length { links: 1 })
  } else {
    prove every length: Length {
      if has_chain(recipes, middle, inner, length.links) { reaches(recipes, outer, inner) }
    } by {
      chain_reaches(recipes, outer, inner, Length { links: length.links + 1 })
    }
  }
}

// Every recipe that has `start` or a member as a part is itself a member.
pub spec fn is_closed(recipes: Recipes, start: Text, is_member: fn(Text) -> Bool) -> Bool {
  every outer: Text {
    every inner: Text {
      if links(recipes, outer, inner) and (inner == start or is_member(inner)) { is_member(outer) }
    }
  }
}

// So every chain to `start` begins at a member.
pub proof fn closed_has_all(recipes: Recipes, start: Text, is_member: fn(Text) -> Bool) {
  require is_closed(recipes, start, is_member)
  claim every outer: Text {
    if reaches(recipes, outer, start) { is_member(outer) }
  }

  prove every outer: Text {
    every length: Length {
      if has_chain(recipes, outer, start, length.links) { is_member(outer) }
    }
  } by {
    closed_has_chain(recipes, start, is_member, outer, length.links)
  }
}

proof fn closed_has_chain(
  recipes: Recipes,
  start: Text,
  is_member: fn(Text) -> Bool,
  outer: Text,
  count: Int,
) {
  require is_closed(recipes, start, is_member), has_chain(recipes, outer, start, count)
  claim is_member(outer)
  decreases max(count, 0)

  if count > 1 and recipes.get(outer) is some(recipe) {
    prove every part in recipe.parts {
      if has_chain(recipes, part.name, start, count - 1) { is_member(outer) }
    } by {
      closed_has_chain(recipes, start, is_member, part.name, count - 1)
    }
  }
}

// `outer` is an affected recipe of at least one of `names`.
pub spec fn reaches_any(recipes: Recipes, outer: Text, names: [Text]) -> Bool {
  any name in names { reaches(recipes, outer, name) }
}

pub proof fn link_extends_to_any(recipes: Recipes, outer: Text, middle: Text, names: [Text]) {
  require links(recipes, outer, middle), names.has(middle) or reaches_any(recipes, middle, names)
  claim reaches_any(recipes, outer, names)

  prove every name in names {
    if is_above(recipes, middle, name) { reaches(recipes, outer, name) }
  } by {
    link_extends(recipes, outer, middle, name)
  }
}

pub proof fn closed_has_all_above(recipes: Recipes, names: [Text], is_member: fn(Text) -> Bool) {
  require every name in names { is_closed(recipes, name, is_member) }
  claim every outer: Text {
    if reaches_any(recipes, outer, names) { is_member(outer) }
  }

  prove every name in names {
    every outer: Text {
      if reaches(recipes, outer, name) { is_member(outer) }
    }
  } by {
    closed_has_all(recipes, name, is_member)
  }
}

// A list that has each of some recipes once is as long as their count.
pub proof fn counts_recipes(recipes: Recipes, is_member: fn(Text) -> Bool, found: [Text]) {
  require found.all_distinct(outer => outer)
  require every outer: Text {
    found.has(outer) == (recipes.has(outer) and is_member(outer))
  }

  claim found.size == recipes.keys().count(outer => is_member(outer))

  members = recipes.keys().filter(outer => is_member(outer))

  // Each of the two lists has all of the other's names.
  pigeonhole(found, outer => outer, members)
  pigeonhole(members, outer => outer, found)
}

pub proof fn only_recipes_reach(recipes: Recipes) {
  claim every outer: Text {
    every inner: Text { recipes.has(outer) or not reaches(recipes, outer, inner) }
  }
}

pub spec fn is_acyclic(recipes: Recipes) -> Bool {
  every name: Text { not reaches(recipes, name, name) }
}

// Adding links breaks no chain.
pub proof fn keeps_chains(fewer: Recipes, more: Recipes) {
  require every outer: Text {
    every inner: Text {
      if links(fewer, outer, inner) { links(more, outer, inner) }
    }
  }

  claim every outer: Text {
    every inner: Text {
      if reaches(fewer, outer, inner) { reaches(more, outer, inner) }
    }
  }

  prove every inner: Text {
    every outer: Text {
      if reaches(fewer, outer, inner) { reaches(more, outer, inner) }
    }
  } by {
    affected_is_closed(more, inner)
    closed_has_all(fewer, inner, each => reaches(more, each, inner))
  }
}

pub proof fn affected_is_closed(recipes: Recipes, name: Text) {
  claim every outer: Text {
    every inner: Text {
      if links(recipes, outer, inner) and is_above(recipes, inner, name) {
        reaches(recipes, outer, name)
      }
    }
  } by {
    link_extends(recipes, outer, inner, name)
  }
}

// `after` is `before` with other parts for `name`, or with no recipe of that name.
pub spec fn differs_only_at(before: Recipes, after: Recipes, name: Text) -> Bool {
  every other: Text { other == name or after.get(other) == before.get(other) }
}

// Whether `outer` is `name` or one of its affected recipes.
pub spec fn is_above(recipes: Recipes, outer: Text, name: Text) -> Bool {
  outer == name or reaches(recipes, outer, name)
}

// None of the parts that `name` has afterward was above it before.
pub spec fn adds_no_way_back(before: Recipes, after: Recipes, name: Text) -> Bool {
  every inner: Text {
    if links(after, name, inner) { not is_above(before, inner, name) }
  }
}

// Changing one recipe makes a cycle exactly when one of its new parts is above it.
pub proof fn cycle_needs_way_back(before: Recipes, after: Recipes, name: Text) {
  require is_acyclic(before), differs_only_at(before, after, name)
  claim is_acyclic(after) == adds_no_way_back(before, after, name)

  if adds_no_way_back(before, after, name) {
    prove every outer: Text { not reaches(after, outer, outer) } by {
      prove every length: Length { not has_chain(after, outer, outer, length.links) } by {
        if has_chain(after, outer, outer, length.links) {
          chain_is_old(before, after, name, outer, outer, length.links)
        }
      }
    }
  } else {
    prove every inner: Text {
      if links(after, name, inner) and is_above(before, inner, name) { reaches(after, name, name) }
    } by {
      prove every length: Length {
        if has_chain(before, inner, name, length.links) { is_above(after, inner, name) }
      } by {
        chain_survives(before, after, name, inner, length.links)
      }

      link_extends(after, name, inner, name)
    }
  }
}

// A chain to `name` doesn't need the parts of `name`, as it can stop when it first gets there.
proof fn chain_survives(before: Recipes, after: Recipes, name: Text, outer: Text, count: Int) {
  require differs_only_at(before, after, name), has_chain(before, outer, name, count)
  claim is_above(after, outer, name)
  decreases max(count, 0)

  if outer == name { return }
  if count == 1 {
    link_extends(after, outer, name, name)
  } else if before.get(outer) is some(recipe) {
    prove every part in recipe.parts {
      if has_chain(before, part.name, name, count - 1) { reaches(after, outer, name) }
    } by {
      chain_survives(before, after, name, part.name, count - 1)
      link_extends(after, outer, part.name, name)
    }
  }
}

// Each new link leads out of the recipes that are above `name`, and no link leads back in. So a
// chain that starts outside of them, or ends inside, has only old links.
proof fn chain_is_old(
  before: Recipes,
  after: Recipes,
  name: Text,
  outer: Text,
  inner: Text,
  count: Int,
) {
  require differs_only_at(before, after, name), adds_no_way_back(before, after, name)
  require has_chain(after, outer, inner, count)
  require not is_above(before, outer, name) or is_above(before, inner, name)
  claim reaches(before, outer, inner)
  claim is_above(before, outer, name) == is_above(before, inner, name)
  decreases max(count, 0)

  recipe = after.get(outer) else return
  prove every part in recipe.parts {
    if (count == 1 and part.name == inner) or has_chain(after, part.name, inner, count - 1) {
      reaches(before, outer, inner)
        and is_above(before, outer, name) == is_above(before, inner, name)
    }
  } by {
    if outer != name and is_above(before, part.name, name) {
      link_extends(before, outer, part.name, name)
    }

    if count > 1 {
      chain_is_old(before, after, name, part.name, inner, count - 1)
    }

    link_extends(before, outer, part.name, inner)
  }
}

pub proof fn reaches_is_transitive(recipes: Recipes, outer: Text, middle: Text, inner: Text) {
  require reaches(recipes, outer, middle), reaches(recipes, middle, inner)
  claim reaches(recipes, outer, inner)

  prove every length: Length {
    if has_chain(recipes, outer, middle, length.links) { reaches(recipes, outer, inner) }
  } by {
    chain_extends(recipes, outer, middle, inner, length.links)
  }
}

proof fn chain_extends(recipes: Recipes, outer: Text, middle: Text, inner: Text, count: Int) {
  require has_chain(recipes, outer, middle, count), reaches(recipes, middle, inner)
  claim reaches(recipes, outer, inner)
  decreases max(count, 0)

  if count == 1 {
    link_extends(recipes, outer, middle, inner)
  } else if recipes.get(outer) is some(recipe) {
    prove every part in recipe.parts {
      if has_chain(recipes, part.name, middle, count - 1) { reaches(recipes, outer, inner) }
    } by {
      chain_extends(recipes, part.name, middle, inner, count - 1)

      // The rest of the chain reaches `inner`, so this puts its first link back.
      link_extends(recipes, outer, part.name, inner)
    }
  }
}

// `after` is `before` with each link to `old_part` turned to `new_part`.
pub spec fn redirects(before: Recipes, after: Recipes, old_part: Text, new_part: Text) -> Bool {
  every outer: Text {
    every inner: Text {
      links(after, outer, inner)
        == ((inner != old_part and links(before, outer, inner))
          or (inner == new_part and links(before, outer, old_part)))
    }
  }
}

// Replacing a part makes a cycle exactly when the new one contains the old one.
pub proof fn replacing_needs_way_back(
  before: Recipes,
  after: Recipes,
  old_part: Text,
  new_part: Text,
) {
  require is_acyclic(before), old_part != new_part, redirects(before, after, old_part, new_part)
  claim is_acyclic(after) == not reaches(before, new_part, old_part)

  if reaches(before, new_part, old_part) {
    // All that reached the old part reaches the new one, which is among them.
    affected_is_closed(after, new_part)
    closed_has_all(before, old_part, outer => reaches(after, outer, new_part))
  } else {
    // Each new link leads out of the recipes above the old part, and no link leads back in.
    affected_is_closed(before, old_part)
    prove every name: Text { not reaches(after, name, name) } by {
      if reaches(before, name, old_part) {
        if reaches(before, new_part, name) {
          reaches_is_transitive(before, new_part, name, old_part)
        }

        closed_has_all(after, name, outer => reaches(before, outer, name))
      } else {
        closed_has_all(
          after,
          name,
          outer => reaches(before, outer, name) or reaches(before, outer, old_part),
        )
      }
    }
  }
}

// One of `names` that reaches none of the others.
pub spec fn innermost(recipes: Recipes, names: [Text]) -> Text {
  require names.size > 0

  if names.size == 1 { return names[0] }
  candidate = innermost(recipes, names[1..])
  if reaches(recipes, candidate, names[0]) { names[0] } else { candidate }
}

pub proof fn innermost_reaches_none(recipes: Recipes, names: [Text]) {
  require is_acyclic(recipes), names.size > 0
  claim names.has(innermost(recipes, names))
  claim every name in names { not reaches(recipes, innermost(recipes, names), name) }

  if names.size == 1 { return }
  innermost_reaches_none(recipes, names[1..])
  candidate = innermost(recipes, names[1..])
  if reaches(recipes, candidate, names[0]) {
    prove every name in names[1..] {
      if reaches(recipes, names[0], name) { reaches(recipes, candidate, name) }
    } by {
      reaches_is_transitive(recipes, candidate, names[0], name)
    }
  }
}

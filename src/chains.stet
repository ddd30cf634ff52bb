// What it means for one recipe to contain another, directly or not. This is only for claims.
import ./food { Recipe }

pub type Recipes = SpecMap<Text, Recipe>

// A number of links. Unlike a plain Int, it has no upper limit.
pub spec data Length { links: Int }

// `inner` is a direct part of `outer`.
pub spec fn links(recipes: Recipes, outer: Text, inner: Text) -> Bool {
  recipes.get(outer) is some(recipe) and recipe.has_part(inner)
}

// A chain of exactly `count` links leads from `outer` to `inner`.
pub spec fn has_chain(recipes: Recipes, outer: Text, inner: Text, count: Int) -> Bool {
  decreases max(count, 0)

  if count <= 1 { return count == 1 and links(recipes, outer, inner) }
  recipes.get(outer) is some(recipe)
    and any part in recipe.parts { has_chain(recipes, part.name, inner, count - 1) }
}

// A chain of one or more links leads from `outer` to `inner`.
pub spec fn reaches(recipes: Recipes, outer: Text, inner: Text) -> Bool {
  opaque
  any length: Length { has_chain(recipes, outer, inner, length.links) }
}

proof fn chain_reaches(recipes: Recipes, outer: Text, inner: Text, length: Length) {
  require has_chain(recipes, outer, inner, length.links)
  claim reaches(recipes, outer, inner)
}

// A recipe reaches its parts, and all that they reach.
pub proof fn link_extends(recipes: Recipes, outer: Text, middle: Text, inner: Text) {
  require links(recipes, outer, middle), middle == inner or reaches(recipes, middle, inner)
  claim reaches(recipes, outer, inner)

  if middle == inner {
    chain_reaches(recipes, outer, inner, Length { links: 1 })
  } else {
    prove every length: Length {
      if has_chain(recipes, middle, inner, length.links) { reaches(recipes, outer, inner) }
    } by {
      chain_reaches(recipes, outer, inner, Length { links: length.links + 1 })
    }
  }
}

// Every recipe that has `start` or one of `names` as a part is itself one of `names`.
pub spec fn is_closed(recipes: Recipes, start: Text, names: Set<Text>) -> Bool {
  every outer: Text {
    every inner: Text {
      if links(recipes, outer, inner) and (inner == start or names.has(inner)) { names.has(outer) }
    }
  }
}

// So no chain to `start` begins outside of `names`.
pub proof fn closed_has_all(recipes: Recipes, start: Text, names: Set<Text>) {
  require is_closed(recipes, start, names)
  claim every outer: Text {
    if reaches(recipes, outer, start) { names.has(outer) }
  }

  prove every outer: Text {
    every length: Length {
      if has_chain(recipes, outer, start, length.links) { names.has(outer) }
    }
  } by {
    closed_has_chain(recipes, start, names, outer, length.links)
  }
}

proof fn closed_has_chain(
  recipes: Recipes,
  start: Text,
  names: Set<Text>,
  outer: Text,
  count: Int,
) {
  require is_closed(recipes, start, names), has_chain(recipes, outer, start, count)
  claim names.has(outer)
  decreases max(count, 0)

  if count > 1 and recipes.get(outer) is some(recipe) {
    prove every part in recipe.parts {
      if has_chain(recipes, part.name, start, count - 1) { names.has(outer) }
    } by {
      closed_has_chain(recipes, start, names, part.name, count - 1)
      prove links(recipes, outer, part.name)
    }
  }
}

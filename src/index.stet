// All that a folder stores, in memory, with the rules for changing it. It uses no files, and both
// a caller's changes and those that are replayed go through it.
part index_batch, index_replace

import ./batch { Batch, Fault, Staged, by_name, is_covered, recipes_after }
import ./chains { Recipes, links, reaches }
import ./cycles
import ./food { Label, Name, Recipe, Refusal, Values, is_ascending }
import ./graph { Graph }
import ./nutrition { Portion }
import ./schedule { Schedule }
import ./syntax { Body, Change, Changes, Count }

pub type Index {
  pub readonly ingredients: Map<Text, Values>,
  pub readonly graph: Graph,
  schedule: Schedule,
  labels: Map<Text, Label>,  // the last one computed, even if the recipe has gone stale since
}
  claim @schedule.fits(@graph.view())

  // No name is both an ingredient and a recipe.
  claim every name: Text { not (@ingredients.has(name) and @graph.recipes.has(name)) }

  // Every part exists, and a recipe that has a stale part is stale.
  claim every outer: Text {
    every inner: Text {
      if links(@graph.view(), outer, inner) {
        (@ingredients.has(inner) or @graph.recipes.has(inner))
          and if @schedule.stale.has(inner) { @schedule.stale.has(outer) }
      }
    }
  }

  // Any other recipe's label is the one that its parts give now.
  claim every name: Text {
    if not @schedule.stale.has(name) { is_up_to_date(@graph.view(), @ingredients, @labels, name) }
  }

pub type Status = computed(Label) | stale

spec fn is_up_to_date(
  recipes: Recipes,
  ingredients: Map<Text, Values>,
  labels: Map<Text, Label>,
  name: Text,
) -> Bool {
  recipe = recipes.get(name) else return true
  labels.get(name) is some(label)
    and nutrition.is_label_of(label, recipe.yield, portions_of(recipe, ingredients, labels))
}

spec fn portions_of(
  recipe: Recipe,
  ingredients: Map<Text, Values>,
  labels: Map<Text, Label>,
) -> [Portion] {
  recipe.parts.map(part => Portion {
    grams: part.grams,
    label: label_of(ingredients, labels, part.name) else :impossible,
  })
}

// A recipe's parts, with the labels that were last computed for them.
pub spec fn Index.shown_portions(self, recipe: Recipe) -> [Portion] {
  portions_of(recipe, @ingredients, @labels)
}

spec fn label_of(ingredients: Map<Text, Values>, labels: Map<Text, Label>, name: Text) -> Label? {
  if ingredients.get(name) is some(values) { :values(values) } else { labels.get(name) }
}

spec fn stores_the_same_except(before: Index, after: Index, name: Text) -> Bool {
  chains.differs_only_at(before.graph.view(), after.graph.view(), name) and every other: Text {
    other == name or after.ingredients.get(other) == before.ingredients.get(other)
  }
}

// The first of R5's errors that storing this recipe meets.
pub spec fn Index.recipe_refusal(self, name: Text, recipe: Recipe) -> Refusal? {
  if @ingredients.has(name) { return :kind }
  if not chains.is_acyclic(@graph.view().with_entry(name, recipe)) { return :cycle }
  if any part in recipe.parts { not @has(part.name) } { :missing } else { none }
}

// The first of R5's errors that removing this name meets.
pub spec fn Index.removal_refusal(self, name: Text) -> Refusal? {
  if not @has(name) { return :missing }
  if any outer: Text { links(@graph.view(), outer, name) } { :used } else { none }
}

// Whether this record could be written now (R12).
pub spec fn Index.accepts(self, body: Body) -> Bool {
  match body {
    :change(:ingredient(name, values)) =>
      not @graph.recipes.has(name) and @ingredients.get(name) != values
    :change(:recipe(name, recipe)) =>
      @recipe_refusal(name, recipe) is none and @graph.recipes.get(name) != recipe
    :change(:remove(name)) => @removal_refusal(name) is none
    :label(name, label) => @schedule.is_ready(@graph.view(), name)
      and @graph.recipes.get(name) is some(recipe)
      and nutrition.is_label_of(label, recipe.yield, portions_of(recipe, @ingredients, @labels))
    :batch(changes) => @accepts_batch(by_name(changes))
  }
}

// Whether this is `before` with one more record. It settles all that's stored and all that's shown,
// so a call and the replay of its record, which both claim it, can't be told apart (R4).
pub spec fn Index.follows(self, before: Index, body: Body) -> Bool {
  name = body.name()
  is_stored = match body {
    :batch(changes) => return @follows_batch(before, by_name(changes))
    :change(:ingredient(_, values)) => @ingredients.get(name) == values
    :change(:recipe(_, recipe)) => @graph.recipes.get(name) == recipe and @is_stale(name)
    :change(:remove(_)) => not @has(name)
    :label(_, label) => @graph.recipes.get(name) == before.graph.recipes.get(name)
      and @status(name) == :computed(label)
  }

  is_stored and stores_the_same_except(before, self, name) and every other: Text {
    if body is :change(:ingredient(_, _) | :recipe(_, _)) and reaches(@graph.view(), other, name) {
      @is_stale(other)
    } else {
      other == name or @status(other) == before.status(other)
    }
  }
}

// R8: `name` is the least stale recipe that has no stale part.
pub spec fn Index.is_next(self, name: Text) -> Bool {
  @schedule.is_ready(@graph.view(), name) and every other: Text {
    if @schedule.is_ready(@graph.view(), other) { name <= other }
  }
}

// Whether this is `before` with these labels computed, in R8's order, and with no other change.
pub spec fn Index.has_computed(self, before: Index, bodies: [Body]) -> Bool {
  names = bodies.map(body => body.name())
  schedule.is_in_turn(before.graph.view(), name => before.schedule.stale.has(name), names)
    and (every body in bodies {
      body is :label(name, label) and @status(name) == :computed(label)
    })
    and (every name: Text { names.has(name) or @status(name) == before.status(name) })
    and identical(@graph, before.graph)
    and identical(@ingredients, before.ingredients)
}

pub fn Index.new() -> Index {
  Index { ingredients: Map(), graph: Graph.new(), schedule: Schedule.new(), labels: Map() }
}

pub fn Index.has(self, name: Text) -> Bool { @ingredients.has(name) or @graph.recipes.has(name) }

pub fn Index.is_stale(self, name: Text) -> Bool { @schedule.stale.has(name) }

pub fn Index.stale_count(self) -> Size { @schedule.stale.size }

// Returns the stale recipes, in name order.
pub fn Index.pending(self) -> List<Text> {
  claim every name: Text { result.has(name) == @is_stale(name) }
  claim is_ascending(result)

  @schedule.stale.keys().sorted()
}

// Returns none if there's no such name.
pub fn Index.status(self, name: Text) -> Status? {
  // R9.
  claim (result is none) == not @has(name)
  claim (result is some(:stale)) == @is_stale(name)
  claim if @ingredients.get(name) is some(values) { result == :computed(:values(values)) }

  // What's shown for a recipe is R6 and R7 applied to what's shown for its parts, none being stale.
  claim if result is some(:computed(label)) and @graph.recipes.get(name) is some(recipe) {
    nutrition.is_label_of(label, recipe.yield, portions_of(recipe, @ingredients, @labels))
      and every part in recipe.parts { @has(part.name) and not @is_stale(part.name) }
  }

  claim if result is some(:computed(label)) { label_of(@ingredients, @labels, name) == label }

  if @is_stale(name) { return :stale }
  if @ingredients.get(name) is some(values) { return :computed(:values(values)) }
  if not @graph.recipes.has(name) { return none }
  :computed(@labels[name])
}

// Returns the recipe that R8 computes next, or none if nothing is stale.
pub fn Index.next(self) -> Text? {
  claim (result is none) == (@stale_count() == 0)
  claim if result is some(name) { @is_next(name) }

  @schedule.next(@graph)
}

// Computes a recipe, and makes it not stale. Returns none, and changes nothing, unless it's stale
// and has no stale part.
pub fn Index.compute(edit self, name: Text) -> Label? {
  claim (result is not none) == (old @schedule).is_ready(@graph.view(), name)
  claim if result is some(label) {
    @status(name) == :computed(label)
      and every other: Text { other == name or @status(other) == (old self).status(other) }
  } else {
    identical(self, old self)
  }

  claim identical(@graph, old @graph) and identical(@ingredients, old @ingredients)
  claim @stale_count() == (old self).stale_count() - Int(result is not none)

  if not @schedule.has_ready(@graph, name) { return none }
  recipe = @graph.recipes[name]
  label = nutrition.label(recipe.yield, @portions(recipe))
  @labels[name] = label
  prove portions_of(recipe, @ingredients, @labels) == portions_of(recipe, @ingredients, old @labels)
  @schedule.remove(@graph, name)
  proof others_stay_up_to_date(old self, @graph.view(), @ingredients, @labels, name)
  label
}

fn Index.portions(self, recipe: Recipe) -> List<Portion> {
  proved require every part in recipe.parts { @has(part.name) and not @is_stale(part.name) }
  claim result == portions_of(recipe, @ingredients, @labels)

  recipe.parts.map(part => match @status(part.name) {
    some(:computed(label)) => Portion { grams: part.grams, label }
    else => panic("each part of a ready recipe has a label")
  })
}

// Returns false if it was already stored with these values.
pub fn Index.set_ingredient(edit self, name: Name, values: Values) -> Bool fails Refusal {
  claim if (old @graph).recipes.has(name) { fails :kind } else { succeeds }
  claim if succeeds {
    @ingredients.get(name) == values and result == ((old @ingredients).get(name) != values)
  }

  claim stores_the_same_except(old self, self, name)

  // R2, R3 and R5.
  claim if succeeds and result {
    every other: Text {
      @is_stale(other) == ((old self).is_stale(other) or reaches(@graph.view(), other, name))
    }
  } else {
    identical(self, old self)
  }

  if @graph.recipes.has(name) { fail :kind }
  if @ingredients.get(name) == values { return false }

  @ingredients[name] = values
  @schedule.add_affected(@graph, [name])
  proof others_stay_up_to_date(old self, @graph.view(), @ingredients, @labels, name)
  true
}

// Returns false if it was already stored with this yield and these parts.
pub fn Index.set_recipe(edit self, name: Name, recipe: Recipe) -> Bool fails Refusal {
  claim if (old self).recipe_refusal(name, recipe) is some(why) { fails why } else { succeeds }
  claim if succeeds {
    @graph.recipes.get(name) == recipe and result == ((old @graph).recipes.get(name) != recipe)
  }

  claim stores_the_same_except(old self, self, name)

  // R2, R3 and R5.
  claim if succeeds and result {
    every other: Text {
      @is_stale(other)
        == ((old self).is_stale(other) or chains.is_above(@graph.view(), other, name))
    }
  } else {
    identical(self, old self)
  }

  // There may be very many recipes above this one, and a replay comes here too. So it only looks at
  // them if the new parts could make a cycle, or if they may have to become stale.
  claim before Graph.direct_users(_, _) {
    (any part in recipe.parts {
      (old @graph).recipes.has(part.name) and not links((old @graph).view(), name, part.name)
    }) or ((old @graph).recipes.get(name) != recipe and not (old self).is_stale(name))
  }

  if @ingredients.has(name) { fail :kind }
  if not cycles.allows_recipe(@graph, name, recipe) { fail :cycle }
  if not recipe.parts.all(part => @has(part.name)) { fail :missing }
  if @graph.recipes.get(name) == recipe { return false }

  @graph.put(name, recipe)
  if @schedule.stale.has(name) {
    // All that's above it is stale already.
    @schedule.recount(@graph, name)
    proof chains.closed_has_all(@graph.view(), name, outer => @schedule.stale.has(outer))
  } else {
    @schedule.add(@graph, name)
    @schedule.add_affected(@graph, [name])
  }

  proof others_stay_up_to_date(old self, @graph.view(), @ingredients, @labels, name)
  true
}

pub fn Index.remove(edit self, name: Name) fails Refusal {
  claim if (old self).removal_refusal(name) is some(why) { fails why } else { succeeds }
  claim stores_the_same_except(old self, self, name)

  // No other label changes, and no other recipe becomes stale or stops being so.
  claim if succeeds {
    @status(name) is none
      and every other: Text { other == name or @status(other) == (old self).status(other) }
  } else {
    identical(self, old self)
  }

  if not @has(name) { fail :missing }
  if not @graph.direct_users(name).is_empty() { fail :used }

  _ = @ingredients.swap_remove(name)
  _ = @labels.swap_remove(name)
  @schedule.remove(@graph, name)
  @graph.remove(name)
  proof others_stay_up_to_date(old self, @graph.view(), @ingredients, @labels, name)
}

// Applies a record from a file. Returns false if it couldn't have been written at this point (R12),
// and then the index is of no further use.
pub fn Index.replay(edit self, body: Body) -> Bool {
  claim result == (old self).accepts(body)
  claim if result { @follows(old self, body) }

  match body {
    :change(:ingredient(name, values)) => @set_ingredient(name, values)
    :change(:recipe(name, recipe)) => @set_recipe(name, recipe)
    :change(:remove(name)) => {
      @remove(name)
      true
    }
    :label(name, label) => @compute(name) == label
    :batch(changes) => {
      batch = Batch.of(changes)
      @judge(batch)
      if changes.any(change => @is_stored(change)) { return false }
      @apply(batch)
      true
    }
  } catch _ {
    false
  }
}

pub proof fn computes_one_more(
  first: Index,
  before: Index,
  after: Index,
  done: [Body],
  body: Body,
) {
  spec name = body.name()

  require before.has_computed(first, done), before.is_next(name)
  require identical(after.graph, before.graph), identical(after.ingredients, before.ingredients)
  require body is :label(_, label) and after.status(name) == :computed(label)
  require every other: Text { other == name or after.status(other) == before.status(other) }

  claim after.has_computed(first, done + [body])

  names = done.map(each => each.name())
  prove (done + [body]).map(each => each.name()) == names + [name]
  prove every other: Text {
    before.is_stale(other) == (first.is_stale(other) and not names.has(other))
  }

  prove every other: Text {
    before.schedule.is_ready(first.graph.view(), other) == schedule.can_follow(
      first.graph.view(),
      each => first.schedule.stale.has(each),
      names,
      other,
    )
  }

  prove schedule.is_in_turn(
    first.graph.view(),
    each => first.schedule.stale.has(each),
    names + [name],
  )
}

// A change to one name leaves a current label right, unless that name is one of its parts.
proof fn others_stay_up_to_date(
  before: Index,
  recipes: Recipes,
  ingredients: Map<Text, Values>,
  labels: Map<Text, Label>,
  name: Text,
) {
  require chains.differs_only_at(before.graph.view(), recipes, name)
  require every other: Text {
    other == name
      or (ingredients.get(other) == before.ingredients.get(other)
        and labels.get(other) == before.labels.get(other))
  }

  claim every other: Text {
    if other != name and not before.is_stale(other) and not links(recipes, other, name) {
      is_up_to_date(recipes, ingredients, labels, other)
    }
  }

  prove every other: Text {
    if other != name and not before.is_stale(other) and not links(recipes, other, name) {
      is_up_to_date(recipes, ingredients, labels, other)
    }
  } by {
    if recipes.get(other) is some(recipe) {
      prove portions_of(recipe, ingredients, labels)
        == portions_of(recipe, before.ingredients, before.labels)
    }
  }
}

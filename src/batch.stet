// Changes that are to be stored all together, or not at all (R14).
import ./chains { Recipes }
import ./food { Recipe, Refusal, is_ascending }
import ./syntax { Change, Changes }

// It has at most one change for a name, so the order in which they were staged can't matter.
pub type Batch { pub readonly changes: Map<Text, Change> }
  claim every name: Text {
    if @changes.get(name) is some(change) { change.name() == name }
  }

// Why a whole batch was refused, and the least staged name that has this error (R15).
pub data Fault { refusal: Refusal, name: Text }

pub type Staged = SpecMap<Text, Change>

pub spec fn Batch.view(self) -> Staged { SpecMap.of(@changes) }

// The batch that a record lists.
pub spec fn by_name(changes: [Change]) -> Staged {
  claim every change in changes { result.has(change.name()) }
  claim every name: Text {
    if result.get(name) is some(change) { change.name() == name and changes.has(change) }
  }

  last = changes.last() else return SpecMap<Text, Change>()
  by_name(changes[..changes.size - 1]).with_entry(last.name(), last)
}

// The recipes that there would be after the batch.
pub spec fn recipes_after(recipes: Recipes, staged: Staged) -> Recipes {
  opaque

  claim every name: Text {
    result.get(name)
      == if staged.has(name) { staged_recipe(staged, name) } else { recipes.get(name) }
  }

  with_changes(recipes, staged, staged.keys())
}

spec fn with_changes(recipes: Recipes, staged: Staged, names: [Text]) -> Recipes {
  claim every name: Text {
    result.get(name)
      == if names.has(name) { staged_recipe(staged, name) } else { recipes.get(name) }
  }

  last = names.last() else return recipes
  earlier = with_changes(recipes, staged, names[..names.size - 1])
  recipe = staged_recipe(staged, last) else return earlier.without(last)
  earlier.with_entry(last, recipe)
}

spec fn staged_recipe(staged: Staged, name: Text) -> Recipe? {
  if staged.get(name) is some(:recipe(_, recipe)) { recipe } else { none }
}

// R16: `name` is a changed recipe, or an affected recipe of a changed name.
pub spec fn is_covered(recipes: Recipes, staged: Staged, name: Text) -> Bool {
  (staged.has(name) and recipes.has(name)) or chains.reaches_any(recipes, name, staged.keys())
}

pub fn Batch.new() -> Batch { Batch { changes: Map() } }

pub fn Batch.of(changes: Changes) -> Batch {
  claim identical(result.view(), by_name(changes))
  claim every change in changes { result.changes.get(change.name()) == change }

  prove every j in 0..changes.size {
    every i in 0..j { changes[i].name() < changes[j].name() }
  }

  var staged = Map<Text, Change>()
  for at, change in changes {
    invariant identical(SpecMap.of(staged), by_name(changes[..at]))

    staged[change.name()] = change
  }

  Batch { changes: staged }
}

pub fn Batch.stage(edit self, take change: Change) fails Refusal {
  name = copy change.name()
  if @changes.has(name) { fail :repeat }
  @changes[name] = change
}

// Returns the staged names, in order.
pub fn Batch.names(self) -> List<Text> {
  claim every name: Text { result.has(name) == @changes.has(name) }
  claim is_ascending(result)

  @changes.keys().sorted()
}

// Returns the recipe that would have this name if the batch were applied to `stored`.
pub fn Batch.recipe_after(self, stored: Map<Text, Recipe>, name: Text) -> read Recipe? {
  claim result == recipes_after(SpecMap.of(stored), @view()).get(name)

  change = @changes.get(name) else return stored.get(name)
  if change is :recipe(_, recipe) { recipe } else { none }
}

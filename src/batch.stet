// Changes that are to be stored all together, or not at all (R14).
import ./chains { Recipes }
import ./food { Recipe, Refusal }
import ./syntax { Change, Changes }

// It has at most one change for a name, so the order in which they were staged can't matter.
pub type Batch { pub readonly changes: Map<Text, Change> }
  claim every name: Text {
    if @changes.get(name) is some(change) { change.name() == name }
  }

// Why a whole batch was refused, and the least staged name that has this error (R15).
pub data Fault { refusal: Refusal, name: Text }

pub type Staged = SpecMap<Text, Change>

pub spec fn Batch.view(self) -> Staged { SpecMap.of(@changes) }

// The batch that a record lists.
pub spec fn by_name(changes: [Change]) -> Staged {
  last = changes.last() else return SpecMap<Text, Change>()
  by_name(changes[..changes.size - 1]).with_entry(last.name(), last)
}

// The recipes that there would be after the batch.
pub spec fn recipes_after(recipes: Recipes, staged: Staged) -> Recipes {
  with_changes(recipes, staged, staged.keys())
}

spec fn with_changes(recipes: Recipes, staged: Staged, names: [Text]) -> Recipes {
  name = names.last() else return recipes
  earlier = with_changes(recipes, staged, names[..names.size - 1])
  if staged.get(name) is some(:recipe(_, recipe)) {
    earlier.with_entry(name, recipe)
  } else {
    earlier.without(name)
  }
}

pub fn Batch.new() -> Batch { Batch { changes: Map() } }

pub fn Batch.of(changes: Changes) -> Batch {
  var by_name = Map<Text, Change>()
  for change in changes { by_name[change.name()] = change }
  Batch { changes: by_name }
}

pub fn Batch.stage(edit self, take change: Change) fails Refusal {
  name = copy change.name()
  if @changes.has(name) { fail :repeat }
  @changes[name] = change
}

// Returns the staged names, in order.
pub fn Batch.names(self) -> List<Text> { @changes.keys().sorted() }

// Returns the recipe that would have this name if the batch were applied to `stored`.
pub fn Batch.recipe_after(self, stored: Map<Text, Recipe>, name: Text) -> read Recipe? {
  change = @changes.get(name) else return stored.get(name)
  if change is :recipe(_, recipe) { recipe } else { none }
}

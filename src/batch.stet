// Changes that are to be stored all together, or not at all (R14).
import ./food { Recipe, Refusal }
import ./syntax { Change }

// It has at most one change for a name, so the order in which they were staged can't matter.
pub type Batch { pub readonly changes: Map<Text, Change> }
  claim every name: Text {
    if @changes.get(name) is some(change) { change.name() == name }
  }

// Why a whole batch was refused, and the least staged name that has this error (R15).
pub data Fault { refusal: Refusal, name: Text }

pub fn Batch.new() -> Batch { Batch { changes: Map() } }

pub fn Batch.stage(edit self, take change: Change) fails Refusal {
  name = copy change.name()
  if @changes.has(name) { fail :repeat }
  @changes[name] = change
}

// Returns the staged names, in order.
pub fn Batch.names(self) -> List<Text> { @changes.keys().sorted() }

// Returns the recipe that would have this name if the batch were applied to `stored`.
pub fn Batch.recipe_after(self, stored: Map<Text, Recipe>, name: Text) -> read Recipe? {
  change = @changes.get(name) else return stored.get(name)
  if change is :recipe(_, recipe) { recipe } else { none }
}

// Works out which labels a batch would alter or add (R18). It only reads the index, and only the
// names above the batch's changes and the stale recipes below those.
import ./batch { Batch }
import ./food { Label }
import ./index { Index }
import ./nutrition { Portion }

// A recipe, and the label that it would have.
pub data Entry { name: Text, label: Label }

// The index as a batch would leave it. `doubted` has the staged names and all that's above them,
// whose stored labels may no longer be right.
data Draft { index: read Index, batch: read Batch, doubted: read Set<Text> }

type Labels = Map<Text, Label>

// Takes a batch that `Index.judge` allows. The entries are in name order.
pub fn entries(index: Index, batch: Batch) -> List<Entry> {
  staged = batch.changes.keys()
  var doubted = index.graph.affected_by_any(staged)
  doubted.extend(staged)
  names = doubted.keys().sorted()

  no_batch = Batch.new()
  no_names = Set<Text>()
  now = Draft { index, batch: no_batch, doubted: no_names }
  later = Draft { index, batch, doubted }
  labels_now = now.compute(names)
  labels_later = later.compute(names)

  var differing = List<Entry>()
  for name in names {
    label = labels_later.get(name) else continue  // It wouldn't be a recipe.
    if now.label(labels_now, name) != label { differing.push(Entry { name, label }) }
  }

  differing
}

// Returns the label of `name` if it has been computed, or needn't be.
fn Draft.label(self, computed: Labels, name: Text) -> Label? {
  if computed.get(name) is some(label) { return label }
  if @batch.changes.get(name) is some(:ingredient(_, values)) { return :values(values) }
  if @doubted.has(name) { return none }
  if @index.status(name) is some(:computed(label)) { label } else { none }
}

// Computes each recipe among `names` that has no label, after any of its parts that have none. This
// keeps its own list of work, so deep nesting needs no deep call stack.
fn Draft.compute(self, names: [Text]) -> Labels {
  var computed: Labels = Map(), work = copy names
  while work.pop() is some(name) {
    recipe = @batch.recipe_after(@index.graph.recipes, name) else continue
    if @label(computed, name) is not none { continue }

    var portions = List<Portion>(), awaited = List<Text>()
    for part in recipe.parts {
      match @label(computed, part.name) {
        some(label) => portions.push(Portion { grams: part.grams, label })
        none => awaited.push(part.name)
      }
    }

    if awaited.is_empty() {
      computed[name] = nutrition.label(recipe.yield, portions)
    } else {
      work.push(name)
      work.append(awaited)
    }
  }

  computed
}

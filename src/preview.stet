// Works out which labels a batch would alter or add (R18). It only reads the index, and only the
// names above the batch's changes and the stale recipes below those.
part proofs/preview

import ./batch { Batch, Staged, recipes_after }
import ./chains { Recipes, links }
import ./food { Label, Recipe, is_ascending }
import ./index { Index }
import ./nutrition { Portion }
import ./syntax { Change }

// A recipe, and the label that it would have.
pub data Entry { name: Text, label: Label }

// The index as a batch would leave it. `doubted` has the staged names and all that's above them,
// whose stored labels may no longer be right.
data Draft { index: read Index, batch: read Batch, doubted: read Set<Text> }

type Labels = Map<Text, Label>

// `computed` stores what the batch would leave in `index`, and has nothing left to compute.
spec fn is_outcome(computed: Index, index: Index, staged: Staged) -> Bool {
  computed.stores_result(index, staged) and computed.stale_count() == 0
}

// The entries are the recipes of `later` that show another label than in `now`, with that label.
spec fn are_differences(listed: [Entry], now: Index, later: Index) -> Bool {
  (every entry in listed { later.status(entry.name) == :computed(entry.label) })
    and every name: Text {
      listed.any(entry => entry.name == name)
        == (later.graph.recipes.has(name) and later.status(name) != now.status(name))
    }
}

// P10: these are the labels that differ between computing everything without the batch, and
// computing everything with it.
pub spec fn is_preview(listed: [Entry], index: Index, staged: Staged) -> Bool {
  is_ascending(listed.map(entry => entry.name)) and every now: Index {
    every later: Index {
      if is_outcome(now, index, SpecMap<Text, Change>()) and is_outcome(later, index, staged) {
        are_differences(listed, now, later)
      }
    }
  }
}

// Takes a batch that `Index.judge` allows. The entries are in name order.
pub fn entries(index: Index, batch: Batch) -> List<Entry> {
  proved require index.batch_refusal(batch.view()) is none
  claim is_preview(result, index, batch.view())

  staged = batch.changes.keys()
  var doubted = index.graph.affected_by_any(staged)
  doubted.extend(staged)
  names = doubted.keys().sorted()

  no_batch = Batch.new()
  no_names = Set<Text>()
  now = Draft { index, batch: no_batch, doubted: no_names }
  later = Draft { index, batch, doubted }
  prove every outer: Text {
    every inner: Text {
      if links(index.graph.view(), outer, inner) and doubted.has(inner) { doubted.has(outer) }
    }
  } by {
    chains.link_extends_to_any(index.graph.view(), outer, inner, staged)
  }

  prove is_ascending(names)
  prove every name: Text { names.has(name) == doubted.has(name) }
  labels_now = now.compute(names)
  labels_later = later.compute(names)

  var differing = List<Entry>()
  for at, name in names {
    invariant is_ascending(differing.map(entry => entry.name))
    invariant every entry in differing { labels_later.get(entry.name) == entry.label }
    invariant every other: Text {
      differing.any(entry => entry.name == other)
        == (names[..at].has(other)
          and labels_later.get(other) is some(label)
          and now.label(labels_now, other) != label)
    }

    label = labels_later.get(name) else continue  // It wouldn't be a recipe.
    if now.label(labels_now, name) != label { differing.push(Entry { name, label }) }
  }

  prove every plain: Index {
    every changed: Index {
      if is_outcome(plain, index, SpecMap<Text, Change>())
          and is_outcome(changed, index, batch.view()) {
        are_differences(differing, plain, changed)
      }
    }
  } by {
    labels_are_final(now, labels_now, plain)
    labels_are_final(later, labels_later, changed)
    others_are_unaltered(later, plain, changed)
    prove every name in names { changed.graph.recipes.has(name) == labels_later.has(name) }
    prove every name in names {
      if labels_later.get(name) is some(label) {
        changed.status(name) == :computed(label)
          and (now.label(labels_now, name) == label) == (plain.status(name) == :computed(label))
      }
    }
  }

  differing
}

// Returns the label of `name` if it has been computed, or needn't be.
fn Draft.label(self, computed: Labels, name: Text) -> Label? {
  if computed.get(name) is some(label) { return label }
  if @batch.changes.get(name) is some(:ingredient(_, values)) { return :values(values) }
  if @doubted.has(name) { return none }
  if @index.status(name) is some(:computed(label)) { label } else { none }
}

// Computes each recipe among `names` that has no label, after any of its parts that have none. This
// keeps its own list of work, so deep nesting needs no deep call stack.
fn Draft.compute(self, names: [Text]) -> Labels {
  proved require @doubts_enough()
  claim @is_right(result)
  claim every name in names {
    if @recipes().has(name) { @label(result, name) is not none }
  }

  var computed: Labels = Map(), work = copy names
  proof stored_labels_are_right(self, computed)
  while work.pop() is some(name) {
    invariant @is_right(computed)
    invariant every other in names {
      if @recipes().has(other) { @label(computed, other) is not none or work.has(other) }
    }

    recipe = @batch.recipe_after(@index.graph.recipes, name) else continue
    if @label(computed, name) is not none { continue }

    var portions = List<Portion>(), awaited = List<Text>()
    for at, part in recipe.parts {
      invariant portions.size <= at
      invariant if awaited.is_empty() {
        portions == @portions(computed, recipe)[..at]
          and every done in recipe.parts[..at] { @label(computed, done.name) is not none }
      }

      match @label(computed, part.name) {
        some(label) => portions.push(Portion { grams: part.grams, label })
        none => awaited.push(part.name)
      }
    }

    if awaited.is_empty() {
      spec earlier = computed
      computed[name] = nutrition.label(recipe.yield, portions)
      prove portions == @portions(earlier, recipe)
      proof one_more_is_right(self, earlier, computed, name)
    } else {
      work.push(name)
      work.append(awaited)
    }
  }

  computed
}

// Why a preview's labels are the ones that computing gives.
part of preview

spec fn Draft.recipes(self) -> Recipes { recipes_after(@index.graph.view(), @batch.view()) }

spec fn Draft.doubts_enough(self) -> Bool {
  (every name: Text {
    if @batch.changes.has(name) { @doubted.has(name) }
  })
    and every outer: Text {
      every inner: Text {
        if links(@index.graph.view(), outer, inner) and @doubted.has(inner) { @doubted.has(outer) }
      }
    }
}

spec fn Draft.portions(self, computed: Labels, recipe: Recipe) -> [Portion] {
  recipe.parts.map(part => Portion {
    grams: part.grams,
    label: @label(computed, part.name) else :impossible,
  })
}

// The recipe's parts all have labels, and those give this one.
spec fn Draft.gives(self, computed: Labels, recipe: Recipe, label: Label) -> Bool {
  (every part in recipe.parts { @label(computed, part.name) is not none })
    and nutrition.is_label_of(label, recipe.yield, @portions(computed, recipe))
}

spec fn Draft.is_right(self, computed: Labels) -> Bool {
  every name: Text {
    if @recipes().get(name) is some(recipe) {
      if @label(computed, name) is some(label) { @gives(computed, recipe, label) }
    } else {
      not computed.has(name)
    }
  }
}

proof fn portions_agree(draft: Draft, computed: Labels, index: Index, recipe: Recipe) {
  require every part in recipe.parts {
    draft.label(computed, part.name) is some(label) and index.status(part.name) == :computed(label)
  }

  claim draft.portions(computed, recipe) == index.shown_portions(recipe)

  prove every at in 0..recipe.parts.size {
    draft.portions(computed, recipe)[at] == index.shown_portions(recipe)[at]
  }
}

proof fn stored_labels_are_right(draft: Draft, nothing_yet: Labels) {
  require draft.doubts_enough(), nothing_yet.is_empty()
  claim draft.is_right(nothing_yet)

  prove every name: Text {
    if draft.recipes().get(name) is some(recipe) and draft.label(nothing_yet, name) is some(label) {
      draft.gives(nothing_yet, recipe, label)
    }
  } by {
    if draft.recipes().get(name) is some(recipe) and draft.label(nothing_yet, name) is some(label) {
      prove draft.index.graph.recipes.get(name) == recipe
        and draft.index.status(name) == :computed(label)
      prove every part in recipe.parts { links(draft.index.graph.view(), name, part.name) }
      prove every part in recipe.parts {
        draft.label(nothing_yet, part.name) is some(shown)
          and draft.index.status(part.name) == :computed(shown)
      }

      portions_agree(draft, nothing_yet, draft.index, recipe)
    }
  }
}

proof fn one_more_is_right(draft: Draft, earlier: Labels, computed: Labels, name: Text) {
  require draft.is_right(earlier), draft.label(earlier, name) is none
  require every other: Text { other == name or computed.get(other) == earlier.get(other) }
  require computed.get(name) is some(label)
    and draft.recipes().get(name) is some(recipe)
    and draft.gives(earlier, recipe, label)
  claim draft.is_right(computed)

  prove every other: Text {
    if draft.recipes().get(other) is some(recipe) and draft.label(computed, other) is some(label) {
      draft.gives(computed, recipe, label)
    }
  } by {
    if draft.recipes().get(other) is some(recipe) and draft.label(computed, other) is some(label) {
      prove draft.gives(earlier, recipe, label)
      prove draft.portions(computed, recipe) == draft.portions(earlier, recipe)
    }
  }
}

// If any label were wrong, the innermost such recipe would have the right ones for all its parts.
proof fn labels_are_final(draft: Draft, computed: Labels, outcome: Index) {
  require draft.doubts_enough(),
    draft.is_right(computed),
    is_outcome(outcome, draft.index, draft.batch.view())
  claim every name: Text {
    if draft.label(computed, name) is some(label) { outcome.status(name) == :computed(label) }
  }

  recipes = outcome.graph.view()
  prove every name: Text { recipes.get(name) == draft.recipes().get(name) }
  prove every name: Text {
    if not recipes.has(name) and draft.label(computed, name) is some(label) {
      outcome.status(name) == :computed(label)
    }
  }

  wrong = recipes.keys().filter(
    name => draft.label(computed, name) is some(label) and outcome.status(name) != :computed(label)
  )
  if wrong.size > 0 {
    chains.innermost_reaches_none(recipes, wrong)
    name = chains.innermost(recipes, wrong)
    prove recipes.has(name) and outcome.has(name) and not outcome.is_stale(name)
    prove outcome.status(name) is some(:computed(_))
    if recipes.get(name) is some(recipe)
        and draft.label(computed, name) is some(label)
        and outcome.status(name) is some(:computed(shown)) {
      prove draft.gives(computed, recipe, label)
      prove every part in recipe.parts {
        draft.label(computed, part.name) is some(known)
          and outcome.status(part.name) == :computed(known)
      } by {
        chains.link_extends(recipes, name, part.name, part.name)
        prove not wrong.has(part.name)
      }

      portions_agree(draft, computed, outcome, recipe)
      nutrition.has_one_label(label, shown, recipe.yield, outcome.shown_portions(recipe))
    }

    prove false
  }
}

// A recipe that isn't doubted has the same label with the batch as without it.
proof fn others_are_unaltered(draft: Draft, plain: Index, changed: Index) {
  require draft.doubts_enough()
  require is_outcome(plain, draft.index, SpecMap<Text, Change>()),
    is_outcome(changed, draft.index, draft.batch.view())
  claim every name: Text {
    if changed.graph.recipes.has(name) and not draft.doubted.has(name) {
      changed.status(name) == plain.status(name)
    }
  }

  settled = Draft { ..draft, index: plain }
  stored_labels_are_right(settled, Map())
  labels_are_final(settled, Map(), changed)
}

// Why the search finds a cycle exactly when there would be one.
part of cycles

spec fn would_use(
  stored: Graph,
  batch: Batch,
  staged_users: Users,
  outer: Text,
  inner: Text,
) -> Bool {
  lists(staged_users, outer, inner)
    or (links(stored.view(), outer, inner) and not batch.changes.has(outer))
}

spec fn stages_link(batch: Batch, outer: Text, inner: Text) -> Bool {
  batch.changes.get(outer) is some(:recipe(_, recipe)) and recipe.has_part(inner)
}

spec fn lists_staged(users: Users, batch: Batch) -> Bool {
  every outer: Text {
    every inner: Text {
      lists(users, outer, inner) == stages_link(batch, outer, inner)
    }
  }
}

// `outer` gains the recipe `inner` as a part.
spec fn is_gained(before: Recipes, after: Recipes, outer: Text, inner: Text) -> Bool {
  links(after, outer, inner) and after.has(inner) and not links(before, outer, inner)
}

spec fn Direction.links(self, after: Recipes, from: Text, to: Text) -> Bool {
  if self is :up { links(after, to, from) } else { links(after, from, to) }
}

spec fn Direction.reaches(self, after: Recipes, from: Text, to: Text) -> Bool {
  if self is :up { reaches(after, to, from) } else { reaches(after, from, to) }
}

spec fn Visit.name(self) -> Text {
  match self {
    :enter(name) | :leave(name) => name
  }
}

spec fn Walk.is_sound(self, after: Recipes, direction: Direction) -> Bool {
  @direction == direction
    and is_nested(after, direction, @work)
    and awaits_next(after, direction, @work, @marks)
    and @will_leave_entered()
    and every name: Text {
      if @marks.get(name) == :left { not reaches(after, name, name) }
    }
}

spec fn Walk.will_leave_entered(self) -> Bool {
  every name: Text {
    if @marks.get(name) == :entered { @work.has(:leave(name)) }
  }
}

// It has left all that it had left `earlier`.
spec fn Walk.follows(self, earlier: Walk) -> Bool {
  every name: Text {
    if earlier.has_left(name) { @has_left(name) }
  }
}

// It will have left `name` by the time that it ends.
spec fn Walk.covers(self, name: Text) -> Bool {
  @has_left(name) or (@work.size > 0 and @work[0].name() == name)
}

// A name leads to all that's to be visited before it's left.
spec fn is_nested(after: Recipes, direction: Direction, work: [Visit]) -> Bool {
  every later in 0..work.size {
    every at in 0..later {
      if work[at] is :leave(name) { direction.reaches(after, name, work[later].name()) }
    }
  }
}

// Each name that's next to another has been left, or is to be visited before that one is left.
spec fn awaits_next(
  after: Recipes,
  direction: Direction,
  work: [Visit],
  marks: Map<Text, Mark>,
) -> Bool {
  every at in 0..work.size {
    every next: Text {
      if work[at] is :leave(name) and direction.links(after, name, next) {
        marks.get(next) == :left or any later in at + 1..work.size { work[later].name() == next }
      }
    }
  }
}

proof fn entering_nests(
  after: Recipes,
  direction: Direction,
  earlier: [Visit],
  work: [Visit],
  name: Text,
) {
  require is_nested(after, direction, earlier + [:enter(name)])
  require (earlier + [:leave(name)]).is_prefix_of(work)
  require every at in earlier.size + 1..work.size {
    work[at] is :enter(next) and direction.links(after, name, next)
  }

  claim every later in 0..work.size {
    every at in 0..later {
      if work[at] is :leave(from) { direction.reaches(after, from, work[later].name()) }
    }
  } by {
    if later > earlier.size {
      goes_further(after, direction, work[at].name(), name, work[later].name())
    }
  }
}

proof fn goes_further(after: Recipes, direction: Direction, from: Text, name: Text, next: Text) {
  require from == name or direction.reaches(after, from, name), direction.links(after, name, next)
  claim direction.reaches(after, from, next)

  if direction is :up {
    // The new link goes at the chain's start. On the way down, it goes at its end.
    chains.link_extends(after, next, name, from)
  } else {
    chains.link_extends(after, name, next, next)
    if from != name { chains.reaches_is_transitive(after, from, name, next) }
  }
}

// A name that's on a cycle has both a user and a part that are.
proof fn leaving_is_safe(after: Recipes, direction: Direction, name: Text) {
  require every next: Text {
    if direction.links(after, name, next) { not reaches(after, next, next) }
  }

  claim not reaches(after, name, name)

  shares_cycle(after, name)
  if direction is :up {
    chains.closed_has_all(after, name, outer => not reaches(after, name, outer))
  }
}

// `name` reaches the parts of all that it reaches. If one leads back, both ends of that link are on
// a cycle.
proof fn shares_cycle(after: Recipes, name: Text) {
  claim every outer: Text {
    every inner: Text {
      if chains.is_above(after, name, outer) and links(after, outer, inner) {
        reaches(after, name, inner)
          and if chains.is_above(after, inner, name) {
            reaches(after, outer, outer) and reaches(after, inner, inner)
          }
      }
    }
  } by {
    goes_further(after, :down, name, outer, inner)
    if chains.is_above(after, inner, name) {
      chains.link_extends(after, outer, inner, name)
      if outer != name { chains.reaches_is_transitive(after, outer, name, outer) }
    }
  }
}

// An ingredient can't lead back to `name`, and nor can a part that it has already.
proof fn only_gained_lead_back(before: Recipes, name: Text) {
  require is_acyclic(before)
  claim every part: Text {
    if not before.has(part) or links(before, name, part) { not reaches(before, part, name) }
  } by {
    if links(before, name, part) and reaches(before, part, name) {
      chains.link_extends(before, name, part, name)
    }
  }
}

// If no gained link is on a cycle, a cycle has only links that it had before.
proof fn no_other_cycle(before: Recipes, after: Recipes) {
  require is_acyclic(before)
  require every outer: Text {
    every inner: Text {
      if is_gained(before, after, outer, inner) {
        not reaches(after, outer, outer) or not reaches(after, inner, inner)
      }
    }
  }

  claim every name: Text { not reaches(after, name, name) } by {
    chains.only_recipes_reach(after)
    shares_cycle(after, name)
    chains.closed_has_all(
      after,
      name,
      outer => reaches(after, outer, name)
        and (not reaches(after, name, outer) or reaches(before, outer, name)),
    )
  }
}

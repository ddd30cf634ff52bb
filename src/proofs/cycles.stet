// Why the search finds a cycle exactly when there would be one.
part of cycles

spec fn would_use(
  stored: Graph,
  batch: Batch,
  staged_users: Users,
  outer: Text,
  inner: Text,
) -> Bool {
  lists(staged_users, outer, inner)
    or (links(stored.view(), outer, inner) and not batch.changes.has(outer))
}

spec fn gains_recipe(before: Recipes, after: Recipes, name: Text) -> Bool {
  after.get(name) is some(recipe)
    and any part in recipe.parts { after.has(part.name) and not links(before, name, part.name) }
}

spec fn Visit.name(self) -> Text {
  match self {
    :enter(name) | :leave(name) => name
  }
}

// A name that's been left isn't on a cycle, and its users have been left too.
spec fn left_are_safe(after: Recipes, is_left: Progress) -> Bool {
  every name: Text {
    if is_left.get(name) == true {
      not reaches(after, name, name) and every outer: Text {
        if links(after, outer, name) { is_left.get(outer) == true }
      }
    }
  }
}

// All that's to be visited before a name is left contains that name.
spec fn is_nested(after: Recipes, work: [Visit]) -> Bool {
  every later in 0..work.size {
    every at in 0..later {
      if work[at] is :leave(name) { reaches(after, work[later].name(), name) }
    }
  }
}

// Each user of a name has been left, or is to be visited before that name is left.
spec fn awaits_users(after: Recipes, work: [Visit], is_left: Progress) -> Bool {
  every at in 0..work.size {
    every outer: Text {
      if work[at] is :leave(name) and links(after, outer, name) {
        is_left.get(outer) == true or any later in at + 1..work.size { work[later].name() == outer }
      }
    }
  }
}

proof fn entering_nests(after: Recipes, earlier: [Visit], work: [Visit], name: Text) {
  require is_nested(after, earlier + [:enter(name)]), (earlier + [:leave(name)]).is_prefix_of(work)
  require every at in earlier.size + 1..work.size {
    work[at] is :enter(user) and links(after, user, name)
  }

  claim every later in 0..work.size {
    every at in 0..later {
      if work[at] is :leave(inner) { reaches(after, work[later].name(), inner) }
    }
  } by {
    if later > earlier.size {
      chains.link_extends(after, work[later].name(), name, work[at].name())
    }
  }
}

// Outside the names that were left, a chain between recipes has only links that it had before.
proof fn no_other_cycle(before: Recipes, after: Recipes, is_left: Progress) {
  require is_acyclic(before), left_are_safe(after, is_left)
  require every name: Text {
    if gains_recipe(before, after, name) { is_left.get(name) == true }
  }

  claim every name: Text { not reaches(after, name, name) } by {
    if after.has(name) {
      chains.affected_is_closed(before, name)
      chains.closed_has_all(
        after,
        name,
        outer => after.has(outer) and (is_left.get(outer) == true or reaches(before, outer, name)),
      )
    }
  }
}

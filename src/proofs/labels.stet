// The terms that the claims of the library's calls are written in.
part of labels

// R4: since `before`, the log has flushed just this change, and the index is what its replay gives.
spec fn Store.has_made(self, before: Store, change: Change) -> Bool {
  @journal.flushed == before.journal.flushed + [:change(change)]
    and before.index.accepts(:change(change))
    and @index.follows(before.index, :change(change))
    and @batch is none
    and @failure is none
    and @journal.obstacle() is none
}

// R16 and R17: since `before`, the log has flushed one record, of all that remains of the batch.
// The index is what its replay gives, and `covered` is K.
spec fn Store.has_committed(self, before: Store, staged: Staged, covered: Int) -> Bool {
  recipes = @index.graph.view()
  @journal.flushed.last() is some(body)
    and @journal.flushed == before.journal.flushed + [body]
    and body is :batch(changes)
    and before.index.is_what_remains(by_name(changes), staged)
    and before.index.accepts(body)
    and @index.follows(before.index, body)
    and @index.stores_result(before.index, staged)
    and covered == recipes.keys().count(name => is_covered(recipes, by_name(changes), name))
    and @batch is none
    and @failure is none
    and @journal.obstacle() is none
}

// R19: since `before`, the log has flushed one record, of just the rewritten recipes. The index is
// what its replay gives, and `covered` is K.
spec fn Store.has_replaced(
  self,
  before: Store,
  old_part: Text,
  new_part: Text,
  covered: Int,
) -> Bool {
  @journal.flushed.last() is some(:batch(changes))
    and before.index.is_replacement(by_name(changes), old_part, new_part)
    and @has_committed(before, by_name(changes), covered)
}

// R8: since `before`, the log has flushed just `count` labels, and the index has computed those.
spec fn Store.has_computed(self, before: Store, count: Int) -> Bool {
  earlier = before.journal.flushed
  earlier.is_prefix_of(@journal.flushed)
    and @journal.flushed.size == earlier.size + count
    and @index.has_computed(before.index, @journal.flushed[earlier.size..])
    and @failure is none
    and @journal.obstacle() is none
}

// R3 and R5: the call has changed nothing, and hasn't tried to write.
spec fn is_untouched(before: Store, after: Store) -> Bool {
  identical(after, before) and Journal.append never called
}

// R13: the call hasn't tried to write, and no later one will show what it may have put in the
// index.
spec fn Store.has_declined(self, before: Store) -> Bool {
  @failure is not none and identical(@journal, before.journal) and Journal.append never called
}

// R14: the call has changed nothing but the batch, and hasn't tried to write.
spec fn stores_nothing(before: Store, after: Store) -> Bool {
  identical(after, Store { ..before, batch: after.batch }) and Journal.append never called
}

// R14: since `before`, the open batch has gained just this change.
spec fn Store.has_staged(self, before: Store, change: Change) -> Bool {
  before.batch is some(had) and @batch is some(batch) and every name: Text {
    batch.changes.get(name) == if name == change.name() { change } else { had.changes.get(name) }
  }
}

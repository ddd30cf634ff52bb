// The library: a folder of ingredients, recipes and their labels.
//
// A call that's refused fails with a `Refusal`, or a `Fault` if it names one of a batch's changes,
// and changes nothing. One that fails with a `Failure` may or may not have been stored, so every
// later call fails too, until the folder is opened again. That includes a change, a `replace`, a
// `compute` or a `commit` in a query-only run (R13).
//
// While a batch is open, `set_ingredient`, `set_recipe` and `remove` only stage their change (R14).
part proofs/labels

import file_details
import io
import unix { FileInfo }
import ./base
import ./batch { Batch, Fault, Staged, by_name, is_covered }
import ./chains { links, reaches }
import ./failures { Failure, StorageError }
import ./food { Name, Recipe, Refusal, Values, is_ascending }
import ./graph { Graph }
import ./index { Index, Status }
import ./journal { Journal }
import ./lock { Lock }
import ./preview { Entry }
import ./syntax { Body, Change, Count }

// A change is made in `index` and then written. If that fails, `index` is ahead of the files, and
// `failure` keeps anyone from seeing it.
pub unique type Store {
  folder: Path,
  lock: Lock?,
  index: Index,
  journal: Journal,
  batch: Batch? = none,
  failure: StorageError? = none,
}
  // R21: it keeps others out for just as long as it can be used.
  claim (@lock is not none) == (@failure is none)

// `changed` has the number of recipes that the change covers, even if they were already stale (R2).
pub type Outcome = changed(Int) | unchanged | staged

pub type Removal = removed | staged

pub data Progress { computed: Size, left: Size }

// Creates the folder if it's absent, but not its parents. Fails with `:busy` if it's already open.
pub fn open(folder: Path) -> Store fails Failure {
  // R21: nothing in the folder is read or touched before it's locked.
  claim before settle_folder(_) { Lock.on(folder) returned _ }
  claim before base.load(_) { Lock.on(folder) returned _ }

  // The log is replayed onto what the base holds, from its Q, and isn't touched if that's damaged.
  claim before Journal.open(_, after_seq, onto) {
    last base.load returned (loaded, seq) and identical(onto, loaded) and after_seq == seq
  }

  claim if succeeds {
    result.failure is none and result.folder == folder and Journal.open returned _
  }

  claim never uses files except [make_folder, Lock.on, settle_folder, base.load, Journal.open]

  is_new = make_folder(folder) catch e { fail Failure.folder(e) }
  lock = Lock.on(folder)
  if not is_new {
    settle_folder(folder) catch e { fail Failure.folder(e) }
  }

  var (index, base_seq) = base.load(folder)
  journal = Journal.open(folder, base_seq, edit index)
  Store { folder, lock, index, journal }
}

// Frees the folder, and discards any open batch. Taking the Store is all that's needed: it's
// dropped here, which closes the log and releases the lock. Every change was flushed when it was
// made, so there's nothing left to write.
pub fn Store.close(take self) {}

// Stores an ingredient's values per 100 g, and makes every recipe that contains it stale (R2). It's
// refused if `name` is a recipe.
pub fn Store.set_ingredient(edit self, name: Name, values: Values) -> Outcome
    fails Refusal | Failure {
  claim if old @failure is not none {
    fails Failure and is_untouched(old self, self)
  } else if old @batch is some(had) and had.changes.has(name) {
    fails Refusal.repeat and is_untouched(old self, self)
  } else if old @batch is not none {
    succeeds
      and result == :staged
      and @has_staged(old self, :ingredient(name, values))
      and stores_nothing(old self, self)
  } else if (old @index).graph.recipes.has(name) {
    fails Refusal.kind and is_untouched(old self, self)
  } else if (old @journal).obstacle() is some(cause) {
    fails Failure(given) and given == :storage(:query_only(cause)) and @has_declined(old self)
  } else if (old @index).ingredients.get(name) == values {
    succeeds and result == :unchanged and is_untouched(old self, self)
  } else if succeeds {
    @has_made(old self, :ingredient(name, values))
      and result is :changed(covered)
      and covered == @index.graph.affected_count(name)
  } else {
    fails Failure and @failure is not none and Journal.append failed _
  }

  claim never uses files except [Journal.append]

  @fail_if_broken()
  if edit @batch is some(batch) {
    batch.stage(:ingredient(name, values))
    return :staged
  }

  is_changed = @index.set_ingredient(name, values)
  @fail_if_query_only()
  if not is_changed { return :unchanged }
  @append(:change(:ingredient(name, values)))
  :changed(@index.graph.affected_set(name).size)
}

// Stores a recipe, and makes it stale, along with every recipe that contains it (R2). It's refused
// if `name` is an ingredient, if it would contain itself, or if a part isn't stored.
pub fn Store.set_recipe(edit self, name: Name, recipe: Recipe) -> Outcome fails Refusal | Failure {
  claim if old @failure is not none {
    fails Failure and is_untouched(old self, self)
  } else if old @batch is some(had) and had.changes.has(name) {
    fails Refusal.repeat and is_untouched(old self, self)
  } else if old @batch is not none {
    succeeds
      and result == :staged
      and @has_staged(old self, :recipe(name, recipe))
      and stores_nothing(old self, self)
  } else if (old @index).recipe_refusal(name, recipe) is some(why) {
    fails Refusal(given) and given == why and is_untouched(old self, self)
  } else if (old @journal).obstacle() is some(cause) {
    fails Failure(given) and given == :storage(:query_only(cause)) and @has_declined(old self)
  } else if (old @index).graph.recipes.get(name) == recipe {
    succeeds and result == :unchanged and is_untouched(old self, self)
  } else if succeeds {
    @has_made(old self, :recipe(name, recipe))
      and result is :changed(covered)
      and covered == 1 + @index.graph.affected_count(name)
  } else {
    fails Failure and @failure is not none and Journal.append failed _
  }

  claim never uses files except [Journal.append]

  // `unchanged` takes no longer for a recipe that many others contain.
  claim if (old @index).graph.recipes.get(name) == recipe { Graph.direct_users never called }

  @fail_if_broken()
  if edit @batch is some(batch) {
    batch.stage(:recipe(name, recipe))
    return :staged
  }

  is_changed = @index.set_recipe(name, recipe)
  @fail_if_query_only()
  if not is_changed { return :unchanged }
  @append(:change(:recipe(name, recipe)))
  :changed(1 + @index.graph.affected_set(name).size)
}

// Removes an ingredient or a recipe. It's refused if `name` isn't stored, or is a recipe's part.
pub fn Store.remove(edit self, name: Name) -> ignorable Removal fails Refusal | Failure {
  claim if old @failure is not none {
    fails Failure and is_untouched(old self, self)
  } else if old @batch is some(had) and had.changes.has(name) {
    fails Refusal.repeat and is_untouched(old self, self)
  } else if old @batch is not none {
    succeeds
      and result == :staged
      and @has_staged(old self, :remove(name))
      and stores_nothing(old self, self)
  } else if (old @index).removal_refusal(name) is some(why) {
    fails Refusal(given) and given == why and is_untouched(old self, self)
  } else if (old @journal).obstacle() is some(cause) {
    fails Failure(given) and given == :storage(:query_only(cause)) and @has_declined(old self)
  } else if succeeds {
    @has_made(old self, :remove(name)) and result == :removed
  } else {
    fails Failure and @failure is not none and Journal.append failed _
  }

  claim never uses files except [Journal.append]

  @fail_if_broken()
  if edit @batch is some(batch) {
    batch.stage(:remove(name))
    return :staged
  }

  @index.remove(name)
  @fail_if_query_only()
  @append(:change(:remove(name)))
  :removed
}

// Gives `new_part` to every recipe that has `old_part` as a direct part, in its place (R19). The
// rewritten recipes are stored as one record. It's refused while a batch is open.
pub fn Store.replace(edit self, old_part: Name, new_part: Name) -> Outcome fails Refusal | Failure {
  claim if old @failure is not none {
    fails Failure and is_untouched(old self, self)
  } else if old @batch is not none {
    fails Refusal.batch and is_untouched(old self, self)
  } else if (old @index).replacement_refusal(old_part, new_part) is some(why) {
    fails Refusal(given) and given == why and is_untouched(old self, self)
  } else if (old @journal).obstacle() is some(cause) {
    fails Failure(given) and given == :storage(:query_only(cause)) and @has_declined(old self)
  } else if every name: Text { not (old @index).is_rewritten(name, old_part, new_part) } {
    succeeds and result == :unchanged and is_untouched(old self, self)
  } else if succeeds {
    result is :changed(covered) and @has_replaced(old self, old_part, new_part, covered)
  } else {
    fails Failure and @failure is not none and Journal.append failed _
  }

  // P11: nothing still has the old part, and no recipe is lost, or gains or loses a gram.
  claim if succeeds and result is :changed(_) {
    every name: Text {
      not links(@index.graph.view(), name, old_part)
        and if (old @index).graph.recipes.get(name) is some(was) {
          @index.graph.recipes.get(name) is some(now) and now.total_grams() == was.total_grams()
        }
    }
  }

  // P12: no recipe is ever written without the others, even by a call that then fails.
  claim Journal.append.calls.size <= 1
  claim before Journal.append(_, body) {
    body is :batch(changes) and (old @index).is_replacement(by_name(changes), old_part, new_part)
  }

  claim never uses files except [Journal.append]

  @fail_if_broken()
  if @batch is not none { fail Refusal.batch }
  rewrites = @index.replacement(old_part, new_part)
  @fail_if_query_only()

  changes = @index.commit(rewrites) else return :unchanged
  prove every name: Text { by_name(changes).get(name) == rewrites.view().get(name) }
  prove (old @index).is_replacement(by_name(changes), old_part, new_part)
  prove (old @index).is_rewritten(changes[0].name(), old_part, new_part)
  @append(:batch(changes))
  :changed(@index.graph.covered_count(changes))
}

// Opens an empty batch.
pub fn Store.begin(edit self) fails Refusal | Failure {
  claim if old @failure is not none {
    fails Failure and is_untouched(old self, self)
  } else if old @batch is not none {
    fails Refusal.batch and is_untouched(old self, self)
  } else {
    succeeds
      and @batch is some(opened)
      and opened.changes.is_empty()
      and stores_nothing(old self, self)
  }

  claim never uses files

  @fail_if_broken()
  if @batch is not none { fail Refusal.batch }
  @batch = Batch.new()
}

// Returns each label that committing the open batch would alter or add, in name order (R18).
pub fn Store.preview(self) -> List<Entry> fails Refusal | Fault | Failure {
  claim if @failure is not none {
    fails Failure
  } else if @batch is some(had) {
    if @index.batch_refusal(had.view()) is not none {
      fails Fault(fault) and @index.is_first_fault(had.view(), fault)
    } else {
      succeeds and preview.is_preview(result, @index, had.view())
    }
  } else {
    fails Refusal.batch
  }

  claim never uses files

  @fail_if_broken()
  staged = @batch else fail Refusal.batch
  @index.judge(staged)
  preview.entries(@index, staged)
}

// Stores the open batch as one record, and closes it. `count` has to be the number of its changes.
pub fn Store.commit(edit self, count: Count) -> Outcome fails Refusal | Fault | Failure {
  claim if old @failure is not none {
    fails Failure and is_untouched(old self, self)
  } else if old @batch is some(had) {
    if had.changes.size != count {
      fails Refusal.count and is_untouched(old self, self)
    } else if (old @index).batch_refusal(had.view()) is not none {
      fails Fault(fault)
        and (old @index).is_first_fault(had.view(), fault)
        and is_untouched(old self, self)
    } else if (old @journal).obstacle() is some(cause) {
      fails Failure(given) and given == :storage(:query_only(cause)) and @has_declined(old self)
    } else if every _, change in had.changes { (old @index).is_stored(change) } {
      succeeds and result == :unchanged and @batch is none and stores_nothing(old self, self)
    } else if succeeds {
      result is :changed(covered) and @has_committed(old self, had.view(), covered)
    } else {
      fails Failure and @failure is not none and Journal.append failed _
    }
  } else {
    fails Refusal.batch and is_untouched(old self, self)
  }

  // No part of a batch is ever written by itself, even by a call that then fails.
  claim Journal.append.calls.size <= 1
  claim before Journal.append(_, body) {
    old @batch is some(had)
      and body is :batch(changes)
      and (old @index).is_what_remains(by_name(changes), had.view())
  }

  claim never uses files except [Journal.append]

  @fail_if_broken()
  staged = @batch else fail Refusal.batch
  if staged.changes.size != count { fail Refusal.count }
  @index.judge(staged)
  @fail_if_query_only()

  spec committed = staged.view()
  remaining = @index.commit(staged)
  @batch = none
  changes = remaining else return :unchanged
  prove @index.stores_result(old @index, committed)
  @append(:batch(changes))
  :changed(@index.graph.covered_count(changes))
}

// Discards the open batch.
pub fn Store.abort(edit self) fails Refusal | Failure {
  claim if old @failure is not none {
    fails Failure and is_untouched(old self, self)
  } else if old @batch is none {
    fails Refusal.batch and is_untouched(old self, self)
  } else {
    succeeds and @batch is none and stores_nothing(old self, self)
  }

  claim never uses files

  @fail_if_broken()
  if @batch is none { fail Refusal.batch }
  @batch = none
}

// Computes up to `count` stale recipes, and flushes each label before it starts on the next (R8).
pub fn Store.compute(edit self, count: Count) -> Progress fails Failure {
  spec stale_before = (old @index).stale_count()

  claim if old @failure is not none {
    fails and is_untouched(old self, self)
  } else if (old @journal).obstacle() is some(cause) {
    fails :storage(:query_only(given)) and given == cause and @has_declined(old self)
  } else if succeeds {
    result.computed == min(count, stale_before)
      and result.left == stale_before - result.computed
      and result.left == @index.stale_count()
      and @has_computed(old self, result.computed)
  } else {
    @failure is not none and Journal.append failed _
  }

  claim identical(@batch, old @batch)
  claim never uses files except [Journal.append]

  @fail_if_broken()
  @fail_if_query_only()
  var computed = 0
  while computed < count and @index.next() is some(name) {
    invariant 0 <= computed <= count and @index.stale_count() == stale_before - computed
    invariant @has_computed(old self, computed)

    spec before = @index
    spec done = @journal.flushed[(old @journal).flushed.size..]
    label = @index.compute(name) else panic("the next recipe is ready")
    body = Body.label(name, label)
    @append(body)
    prove @journal.flushed[(old @journal).flushed.size..] == done + [body]
    proof index.computes_one_more(old @index, before, @index, done, body)
    computed += 1
  }

  Progress { computed, left: @index.stale_count() }
}

// Returns the label of an ingredient or a recipe, per 100 g. A recipe that's waiting for `compute`
// is `:stale`, and its old values are never shown (R9). It's refused if `name` isn't stored.
pub fn Store.label(self, name: Name) -> Status fails Refusal | Failure {
  claim if @failure is not none {
    fails Failure
  } else if not @index.has(name) {
    fails Refusal.missing
  } else {
    succeeds and result == @index.status(name)
  }

  @fail_if_broken()
  @index.status(name) else fail Refusal.missing
}

// Returns the stale recipes, in name order.
pub fn Store.pending(self) -> List<Text> fails Failure {
  claim fails == (@failure is not none)
  claim if succeeds {
    is_ascending(result) and every name: Text { result.has(name) == @index.is_stale(name) }
  }

  @fail_if_broken()
  @index.pending()
}

// Returns the recipes that contain `name`, directly or not, in name order.
pub fn Store.users(self, name: Name) -> List<Text> fails Refusal | Failure {
  claim if @failure is not none {
    fails Failure
  } else if not @index.has(name) {
    fails Refusal.missing
  } else {
    succeeds and is_ascending(result) and every outer: Text {
      result.has(outer) == reaches(@index.graph.view(), outer, name)
    }
  }

  @fail_if_broken()
  if not @index.has(name) { fail Refusal.missing }
  @index.graph.affected(name)
}

// Returns the change that would store `name` as it is now.
pub fn Store.show(self, name: Name) -> Change fails Refusal | Failure {
  claim if @failure is not none {
    fails Failure
  } else if @index.ingredients.get(name) is some(values) {
    succeeds and result == :ingredient(name, values)
  } else if @index.graph.recipes.get(name) is some(recipe) {
    succeeds and result == :recipe(name, recipe)
  } else {
    fails Refusal.missing
  }

  @fail_if_broken()
  if @index.ingredients.get(name) is some(values) { return :ingredient(name, values) }
  :recipe(name, @index.graph.recipes.get(name) else fail Refusal.missing)
}

// Moves the log's records into `base`, so that the folder opens sooner and takes less room (R10).
pub fn Store.checkpoint(edit self) fails Failure {
  // The log is never emptied until the new base is safe.
  claim before Journal.clear(_) { base.save returned _ }
  claim if succeeds { Journal.clear returned _ }
  claim never uses files except [base.save, Journal.clear]

  // The base gets all that's stored, and Q is the last record's SEQ.
  claim before base.save(folder, saved, last_seq) {
    old @failure is none
      and folder == old @folder
      and identical(saved, old @index)
      and last_seq == (old @journal).last_seq
  }

  claim identical(@index, old @index) and @journal.last_seq == (old @journal).last_seq
  claim identical(@batch, old @batch)
  claim fails == (@failure is not none)

  // R13: it's tried even in a query-only run, which is ordinary once it has succeeded.
  claim if old @failure is none { base.save called }
  claim if succeeds {
    @journal.obstacle() is none
  } else {
    @journal.obstacle() == (old @journal).obstacle()
  }

  @fail_if_broken()
  base.save(@folder, @index, @journal.last_seq) catch e { fail @break_down(:failed(e)) }
  @journal.clear() catch e { fail @break_down(:failed(e)) }
}

// Returns false if something has that name, even if another opening has only just made it.
fn make_folder(folder: Path) -> Bool {
  if io.exists(folder) { return false }
  file_details.make_folder(folder, 0o777) catch io.Error { reason: :exists, .. } { return false }
  true
}

// Checks a folder that was already there, and makes sure that its name is on the disk.
fn settle_folder(folder: Path) {
  _ = io.list_names(folder)  // This fails unless it's a folder that can be read.

  // The run that made it may have been killed before it did this.
  io.sync_parent(folder) catch e {
    // A read-only disk may refuse to flush, and `e` doesn't say that this was why.
    if FileInfo.check_access(folder, :write) is not :failed(:read_only) { fail e }
  }
}

fn Store.append(edit self, body: Body) fails Failure {
  proved require @journal.obstacle() is none
  claim if fails { Journal.append failed _ }

  @journal.append(body) catch e { fail @break_down(:failed(e)) }
}

fn Store.break_down(edit self, cause: StorageError) -> Failure {
  @failure = cause
  @lock = none
  :storage(cause)
}

fn Store.fail_if_broken(self) fails Failure {
  if @failure is some(e) { fail :storage(e) }
}

// Even `unchanged` says that something is stored, and such a run can't tell what's on the disk.
fn Store.fail_if_query_only(edit self) fails Failure {
  if @journal.obstacle() is some(cause) { fail @break_down(:query_only(cause)) }
}

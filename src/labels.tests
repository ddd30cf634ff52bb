import file_details
import random
import system { FakeDisk }
import ./tests/helpers/library { cake_store, egg, end_troubles, saltier_egg, store_until_failure }
import ./tests/helpers/samples { file_of, recipe_of }

with Fs, Disk, FileInfo, FileControl = FakeDisk.new()

test "after a failed write, every call fails until the folder is opened again" {
  var store = cake_store()
  Fs.failing_syncs = 1
  expect store.compute(1) fails :storage(_)

  expect store.set_ingredient("egg", egg) fails Failure.storage(_)
  expect store.set_recipe("mix", recipe_of(["egg"])) fails Failure.storage(_)
  expect store.remove("cake") fails Failure.storage(_)
  expect store.replace("egg", "egg") fails Failure.storage(_)
  expect store.compute(0) fails :storage(_)
  expect store.label("mix") fails Failure.storage(_)
  expect store.pending() fails :storage(_)
  expect store.users("mix") fails Failure.storage(_)
  expect store.show("mix") fails Failure.storage(_)
  expect store.checkpoint() fails :storage(_)
  expect store.begin() fails Failure.storage(_)
  expect store.preview() fails Failure.storage(_)
  expect store.commit(0) fails Failure.storage(_)
  expect store.abort() fails Failure.storage(_)
  store.close()

  expect open("d").pending() == ["cake", "mix"]
}

// Opening either copies the log, or has no place to, and is followed by a checkpoint.
fn reopen_either_way() -> Store {
  if each(true, false) { return open("d") }

  file_details.chmod("d", 0o555)
  var store = open("d")
  file_details.chmod("d", 0o755)
  store.checkpoint()
  store
}

// The next run reads the record from memory, but the system has given up on it, and no flush of the
// same file saves it.
test "a record whose flush failed, and that couldn't be cut off, is saved by the next run" {
  var failed = open("d")
  Fs.failing_syncs = 1
  Disk.truncate_and_reopen.answer_next(:failed(:other))
  expect failed.set_ingredient("egg", egg) fails Failure.storage(_)
  failed.close()

  var store = reopen_either_way()
  expect store.set_recipe("mix", recipe_of(["egg"])) == :changed(1)
  store.close()
  Disk.restart(each(0..9))
  expect open("d").users("egg") == ["mix"]
}

// Opening can't tell this record from an answered one, so it doesn't try to cut it off.
test "a record that a killed run left, and an opening failed to flush, is saved by the next run" {
  open("d").close()
  io.open_to_write("d/log").add(file_of(1, ["ingredient egg 1 2 3 4"]))
  file_details.chmod("d", 0o555)  // With no place for a copy, it's the log itself that's flushed.
  Fs.syncs_before_failure = 2     // The folder and its parent are flushed first.
  expect open("d") fails :storage(_)
  expect Fs.has_lost_writes()
  Fs.syncs_before_failure = none
  file_details.chmod("d", 0o755)

  var store = reopen_either_way()
  expect store.set_recipe("mix", recipe_of(["egg"])) == :changed(1)
  store.close()
  Disk.restart(each(0..9))
  expect open("d").users("egg") == ["mix"]
}

// Both labels are current, and then a change of salt is left in the log, but not on the disk.
fn fail_to_flush_new_salt() {
  var store = cake_store()
  _ = store.compute(2)
  Fs.failing_syncs = 1
  Disk.truncate_and_reopen.answer_next(:failed(:other))
  expect store.set_ingredient("egg", saltier_egg) fails Failure.storage(_)
}

test "with no room to copy the log, a change that may not be on the disk isn't called unchanged" {
  fail_to_flush_new_salt()
  Fs.free_bytes = 100
  var store = open("d")
  expect store.set_ingredient("egg", saltier_egg) fails Failure.storage(_)
  store.close()

  Disk.restart(0)
  expect open("d").label("cake") == :computed(:values(egg))
}

test "with no right to copy the log, nothing is stored after a change that may not be on the disk" {
  fail_to_flush_new_salt()
  file_details.chmod("d", 0o555)
  expect open("d").set_recipe("tart", recipe_of(["egg"])) fails Failure.storage(_)
}

test "a record isn't written over old ones that a checkpoint failed to cut off for good" {
  Fs.truncate_always_writes = each(true, false)
  var store = cake_store()
  Fs.syncs_before_failure = 3  // Those three save the base.
  expect store.checkpoint() fails :storage(_)
  expect io.read_text("d/log") == ""
  store.close()
  Fs.syncs_before_failure = none

  store = open("d")
  Disk.power_loss_after = each(0..6)
  _ = store.set_ingredient("a", egg) catch _ { :unchanged }
  store.close()
  Disk.restart(each(0..9))
  expect open("d").users("egg") == ["cake", "mix"]
}

fn stored_of(store: Store, names: [Name]) -> List<Name> {
  names.filter(name => store.index.has(name))
}

test "whichever flushes failed in earlier runs, what's been answered or shown outlasts a power cut" {
  names: List<Name> = ["a", "b", "c", "d", "e", "f", "last"]
  can_cut = each(true, false)
  var answered = List<Text>()
  for batch in names[..6].chunks(3) {
    Fs.syncs_before_failure = each(0..16)
    if not can_cut { Disk.truncate_and_reopen.answer_next(:failed(:other)) }
    answered.append(store_until_failure(batch))
  }

  Fs.syncs_before_failure = none
  var store = open("d")
  expect answered.all(name => store.index.has(name))
  expect store.set_ingredient("last", egg) == :changed(0)
  shown = stored_of(store, names)
  store.close()

  Disk.restart(each(0..3))
  expect stored_of(open("d"), names) == shown
}

// Sets up what the next run meets: any of little room, missing rights and calls that fail.
fn draw_troubles(edit rng: random.Rng) {
  if rng.below(3) == 0 { Fs.free_bytes = rng.below(150) }
  if rng.below(4) == 0 { file_details.chmod("d", 0o555) }
  if rng.below(8) == 0 { file_details.chmod("d/log", 0o444) }
  if rng.below(3) == 0 { Fs.syncs_before_failure = rng.below(12) }
  if rng.below(6) == 0 { Fs.failing_changes = [rng.below(14), rng.below(3)] }
}

// The names that have been sent are 1 to `sent`.
data History { sent: Int = 1, answered: Set<Text> = Set() }

// The recipe sorts after the ingredient, so a part of the record would be valid without it.
fn commit_with_user(edit store: Store, name: Name) {
  store.begin()
  _ = store.set_ingredient(name, egg)
  _ = store.set_recipe("user-{name}", recipe_of([name]))
  _ = store.commit(2)
}

// Sends a few new names, or the last one again, until something fails.
fn run_at_random(edit rng: random.Rng, edit history: History, in_batches: Bool) {
  var store = open("d")
  for _ in 0..rng.below(6) {
    if rng.below(6) == 0 { end_troubles() }
    if rng.below(4) == 0 {
      if rng.below(2) == 0 { Fs.syncs_before_failure = rng.below(4) }
      store.checkpoint()
    }

    if rng.below(4) == 0 { Fs.failing_syncs = 1 }
    history.sent += rng.below(2)
    name = "{history.sent}"
    if in_batches {
      commit_with_user(edit store, name)
    } else {
      _ = store.set_ingredient(name, egg)
    }

    history.answered.add(name)
  }
}

// Makes eight runs, with troubles and power cuts among them, and then one more power cut.
fn live_through_troubles(
  edit rng: random.Rng,
  run: fn(edit random.Rng) fails Refusal | Fault | Failure | io.Error,
) {
  Fs.truncate_always_writes = rng.below(2) == 0
  can_cut = rng.below(3) == 0
  open("d").close()
  for _ in 0..8 {
    draw_troubles(edit rng)
    if not can_cut { Disk.truncate_and_reopen.answer_next(:failed(:other)) }
    run(edit rng) catch Failure(:storage(_) | :folder(_)) {}
    match rng.below(8) {
      0 => Fs.lose_added_bytes()
      1 => Fs.drop_cache()
      2 | 3 => Disk.restart(rng.below(4))
      else => {}
    }

    end_troubles()
  }

  Disk.restart(rng.below(4))
  end_troubles()  // A power cut can undo a chmod.
}

test "an answered change outlasts any history of failed flushes, full disks and missing rights" {
  var rng = random.new(each(0..1000)), history = History {}
  in_batches = each(false, true)
  live_through_troubles(
    edit rng,
    (edit draws) => run_at_random(edit draws, edit history, in_batches),
  )
  store = open("d")
  expect history.answered.keys().filter(name => not store.index.has(name)) == []
  if in_batches {
    expect store.pending() == store.index.ingredients.keys().map(name => "user-{name}").sorted()
  }
}

test "an answered change outlasts a history of troubles among snapshots, and no run alters one" {
  var rng = random.new(each(0..1000)), history = History {}, taken = 0
  live_through_troubles(edit rng, (edit draws) => {
    taken += 1
    snapshot: Path = "./snapshot-{taken}"
    file_details.make_hard_link("d/log", snapshot) catch _ { return }  // It met a trouble.
    before = io.read(snapshot)
    run_at_random(edit draws, edit history, false) catch Failure(:storage(_) | :folder(_)) {}
    expect io.read(snapshot) == before
  })

  store = open("d")
  expect history.answered.keys().filter(name => not store.index.has(name)) == []
}

// Moves every recipe to the other of two ingredients, a few times. `allowed` has each ingredient
// that they may have: the one last answered, and any that was sent since.
fn swap_at_random(edit rng: random.Rng, edit allowed: Set<Text>) {
  var store = open("d")
  for _ in 0..rng.below(6) {
    if rng.below(6) == 0 { end_troubles() }
    if rng.below(4) == 0 { store.checkpoint() }
    _ = store.compute(rng.below(4))

    if rng.below(4) == 0 { Fs.failing_syncs = 1 }
    (old_part, new_part) = if rng.below(2) == 0 { ("egg", "yolk") } else { ("yolk", "egg") }
    allowed.add(new_part)
    _ = store.replace(old_part, new_part)
    allowed.swap_remove(old_part)
  }
}

test "in any history of troubles, an answered replacement lasts, and each is whole or absent" {
  var rng = random.new(each(0..1000)), allowed = Set<Text>.of(["egg"]), store = cake_store()
  _ = store.set_ingredient("yolk", saltier_egg)
  _ = store.set_recipe("tart", recipe_of(["egg"]))
  store.close()

  live_through_troubles(edit rng, (edit draws) => swap_at_random(edit draws, edit allowed))
  store = open("d")
  (part, values) = if store.users("egg") == [] { ("yolk", saltier_egg) } else { ("egg", egg) }
  expect allowed.has(part)
  expect store.users("egg") + store.users("yolk") == ["cake", "mix", "tart"]
  expect store.users(part) == ["cake", "mix", "tart"]
  _ = store.compute(3)
  expect store.users(part).all(name => store.label(name) == :computed(:values(values)))
}

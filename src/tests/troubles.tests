// Random histories of failed flushes, full disks, missing rights and power cuts. What was answered
// has to outlast them all, and nothing may be stored in part (P8, P12 and P14).
import file_details
import io
import random
import system { FakeDisk }
import /src/batch { Fault }
import /src/failures { Failure }
import /src/food { Name, Refusal }
import /src/labels { Store, index_of, open }
import ./helpers/library { cake_store, egg, end_troubles, saltier_egg }
import ./helpers/samples { recipe_of }

with Fs, Disk, FileInfo, FileControl = FakeDisk.new()

// Sets up what the next run meets: any of little room, missing rights and calls that fail.
fn draw_troubles(edit rng: random.Rng) {
  if rng.below(3) == 0 { Fs.free_bytes = rng.below(150) }
  if rng.below(4) == 0 { file_details.chmod("d", 0o555) }
  if rng.below(8) == 0 { file_details.chmod("d/log", 0o444) }
  if rng.below(3) == 0 { Fs.syncs_before_failure = rng.below(12) }
  if rng.below(6) == 0 { Fs.failing_changes = [rng.below(14), rng.below(3)] }
}

// Makes eight runs, with troubles and power cuts among them, and then one more power cut.
fn live_through_troubles(
  edit rng: random.Rng,
  run: fn(edit random.Rng) fails Refusal | Fault | Failure | io.Error,
) {
  Fs.truncate_always_writes = rng.below(2) == 0
  can_cut = rng.below(3) == 0
  open("d").close()
  for _ in 0..8 {
    draw_troubles(edit rng)
    if not can_cut { Disk.truncate_and_reopen.answer_next(:failed(:other)) }
    run(edit rng) catch Failure(:storage(_) | :folder(_)) {}
    match rng.below(8) {
      0 => Fs.lose_added_bytes()
      1 => Fs.drop_cache()
      2 | 3 => Disk.restart(rng.below(4))
      else => {}
    }

    end_troubles()
  }

  Disk.restart(rng.below(4))
  end_troubles()  // A power cut can undo a chmod.
}

// The names that have been sent are 1 to `sent`.
data History { sent: Int = 1, answered: Set<Text> = Set() }

// The recipe sorts after the ingredient, so a part of the record would be valid without it.
fn commit_with_user(edit store: Store, name: Name) {
  store.begin()
  _ = store.set_ingredient(name, egg)
  _ = store.set_recipe("user-{name}", recipe_of([name]))
  _ = store.commit(2)
}

// Sends a few new names, or the last one again, until something fails.
fn run_at_random(edit rng: random.Rng, edit history: History, in_batches: Bool) {
  var store = open("d")
  for _ in 0..rng.below(6) {
    if rng.below(6) == 0 { end_troubles() }
    if rng.below(4) == 0 {
      if rng.below(2) == 0 { Fs.syncs_before_failure = rng.below(4) }
      store.checkpoint()
    }

    if rng.below(4) == 0 { Fs.failing_syncs = 1 }
    history.sent += rng.below(2)
    name = "{history.sent}"
    if in_batches {
      commit_with_user(edit store, name)
    } else {
      _ = store.set_ingredient(name, egg)
    }

    history.answered.add(name)
  }
}

test "an answered change outlasts any history of failed flushes, full disks and missing rights" {
  var rng = random.new(each(0..1000)), history = History {}
  in_batches = each(false, true)
  live_through_troubles(
    edit rng,
    (edit draws) => run_at_random(edit draws, edit history, in_batches),
  )
  store = open("d")
  expect history.answered.keys().filter(name => not index_of(store).has(name)) == []
  if in_batches {
    expect store.pending() == index_of(store).ingredients.keys().map(name => "user-{name}").sorted()
  }
}

test "an answered change outlasts a history of troubles among snapshots, and no run alters one" {
  var rng = random.new(each(0..1000)), history = History {}, taken = 0
  live_through_troubles(edit rng, (edit draws) => {
    taken += 1
    snapshot: Path = "./snapshot-{taken}"
    file_details.make_hard_link("d/log", snapshot) catch _ { return }  // It met a trouble.
    before = io.read(snapshot)
    run_at_random(edit draws, edit history, false) catch Failure(:storage(_) | :folder(_)) {}
    expect io.read(snapshot) == before
  })

  store = open("d")
  expect history.answered.keys().filter(name => not index_of(store).has(name)) == []
}

// Moves every recipe to the other of two ingredients, a few times. `allowed` has each ingredient
// that they may have: the one last answered, and any that was sent since.
fn swap_at_random(edit rng: random.Rng, edit allowed: Set<Text>) {
  var store = open("d")
  for _ in 0..rng.below(6) {
    if rng.below(6) == 0 { end_troubles() }
    if rng.below(4) == 0 { store.checkpoint() }
    _ = store.compute(rng.below(4))

    if rng.below(4) == 0 { Fs.failing_syncs = 1 }
    (old_part, new_part) = if rng.below(2) == 0 { ("egg", "yolk") } else { ("yolk", "egg") }
    allowed.add(new_part)
    _ = store.replace(old_part, new_part)
    allowed.swap_remove(old_part)
  }
}

test "in any history of troubles, an answered replacement lasts, and each is whole or absent" {
  var rng = random.new(each(0..1000)), allowed = Set<Text>.of(["egg"]), store = cake_store()
  _ = store.set_ingredient("yolk", saltier_egg)
  _ = store.set_recipe("tart", recipe_of(["egg"]))
  store.close()

  live_through_troubles(edit rng, (edit draws) => swap_at_random(edit draws, edit allowed))
  store = open("d")
  (part, values) = if store.users("egg") == [] { ("yolk", saltier_egg) } else { ("egg", egg) }
  expect allowed.has(part)
  expect store.users("egg") + store.users("yolk") == ["cake", "mix", "tart"]
  expect store.users(part) == ["cake", "mix", "tart"]
  _ = store.compute(3)
  expect store.users(part).all(name => store.label(name) == :computed(:values(values)))
}

// After a flush fails, a record may read back without being on the disk. No later run may answer
// as if it were stored (R11 and R13).
import file_details
import io
import system { FakeDisk }
import /src/failures { Failure }
import /src/food { Name }
import /src/labels { Store, index_of, open }
import ./helpers/library { cake_store, egg, saltier_egg, store_until_failure }
import ./helpers/samples { file_of, recipe_of }

with Fs, Disk, FileInfo, FileControl = FakeDisk.new()

// Opening either copies the log, or has no place to, and is followed by a checkpoint.
fn reopen_either_way() -> Store {
  if each(true, false) { return open("d") }

  file_details.chmod("d", 0o555)
  var store = open("d")
  file_details.chmod("d", 0o755)
  store.checkpoint()
  store
}

// The next run reads the record from memory, but the system has given up on it, and no flush of the
// same file saves it.
test "a record whose flush failed, and that couldn't be cut off, is saved by the next run" {
  var failed = open("d")
  Fs.failing_syncs = 1
  Disk.truncate_and_reopen.answer_next(:failed(:other))
  expect failed.set_ingredient("egg", egg) fails Failure.storage(_)
  failed.close()

  var store = reopen_either_way()
  expect store.set_recipe("mix", recipe_of(["egg"])) == :changed(1)
  store.close()
  Disk.restart(each(0..9))
  expect open("d").users("egg") == ["mix"]
}

// Opening can't tell this record from an answered one, so it doesn't try to cut it off.
test "a record that a killed run left, and an opening failed to flush, is saved by the next run" {
  open("d").close()
  io.open_to_write("d/log").add(file_of(1, ["ingredient egg 1 2 3 4"]))
  file_details.chmod("d", 0o555)  // With no place for a copy, it's the log itself that's flushed.
  Fs.syncs_before_failure = 2     // The folder and its parent are flushed first.
  expect open("d") fails :storage(_)
  expect Fs.has_lost_writes()
  Fs.syncs_before_failure = none
  file_details.chmod("d", 0o755)

  var store = reopen_either_way()
  expect store.set_recipe("mix", recipe_of(["egg"])) == :changed(1)
  store.close()
  Disk.restart(each(0..9))
  expect open("d").users("egg") == ["mix"]
}

// Both labels are current, and then a change of salt is left in the log, but not on the disk.
fn fail_to_flush_new_salt() {
  var store = cake_store()
  _ = store.compute(2)
  Fs.failing_syncs = 1
  Disk.truncate_and_reopen.answer_next(:failed(:other))
  expect store.set_ingredient("egg", saltier_egg) fails Failure.storage(_)
}

test "with no room to copy the log, a change that may not be on the disk isn't called unchanged" {
  fail_to_flush_new_salt()
  Fs.free_bytes = 100
  var store = open("d")
  expect store.set_ingredient("egg", saltier_egg) fails Failure.storage(_)
  store.close()

  Disk.restart(0)
  expect open("d").label("cake") == :computed(:values(egg))
}

test "with no right to copy the log, nothing is stored after a change that may not be on the disk" {
  fail_to_flush_new_salt()
  file_details.chmod("d", 0o555)
  expect open("d").set_recipe("tart", recipe_of(["egg"])) fails Failure.storage(_)
}

test "a record isn't written over old ones that a checkpoint failed to cut off for good" {
  Fs.truncate_always_writes = each(true, false)
  var store = cake_store()
  Fs.syncs_before_failure = 3  // Those three save the base.
  expect store.checkpoint() fails :storage(_)
  expect io.read_text("d/log") == ""
  store.close()
  Fs.syncs_before_failure = none

  store = open("d")
  Disk.power_loss_after = each(0..6)
  _ = store.set_ingredient("a", egg) catch _ { :unchanged }
  store.close()
  Disk.restart(each(0..9))
  expect open("d").users("egg") == ["cake", "mix"]
}

fn stored_of(store: Store, names: [Name]) -> List<Name> {
  names.filter(name => index_of(store).has(name))
}

test "whichever flushes failed in earlier runs, what's been answered or shown outlasts a power cut" {
  names: List<Name> = ["a", "b", "c", "d", "e", "f", "last"]
  can_cut = each(true, false)
  var answered = List<Text>()
  for batch in names[..6].chunks(3) {
    Fs.syncs_before_failure = each(0..16)
    if not can_cut { Disk.truncate_and_reopen.answer_next(:failed(:other)) }
    answered.append(store_until_failure(batch))
  }

  Fs.syncs_before_failure = none
  var store = open("d")
  expect answered.all(name => index_of(store).has(name))
  expect store.set_ingredient("last", egg) == :changed(0)
  shown = stored_of(store, names)
  store.close()

  Disk.restart(each(0..3))
  expect stored_of(open("d"), names) == shown
}

import system { FakeDisk }
import ./tests/helpers/library { cake_store, egg }
import ./tests/helpers/samples { recipe_of }

with Fs, Disk, FileInfo, FileControl = FakeDisk.new()

// Lets the tests in other files see all that a store holds.
pub fn index_of(store: Store) -> read Index { store.index }

test "after a failed write, every call fails until the folder is opened again" {
  var store = cake_store()
  Fs.failing_syncs = 1
  expect store.compute(1) fails :storage(_)

  expect store.set_ingredient("egg", egg) fails Failure.storage(_)
  expect store.set_recipe("mix", recipe_of(["egg"])) fails Failure.storage(_)
  expect store.remove("cake") fails Failure.storage(_)
  expect store.replace("egg", "egg") fails Failure.storage(_)
  expect store.compute(0) fails :storage(_)
  expect store.label("mix") fails Failure.storage(_)
  expect store.pending() fails :storage(_)
  expect store.users("mix") fails Failure.storage(_)
  expect store.show("mix") fails Failure.storage(_)
  expect store.checkpoint() fails :storage(_)
  expect store.begin() fails Failure.storage(_)
  expect store.preview() fails Failure.storage(_)
  expect store.commit(0) fails Failure.storage(_)
  expect store.abort() fails Failure.storage(_)
  store.close()

  expect open("d").pending() == ["cake", "mix"]
}

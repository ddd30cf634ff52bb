// What the tests of the library's calls share. They run on a fake disk.
import file_details
import system { FakeDisk }
import /src/food { Name, Values }
import /src/labels { Store, open }
import ./samples { recipe_of }

with Fs, Disk, FileInfo, FileControl = FakeDisk.new()

pub const egg = Values { energy: 1, fat: 2, sugars: 3, salt: 4 }
pub const saltier_egg = Values { ..egg, salt: 5 }

// Opens the folder d, where `cake` has `mix`, which has `egg`. Both recipes are stale.
pub fn cake_store() -> Store {
  var store = open("d")
  expect store.set_ingredient("egg", egg) == :changed(0)
  expect store.set_recipe("mix", recipe_of(["egg"])) == :changed(1)
  expect store.set_recipe("cake", recipe_of(["mix"])) == :changed(1)
  store
}

// A run that stores each name, with a checkpoint before the last. Returns those that were answered.
pub fn store_until_failure(names: [Name]) -> List<Text> {
  var answered = List<Text>()
  var store = open("d") catch _ { return answered }
  for at, name in names {
    if at == names.size - 1 {
      store.checkpoint() catch _ { return answered }
    }

    _ = store.set_ingredient(name, egg) catch _ { return answered }
    answered.push(name)
  }

  answered
}

pub fn end_troubles() {
  Fs.failing_syncs = 0
  Fs.failing_changes = []
  Fs.syncs_before_failure = none
  Fs.free_bytes = 1 << 30
  file_details.chmod("d", 0o755)
  file_details.chmod("d/log", 0o644)
}

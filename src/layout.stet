// The paths of the files in a folder.

pub fn base_in(folder: Path) -> Path { "{folder}/base" }

pub fn log_in(folder: Path) -> Path { "{folder}/log" }

// A new `base` is written here before it's renamed into place. So is a copy of `log`, since the
// spec has no other spare name. Opening deletes whatever a crash left of either.
pub fn draft_in(folder: Path) -> Path { "{folder}/base.new" }

// Keeps a second opening out of a folder (R21).
import io
import unix { FileControl }
import ./failures { Failure }

// The lock is on the folder itself, so it needs no file and no right to write, and outlasts the
// renaming of `base` and `log`. The system frees it when this is dropped, or the process ends.
pub type Lock = held(io.Folder) | unsupported

// This is the lock that `io.lock` takes, but that can wait, so it uses the clock and randomness.
pub fn Lock.on(folder: Path) -> Lock fails Failure {
  claim (fails :busy) == FileControl.flock returned :failed(:busy)
  claim if succeeds {
    FileControl.flock(mode: :exclusive) called
      and (result is :held(_)) == FileControl.flock returned :done
  }

  claim never uses files except [files.read, io.Folder.open_to_edit, FileControl.flock]

  opened = io.Folder.open_to_edit(folder) catch e { fail :folder(e) }
  match FileControl.flock(opened.handle, :exclusive) {
    :done => :held(opened)
    :failed(:busy) => fail :busy
    :failed(:unsupported | :invalid | :denied | :read_only) => :unsupported
    :failed(reason) => fail :folder(io.error(folder, reason))
  }
}

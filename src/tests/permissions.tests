// The permissions of the files that a run makes (R10).
import file_details
import io
import system { FakeDisk }
import /src/labels { open }
import ./helpers/library { cake_store, store_until_failure }

with Fs, Disk, FileInfo, FileControl = FakeDisk.new()

fn permissions_of(path: Path) -> (Int, Int, Int)? {
  file = try file_details.metadata(path, follow: true)
  (file.mode, file.user, file.group)
}

test "a first base takes the log's permissions, and a later one keeps the previous base's" {
  cake_store().close()
  file_details.chmod("d/log", 0o600)
  open("d").checkpoint()
  expect permissions_of("d/base") == (0o600, 0, 0)

  file_details.chmod("d/base", 0o640)
  open("d").checkpoint()
  expect permissions_of("d/base") == (0o640, 0, 0) and permissions_of("d/log") == (0o600, 0, 0)
}

test "every file that a run makes has the log's permissions, wherever the run stops" {
  cake_store().close()
  mode = each(0o600, 0o640, 0o666, 0o400)
  file_details.chown("d/log", 7, 8)
  file_details.chmod("d/log", mode)
  if each(false, true) { file_details.make_hard_link("d/log", "snapshot") }
  if each(false, true) { Fs.rename.answer_next(:failed(:full)) }  // The run is query-only.

  fails_at_flush = each(true, false)
  if fails_at_flush {
    Fs.syncs_before_failure = each(0..20)
  } else {
    Fs.failing_changes = [each(0..40)]
  }

  _ = store_until_failure(["salt"])
  for name in io.list_names("d") {
    got = permissions_of("d/{name}") else panic("it was just listed")

    // If a call that gives permissions fails, the file may lack some, but no one else gains any.
    if fails_at_flush { expect got == (mode, 7, 8) }
    expect got.0 == 0o600 or (got.0 == mode and (got.2 == 8 or mode != 0o640))
  }
}

// Gets the file `log` safe to write: its records are on the disk, it has no torn end, and it's this
// folder's alone (R11, R13 and R22).
import file_details
import io
import ./layout { draft_in, log_in }

// A query-only run (R13) keeps the reason in place of the file, so it has nothing to write to.
pub type Access = writable(io.File) | query_only(io.Error)

// What may be done to the log, once `prepare` has done what it can.
type Readiness =
  | ready                 // It may be cut and added to.
  | uncopied(io.Error)    // It may only be cut, since its records may not be on the disk.
  | off_limits(io.Error)  // It's write-protected or still shared, so it mustn't be altered at all.

// A step that's blocked, for lack of room or rights, still leaves a folder that can be queried.
type Attempt = done | blocked(io.Error)

// Leaves just the first `size` bytes in the log, and makes sure that they're on the disk if it can.
// It creates an absent log.
pub fn make_safe(folder: Path, size: Size) -> Access fails io.Error {
  claim before open_and_cut(_, kept) { kept == size }
  claim before renew(_, kept) { kept == size }
  claim never uses files except [files.read, create_or_probe, renew, open_and_cut]

  // R22: the file that's cut, and later added to, is this folder's alone.
  claim before open_and_cut(path, _) {
    is_shared(path) returned false or renew(folder) returned :done
  }

  // A write-protected log is left alone.
  claim before renew(_, _) { create_or_probe(log_in(folder)) returned :done }
  claim before open_and_cut(path, _) { create_or_probe(path) returned :done }

  // A run is query-only exactly when it met one of the two obstacles.
  claim if succeeds {
    (result is :query_only(_))
      == (create_or_probe returned :blocked(_) or renew returned :blocked(_))
  }

  // Nothing is ever built on records that may not be on the disk.
  claim if succeeds and result is :writable(_) and size > 0 { renew(folder) returned :done }

  log = log_in(folder)
  match prepare(folder, size) {
    :ready => :writable(open_and_cut(log, size))
    :uncopied(cause) => {
      _ = open_and_cut(log, size)
      :query_only(cause)
    }
    :off_limits(cause) => {
      // It can still be queried, unless it would have to be cut (R13).
      if io.stat(log) is some(stat) and stat.size > size { fail cause }
      :query_only(cause)
    }
  }
}

// Opens a log whose records are no longer needed. If it's shared, a new one takes its place.
pub fn open_to_empty(folder: Path) -> io.File fails io.Error {
  // R22 and R13.
  claim if succeeds {
    is_shared(log_in(folder)) returned false or renew(folder) returned :done
  }

  claim before renew(_, _) { create_or_probe(log_in(folder)) returned :done }

  match prepare(folder, 0) {
    :ready => io.open_to_write(log_in(folder))
    :uncopied(cause) | :off_limits(cause) => fail cause
  }
}

// Renews the log if it keeps any records or is shared, unless it's write-protected.
fn prepare(folder: Path, size: Size) -> Readiness fails io.Error {
  log = log_in(folder)

  // This comes first, since a rename would replace the log whatever its permissions are.
  if create_or_probe(log) is :blocked(cause) { return :off_limits(cause) }

  was_shared = is_shared(log)
  if size == 0 and not was_shared { return :ready }
  match renew(folder, size) {
    :done => :ready
    :blocked(cause) => if was_shared { :off_limits(cause) } else { :uncopied(cause) }
  }
}

// Creates the file if it's absent, and otherwise only tries the right to write it. Just a missing
// right blocks this, and having no room to create it is a failure.
fn create_or_probe(path: Path) -> Attempt fails io.Error {
  claim never uses files except [io.open_to_write]
  claim if succeeds { (result is :done) == io.open_to_write(path) returned _ }

  _ = io.open_to_write(path, durable: false) catch e {
    if e.reason is not :denied | :read_only { fail e }
    return :blocked(e)
  }

  :done
}

// Returns whether the file has another name, as it does once its folder is copied by hard links.
fn is_shared(path: Path) -> Bool fails io.Error {
  file_details.metadata(path, follow: true) is some(file) and file.links > 1
}

// Replaces the log with a copy of its first `size` bytes. If an earlier run's flush failed, its
// record may read back without being on the disk, and no later flush of that file would save it.
fn renew(folder: Path, size: Size) -> Attempt fails io.Error {
  // The log is only replaced by a file that has been flushed.
  claim before io.rename(from, _, durable) {
    durable and io.create_new(from, _) returned _ and io.File.sync returned _
  }

  claim if succeeds and result is :done { io.rename(to: log_in(folder)) returned _ }

  log = log_in(folder)
  draft = draft_in(folder)
  {
    copy_start(log, draft, size)
    io.rename(draft, log)
  } catch e {
    if e.reason is not :full | :too_large | :denied | :read_only { fail e }
    if io.exists(draft) { io.remove(draft) }
    return :blocked(e)
  }

  :done
}

fn copy_start(from: Path, to: Path, size: Size) fails io.Error {
  file = io.create_new(to, replacing: from)
  io.open(from).read_with(max_bytes: size, chunk => file.add(chunk))
  file.sync()
  file.close()
}

fn open_and_cut(path: Path, size: Size) -> io.File {
  // This flushes the folder, in case a run was killed just after it renamed `base`.
  file = io.open_to_write(path)
  if file.size() > size { file.resize(size) }

  // A run that was killed may not have flushed its last record, and answers now depend on it.
  file.sync()
  file
}

// The file `log`: replaying it, and adding to it.
import file_details
import io
import system { Disk }
import ./base
import ./failures { Failure }
import ./index { Index }
import ./layout { draft_in, log_in }
import ./records
import ./syntax { Body }

// `last_seq` is the SEQ of the latest record, even if a checkpoint has since removed it.
// `is_cut_in_doubt` says that the log is empty, but an earlier run's flush of that may have failed.
// `flushed` is only for claims. It has each body that `append` has written and flushed.
pub unique type Journal {
  folder: Path,
  access: Access,
  size: Size,
  is_cut_in_doubt: Bool,
  pub readonly last_seq: Int,
  pub readonly flushed: ProofOnly<List<Body>> = proof_only([]),
}
  claim if @is_cut_in_doubt { @size == 0 }

// A query-only run (R13) keeps the reason in place of the file, so it has nothing to write to.
type Access = writable(io.File) | query_only(io.Error)

// Replays the records after `base_seq` into `index`. It changes no file unless they're all sound.
pub fn Journal.open(folder: Path, base_seq: Int, edit index: Index) -> Journal fails Failure {
  claim before make_safe(_, size) { last replay returned (kept, _) and size == kept }
  claim before base.remove_draft(_) { replay returned _ }
  claim if succeeds { base.remove_draft returned _ }
  claim never uses files except [files.read, base.remove_draft, make_safe]

  // The run is ordinary only if `make_safe` says so.
  claim if succeeds {
    (result.obstacle() is none) == make_safe returned :writable(_)
  }

  path = log_in(folder)
  (size, last_seq) = replay(path, base_seq, edit index)
  base.remove_draft(folder)
  was_there = io.exists(path) catch e { fail :folder(e) }
  access = make_safe(folder, size) catch e { fail :storage(:failed(e)) }
  Journal { folder, access, size, is_cut_in_doubt: was_there and size == 0, last_seq }
}

// Returns why the run is query-only, or none if it's ordinary.
pub fn Journal.obstacle(self) -> io.Error? {
  if @access is :query_only(cause) { cause } else { none }
}

// Returns how many bytes of the file to keep, and the last SEQ.
fn replay(path: Path, base_seq: Int, edit index: Index) -> (Size, Int) fails Failure {
  // R11 and R12: only records after the base are applied, and one that's refused is never passed
  // over.
  claim before Index.replay(_, body) {
    last records.Reader.next returned some(record)
      and record.seq > base_seq
      and syntax.spells(record.body, body)
  }

  claim if succeeds { Index.replay never returned false }

  var reader = records.Reader.open(path, :log) else return (0, base_seq)
  var previous: Int? = none
  while reader.next() is some(record) {
    is_in_sequence = if previous is some(seq) {
      record.seq - 1 == seq
    } else {
      record.seq - 1 <= base_seq
    }

    body = syntax.parse_body(record.body) else fail reader.damage()
    if not is_in_sequence { fail reader.damage() }
    if record.seq > base_seq and not index.replay(body) { fail reader.damage() }
    previous = record.seq
  }

  // If the records stop short of the base, the next one couldn't follow them (R11).
  if previous is some(seq) and seq >= base_seq { (reader.whole_size, seq) } else { (0, base_seq) }
}

// Leaves just the first `size` bytes in the log, and makes sure that they're on the disk if it can.
fn make_safe(folder: Path, size: Size) -> Access fails io.Error {
  claim before open_and_cut(_, kept) { kept == size }
  claim before renew(_, kept) { kept == size }
  claim never uses files except [files.read, write_protection, renew, open_and_cut]

  // R22: the file that's cut, and later added to, is this folder's alone.
  claim before open_and_cut(path, _) {
    is_shared(path) returned false or renew(folder) returned none
  }

  // A write-protected log is left alone.
  claim before renew(_, _) { write_protection(log_in(folder)) returned none }
  claim before open_and_cut(path, _) { write_protection(path) returned none }

  // A run is query-only exactly when it met one of the two obstacles.
  claim if succeeds {
    (result is :query_only(_)) == (write_protection returned some(_) or renew returned some(_))
  }

  // Nothing is ever built on records that may not be on the disk.
  claim if succeeds and result is :writable(_) and size > 0 { renew(folder) returned none }

  log = log_in(folder)
  if write_protection(log) is some(cause) { return leave_alone(log, size, cause) }

  was_shared = is_shared(log)
  obstacle = if size > 0 or was_shared { renew(folder, size) } else { none }
  if was_shared and obstacle is some(cause) { return leave_alone(log, size, cause) }

  file = open_and_cut(log, size)
  if obstacle is some(cause) { :query_only(cause) } else { :writable(file) }
}

// A log that mustn't be altered can still be queried, unless it would have to be cut (R13).
fn leave_alone(log: Path, size: Size, cause: io.Error) -> Access fails io.Error {
  if io.stat(log) is some(stat) and stat.size > size { fail cause }
  :query_only(cause)
}

// Returns whether the file has another name, as it does once its folder is copied by hard links.
fn is_shared(path: Path) -> Bool fails io.Error {
  file_details.metadata(path, follow: true) is some(file) and file.links > 1
}

// Returns the error if there's no right to write the file, or to create it. That has to be asked
// first, since a rename would replace it whatever its permissions are.
fn write_protection(path: Path) -> io.Error? fails io.Error {
  claim never uses files except [io.open_to_write]
  claim if succeeds { (result is none) == io.open_to_write(path) returned _ }

  _ = io.open_to_write(path, durable: false) catch e {
    if e.reason is not :denied | :read_only { fail e }
    return e
  }

  none
}

// Replaces the log with a copy of its first `size` bytes. If an earlier run's flush failed, its
// record may read back without being on the disk, and no later flush of that file would save it.
// Returns the error if there's no room or no right to do that.
fn renew(folder: Path, size: Size) -> io.Error? fails io.Error {
  // The log is only replaced by a file that has been flushed.
  claim before io.rename(from, _, durable) {
    durable and io.create_new(from, _) returned _ and io.File.sync returned _
  }

  claim if succeeds and result is none { io.rename(to: log_in(folder)) returned _ }

  log = log_in(folder)
  draft = draft_in(folder)
  {
    copy_start(log, draft, size)
    io.rename(draft, log)
  } catch e {
    if e.reason is not :full | :too_large | :denied | :read_only { fail e }
    if io.exists(draft) { io.remove(draft) }
    return e
  }

  none
}

fn copy_start(from: Path, to: Path, size: Size) fails io.Error {
  file = io.create_new(to, replacing: from)
  io.open(from).read_with(max_bytes: size, chunk => file.add(chunk))
  file.sync()
  file.close()
}

fn open_and_cut(path: Path, size: Size) -> io.File {
  // This flushes the folder, in case a run was killed just after it renamed `base`.
  file = io.open_to_write(path)
  if file.size() > size { file.resize(size) }

  // A run that was killed may not have flushed its last record, and answers now depend on it.
  file.sync()
  file
}

// After a failure, the Journal mustn't be used again.
pub fn Journal.append(edit self, body: Body) fails io.Error {
  proved require @obstacle() is none

  // R4: a record is flushed before it counts as written.
  claim if succeeds { io.File.write_at returned _ }
  claim if succeeds {
    after io.File.write_at(_, _, _) returned _ { io.File.sync returned _ }
  }

  claim @flushed == if succeeds { old @flushed + [body] } else { old @flushed }
  claim @obstacle() is none

  // All that it writes is this body, with the next SEQ, where the last record ends.
  claim io.File.write_at.calls.size <= 1
  claim never uses files except [
    io.File.write_at,
    io.File.sync,
    Disk.truncate_and_reopen,
    cut_again,
  ]
  claim before io.File.write_at(_, at, bytes) {
    at == old @size and bytes == records.line(old @last_seq + 1, body.text())
  }

  claim if succeeds {
    @last_seq == old @last_seq + 1
      and @size == old @size + records.line(@last_seq, body.text()).size
  }

  // It tries to cut off a record whose flush failed, and never an earlier one.
  claim after io.File.write_at(_, _, _) returned _ {
    after io.File.sync(_) failed _ { Disk.truncate_and_reopen called }
  }

  claim before Disk.truncate_and_reopen(_, size) { size == old @size }

  // It only empties a log that has no records, and always does if there may be old ones on the
  // disk.
  claim before cut_again(_) { old @size == 0 and io.File.write_at never called }
  claim before io.File.write_at(_, _, _) { not old @is_cut_in_doubt or cut_again returned _ }

  :writable(file) = @access else panic("the run isn't query-only")
  seq = @last_seq.checked_add(1) else fail file.error(:too_large)
  line = records.line(seq, body.text())
  if @is_cut_in_doubt {
    cut_again(file)
    @is_cut_in_doubt = false
  }

  file.write_at(@size, line)
  file.sync() catch e {
    // The record would still read back, though it may not be on the disk, and a query-only run
    // would show it. If it can't be cut off either, the first failure is still the one to report.
    _ = Disk.truncate_and_reopen(file.handle, @size)
    fail e
  }

  @size += line.size
  @last_seq = seq
  @flushed = proof_only(@flushed + [body])
}

// If a cut's flush failed, the old records may still be on the disk, and a power cut could leave a
// new one written over their start. Cutting a file to the size that it has may write nothing, so
// this gives it a byte first. A crash leaves that as a torn end.
fn cut_again(file: io.File) fails io.Error {
  claim never uses files except [io.File.resize, io.File.sync]
  claim if succeeds { empty returned _ }

  file.resize(1)
  empty(file)
}

// Empties the file, once `base` has all of its records. That makes a query-only run ordinary.
pub fn Journal.clear(edit self) fails io.Error {
  claim @last_seq == old @last_seq
  claim @obstacle() == if succeeds { none } else { (old self).obstacle() }
  claim if succeeds {
    @size == 0 and io.File.resize(size: 0) returned _ and io.File.sync returned _
  }

  claim if succeeds {
    after io.File.resize(_, _) returned _ { io.File.sync returned _ }
  }

  // R22: a query-only run's log may still be shared.
  claim before empty(_) {
    (old self).obstacle() is none or open_to_empty(old @folder) returned _
  }

  match @access {
    :writable(file) => empty(file)
    :query_only(_) => {
      file = open_to_empty(@folder)
      empty(file)
      @access = :writable(file)
    }
  }

  @size = 0
}

// Opens a log whose records are no longer needed. If it's shared, a new one takes its place.
fn open_to_empty(folder: Path) -> io.File fails io.Error {
  // R22 and R13.
  claim if succeeds {
    is_shared(log_in(folder)) returned false or renew(folder) returned none
  }

  claim before renew(_, _) { write_protection(log_in(folder)) returned none }

  log = log_in(folder)
  if is_shared(log) and (write_protection(log) else renew(folder, 0)) is some(cause) { fail cause }
  io.open_to_write(log)
}

fn empty(file: io.File) fails io.Error {
  claim before io.File.sync(_) { io.File.resize returned _ }

  file.resize(0)
  file.sync()
}

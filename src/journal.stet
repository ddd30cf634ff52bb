// The file `log`: replaying it, and adding to it.
import io
import system { Disk }
import ./base
import ./failures { Failure }
import ./index { Index }
import ./layout { log_in }
import ./records
import ./safe_log { Access, make_safe, open_to_empty }
import ./syntax { Body }

// `last_seq` is the SEQ of the latest record, even if a checkpoint has since removed it.
// `is_cut_in_doubt` says that the log is empty, but an earlier run's flush of that may have failed.
// `flushed` is only for claims. It has each body that `append` has written and flushed.
pub unique type Journal {
  folder: Path,
  access: Access,
  size: Size,
  is_cut_in_doubt: Bool,
  pub readonly last_seq: Int,
  pub readonly flushed: ProofOnly<List<Body>> = proof_only([]),
}
  claim if @is_cut_in_doubt { @size == 0 }

// Replays the records after `base_seq` into `index`. It changes no file unless they're all sound.
pub fn Journal.open(folder: Path, base_seq: Int, edit index: Index) -> Journal fails Failure {
  claim before make_safe(_, size) { last replay returned (kept, _) and size == kept }
  claim before base.remove_draft(_) { replay returned _ }
  claim if succeeds { base.remove_draft returned _ }
  claim never uses files except [files.read, base.remove_draft, make_safe]

  // The run is ordinary only if `make_safe` says so.
  claim if succeeds {
    (result.obstacle() is none) == make_safe returned :writable(_)
  }

  path = log_in(folder)
  (size, last_seq) = replay(path, base_seq, edit index)
  base.remove_draft(folder)

  // This has to be asked first, since `make_safe` creates an absent log.
  was_there = io.exists(path) catch e { fail :folder(e) }
  access = make_safe(folder, size) catch e { fail :storage(:failed(e)) }
  Journal { folder, access, size, is_cut_in_doubt: was_there and size == 0, last_seq }
}

// Returns why the run is query-only, or none if it's ordinary.
pub fn Journal.obstacle(self) -> io.Error? {
  if @access is :query_only(cause) { cause } else { none }
}

// Returns how many bytes of the file to keep, and the last SEQ.
fn replay(path: Path, base_seq: Int, edit index: Index) -> (Size, Int) fails Failure {
  // R11 and R12: only records after the base are applied, and one that's refused is never passed
  // over.
  claim before Index.replay(_, body) {
    last records.Reader.next returned some(record)
      and record.seq > base_seq
      and syntax.spells(record.body, body)
  }

  claim if succeeds { Index.replay never returned false }

  var reader = records.Reader.open(path, :log) else return (0, base_seq)
  var previous: Int? = none
  while reader.next() is some(record) {
    is_in_sequence = if previous is some(seq) {
      record.seq - 1 == seq
    } else {
      record.seq - 1 <= base_seq
    }

    body = syntax.parse_body(record.body) else fail reader.damage()
    if not is_in_sequence { fail reader.damage() }
    if record.seq > base_seq and not index.replay(body) { fail reader.damage() }
    previous = record.seq
  }

  // If the records stop short of the base, the next one couldn't follow them (R11).
  if previous is some(seq) and seq >= base_seq { (reader.whole_size, seq) } else { (0, base_seq) }
}

// After a failure, the Journal mustn't be used again.
pub fn Journal.append(edit self, body: Body) fails io.Error {
  proved require @obstacle() is none

  // R4: a record is flushed before it counts as written.
  claim if succeeds { io.File.write_at returned _ }
  claim if succeeds {
    after io.File.write_at(_, _, _) returned _ { io.File.sync returned _ }
  }

  claim @flushed == if succeeds { old @flushed + [body] } else { old @flushed }
  claim @obstacle() is none

  // All that it writes is this body, with the next SEQ, where the last record ends.
  claim io.File.write_at.calls.size <= 1
  claim never uses files except [
    io.File.write_at,
    io.File.sync,
    Disk.truncate_and_reopen,
    cut_again,
  ]
  claim before io.File.write_at(_, at, bytes) {
    at == old @size and bytes == records.line(old @last_seq + 1, body.text())
  }

  claim if succeeds {
    @last_seq == old @last_seq + 1
      and @size == old @size + records.line(@last_seq, body.text()).size
  }

  // It tries to cut off a record whose flush failed, and never an earlier one.
  claim after io.File.write_at(_, _, _) returned _ {
    after io.File.sync(_) failed _ { Disk.truncate_and_reopen called }
  }

  claim before Disk.truncate_and_reopen(_, size) { size == old @size }

  // It only empties a log that has no records, and always does if there may be old ones on the
  // disk.
  claim before cut_again(_) { old @size == 0 and io.File.write_at never called }
  claim before io.File.write_at(_, _, _) { not old @is_cut_in_doubt or cut_again returned _ }

  :writable(file) = @access else panic("the run isn't query-only")
  seq = @last_seq.checked_add(1) else fail file.error(:too_large)
  line = records.line(seq, body.text())
  if @is_cut_in_doubt {
    cut_again(file)
    @is_cut_in_doubt = false
  }

  file.write_at(@size, line)
  file.sync() catch e {
    // The record would still read back, though it may not be on the disk, and a query-only run
    // would show it. If it can't be cut off either, the first failure is still the one to report.
    _ = Disk.truncate_and_reopen(file.handle, @size)
    fail e
  }

  @size += line.size
  @last_seq = seq
  @flushed = proof_only(@flushed + [body])
}

// If a cut's flush failed, the old records may still be on the disk, and a power cut could leave a
// new one written over their start. Cutting a file to the size that it has may write nothing, so
// this gives it a byte first. A crash leaves that as a torn end.
fn cut_again(file: io.File) fails io.Error {
  claim never uses files except [io.File.resize, io.File.sync]
  claim if succeeds { empty returned _ }

  file.resize(1)
  empty(file)
}

// Empties the file, once `base` has all of its records. That makes a query-only run ordinary.
pub fn Journal.clear(edit self) fails io.Error {
  claim @last_seq == old @last_seq
  claim @obstacle() == if succeeds { none } else { (old self).obstacle() }
  claim if succeeds {
    @size == 0 and io.File.resize(size: 0) returned _ and io.File.sync returned _
  }

  claim if succeeds {
    after io.File.resize(_, _) returned _ { io.File.sync returned _ }
  }

  // R22: a query-only run's log may still be shared.
  claim before empty(_) {
    (old self).obstacle() is none or open_to_empty(old @folder) returned _
  }

  match @access {
    :writable(file) => empty(file)
    :query_only(_) => {
      file = open_to_empty(@folder)
      empty(file)
      @access = :writable(file)
    }
  }

  @size = 0
}

fn empty(file: io.File) fails io.Error {
  claim before io.File.sync(_) { io.File.resize returned _ }

  file.resize(0)
  file.sync()
}

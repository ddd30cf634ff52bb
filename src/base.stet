// The file `base`: all that's stored, as of one SEQ of the log.
import io
import ./failures { Failure }
import ./index { Index }
import ./layout { base_in, draft_in, log_in }
import ./records { Record }
import ./schedule
import ./syntax { Body }

const write_size = 1 << 16

// Returns what it holds, and Q.
pub fn load(folder: Path) -> (Index, Int) fails Failure {
  claim never uses files except [files.read]
  claim if succeeds { Index.replay never returned false }

  var reader = records.Reader.open(base_in(folder), :base) else return (Index.new(), 0)
  first = reader.next() else fail reader.damage()
  digits = first.body.strip_prefix("base ") else fail reader.damage()
  last_seq = syntax.parse_number(digits) catch _ { fail reader.damage() }

  var index = Index.new()
  loop {
    record = reader.next() else fail reader.damage()
    if record.body == "end" { break }
    body = syntax.parse_body(record.body) else fail reader.damage()
    if not index.replay(body) { fail reader.damage() }
  }

  // A state has only one base. So this checks the order, the SEQs and the end all at once.
  reader.rewind()
  each_record(index, last_seq, record => if reader.next() != record { fail reader.damage() })
  if reader.next() is not none or reader.is_torn { fail reader.damage() }
  (index, last_seq)
}

// Replaces `base` in one step, durably.
pub fn save(folder: Path, index: Index, last_seq: Int) fails io.Error {
  // R10: `base` is only replaced by a file that has been flushed.
  claim before io.rename(_, _, durable) { durable and io.File.sync returned _ }
  claim before io.File.add(_, _) { io.File.sync never called }
  claim if succeeds { io.rename returned _ }

  // It writes only to a new file, so the rename is all that touches what's stored.
  claim never uses files except [
    io.exists,
    io.create_new,
    io.File.add,
    io.File.sync,
    io.File.close,
    io.rename,
  ]
  claim before io.rename(from, _, _) { io.create_new(from, _) returned _ }

  draft = draft_in(folder)

  // It takes the permissions of the file that has held the recipes so far.
  previous = if io.exists(base_in(folder)) { base_in(folder) } else { log_in(folder) }
  file = io.create_new(draft, replacing: previous)
  var unwritten = ""
  each_record(index, last_seq, record => {
    unwritten.add(records.line(record.seq, record.body))
    if unwritten.size >= write_size {
      file.add(unwritten)
      unwritten.clear()
    }
  })

  file.add(unwritten)
  file.sync()
  file.close()
  io.rename(draft, base_in(folder))
}

// Removes what an interrupted `save`, or copy of the log, has left.
pub fn remove_draft(folder: Path) fails Failure {
  has_draft = io.exists(draft_in(folder)) catch e { fail :folder(e) }
  if has_draft {
    io.remove(draft_in(folder)) catch e { fail :storage(:failed(e)) }
  }
}

fn each_record<E>(index: Index, last_seq: Int, visit: fn(Record) fails E) fails E {
  var seq = 0
  each_body(index, last_seq, body => {
    seq += 1
    visit(Record { seq, body })
  })
}

fn each_body<E>(index: Index, last_seq: Int, visit: fn(Str) fails E) fails E {
  visit("base {last_seq}")
  for name in index.ingredients.keys().sorted() {
    visit(Body.change(:ingredient(name, index.ingredients[name])).text())
  }

  recipes = schedule.parts_first(index.graph)
  for name in recipes {
    visit(Body.change(:recipe(name, index.graph.recipes[name])).text())
  }

  for name in recipes {
    if index.status(name) is some(:computed(label)) { visit(Body.label(name, label).text()) }
  }

  visit("end")
}

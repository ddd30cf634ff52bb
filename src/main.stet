// The driver: opens the folder DIR, and answers the operations on standard input, one a line.
import io
import streams
import ./batch { Fault }
import ./failures { Failure }
import ./food { Refusal }
import ./labels { Outcome, Store }
import ./preview { Entry }
import ./syntax { Operation, max_line_bytes }

fn main() -> u8 {
  [folder] = Env.args() else return io.report(1, "usage: labels DIR")
  run("{folder}") catch e {
    return match e {
      Failure(:folder(cause)) => io.report(2, "folder: {cause}")
      Failure(:busy) => io.report(2, "busy: DIR is already open")
      Failure(:damaged(file, line_number)) => io.report(2, "damaged {file}: line {line_number}")
      Failure(:storage(:failed(cause))) => io.report(3, "storage: {cause}")
      Failure(:storage(:query_only(cause))) =>
        io.report(3, "storage: this run is query-only, so a checkpoint must succeed first: {cause}")
      io.Error(cause) => io.report(4, "stream: {cause}")
    }
  }

  0
}

fn run(folder: Path) fails Failure | io.Error {
  var store = labels.open(folder)
  var lines = streams.LineReader.new(max_line_bytes + 1)  // Its limit counts the LF.
  loop {
    has_line = lines.next(() => io.read_stdin_chunk()) catch streams.LineTooLong(_) {
      io.write_stdout("error malformed\n")
      continue
    }

    if not has_line { break }

    // `line()` would drop a CR too, which is malformed here.
    line = lines.line_with_ending().strip_suffix("\n") else lines.line_with_ending()
    if line.is_empty() { continue }

    reply = answer(edit store, syntax.parse_operation(line)) catch e {
      match e {
        Refusal(word) => "error {word}"
        Fault(fault) => "error {fault.refusal} {fault.name}"
        Failure(failure) => fail failure
      }
    }

    io.write_stdout("{reply else return}\n")
  }

  store.close()
}

// Returns none for `halt`.
fn answer(edit store: Store, operation: Operation) -> Text? fails Refusal | Fault | Failure {
  match operation {
    :change(:ingredient(name, values)) => outcome_text(store.set_ingredient(name, values))
    :change(:recipe(name, recipe)) => outcome_text(store.set_recipe(name, recipe))
    :change(:remove(name)) => match store.remove(name) {
      :removed => "removed"
      :staged => "staged"
    }
    :replace(old_part, new_part) => outcome_text(store.replace(old_part, new_part))
    :label(name) => match store.label(name) {
      :computed(:values(values)) => "current {name} {syntax.values_text(values)}"
      :computed(:impossible) => "impossible {name}"
      :stale => "stale {name}"
    }
    :compute(count) => {
      progress = store.compute(count)
      "computed {progress.computed} left {progress.left}"
    }
    :pending => listing("pending", store.pending())
    :users(name) => listing("users", store.users(name))
    :show(name) => store.show(name).text()
    :checkpoint => {
      store.checkpoint()
      "checkpointed"
    }
    :begin => {
      store.begin()
      "begun"
    }
    :preview => listing("preview", store.preview().map(entry_text))
    :commit(count) => outcome_text(store.commit(count))
    :abort => {
      store.abort()
      "aborted"
    }
    :halt => none
  }
}

fn outcome_text(outcome: Outcome) -> Text {
  match outcome {
    :changed(covered) => "changed {covered}"
    :unchanged => "unchanged"
    :staged => "staged"
  }
}

fn entry_text(entry: Entry) -> Text {
  match entry.label {
    :values(values) => "{entry.name}={values.energy},{values.fat},{values.sugars},{values.salt}"
    :impossible => "{entry.name}=impossible"
  }
}

fn listing(word: Str, names: [Text]) -> Text {
  if names.is_empty() { word } else { "{word} {names.join(" ")}" }
}

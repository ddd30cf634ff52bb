// Changes that are to be stored all together, or not at all (R14).
import ./food { Refusal }
import ./syntax { Change }

// It has at most one change for a name, so the order in which they were staged can't matter.
pub type Batch { pub readonly changes: Map<Text, Change> }
  claim every name: Text {
    if @changes.get(name) is some(change) { change.name() == name }
  }

pub fn Batch.new() -> Batch { Batch { changes: Map() } }

pub fn Batch.stage(edit self, take change: Change) fails Refusal {
  name = copy change.name()
  if @changes.has(name) { fail :repeat }
  @changes[name] = change
}

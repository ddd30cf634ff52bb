# Notes

## Open questions about the spec
- **Should opening copy the log, to survive a failed flush that wasn't cleaned up?** A record whose flush fails is cut off again. But it stays if the run is killed just then, or the cut fails too, or a run is killed before its flush and the next opening's flush is the one that fails. Then a later run reads that record from memory, and can't tell that it isn't on the disk. Later flushes report success, yet a power cut can lose it and the next few KB of answered changes, silently or as damage. That breaks rule 2 below. The spec only covers power loss "if flushes are honoured", and we take this as a case where they aren't. The only cure is a fresh copy of the log at each opening, which R11 doesn't provide for. It would use `base.new` outside a checkpoint, and a folder on a full disk could no longer be opened, even for queries. Until that's decided, **a `checkpoint` straight after reopening from a `storage` failure or a kill makes the folder safe.** `stet test --for 2m` finds this case in the P5 test, which is left strict.
- **Must a `label` record in `log` be for the recipe that `compute` would have chosen?** R12 calls a body damage if it couldn't have been written at that point, but its conditions for a `label` don't mention R8's order. We check just those conditions, so a correct label for any ready recipe is accepted.
- **What if `log` has records, but ends before Q?** No crash leaves that. R11 says to skip them, but the next record, Q+1, would then follow a gap and damage the log. So opening skips them and empties the log, silently. If they came from another folder or backup than `base` did, they're lost. The alternative is to call it damage.
- **Should a folder that can't be written still answer queries?** Opening creates `log` if there's none, and flushes it, so a read-only copy fails with `storage`. The alternative is to fail only at the first change.
- **Is a `base` damaged if it holds more than Q records could have stored?** R12 could be read that way, as for `base 0` followed by an ingredient. We don't compare them, so such a base loads.

## Rules that must always hold
1. A label that's shown as current is never out of date: it's what the stored ingredients and recipes give today.
2. A change that was answered is never lost, and one that wasn't is wholly there or wholly absent, whatever crashes.
3. A label's numbers are right, and none is past its cap.
4. No recipe contains itself, or a part that doesn't exist.
5. `users` lists exactly the recipes that a change would reach, and `compute` gets to every stale one.
6. A refused operation changes nothing.
7. A damaged folder is reported, and is never used or altered.

## Other rules
- Damage is reported as `damaged FILE: line N`, where N is the line at which it was noticed.
- A `log` record that would have answered `unchanged` is damage, and so is a recipe whose parts aren't in name order.
- A record that's skipped for being in `base` still needs the right CRC and SEQ, and a well-formed body.
- A `base` has to be in exactly the spec's order.
- A `base.new` that can't be deleted fails with `storage`.
- A `base` or `log` that can't be read fails with `folder`, and so does one that isn't a regular file, or is a link that leads nowhere or out of DIR.
- A SEQ has 63 bits. A larger one is damage, and a change that would need one fails with `storage`.
- After a `storage` failure, every call to the library fails until the folder is opened again.
- The driver's argument is always a folder, even `--help`.
- A CR before the LF makes an operation `malformed`.
- If standard input can't be read, or standard output can't be written, the driver says `stream` and exits 4.

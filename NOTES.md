# Notes

## Open questions about the spec
- **May opening replace `log` with a copy?** R11 doesn't say so, and the spec only has `base.new` during a checkpoint. But a record whose flush failed can read back without being on the disk, and a power cut would then lose it and the answered changes after it. So opening copies a log that has records to `base.new`, flushes that, and renames it over `log`. The bytes are the same, but a link to the old file no longer follows it, and a second opening, which the spec rules out, makes the first one fail with `storage` at its next change.
- **Should opening fail if there's no room for that copy, or no right to create it?** We carry on with the log as it is, so that a full disk still answers queries. Such a run isn't safe from an earlier failed flush until its first `checkpoint`. The alternative is `storage`.
- **Must a `label` record in `log` be for the recipe that `compute` would have chosen?** R12 calls a body damage if it couldn't have been written at that point, but its conditions for a `label` don't mention R8's order. We check just those conditions, so a correct label for any ready recipe is accepted.
- **What if `log` has records, but ends before Q?** No crash leaves that. R11 says to skip them, but the next record, Q+1, would then follow a gap and damage the log. So opening skips them and empties the log, silently. If they came from another folder or backup than `base` did, they're lost. The alternative is to call it damage.
- **Should a folder that can't be written still answer queries?** Opening creates `log` if there's none, and flushes it, so a read-only copy fails with `storage`. The alternative is to fail only at the first change.
- **Is a `base` damaged if it holds more than Q records could have stored?** R12 could be read that way, as for `base 0` followed by an ingredient. We don't compare them, so such a base loads.

## Rules that must always hold
1. A label that's shown as current is never out of date: it's what the stored ingredients and recipes give today.
2. A change that was answered is never lost, and one that wasn't is wholly there or wholly absent, whatever crashes.
3. A label's numbers are right, and none is past its cap.
4. No recipe contains itself, or a part that doesn't exist.
5. `users` lists exactly the recipes that a change would reach, and `compute` gets to every stale one.
6. A refused operation changes nothing.
7. A damaged folder is reported, and is never used or altered.

## Other rules
- Damage is reported as `damaged FILE: line N`, where N is the line at which it was noticed.
- A `log` record that would have answered `unchanged` is damage, and so is a recipe whose parts aren't in name order.
- A record that's skipped for being in `base` still needs the right CRC and SEQ, and a well-formed body.
- A `base` has to be in exactly the spec's order.
- A `base.new` that can't be deleted fails with `storage`.
- A `base` or `log` that can't be read fails with `folder`, and so does one that isn't a regular file, or is a link that leads nowhere or out of DIR.
- A SEQ has 63 bits. A larger one is damage, and a change that would need one fails with `storage`.
- After a `storage` failure, every call to the library fails until the folder is opened again.
- The driver's argument is always a folder, even `--help`.
- A CR before the LF makes an operation `malformed`.
- If standard input can't be read, or standard output can't be written, the driver says `stream` and exits 4.

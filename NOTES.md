# Notes

## Open questions about the spec
None.

## Rules that must always hold
1. A label that's shown as current is never out of date: it's what the stored ingredients and recipes give today.
2. A change that was answered, even by `unchanged`, survives any later kill or power cut, whichever flushes failed before and however full the disk was. One that wasn't is wholly there or wholly absent.
3. A label's numbers are right, and none is past its cap.
4. No recipe contains itself, or a part that doesn't exist.
5. `users` lists exactly the recipes that a change would reach, and `compute` gets to every stale one.
6. A refused operation changes nothing.
7. A damaged folder is reported, and is never used or altered.
8. A query-only run adds no record to the log before a checkpoint has succeeded.
9. A batch is stored wholly, with its staleness, or not at all, whenever the program is killed or the disk fails.
10. Until it's committed, a batch changes nothing that's stored, even when previewed.
11. A preview lists exactly the labels that committing would alter or add, with the figures that computing then gives.
12. After `replace` answers `changed`, no recipe has OLD as a direct part, and each recipe's GRAMS add up to what they did before.
13. A replacement is stored wholly, with its staleness, or not at all, whenever the program is killed or the disk fails.
14. A folder has one opening at a time, and no crash keeps it from opening afterwards.
15. Work in one folder never alters a copy that was taken while it was closed.

## Other rules
- Damage is reported as `damaged FILE: line N`, where N is the line at which it was noticed.
- A `log` record that would have answered `unchanged` is damage, and so is a recipe whose parts aren't in name order.
- A record that's skipped for being in `base` still needs the right CRC and SEQ, and a well-formed body.
- A `base` has to be in exactly the spec's order, and never has a `batch` body.
- A staged change that stores what's already stored still counts for COUNT, and can be the NAME of a refusal.
- A batch of more than 1,000,000 changes can be staged and previewed, but no COUNT commits it.
- A `batch` body is well formed only if it has 1 to 1,000,000 changes, in NAME order without repeats. So any other is damage, even in a record that's skipped.
- When opening copies `log`, a link to the old file no longer follows it.
- A folder opens with no lock if the system has none, or refuses to give one. Any other failure to lock it, such as an I/O error, is `folder`.
- A run that opens an empty `log` cuts and flushes it again before its first record, in case an earlier run's flush of it failed. A crash just then can leave one zero byte, which is a torn write.
- If a new `base` or a copy of `log` can't be given its group or its mode, it gets narrower permissions, and the run goes on.
- A `base.new` that can't be deleted fails with `storage`.
- A `base` or `log` that can't be read fails with `folder`, and so does one that isn't a regular file, or is a link that leads nowhere or out of DIR.
- A SEQ has 63 bits. A larger one is damage, and a change that would need one fails with `storage`.
- After a `storage` failure, every call to the library fails until the folder is opened again. That includes a change, a `replace` or a `commit` that fails for being in a query-only run. An open batch is lost with the run.
- A run is also query-only if the copy of `log` would pass a limit on file size, or if there's no room or no right to rename it into place. Having no room to create an absent `log` is `storage`.
- If `log` is write-protected and its folder isn't, `checkpoint` replaces `base`, and then fails with `storage` when it can't empty `log`.
- The driver's argument is always a folder, even `--help`.
- A CR before the LF makes an operation `malformed`.
- If standard input can't be read, or standard output can't be written, the driver says `stream` and exits 4.

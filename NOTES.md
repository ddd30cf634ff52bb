# Notes

## Open questions about the spec
None.

## Rules that must always hold
1. A label that's shown as current is right: it's what the stored ingredients and recipes give today, and none of its numbers is past its cap.
2. A change, a batch or a replacement is stored wholly, with its staleness, or not at all, whenever the program is killed or the disk fails. Once it's answered, even by `unchanged`, it survives any later kill or power cut, whichever flushes failed before and however full the disk was.
3. No recipe contains itself, or a part that doesn't exist.
4. `users` lists exactly the recipes that a change would reach, and `compute` gets to every stale one.
5. A refused operation changes nothing. Until it's committed, a batch changes nothing that's stored, even when previewed.
6. A preview lists exactly the labels that committing would alter or add, with the figures that computing then gives.
7. After `replace` answers `changed`, no recipe has OLD as a direct part, and each recipe's GRAMS add up to what they did before.
8. A damaged folder is reported, and is never used or altered.
9. A query-only run adds no record to the log before a checkpoint has succeeded.
10. A folder has one opening at a time, and no crash keeps it from opening afterwards.
11. Work in one folder never alters a copy that was taken while it was closed.

## Other rules

### The driver
- Its argument is always a folder, even `--help`.
- A CR before the LF makes an operation `malformed`.
- If standard input can't be read, or standard output can't be written, it says `stream` and exits 4.

### Damage and limits
- Damage is reported as `damaged FILE: line N`, where N is the line at which it was noticed.
- A record that's skipped for being in `base` still needs the right CRC and SEQ, and a well-formed body. For a `batch` body, that's 1 to 1,000,000 changes, in NAME order without repeats.
- A batch of more than 1,000,000 changes can be staged and previewed, but no COUNT commits it.
- A SEQ has 63 bits. A larger one is damage, and a change that would need one fails with `storage`.

### Failures
- Opening fails with `folder` if `base` or `log` can't be read, isn't a regular file, or is a link that leads nowhere or out of DIR.
- A failed flush of DIR's parent is `folder`, except on a read-only disk, where it's ignored.
- A failure to lock the folder, such as an I/O error, is `folder`, unless the system has no lock or refuses to give one.
- A run is also query-only if the copy of `log` would pass a limit on file size, or if there's no room or no right to rename it into place. Having no room to create an absent `log` is `storage`.

### The files
- A checkpoint replaces a write-protected `base`. If `log` is write-protected and its folder isn't, the checkpoint replaces `base`, and then fails with `storage` when it can't empty `log`.
- A copied `log` may change its owner, and a link to the old file no longer follows it.
- If a new `base` or a copy of `log` can't be given its group or its mode, it gets narrower permissions, and the run goes on.
- A run that opens an empty `log` cuts and flushes it again before its first record, in case an earlier run's flush of it failed. A crash just then can leave one zero byte, which is a torn write.

# Reviews

## 2027-01-06, at 7ae994c (after `replace`)
No bug found.

### Tried
- 757,000 drawn operations against a new model of SPEC.md, with batches, replacements, odd names, bad lines, halts and torn tails. Every answer, and every byte of `base` and `log`, matched.
- 4,000 forged `batch` records with right CRCs. Only those that a commit could have written opened.
- 200 kills during a replacement of 20,000 recipes and a checkpoint, and 20 writes refused partway. Each replacement was whole or absent, and none that was answered was lost.
- Links, odd and nested folders, missing rights, closed streams, a line of 100 MB, the program's output as its input, and README.md's library example.
- The speed of small batches, previews and replacements among 100,000 recipes, both deep and wide.

### For the owner to decide
SPEC.md allows each of these or is silent, but each could hurt a user. All were seen. The worst is first.

1. **A second opening can lose an answered change with no warning.** Send `ingredient egg 1 2 3 4`, `recipe mix 1 egg=1`, `compute 1` and `checkpoint`, and close. Open the folder in run A. In run B, `ingredient egg 9 9 9 9` answers `changed 1`. In A, `ingredient oil 5 5 5 5` answers `changed 0`. On reopening, B's change is gone, and `label mix` is `current mix 1 2 3 4`. SPEC.md leaves this to the caller, but NOTES.md says that A fails with `storage`, which is only so if `log` had records. Even then, if B checkpoints and then A does, A puts its older `base` in place before it fails, and B's change is lost. Should opening take a lock?
2. **Restoring a backup during a run can go unnoticed.** With a shorter `log` copied over the open one, the next change is answered, and the folder then opens as `damaged log`. With the folder moved away and another put in its place, `checkpoint` overwrites the other's `base`, and empties the moved one's `log`.
3. **Two kinds of damage open without a word.** If the LF that ends `log` is altered, the last record is cut off as a torn write (R11): an answered change of `egg` went, and the old label of `mix` was `current` again. If `base` is deleted just after a checkpoint, the folder opens as empty.
4. **The first `base` doesn't get `log`'s permissions.** After `chmod 600 log`, the first checkpoint wrote every recipe to a `base` with mode 644.
5. **The largest replacements are slow,** as README.md says. For 100,000 recipes with 200 parts each, `replace` took 12 to 16 seconds and 5 to 10 GB, and reopening then took 27 to 41 seconds. With 50 parts each, they took 3 and 7 seconds. Is that "seconds at most"?
6. **`replace` has refusals that the ticket doesn't** (R20, and the open questions in NOTES.md). A recipe with 600,000 g each of OLD and NEW gives `error malformed` for a well-formed line, and nothing says which recipe it is. A NEW that contains OLD gives `error cycle`.

## 2027-01-06, at 8986ad4 (a second look at the same code)
No bug found.

### Tried
- 2,398 runs of the built program, each with a real system call made to fail, or a kill at one, through opening, a change, `compute`, `checkpoint`, `replace` and `commit`. Every answer was right, and each folder reopened with every answered change, and the unanswered one whole or absent. No power cut was tried.
- Which NAME goes with `error cycle`, which isn't proved: 23,545 drawn batches with cycles all matched a plain search.
- 4,507 lines, some around the length limit and the size of a read, sent in odd pieces through blocking and non-blocking pipes. Also a slow reader, and signals during `compute` and in an open batch.
- A log of 4.4 GB with a torn end, SEQs around 2^31, 2^32, 2^53 and 2^63, and a recipe of 200 parts with the most GRAMS and the largest values.
- Limits on open files and on file size, files with another owner, a sticky folder, a system that can't flush folders, and folder names that aren't UTF-8.
- Backups taken during and between runs, and the time to reopen after many edits, made singly and in batches.

### For the owner to decide
SPEC.md allows each of these or is silent, but each could hurt a user. All were seen. The worst is first, and the six above are still open. "The pantry" is a folder that was sent `ingredient egg 1 2 3 4`, `recipe mix 1 egg=1` and `compute 1`.

1. **A "torn write" can be any length, so damage can silently take many answered changes.** This goes beyond item 3 above. Send the pantry `ingredient egg 9 9 9 9` and 20 more changes, and overwrite those 21 records with zero bytes, as a bad disk might. It opens, and `label mix` is `current mix 1 2 3 4`. With every LF turned into a CR, opening empties the whole `log`. So does a mistyped DIR whose unrelated `log` has no LF. R11 asks for this. Should a tail that can't be the start of one record be damage?
2. **Two ordinary ways to back up a folder go wrong,** and README.md doesn't say how to do it.
   - Checkpoint the pantry, and change `egg`. Copy `base`, checkpoint again, and then copy `log`. The copy opens with `current mix 1 2 3 4`, though the change was answered before the copying began.
   - Checkpoint the pantry, close it, and take a snapshot by `cp -al`. Opening doesn't copy an empty `log`, so the two folders go on sharing it: after `remove mix` in the snapshot, the original answers `label mix` with `error missing`. If the original gets a change, a checkpoint and a `compute` instead, the snapshot is `damaged log`.
3. **Reopening can take over a minute for a log of a few MB,** by the cost of a new sub-recipe that README.md names. Build a chain from the top: store `egg` and `recipe r0 1 egg=1`, then `recipe r1 1 egg=1` and `recipe r0 1 r1=1`, and so on. With that log written by a script, each opening took 3 seconds for 10,000 recipes, 12 for 20,000, and about 60 to 90 for 40,000. After a checkpoint it took 0.1. Real recipes hardly nest like that, so it isn't counted as a bug, but SPEC.md puts no limit on depth.
4. **Opening flushes DIR's parent, and fails with `folder` if that fails.** With an I/O error or "no space" for that one flush, the pantry exits 2 and answers no query, though it exists and can be read. SPEC.md names no word for this. Should it be `storage`, or a query-only run?
5. **Replacing a file passes over its protection and its owner.** `checkpoint` replaces a `base` with mode 444, though a write-protected `log` is left alone. And a run that only sent `label mix`, with no right to give files away, became the owner of a group-writable `log` that was someone else's.

# Reviews

## 2027-01-06, at 7ae994c (after `replace`)
No bug found.

### Tried
- 757,000 drawn operations against a new model of SPEC.md, with batches, replacements, odd names, bad lines, halts and torn tails. Every answer, and every byte of `base` and `log`, matched.
- 4,000 forged `batch` records with right CRCs. Only those that a commit could have written opened.
- 200 kills during a replacement of 20,000 recipes and a checkpoint, and 20 writes refused partway. Each replacement was whole or absent, and none that was answered was lost.
- Links, odd and nested folders, missing rights, closed streams, a line of 100 MB, the program's output as its input, and README.md's library example.
- The speed of small batches, previews and replacements among 100,000 recipes, both deep and wide.

### For the owner to decide
SPEC.md allows each of these or is silent, but each could hurt a user. All were seen. The worst is first.

1. **A second opening can lose an answered change with no warning.** Send `ingredient egg 1 2 3 4`, `recipe mix 1 egg=1`, `compute 1` and `checkpoint`, and close. Open the folder in run A. In run B, `ingredient egg 9 9 9 9` answers `changed 1`. In A, `ingredient oil 5 5 5 5` answers `changed 0`. On reopening, B's change is gone, and `label mix` is `current mix 1 2 3 4`. SPEC.md leaves this to the caller, but NOTES.md says that A fails with `storage`, which is only so if `log` had records. Even then, if B checkpoints and then A does, A puts its older `base` in place before it fails, and B's change is lost. Should opening take a lock?
2. **Restoring a backup during a run can go unnoticed.** With a shorter `log` copied over the open one, the next change is answered, and the folder then opens as `damaged log`. With the folder moved away and another put in its place, `checkpoint` overwrites the other's `base`, and empties the moved one's `log`.
3. **Two kinds of damage open without a word.** If the LF that ends `log` is altered, the last record is cut off as a torn write (R11): an answered change of `egg` went, and the old label of `mix` was `current` again. If `base` is deleted just after a checkpoint, the folder opens as empty.
4. **The first `base` doesn't get `log`'s permissions.** After `chmod 600 log`, the first checkpoint wrote every recipe to a `base` with mode 644.
5. **The largest replacements are slow,** as README.md says. For 100,000 recipes with 200 parts each, `replace` took 12 to 16 seconds and 5 to 10 GB, and reopening then took 27 to 41 seconds. With 50 parts each, they took 3 and 7 seconds. Is that "seconds at most"?
6. **`replace` has refusals that the ticket doesn't** (R20, and the open questions in NOTES.md). A recipe with 600,000 g each of OLD and NEW gives `error malformed` for a well-formed line, and nothing says which recipe it is. A NEW that contains OLD gives `error cycle`.

# labels

A library that keeps ingredients, nested recipes and their nutrition labels in a folder, and a command that drives it. A change makes every label that depends on it stale in the same durable step, so a crash can't bring an old label back. SPEC.md has the operations and the file formats, and NOTES.md what was decided where it's silent.

## Running it
`stet build` writes the driver to tmp/main. It takes a folder, and answers one line for each line of input.

    $ tmp/main tmp/pantry <<END
    ingredient egg 600000 10000 0 300
    recipe mix 200 egg=100
    label mix
    compute 9
    label mix
    END
    changed 0
    changed 1
    stale mix
    computed 1 left 0
    current mix 300000 5000 0 150

## Batches
Changes that belong together go between `begin` and `commit`, and are stored all at once or not at all. `preview` shows which labels they would alter or add. `commit` takes the number of changes, so that a mistyped line can't go unnoticed.

    $ tmp/main tmp/pantry <<END
    begin
    remove egg
    recipe mix 200 yolk=100
    ingredient yolk 1400000 27000 0 100
    preview
    commit 3
    END
    begun
    staged
    staged
    staged
    preview mix=700000,13500,0,50
    changed 1

The order of the changes doesn't matter. A refused batch stays open, so you can stage what it lacks. To replace a change that's staged, `abort` and begin again.

An older version of the program reports a log that has a batch as damaged. Send `checkpoint` before you go back to one.

## Replacing a part
`replace OLD NEW` gives NEW to every recipe that has OLD as a direct part, with the same grams. A recipe that has both gets one part with their sum. The rewritten recipes are stored all at once, as a batch's record, and OLD stays stored until you remove it.

    $ tmp/main tmp/pantry <<END
    ingredient aquafaba 75000 200 0 400
    replace yolk aquafaba
    show mix
    remove yolk
    END
    changed 0
    changed 1
    recipe mix 200 aquafaba=100
    removed

It's refused with `batch` while a batch is open, and with `missing` if either name isn't stored. It's also refused, and no recipe is rewritten, if the result couldn't be stored:
- `malformed`: some recipe's two parts would add up to more than 1,000,000 g.
- `count`: more than 1,000,000 recipes have OLD.
- `cycle`: NEW contains OLD, directly or not. Take OLD out of NEW first.

## One opening at a time
While a folder is open, even in a query-only run, another opening fails at once and touches nothing. The driver says `busy` and exits 2, and `labels.open` fails with `:busy`, in the same process too. Closing, `halt`, a kill, a failed opening and a `storage` failure each free the folder, and there's no lock file to clean up.

This rests on the system's lock on the folder itself (`flock`). Where a disk has none, or the system refuses it, the folder opens anyway, and on NFS or SMB it may only keep out runs on the same machine. There you have to keep a second opening out yourself, as it can lose answered changes.

## Crashes and damage
A crash can leave the start of a record at the end of `log`, which the next opening cuts off silently. As far as it goes, such a torn write is eight lowercase hexadecimal digits, a space, and then only `a-z`, `0-9`, space, `-`, `=` and `;`, and a zero byte may stand in any place. Anything else after the last LF is `damaged log`. A damaged folder is reported and left just as it is.

Damage that fits this form, such as zeroed last records, can't be told from a torn write. It's still cut off silently, with any answered changes that were in it.

## Backing up and restoring
Copy the whole folder, and only while it's closed. `base` and `log` only make sense together, so a copy that's taken during a run can silently lack answered changes. To restore, close the folder, and put the whole backup in its place. Don't copy single files back, or copy over files that are there.

A copy by hard links (`cp -al`) will do, and nothing that the program does in either folder alters the other. The first one to be opened gets a `log` of its own, or is query-only if there's no room or no right for that.

## Keeping recipes private
The first checkpoint gives `base` the permissions of `log`, and later ones keep those of the previous `base`. So once both files exist, `chmod` both.

## Query-only runs
Opening copies a log that has records, in case an earlier run's flush failed, and one that has another hard link. A run is query-only if there's no room or no right to make that copy, or no right to write or create `log`, as in an archived folder or on a read-only disk.

`label`, `pending`, `users` and `show` then work as usual, and so do refusals, `begin`, staging, `preview` and `abort`. Any other change, `replace`, `compute` or `commit` fails with `storage`, even one that would answer `unchanged`. The queries may show a change that was never answered, and that a power cut can still take away.

To get out of it, reopen and send `checkpoint`. That needs the right to write the folder and `log`, but only room for what's stored now. Once it succeeds, the run is ordinary. Reopening is enough if you've made room for the copy, or given the missing rights.

Opening still fails with `storage` if it has to delete a `base.new` or cut `log`, and can't. So open a folder once after a crash, before you archive it.

## Calling the library
src/labels.stet has a call for each operation. From a file beside it:

```stet
import ./food { Part, Recipe, Values }
import ./labels

fn main() {
  var store = labels.open("pantry")
  _ = store.set_ingredient("egg", Values { energy: 600_000, fat: 10_000, sugars: 0, salt: 300 })
  _ = store.set_recipe("mix", Recipe.new(200, [Part { name: "egg", grams: 100 }]))
  _ = store.compute(9)
  if store.label("mix") is :computed(:values(values)) { Console.print("{values.fat} mg of fat") }
  store.close()
}
```

The calls for a batch are `begin()`, `preview()`, `commit(count)` and `abort()`. While one is open, `set_ingredient`, `set_recipe` and `remove` return `:staged`. A refusal that names a change is a `Fault { refusal, name }`, from src/batch.stet.

`replace(old_part, new_part)` returns `:changed(k)` or `:unchanged`, and is never staged.

In a query-only run, a change fails with `:storage(:query_only(cause))`. As after any `storage`, open the folder again before the next call.

The spec's limits are in the types, so check outside data with `Name.of`, `Grams.of` and the like.

## What's proved
The R and P numbers are SPEC.md's rules and promises. All of the proofs have two limits:
- They hold for every call that returns. That a call ends, and doesn't panic, is only tested.
- They stop at the calls that read and write files. So it's only tested that a folder opens to the state that it was closed in, and that a crash leaves a change, a batch (P8) or a replacement (P12) whole or absent.

**The rules, in memory**
- A name's affected recipes are exactly those with a chain of parts leading to it, in ascending order without repeats (P1, `Graph.affected`).
- A label's values are rounded as R6 says, and it's impossible exactly when R7 says so (P2, `nutrition.label`).
- The cycle check allows exactly the parts that leave no recipe reaching itself (P3, `cycles.allows_recipe`).
- The next recipe is the least stale one that has no stale part, and there's one whenever anything is stale (P4, `Schedule.next`).
- A recipe's label is shown only if none of its parts is stale, and it's then the one that their values give now (`Index.status`).
- No recipe contains itself, or a part that doesn't exist.
- Replaying a `recipe` record only visits the recipes that contain it if it gains another recipe as a part, or goes stale (`Index.set_recipe`). Making that change always visits them all, to count K.

**The library's calls** (`Store`), where a change is one that's made with no batch open
- A change is refused exactly when R5 says so, with the first error that applies. `Recipe.new` gives `malformed` for no parts or more than 200, and `repeat` for a part named twice. Otherwise it keeps the parts that it's given.
- A change that's refused, or answers `unchanged`, alters nothing, and uses no file.
- Any other is answered only after its one record has been written and flushed. It makes stale exactly the recipes that R2 names, K counts those, and every other name stays as it was. A removal makes nothing stale.
- In an ordinary run, `compute` does COUNT recipes, or all that are stale if that's fewer, in R8's order, and its two counts are right. It flushes one record for each, with the label that's then shown, and changes nothing else.
- `label`, `pending`, `users` and `show` answer with what's stored, in a query-only run too.
- In a query-only run, every `compute` and every change that isn't refused fails with `storage` and the cause, and adds no record. `checkpoint` is still tried, and the run is ordinary once one succeeds, and no sooner.
- Otherwise a change or a `compute` only fails with `storage` if an append failed. After either failure, or a failed checkpoint, every call but `close` fails.

**Batches** (`Store`)
- `begin`, staging, `preview` and `abort` use no file, and change nothing but the open batch (P9). Staging adds just its change, and fails with `repeat` exactly when that name is staged. `compute` and `checkpoint` leave the batch as it is.
- `commit` and `preview` are refused exactly when R15 says so, with the first error that applies, and then change nothing. For `kind`, `missing` and `used`, NAME is the least that has the error. Which NAME goes with `cycle` is only tested.
- A commit leaves out the changes that it finds to be stored already, and answers `unchanged` exactly when none remains. Finding them is only tested.
- Otherwise it appends one record, of just the remaining changes, and answers `changed` only after that's flushed. Every staged change is then stored.
- It makes stale exactly the recipes that R16 names for the remaining changes, K counts those, and every other name stays as it was. Replaying the record does the same.
- A preview lists, in name order, exactly the recipes whose labels would differ between computing everything now and computing everything after the commit, with the later figures (P10, `preview.is_preview`).
- In a query-only run, a commit that isn't refused fails with `storage`, and adds no record.

**Replacing a part** (`Store.replace`)
- It's refused exactly when R20 says so, with the first error that applies, and answers `unchanged` exactly when the names are the same or no recipe has OLD. Either way it alters nothing, and uses no file.
- After `changed`, no recipe has OLD as a direct part, and each recipe's grams add up to what they did before (P11). In each one that had OLD, NEW has gained just those grams, and the yield and the other parts are as they were. Nothing else that's stored changes.
- It appends at most one record, which has all the rewritten recipes and no others, and answers `changed` only after that's flushed. It makes stale exactly the recipes that R19 names, and K counts those. Replaying the record is allowed, and does the same.
- In a query-only run, one that isn't refused fails with `storage`, and adds no record. Otherwise it only fails with `storage` if its append failed, or an earlier call failed so.

**Opening and keeping a folder**
- Opening asks for an exclusive lock before it reads or touches anything in the folder, and goes no further if the system says that it's taken. A `Store` keeps its lock until it's closed or meets a `storage` failure, and no longer. That the system's lock keeps others out, and that a crash frees it, is only tested (P13).
- The log is only opened to be cut, added to or emptied once it's been found to have no other hard link, or has been replaced. Counting its links is only tested, and so is that no copy is ever altered (P14).

**The records**
- Every body is written with the spec's fields, and only that text is read as that body (`syntax.parse_body`).
- A record is one line, which reads back as the SEQ and the body that were written (`records.record_reads_back`).
- An append writes that line at the log's end, with the next SEQ, and then flushes it. That opening finds the right end and SEQ is only tested.
- Replaying a body is allowed exactly when R12's conditions hold, and then does what the call that wrote it did (`Index.replay`). One condition is only tested: that a `batch` body has no change that's stored already.
- Opening fails if a replay isn't allowed, and deletes `base.new` or opens the log for writing only after it has read both files. That it replays every record after the base is only tested.
- A run starts as ordinary only if opening could open the log for writing. If the log keeps any records, opening must also have replaced it with a flushed copy. It doesn't replace or cut a log that it found write-protected. What the copy holds is only tested, and so is which of the system's errors count as having no room or no right.
- The order that's worked out for a base's recipes is the spec's, so each comes once, after its parts (`schedule.parts_first`).
- A checkpoint hands all that's stored, and the last SEQ, to `base.save`. That replaces `base` only after a flush, and the log is emptied only after that. That the new `base` has all of it, in the spec's order, is only tested.

## What's checked at run time
- A name or a number that's past the spec's limits can't be given to the library, as its type refuses it.
- Opening checks each CRC and SEQ, and compares `base` with the one that its contents would be saved as.

## What's only tested
- The driver: parsing its input (only a change in a record's form is proved to be read right), the text of the answers, and the exit codes. It's compared with a plain model across closes, halts, checkpoints, batches and replacements (P6).
- The bytes of the files, including the CRC and the rest of a base's layout. They're compared with the model's after each of those runs and each simulated crash, and large bases with ones that a script writes. The model's bases are also loaded with each line moved or repeated.
- Recovery: splitting a file into lines, the sequence of SEQs, finding the log's end, and copying the log. Kills, power cuts and failing disks are simulated, with single changes, a batch (P8) and replacements (P12), and the built program is killed on a real disk (P5). The last record is cut at every byte, even if it's a batch or a replacement (P7), and each byte of both files is damaged in turn. Every byte is tried at each of the first twelve places of a torn end.
- That an answered change survives whichever flushes failed before, and however full the disk was. A thousand histories of those faults, missing rights and power cuts are simulated with single changes, a thousand with batches, and a thousand with replacements.
- Write-protected folders and logs are simulated with every state of the log, and tried on a real disk. A read-only disk is only imitated, by the errors that it gives.
- Second openings are simulated with every state of the log, every way for the first run to end, and at each of its file operations. Work beside a copy by hard links is simulated with kills, power cuts, failing disks and missing rights. Both are also tried on a real disk.
- The permissions of a new `base` and of a copied `log`, wherever a simulated run stops.
- Size. The scripts use 100,000 recipes, both deep and wide. Tried by hand, a checkpointed chain of a million opens in about 2 seconds and takes about 600 MB. Until the next checkpoint, each opening spends a few milliseconds on every change of an ingredient that 100,000 recipes have as a part.
- The time to open a log in which recipes gain sub-recipes. A script links chains of 40,000 from the top, from the bottom, from both ends and at random, singly and in batches, and each opens in under a second. Such a record is quick if few recipes contain the changed one, or its new part contains few. With 20,000 on both sides, each takes about 4 milliseconds, until the next checkpoint.
- The speed of batches. A script previews, commits and reopens batches of 100,000 changes, each in about a second or less, and compares reopening 10,000 small batches with reopening their changes singly. Tried by hand, a batch of a million nested recipes takes 6 to 10 seconds and about 1 GB, and one of 100,000 recipes with 200 parts each takes 13 to 21 seconds and up to 6.5 GB.
- The speed of `replace`. A script replaces a part of 100,000 small recipes, in under a second, and of a million, in a few seconds. Tried by hand, 100,000 recipes with 200 parts each take 10 to 16 seconds and 5 to 9 GB, depending on the length of the names, and reopening then takes 25 to 36 seconds until the next checkpoint.

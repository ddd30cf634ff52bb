# labels

This is a library for a food maker's label software. It keeps ingredients, nested recipes and their nutrition labels in a folder. When an ingredient or a recipe changes, every label that depends on it becomes *stale* in the same durable step, and isn't shown again until it has been recomputed. So not even a crash can bring an old label back.

A small command, the *driver*, offers the library's operations as lines of text. SPEC.md has every operation and the file formats, and NOTES.md has what was decided where the spec is silent.

## Computing a label
Run `stet build` in the project's folder, which writes the driver to tmp/main. The driver takes the folder to keep its data in, creates it if it's absent, and answers each line of input with one line.

    $ tmp/main tmp/pantry <<END
    ingredient egg 600000 10000 0 300
    recipe mix 200 egg=100
    label mix
    compute 9
    label mix
    END
    changed 0
    changed 1
    stale mix
    computed 1 left 0
    current mix 300000 5000 0 150

The four numbers of an ingredient or a label are its energy in joules, and then its fat, sugars and salt in milligrams, all per 100 g. So 100 g of this egg has 600 kJ, 10 g of fat, no sugars and 0.3 g of salt.

A recipe gives its weight in grams after cooking, and then the grams of each part, which may be an ingredient or another recipe. Here 100 g of egg makes 200 g of mix, so the mix's figures are half the egg's.

The number after `changed` counts the recipes whose labels the change affects. `compute 9` works out up to nine stale labels, and says how many it did and how many are left.

The next two examples carry on in the same folder.

## Changing several things at once
Changes that belong together go between `begin` and `commit`. Such a *batch* is stored all at once or not at all, and its order doesn't matter. `preview` shows the labels that it would alter or add. `commit` takes the number of changes, so that a mistyped line can't go unnoticed.

    $ tmp/main tmp/pantry <<END
    begin
    remove egg
    recipe mix 200 yolk=100
    ingredient yolk 1400000 27000 0 100
    preview
    commit 3
    END
    begun
    staged
    staged
    staged
    preview mix=700000,13500,0,50
    changed 1

A refused batch stays open, so you can stage what it lacks. To correct a change that's staged, send `abort` and begin again.

## Replacing a part
`replace OLD NEW` gives NEW to every recipe that has OLD as a direct part, with the same grams. A recipe that has both gets one part with their sum. The recipes are rewritten all at once, and OLD stays stored until you remove it.

    $ tmp/main tmp/pantry <<END
    ingredient aquafaba 75000 200 0 400
    replace yolk aquafaba
    show mix
    remove yolk
    END
    changed 0
    changed 1
    recipe mix 200 aquafaba=100
    removed

If NEW contains OLD, the answer is `error cycle`, so take OLD out of NEW first. If some recipe's two parts would add up to more than 1,000,000 g, it's `error malformed`. R20 in SPEC.md lists the other refusals.

## Calling the library
src/labels.stet has a call for each operation. This program does what the first example did. Save it as src/example.stet, and after `stet build` has made tmp/, run it with `stet run src/example.stet`. It prints `5000 mg of fat`.

```stet
import ./food { Part, Recipe, Values }
import ./labels

fn main() {
  var store = labels.open("tmp/kitchen")
  _ = store.set_ingredient("egg", Values { energy: 600_000, fat: 10_000, sugars: 0, salt: 300 })
  _ = store.set_recipe("mix", Recipe.new(200, [Part { name: "egg", grams: 100 }]))
  _ = store.compute(9)
  if store.label("mix") is :computed(:values(values)) { Console.print("{values.fat} mg of fat") }
  store.close()
}
```

A call that's refused fails with a `Refusal` (src/food.stet), or with a `Fault` (src/batch.stet) if it names one of a batch's changes. Trouble with the folder is a `Failure` (src/failures.stet). After a `storage` failure, even one for being in a query-only run, any open batch is lost, and every call fails until you open the folder again.

The spec's limits are in the types, so check outside data with `Name.of`, `Grams.of` and the like.

## Looking after a folder
A folder holds two files. Each change is added to `log`, and the operation `checkpoint` moves them all into `base`, so that the folder opens sooner and takes less room.

### Backing up and restoring
Copy the whole folder, and only while it's closed. `base` and `log` only make sense together, so a copy that's taken during a run can silently lack answered changes. To restore, close the folder, and put the whole backup in its place. Don't copy single files back, or copy over files that are there.

A copy by hard links (`cp -al`) will do, and nothing that the program does in either folder alters the other. The first one to be opened gets a `log` of its own, or is query-only if there's no room or no right for that.

After a crash, open a folder once before you archive it, since a write-protected one fails with `storage` if it still needs tidying. Send `checkpoint` before you go back to a version of the program that has no batches, as it takes a logged batch or replacement for damage.

### Keeping recipes private
The first checkpoint gives `base` the permissions of `log`, and later ones keep those of the previous `base`. So once both files exist, `chmod` both. A `log` that was deleted by hand comes back with default permissions, even beside a private `base`.

### Query-only runs
Opening copies a `log` that has records or another hard link. If there's no room or no right to do that, or no right to write `log` at all, the run is *query-only*. Queries and previews then work as usual, but whatever would store something fails with `storage`. The queries may show a change that was never answered, and that a power cut can still take away.

To get out of it, make room or give the missing rights, and reopen. If you can't make room for the copy, reopen and send `checkpoint`, which only needs room for what's stored now.

## Limits that you should know
- **A folder has one opening at a time.** A second one fails with `busy`, and there's no lock file to clean up after a crash. This rests on the system's lock (`flock`). Where that's missing or refused, the folder opens anyway, and on NFS or SMB it may only keep out runs on the same machine. There you have to keep a second opening out yourself, as it can lose answered changes.
- **Some damage can't be noticed.** A damaged folder is reported and left as it is. But opening silently cuts off an end of `log` that looks like an interrupted write, and zeroed last records look like one, even if they were answered. A deleted file can go unnoticed too.
- **Opening replays all of `log`, so checkpoint after heavy work.** Replaying a new sub-recipe is slow with very many recipes both above and below it, at about 4 milliseconds a record with 20,000 on each side. A change to an ingredient that 100,000 recipes have as a part also takes a few milliseconds to replay.
- **Everything is held in memory.** A checkpointed chain of a million recipes opens in about 2 seconds, and takes about 600 MB. A batch or a replacement of 100,000 small recipes takes about a second. With 200 parts each, it takes 10 to 21 seconds and up to 9 GB, and reopening can take over half a minute until the next checkpoint.

## What's proved, and what's only tested
`stet prove --thorough` checks the proofs, and `stet test --thorough --scripts` runs the tests. The tests in src/tests/ have a file for each subject, and the scripts in test/ try the built driver on a real disk.

The proofs are about the library's calls on an open folder, and hold for every call that returns. They stop where the system is asked to read or write a file. These things are **proved**:
- **Labels are right.** A recipe's label is only shown as current if it's what its parts give now, rounded as the spec says. It's impossible exactly when a part is, or a figure would pass its cap.
- **No affected recipe is missed.** A change makes stale exactly the recipes that it alters or that contain what it alters, and `users` lists exactly those that contain a name. `compute` does as many stale labels as it's asked for, or all that there are, in the spec's order.
- **Recipes stay sound.** None contains itself, or a part that doesn't exist. A change, a batch or a replacement is refused exactly when the spec says so, and then alters nothing. Which name is blamed for a batch's cycle is only tested.
- **A change is flushed before it's answered.** Whatever a change, a batch or a replacement alters goes into one record, and replaying that record has the same effect. A query-only run adds no record until a checkpoint has succeeded.
- **A preview tells the truth.** It lists exactly the labels that committing would alter or add, with their new figures. Staging and previewing store nothing. A commit stores every staged change that it doesn't find to be stored already, but finding those is only tested.
- **A replacement loses nothing.** Afterwards no recipe has the old part, and each recipe's grams add up to what they did before.

Some things are **checked as the program runs**. The types refuse a name or a number that's past the spec's limits, and opening checks each record's checksum and sequence number.

The rest is **only tested**:
- **Answered changes survive, and none is stored in part.** Kills, power cuts, failed flushes, full disks and missing rights are simulated, and the built driver is killed on a real disk. No real power cut or read-only disk has been tried.
- **The driver follows the spec, and a folder reopens as it was left.** The driver's answers and the bytes of both files are compared with a plain model's, across halts and checkpoints.
- **Damage is reported, and an interrupted write is cut off.** Each byte of both files is damaged in turn, and the last record is cut at every byte.
- **A second opening is kept out, backups stay as they were, and new files get the right permissions.** All three are simulated, and the first two are also tried on a real disk.
- **Calls end, don't panic, and are fast enough.** The scripts use 100,000 recipes, both deep and wide. The timings above were taken by hand.

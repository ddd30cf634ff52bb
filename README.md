# labels

A library that keeps ingredients, nested recipes and their nutrition labels in a folder, and a command that drives it. A change makes every label that depends on it stale in the same durable step, so a crash can't bring an old label back. SPEC.md has the operations and the file formats, and NOTES.md what was decided where it's silent.

## Running it
`stet build` writes the driver to tmp/main. It takes a folder, and answers one line for each line of input.

    $ tmp/main tmp/pantry <<END
    ingredient egg 600000 10000 0 300
    recipe mix 200 egg=100
    label mix
    compute 9
    label mix
    END
    changed 0
    changed 1
    stale mix
    computed 1 left 0
    current mix 300000 5000 0 150

## Calling the library
src/labels.stet has a call for each operation. From a file beside it:

```stet
import ./food { Part, Recipe, Values }
import ./labels

fn main() {
  var store = labels.open("pantry")
  _ = store.set_ingredient("egg", Values { energy: 600_000, fat: 10_000, sugars: 0, salt: 300 })
  _ = store.set_recipe("mix", Recipe.new(200, [Part { name: "egg", grams: 100 }]))
  _ = store.compute(9)
  if store.label("mix") is :computed(:values(values)) { Console.print("{values.fat} mg of fat") }
  store.close()
}
```

The spec's limits are in the types, so check outside data with `Name.of`, `Grams.of` and the like.

## What's proved
These hold of the data in memory, for every call that returns.
- A name's affected recipes are exactly those with a chain of parts leading to it, in ascending order without repeats (P1, `Graph.affected`).
- A label's values are rounded as R6 says, and it's impossible exactly when R7 says so (P2, `nutrition.label`).
- The cycle check allows exactly the parts that leave no recipe reaching itself (P3, `Graph.allows`).
- The next recipe is the least stale one that has no stale part, and there's one whenever anything is stale (P4, `Schedule.next`).
- A recipe's label is shown only if none of its parts is stale, and it's then the one that their values give now (`Index.status`).
- A change makes stale exactly the recipes that R2 names. One that's refused or unchanged alters nothing (`Index`).
- No recipe contains itself, or a part that doesn't exist.

Of the files, only the order of some calls is proved. Appending a record succeeds only after a write and a flush, `base` is replaced only after a flush, and a checkpoint empties the log only after that.

## What's only tested
- Parsing, the text of the answers, the count K and which error comes first. The driver is compared with a plain model across closes, halts and checkpoints (P6).
- What's in the files, and recovery from them. Kills, power cuts and failing disks are simulated, and the built program is killed on a real disk (P5). The last record is cut at every byte (P7), and each byte of both files is damaged in turn.
- Size. The scripts use 100,000 recipes, both deep and wide. Tried by hand, a checkpointed chain of a million opens in about 2 seconds and takes about 600 MB.

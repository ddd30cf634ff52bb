#!/usr/bin/env python3
"""Runs $PROGRAM on very large batches, and on many small ones in a large folder."""
from harness import batch_body, chain, expect, listing, run, size, write_log

SIZE = size(100_000)


def stage(lines):
    return [("begin", "begun"), *((line, "staged") for line in lines)]


def preview(names, figures):
    return ("preview", " ".join(["preview"] + [f"{name}={figures}" for name in sorted(names)]))


def check_large(folder, names, lines, reordered):
    """Both lists of lines make each of the names out of nothing but egg."""
    count = len(names)
    pending = ("pending", listing("pending", names))
    expect(folder, *stage(lines + ["ingredient egg 1 2 3 4"]), preview(names, "1,2,3,4"), (f"commit {count + 1}", f"changed {count}"))
    expect(
        folder,
        pending,
        *stage(reordered + ["ingredient egg 5 6 7 8"]),
        preview(names, "5,6,7,8"),
        (f"commit {count + 1}", f"changed {count}"),
    )
    expect(folder, *stage([f"remove {name}" for name in names]), ("preview", "preview"), (f"commit {count}", "changed 0"))
    expect(folder, ("users egg", "users"), ("pending", "pending"))


deep = [f"r{depth:07}" for depth in range(SIZE)]
check_large("deep", deep, chain(deep), chain(deep[::-1]))
check_large("wide", deep, [f"recipe {name} 1 egg=1" for name in deep], chain(deep[:1]) + [f"recipe {name} 1 {deep[0]}=1" for name in deep[1:]])


def tangle(layers):
    """Each recipe has all 200 of the layer below."""
    return [f"recipe {name} {len(below)} " + " ".join(f"{part}=1" for part in below) for layer, below in zip(layers, [["egg"]] + layers) for name in layer]


layers = [[f"{layer}-{number:060}" for number in range(200)] for layer in range(SIZE // 10_000)]
check_large("tangled", sum(layers, []), tangle(layers), tangle(layers[::-1]))

# Only the greatest names are on the cycle, and all the others are above it.
ring = chain(deep[::-1])
ring[0] = f"recipe {deep[-1]} 1 {deep[SIZE // 2]}=1"
expect("ring", *stage(ring), (f"commit {SIZE}", f"error cycle {deep[SIZE // 2]}"))

# No COUNT could have committed one more than a million.
million = [f"ingredient i{number:07} 0 0 0 0" for number in range(1_000_001)]
write_log("most", [batch_body(million[1:])])
expect("most", ("show i1000000", million[-1]))
write_log("too-many", [batch_body(million)])
assert run("too-many", []).stderr == "damaged log: line 1\n"


def check_small(folder, stored, batches):
    """Reopening takes about as long as if the changes had been made singly."""
    stored = ["ingredient egg 1 2 3 4", *stored]
    write_log(f"{folder}-singly", stored + [line for lines in batches for line in lines])
    write_log(folder, stored + [batch_body(lines) for lines in batches])
    singly, batched = (expect(name, ("label egg", "current egg 1 2 3 4")) for name in [f"{folder}-singly", folder])
    assert batched < 5 * singly + 2, folder


# A walk down from the first kind of batch, or up from the second, would cross the whole chain.
tops = [deep[-1]] + [f"top{number}" for number in range(10_000)]
on_top = [[f"recipe in-{name} 1 {part}=1", f"recipe {name} 1 in-{name}=1"] for part, name in zip(tops, tops[1:])]
check_small("on-top", chain(deep), on_top)
beneath = [[f"ingredient i{number} 1 2 3 4", f"recipe {deep[0]} 1 i{number}=1"] for number in range(10_000)]
check_small("beneath", chain(deep), beneath)
check_small("hub", chain(deep[:1]) + [f"recipe {name} 1 {deep[0]}=1" for name in deep[1:]], beneath)

# Previewing and committing one don't take longer in a large folder either.
pairs = []
for number in range(300):
    pairs += [*stage([f"recipe new{number} 1 {deep[0]}=1"]), preview([f"new{number}"], "1,2,3,4"), ("commit 1", "changed 1")]
expect("beneath", *pairs)

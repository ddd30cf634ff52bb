#!/usr/bin/env python3
"""Runs each operation of $PROGRAM on very deep, very wide and very tangled recipes."""
import graphlib
import heapq

from harness import expect, file_of, listing, size, write_log

SIZE = size(100_000)


def base_order(recipes):
    """Each time, the least name not yet written whose parts are all written."""
    sorter = graphlib.TopologicalSorter({name: set(parts) - {"egg"} for name, parts in recipes})
    sorter.prepare()
    ready = []
    while sorter.is_active():
        for name in sorter.get_ready():
            heapq.heappush(ready, name)
        least = heapq.heappop(ready)
        sorter.done(least)
        yield least


def check(folder, recipes):
    """Each recipe is a name and its parts, and all of them are made of egg. The last is on top."""
    names = [name for name, _ in recipes]
    lines = [f"recipe {name} {len(parts)} " + " ".join(f"{part}=1" for part in sorted(parts)) for name, parts in recipes]
    repeats = [f"ingredient egg {energy} 0 0 0" for energy in range(1000)]
    labels = [f"label {name} 1 2 3 4" for name in names]

    # The first recipe is edited many times, gaining and losing an ingredient, and is then put back.
    edits = [f"recipe {names[0]} {grams} egg=1" + " salt=1" * (grams % 2) for grams in range(2, 20_000)]
    edits = ["ingredient salt 0 0 0 1", *edits, lines[0], "remove salt"]

    log = repeats[:1] + lines + edits + repeats[1:] + ["ingredient egg 1 2 3 4"] + labels
    write_log(folder, log)

    top = names[-1]
    expect(folder, (f"label {top}", f"current {top} 1 2 3 4"), ("checkpoint", "checkpointed"))

    # Only a base this large is written in several pieces.
    order = list(base_order(recipes))
    line_of = dict(zip(names, lines))
    bodies = [line_of[name] for name in order] + [f"label {name} 1 2 3 4" for name in order]
    with open(f"{folder}/base", "rb") as base:
        assert base.read() == file_of([f"base {len(log)}", "ingredient egg 1 2 3 4", *bodies, "end"]), folder

    expect(
        folder,
        (f"show {top}", lines[-1]),
        *((line, "unchanged") for line in lines),
        ("users egg", listing("users", names)),
        (f"recipe {names[0]} 1 {top}=1", "error cycle"),
        ("remove egg", "error used"),
        ("ingredient egg 5 6 7 8", f"changed {len(names)}"),
        ("pending", listing("pending", names)),
        ("compute 200", f"computed 200 left {len(names) - 200}"),
        (f"remove {top}", "removed"),
    )


# The outermost recipe has the least name, which is the worst order for finding the next one.
deep = [f"r{SIZE - depth:07}" for depth in range(SIZE)]
check("deep", [(name, [part]) for name, part in zip(deep, ["egg"] + deep)])

wide = [f"r{number}" for number in range(SIZE)]
check("wide", [(name, ["egg"]) for name in wide] + [("top", wide[:200])])
check("hub", [("stock", ["egg"])] + [(name, ["stock"]) for name in wide])

# Each recipe has all 200 of the layer below, and names are as long as they may be.
layers = [[f"{999 - layer}-{number:060}" for number in range(200)] for layer in range(SIZE // 10_000)]
check("tangled", [(name, below) for layer, below in zip(layers, [["egg"]] + layers) for name in layer])

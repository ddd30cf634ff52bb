#!/usr/bin/env python3
"""Runs $PROGRAM on very large batches and replacements, and on many small ones in a large folder."""
import os
import subprocess
import time
import zlib

SIZE = int(os.environ.get("SIZE", 100_000))


def write_log(folder, bodies):
    os.mkdir(folder)
    with open(f"{folder}/log", "wb") as log:
        for seq, body in enumerate(bodies, 1):
            covered = f"{seq} {body}".encode()
            log.write(b"%08x %s\n" % (zlib.crc32(covered), covered))


def run(folder, lines):
    return subprocess.run([os.environ["PROGRAM"], folder], input="\n".join(lines), text=True, capture_output=True, timeout=120)


def expect(folder, *pairs):
    """Returns the seconds that the run took."""
    start = time.monotonic()
    ended = run(folder, [line for line, _ in pairs])
    seconds = time.monotonic() - start
    assert ended.returncode == 0, ended.stderr
    for (line, wanted), got in zip(pairs, ended.stdout.splitlines(), strict=True):
        assert got == wanted, (folder, line[:80], wanted[:80], got[:80])
    print(f"{folder}: {len(pairs)} operations in {seconds:.2f} s")
    return seconds


def stage(lines):
    return [("begin", "begun"), *((line, "staged") for line in lines)]


def chain(names):
    return [f"recipe {name} 1 {part}=1" for name, part in zip(names, ["egg"] + names)]


def preview(names, figures):
    return ("preview", " ".join(["preview"] + [f"{name}={figures}" for name in sorted(names)]))


def check_large(folder, names, lines, reordered):
    """Both lists of lines make each of the names out of nothing but egg."""
    count = len(names)
    pending = ("pending", " ".join(["pending"] + sorted(names)))
    expect(folder, *stage(lines + ["ingredient egg 1 2 3 4"]), preview(names, "1,2,3,4"), (f"commit {count + 1}", f"changed {count}"))
    expect(
        folder,
        pending,
        *stage(reordered + ["ingredient egg 5 6 7 8"]),
        preview(names, "5,6,7,8"),
        (f"commit {count + 1}", f"changed {count}"),
    )
    expect(folder, *stage([f"remove {name}" for name in names]), ("preview", "preview"), (f"commit {count}", "changed 0"))
    expect(folder, ("users egg", "users"), ("pending", "pending"))


deep = [f"r{depth:07}" for depth in range(SIZE)]
check_large("deep", deep, chain(deep), chain(deep[::-1]))
check_large("wide", deep, [f"recipe {name} 1 egg=1" for name in deep], chain(deep[:1]) + [f"recipe {name} 1 {deep[0]}=1" for name in deep[1:]])


def tangle(layers):
    """Each recipe has all 200 of the layer below."""
    return [f"recipe {name} {len(below)} " + " ".join(f"{part}=1" for part in below) for layer, below in zip(layers, [["egg"]] + layers) for name in layer]


layers = [[f"{layer}-{number:060}" for number in range(200)] for layer in range(SIZE // 10_000)]
check_large("tangled", sum(layers, []), tangle(layers), tangle(layers[::-1]))

# Only the greatest names are on the cycle, and all the others are above it.
ring = chain(deep[::-1])
ring[0] = f"recipe {deep[-1]} 1 {deep[SIZE // 2]}=1"
expect("ring", *stage(ring), (f"commit {SIZE}", f"error cycle {deep[SIZE // 2]}"))

# No COUNT could have committed one more than a million.
million = [f"ingredient i{number:07} 0 0 0 0" for number in range(1_000_001)]
write_log("most", ["batch " + ";".join(million[1:])])
expect("most", ("show i1000000", million[-1]))
write_log("too-many", ["batch " + ";".join(million)])
assert run("too-many", []).stderr == "damaged log: line 1\n"


def check_small(folder, stored, batches):
    """Reopening takes about as long as if the changes had been made singly."""
    stored = ["ingredient egg 1 2 3 4", *stored]
    write_log(f"{folder}-singly", stored + [line for lines in batches for line in lines])
    write_log(folder, stored + ["batch " + ";".join(sorted(lines, key=lambda line: line.split()[1])) for lines in batches])
    singly, batched = (expect(name, ("label egg", "current egg 1 2 3 4")) for name in [f"{folder}-singly", folder])
    assert batched < 5 * singly + 2, folder


# A walk down from the first kind of batch, or up from the second, would cross the whole chain.
tops = [deep[-1]] + [f"top{number}" for number in range(10_000)]
on_top = [[f"recipe in-{name} 1 {part}=1", f"recipe {name} 1 in-{name}=1"] for part, name in zip(tops, tops[1:])]
check_small("on-top", chain(deep), on_top)
beneath = [[f"ingredient i{number} 1 2 3 4", f"recipe {deep[0]} 1 i{number}=1"] for number in range(10_000)]
check_small("beneath", chain(deep), beneath)
check_small("hub", chain(deep[:1]) + [f"recipe {name} 1 {deep[0]}=1" for name in deep[1:]], beneath)

# Previewing and committing one don't take longer in a large folder either.
pairs = []
for number in range(300):
    pairs += [*stage([f"recipe new{number} 1 {deep[0]}=1"]), preview([f"new{number}"], "1,2,3,4"), ("commit 1", "changed 1")]
expect("beneath", *pairs)


def check_replacement(folder, lines):
    """Each of the lines makes one of `deep` out of nothing but egg, directly or not."""
    write_log(folder, ["ingredient egg 1 2 3 4", "ingredient yolk 5 6 7 8", *lines])
    seconds = expect(folder, (f"replace egg {deep[-1]}", "error cycle"), ("replace egg yolk", f"changed {SIZE}"))
    assert seconds < 20, folder
    expect(folder, ("remove egg", "removed"), ("users yolk", " ".join(["users"] + deep)), ("replace yolk yolk", "unchanged"))


check_replacement("replace-wide", [f"recipe {name} 1 egg=1" for name in deep])
check_replacement("replace-deep", chain(deep))
check_replacement("replace-both", chain(deep[:1]) + [f"{line} yolk=1".replace(" 1 ", " 3 egg=1 ") for line in chain(deep)[1:]])

# One record holds a million recipes, and a log with more in one couldn't be opened again.
write_log("replace-most", ["ingredient a 0 0 0 0", "ingredient b 0 0 0 0", *(f"recipe r{number} 1 a=1" for number in range(1_000_001))])
expect("replace-most", ("replace a b", "error count"), ("users b", "users"), ("remove r0", "removed"), ("replace a b", "changed 1000000"))
expect("replace-most", ("users a", "users"), ("show r1000000", "recipe r1000000 1 b=1"))

#!/usr/bin/env python3
"""Has $PROGRAM replace a part of very many recipes, up to the most that one record holds."""
from harness import chain, expect, listing, size, write_log

SIZE = size(100_000)
NAMES = [f"r{number:07}" for number in range(SIZE)]


def check_replacement(folder, lines):
    """Each of the lines makes one of NAMES out of nothing but egg, directly or not."""
    write_log(folder, ["ingredient egg 1 2 3 4", "ingredient yolk 5 6 7 8", *lines])
    seconds = expect(folder, (f"replace egg {NAMES[-1]}", "error cycle"), ("replace egg yolk", f"changed {SIZE}"))
    assert seconds < 20, folder
    expect(folder, ("remove egg", "removed"), ("users yolk", listing("users", NAMES)), ("replace yolk yolk", "unchanged"))


check_replacement("wide", [f"recipe {name} 1 egg=1" for name in NAMES])
check_replacement("deep", chain(NAMES))
check_replacement("both", chain(NAMES[:1]) + [f"{line} yolk=1".replace(" 1 ", " 3 egg=1 ") for line in chain(NAMES)[1:]])

# One record holds a million recipes, and a log with more in one couldn't be opened again.
write_log("most", ["ingredient a 0 0 0 0", "ingredient b 0 0 0 0", *(f"recipe r{number} 1 a=1" for number in range(1_000_001))])
expect("most", ("replace a b", "error count"), ("users b", "users"), ("remove r0", "removed"), ("replace a b", "changed 1000000"))
expect("most", ("users a", "users"), ("show r1000000", "recipe r1000000 1 b=1"))

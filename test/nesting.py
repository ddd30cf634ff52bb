#!/usr/bin/env python3
"""Has $PROGRAM open logs in which stored recipes gain sub-recipes. Each may take seconds at most."""
import random
import subprocess
import sys

from harness import batch_body, expect, size, write_log

SIZE = size(40_000)
LIMIT = 10  # seconds
slow = []


def check(folder, bodies):
    write_log(folder, ["ingredient egg 1 2 3 4", *bodies])
    try:
        expect(folder, ("label r0", "stale r0"), timeout=LIMIT)
    except subprocess.TimeoutExpired:
        slow.append(folder)


def plain(depth):
    return f"recipe r{depth} 1 egg=1"


def nested(depth):
    return f"recipe r{depth} 1 r{depth + 1}=1"


def check_both_ways(folder, steps):
    """Each step is a few changes, which are logged singly, and then as a batch."""
    check(folder, [line for lines in steps for line in lines])
    check(f"{folder}-batched", [batch_body(lines) for lines in steps])


links = range(SIZE - 1)
check_both_ways("from-top", [[plain(0)]] + [[plain(depth + 1), nested(depth)] for depth in links])

# Each step adds to both ends, so no one direction suits all of a batch.
half = SIZE // 2
check_both_ways("both-ends", [[plain(half)]] + [[plain(half + out), nested(half + out - 1), nested(half - out)] for out in range(1, half + 1)])

# All the recipes are stored first, and are then linked in runs of some length.
stored = [[plain(depth)] for depth in range(SIZE)]
rng = random.Random(1)
for length in [1, 10, SIZE]:
    runs = [links[start : start + length] for start in range(0, len(links), length)]
    steps = [[nested(depth)] for run in runs for depth in rng.sample(run, len(run))]
    check_both_ways(f"down-by-{length}", stored + steps)
    check_both_ways(f"up-by-{length}", stored + steps[::-1])

# Very many recipes have r0 as a direct part, and it keeps getting another sub-recipe.
users = [[f"recipe user{number} 1 r0=1"] for number in range(SIZE)]
check_both_ways("hub", stored + users + [[f"recipe r0 1 r{depth + 1}=1"] for depth in links])

if slow:
    sys.exit(f"over {LIMIT} s: {' '.join(slow)}")

#!/usr/bin/env python3
"""P5 on a real disk: kills $PROGRAM at random moments, and checks what it finds on reopening."""
import random
import subprocess
import time

from harness import PROGRAM, answers, chain

CHAIN = [f"r{depth:02}" for depth in range(20)]
ROUND = ["compute 7", "checkpoint", "compute 99"]

# Each recipe is all egg, so its label has to be the egg's, whose energy counts the changes.
answers("d", ["ingredient egg 0 0 0 0"] + chain(CHAIN))
energy = 0
rng = random.Random(1)
for _ in range(60):
    with open("in", "w") as lines:
        for step in range(1, 1001):
            print(f"ingredient egg {energy + step} 0 0 0", *ROUND, sep="\n", file=lines)
    with open("in") as lines, open("out", "w") as out:
        process = subprocess.Popen([PROGRAM, "d"], stdin=lines, stdout=out)
        time.sleep(rng.uniform(0, 0.06))
        process.kill()
        process.wait()
    with open("out") as out:
        given = out.read().splitlines()

    egg, *labels = answers("d", [f"label {name}" for name in ["egg"] + CHAIN])
    answered = energy + given.count(f"changed {len(CHAIN)}")
    was_changing = len(given) % (1 + len(ROUND)) == 0
    energy = int(egg.split()[2])
    assert answered <= energy <= answered + was_changing, (answered, egg)

    done = sum(label.startswith("current") for label in labels)
    current = [f"current {name} {energy} 0 0 0" for name in CHAIN[:done]]
    assert labels == current + [f"stale {name}" for name in CHAIN[done:]], labels

assert energy > 0, "every run was killed before it did anything"

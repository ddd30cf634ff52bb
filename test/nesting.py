#!/usr/bin/env python3
"""Has $PROGRAM open logs in which stored recipes gain sub-recipes. Each may take seconds at most."""
import os
import subprocess
import sys
import time
import zlib

SIZE = int(os.environ.get("SIZE", 40_000))
LIMIT = 10  # seconds
slow = []


def check(folder, bodies):
    os.mkdir(folder)
    with open(f"{folder}/log", "wb") as log:
        for seq, body in enumerate(["ingredient egg 1 2 3 4", *bodies], 1):
            covered = f"{seq} {body}".encode()
            log.write(b"%08x %s\n" % (zlib.crc32(covered), covered))
    start = time.monotonic()
    try:
        ended = subprocess.run([os.environ["PROGRAM"], folder], input="label r0", text=True, capture_output=True, timeout=LIMIT)
        assert (ended.returncode, ended.stdout) == (0, "stale r0\n"), (folder, ended.stderr)
    except subprocess.TimeoutExpired:
        slow.append(folder)
    print(f"{folder}: {time.monotonic() - start:.2f} s")


def plain(depth):
    return f"recipe r{depth} 1 egg=1"


def nested(depth):
    return f"recipe r{depth} 1 r{depth + 1}=1"


from_top = [[plain(0)]] + [[plain(depth + 1), nested(depth)] for depth in range(SIZE - 1)]
check("from-top", [line for lines in from_top for line in lines])

if slow:
    sys.exit(f"over {LIMIT} s: {' '.join(slow)}")

"""What the scripts share: writing a folder's files, and running and timing $PROGRAM.

The files' bytes are worked out here from SPEC.md, with none of the program's code. Writing a log
directly also saves flushing each record, which would take minutes on some disks.
"""
import os
import subprocess
import time
import zlib

PROGRAM = os.environ["PROGRAM"]


def size(default):
    """How many recipes a script uses. Set SIZE to try another number by hand."""
    return int(os.environ.get("SIZE", default))


def file_of(bodies):
    covered = (f"{seq} {body}".encode() for seq, body in enumerate(bodies, 1))
    return b"".join(b"%08x %s\n" % (zlib.crc32(text), text) for text in covered)


def write_log(folder, bodies):
    os.mkdir(folder)
    with open(f"{folder}/log", "wb") as log:
        log.write(file_of(bodies))


def batch_body(changes):
    return "batch " + ";".join(sorted(changes, key=lambda change: change.split()[1]))


def chain(names):
    """The changes that make the first name out of egg, and each other out of the one before it."""
    return [f"recipe {name} 1 {part}=1" for name, part in zip(names, ["egg"] + names)]


def listing(word, names):
    return " ".join([word] + sorted(names))


def run(folder, lines, timeout=120):
    return subprocess.run([PROGRAM, folder], input="\n".join(lines), text=True, capture_output=True, timeout=timeout)


def answers(folder, lines, timeout=120):
    """Returns the answers of a run that has to succeed."""
    ended = run(folder, lines, timeout)
    assert ended.returncode == 0, (folder, ended.stderr)
    *whole, rest = ended.stdout.split("\n")
    assert rest == "", (folder, rest[:80])
    return whole


def expect(folder, *pairs, timeout=120):
    """Each pair is a line of input and its answer. Returns the seconds that the run took."""
    start = time.monotonic()
    given = answers(folder, [line for line, _ in pairs], timeout)
    seconds = time.monotonic() - start
    for (line, wanted), got in zip(pairs, given, strict=True):
        assert got == wanted, (folder, line[:80], wanted[:80], got[:80])
    print(f"{folder}: {len(pairs)} operations in {seconds:.2f} s")
    return seconds

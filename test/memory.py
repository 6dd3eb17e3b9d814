#!/usr/bin/env python3
"""However well a run packs, and wherever the output goes, `unpack` keeps to the memory that
README.md gives.
"""
import subprocess
import sys
import time
import zlib

from program import PROGRAM, start


def grid(scans, peaks, lightest=100_000, faintest=0, series=""):
    """Yields lines whose masses stay put, and whose strengths are nearly all the same."""
    line = " ".join(f"{lightest + 10 * i}:{faintest if i % 500 else 'S'}" for i in range(peaks))
    for scan in range(scans):
        yield (series + line.replace("S", str(1000 + scan)) + "\n").encode()


def bursts():
    """Yields large scans just when the small ones before them suggest a long batch."""
    for _ in range(3):
        yield from grid(500, 1, series="series=small ")
        yield from grid(150, 20_000)


def checksum(pieces):
    found = 0
    for piece in pieces:
        found = zlib.crc32(piece, found)
    return found


# A child's peak memory counts its parent's too, so each command gets a small parent of its own.
MEASURE = """
import os, resource, sys
assert os.system(sys.argv[1]) == 0
print(resource.getrusage(resource.RUSAGE_CHILDREN).ru_maxrss, file=sys.stderr)
"""


def unpack(command):
    """Returns the text's checksum, and the most bytes that the command held."""
    measured = [sys.executable, "-S", "-c", MEASURE, command]
    process = start(measured, cores=4, stdout=subprocess.PIPE, stderr=subprocess.PIPE)
    time.sleep(0.5)  # A pipe that isn't read lets every queue fill up.
    found = checksum(iter(lambda: process.stdout.read(1 << 16), b""))
    return found, int(process.communicate()[1]) * 1024


COMMANDS = [
    '"$PROGRAM" unpack run.pk -o run.txt && cat run.txt && rm run.txt',
    '"$PROGRAM" unpack run.pk',
    'cat run.pk | "$PROGRAM" unpack',
]

# Each has its most peaks in a scan, its most tracks, its options and its lines.
RUNS = {
    "a grid": (20_000, 20_000, [], lambda: grid(1000, 20_000)),
    "a small grid": (2000, 2000, [], lambda: grid(2000, 2000)),
    "a large grid": (100_000, 100_000, [], lambda: grid(60, 100_000)),
    "a grid of long numbers": (20_000, 20_000, [], lambda: grid(200, 20_000, lightest=10**18)),
    "the longest peaks": (100_000, 100_000, [], lambda: grid(30, 100_000, 10**18, 10**18)),
    "bursts": (20_000, 20_001, [], bursts),
    "tracks with no peaks": (
        50_000,
        50_000,
        ["--max-absence", "1000"],
        lambda: [*grid(2, 50_000), *[b"\n"] * 900],
    ),
}

faults = 0
for name, (peaks, tracks, options, lines) in RUNS.items():
    packing = start([PROGRAM, "pack", "-o", "run.pk", *options], stdin=subprocess.PIPE)
    packing.stdin.writelines(lines())
    packing.stdin.close()
    assert packing.wait() == 0
    expected = checksum(lines())

    # README.md says "about", so there's a quarter to spare.
    limit = 1.25 * (12_000_000 + 250 * (peaks + tracks))
    for command in COMMANDS:
        found, memory = unpack(command)
        assert found == expected
        if memory > limit:
            print(f"{name} took {memory / 1e6:.0f} MB, not {limit / 1e6:.0f}, in {command}")
            faults += 1

sys.exit(faults > 0)

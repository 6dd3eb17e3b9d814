#!/usr/bin/env python3
"""However well a run packs, and wherever the output goes, `unpack` keeps to the memory that
README.md gives. This runs $PROGRAM in an empty folder.
"""
import os
import subprocess
import sys
import time
import zlib

PROGRAM = os.environ["PROGRAM"]
ENVIRONMENT = {**os.environ, "STET_CORES": "4"}


def grid(scans, peaks, lightest=100_000, series=""):
    """Yields lines whose masses stay put, and whose strengths are nearly all 0."""
    line = " ".join(f"{lightest + 10 * i}:{0 if i % 500 else 'S'}" for i in range(peaks)) + "\n"
    for scan in range(scans):
        yield (series + line.replace("S", str(1000 + scan))).encode()


def bursts():
    """Yields large scans just when the small ones before them suggest a long batch."""
    for _ in range(3):
        yield from grid(500, 1, series="series=small ")
        yield from grid(150, 20_000)


def checksum(pieces):
    found = 0
    for piece in pieces:
        found = zlib.crc32(piece, found)
    return found


def read_all(stream):
    return checksum(iter(lambda: stream.read(1 << 16), b""))


def unpack(command):
    """Returns the text's checksum, and the most bytes that the command held."""
    process = subprocess.Popen(command, shell=True, stdout=subprocess.PIPE, env=ENVIRONMENT)
    time.sleep(0.5)  # A pipe that isn't read lets every queue fill up.
    found = read_all(process.stdout)
    _, status, usage = os.wait4(process.pid, 0)
    assert status == 0
    return found, usage.ru_maxrss * 1024


COMMANDS = [
    '"$PROGRAM" unpack run.pk -o run.txt && cat run.txt && rm run.txt',
    '"$PROGRAM" unpack run.pk',
    'cat run.pk | "$PROGRAM" unpack',
]

# Each has its most peaks in a scan, its most tracks, its options and its lines.
RUNS = {
    "a grid": (20_000, 20_000, [], lambda: grid(1000, 20_000)),
    "a small grid": (2000, 2000, [], lambda: grid(2000, 2000)),
    "a large grid": (100_000, 100_000, [], lambda: grid(60, 100_000)),
    "a grid of long numbers": (20_000, 20_000, [], lambda: grid(200, 20_000, lightest=10**18)),
    "bursts": (20_000, 20_001, [], bursts),
    "tracks with no peaks": (
        50_000,
        50_000,
        ["--max-absence", "1000"],
        lambda: [*grid(2, 50_000), *[b"\n"] * 900],
    ),
}

faults = 0
for name, (peaks, tracks, options, lines) in RUNS.items():
    packing = subprocess.Popen([PROGRAM, "pack", "-o", "run.pk", *options], stdin=subprocess.PIPE)
    packing.stdin.writelines(lines())
    packing.stdin.close()
    assert packing.wait() == 0
    expected = checksum(lines())

    # README.md says "about", so there's a quarter to spare.
    limit = 1.25 * (12_000_000 + 250 * (peaks + tracks))
    for command in COMMANDS:
        found, memory = unpack(command)
        assert found == expected
        if memory > limit:
            print(f"{name} took {memory / 1e6:.0f} MB, not {limit / 1e6:.0f}, in {command}")
            faults += 1

sys.exit(faults > 0)

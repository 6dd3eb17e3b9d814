#!/usr/bin/env python3
"""However `pack` is given a text file, and on any number of cores, it refuses one that changes
before it has all been read, and leaves the run cut short.
"""
import itertools
import os
import pathlib
import random
import subprocess
import sys

from program import PROGRAM, start

rng = random.Random(1)

# This packs badly, so a command whose output isn't read has to stop long before the end.
line = " ".join(f"{rng.randrange(10**9) + i * 10**9}:{rng.randrange(10**9)}" for i in range(500))
TEXT = "".join(f"series=s{i} {line}\n" for i in range(800)).encode()
path = pathlib.Path("run.txt")


def write_at(at, data):
    with path.open("r+b") as file:
        file.seek(at)
        file.write(data)


def replace():
    pathlib.Path("new.txt").write_bytes(TEXT + b"1:1\n")
    os.rename("new.txt", path)


CHANGES = {
    "grown": lambda: write_at(len(TEXT), b"1:1\n"),
    "overwritten where it was read": lambda: write_at(0, b"series=t"),
    "overwritten with a bad line": lambda: write_at(len(TEXT) - 5, b"x"),
    "shrunk": lambda: os.truncate(path, len(TEXT) - 5),
    "grown and moved": lambda: (write_at(len(TEXT), b"1:1\n"), os.rename(path, "moved.txt")),
    "replaced": replace,
}

HARMLESS = {
    "moved": lambda: os.rename(path, "moved.txt"),
    "removed": path.unlink,
    "made private": lambda: path.chmod(0o600),
}

# Each has what the shell reads first, and the command.
WAYS = {
    "named": (0, '"$PROGRAM" pack run.txt'),
    "redirected": (0, '"$PROGRAM" pack < run.txt'),
    "redirected both ways": (0, '"$PROGRAM" pack <> run.txt'),
    "redirected and named": (0, '"$PROGRAM" pack /dev/stdin < run.txt'),
    "partly read": (TEXT.index(b"\n") + 1, '{ read -r first; "$PROGRAM" pack; } < run.txt'),
}


def find_fault(way, change, cores):
    skipped, command = WAYS[way]
    path.write_bytes(TEXT)
    os.utime(path, (0, 0))  # So any write changes the time, however coarse the disk's clock is.
    process = start(
        command, cores, shell=True, bufsize=0, stdout=subprocess.PIPE, stderr=subprocess.PIPE
    )
    first = process.stdout.read(1)
    {**CHANGES, **HARMLESS}[change]()
    rest, message = process.communicate(timeout=60)
    unpacked = subprocess.run([PROGRAM, "unpack"], input=first + rest, capture_output=True)

    # A redirected file has no name to look at again.
    if change in HARMLESS or (change == "replaced" and way != "named"):
        if (process.returncode, message, unpacked.stdout) != (0, b"", TEXT[skipped:]):
            return f"it wasn't packed: {message}"
    elif process.returncode != 2 or b"changed" not in message or message.count(b"\n") != 1:
        return f"it gave code {process.returncode} and {message}"
    elif b"cut short" not in unpacked.stderr or not TEXT[skipped:].startswith(unpacked.stdout):
        return "the run isn't the start of the text, cut short"


faults = 0
for way, change, cores in itertools.product(WAYS, [*CHANGES, *HARMLESS], [1, 4]):
    fault = find_fault(way, change, cores)
    if fault:
        print(f"a text that's {way}, and then {change}, with STET_CORES={cores}: {fault}")
        faults += 1

sys.exit(faults > 0)

#!/usr/bin/env python3
"""Whatever kind of stream the output is, and on any number of cores, it gets each scan as soon as
that's ready, and exactly the scans before any bad input.
"""
import itertools
import os
import pathlib
import select
import subprocess
import sys
import threading
import tty

from program import PROGRAM, output_of, start

PATIENCE = 20  # seconds

os.mkfifo("fifo")
os.symlink("/dev/stdout", "link")


def open_stream(kind):
    """Returns the end to read, the end to write, and the command's options."""
    if kind == "named pipe":
        reader = os.open("fifo", os.O_RDONLY | os.O_NONBLOCK)
        return reader, os.open("fifo", os.O_WRONLY), ["-o", "fifo"]
    if kind == "terminal":
        reader, writer = os.openpty()
        tty.setraw(writer)
        return reader, writer, ["-o", os.ttyname(writer)]
    reader, writer = os.pipe()
    names = {"descriptor": f"/dev/fd/{writer}", "/dev/stdout": "/dev/stdout", "link": "link"}
    return reader, writer, ["-o", names[kind]] if kind in names else []


def receive(reader, size):
    """Returns that many bytes, or fewer if the stream ends or stalls."""
    found = b""
    while len(found) < size and select.select([reader], [], [], PATIENCE)[0]:
        try:
            piece = os.read(reader, size - len(found))
        except OSError:  # This is how a terminal ends.
            break
        if not piece:
            break
        found += piece
    return found


def find_fault(command, kind, cores, exchanges, rest):
    """Waits for the answer to each exchange in turn, and then sends the rest, which ends badly."""
    reader, writer, options = open_stream(kind)
    process = start(
        [PROGRAM, command, *options],
        cores,
        stdin=subprocess.PIPE,
        stdout=writer if kind in ("stdout", "/dev/stdout", "link") else subprocess.DEVNULL,
        stderr=subprocess.DEVNULL,
        pass_fds=[writer],
    )
    os.close(writer)
    try:
        for given, expected in exchanges:
            os.write(process.stdin.fileno(), given)
            if receive(reader, len(expected)) != expected:
                return "it held a scan back"

        given, expected = rest
        sender = threading.Thread(target=process.communicate, args=[given])
        sender.start()
        found = receive(reader, len(expected) + 1)
        sender.join(PATIENCE)
        if (found, process.returncode) != (expected, 1):
            return f"it gave {len(found)} of {len(expected)} bytes, and code {process.returncode}"
    finally:
        process.kill()
        process.wait()
        os.close(reader)


def pack(lines):
    """Returns the packed run without the frame that ends it."""
    return output_of("pack", input=b"".join(lines))[:-5]


example = pathlib.Path(__file__).parent.parent / "examples" / "run.txt"
lines = example.read_bytes().splitlines(keepends=True) * 20
lines.insert(1, b"\n")  # An empty scan mustn't be held back either.
faults = 0
for command, kind, cores, (awaited, total) in itertools.product(
    ["pack", "unpack"],
    ["stdout", "/dev/stdout", "link", "named pipe", "descriptor", "terminal"],
    [1, 2, 4],
    [(12, 12), (0, 50), (0, len(lines))],
):
    if (command, kind) == ("pack", "terminal"):  # A packed run isn't meant for one.
        continue

    ends = [*range(1, awaited + 1), total]
    texts = [b""] + [b"".join(lines[:end]) for end in ends]
    packed = [b""] + [pack(lines[:end]) for end in ends]
    given, expected = (texts, packed) if command == "pack" else (packed, texts)
    *exchanges, (last_given, last_expected) = [
        (given[i + 1][len(given[i]) :], expected[i + 1][len(expected[i]) :])
        for i in range(len(ends))
    ]

    # This is neither a line of peaks nor a whole frame.
    fault = find_fault(command, kind, cores, exchanges, (last_given + b"x\n", last_expected))
    if fault:
        print(f"{command} of {total} scans to {kind}, with STET_CORES={cores}: {fault}")
        faults += 1

sys.exit(faults > 0)

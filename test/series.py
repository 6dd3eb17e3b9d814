#!/usr/bin/env python3
"""Series cost little room, time or memory, at their real sizes."""
import pathlib
import random
import resource
import subprocess
import sys

from program import output_of

MAKE_RUN = pathlib.Path(__file__).parent / "make_run.py"
rng = random.Random(1)


def packed_size(lines):
    """Leaves the lines packed in run.pk, once they've come back on one core and on four."""
    text = "".join(lines).encode()
    pathlib.Path("run.txt").write_bytes(text)
    packed = output_of("pack", "run.txt")
    pathlib.Path("run.pk").write_bytes(packed)
    assert output_of("pack", "run.txt", cores=1) == packed
    assert output_of("unpack", "run.pk") == text
    assert output_of("unpack", "run.pk", cores=1) == text
    return len(packed)


def peaks(masses, strength):
    return " ".join(f"{mass}:{strength()}" for mass in masses)


# A pesticide method. This comes first, since a child's peak memory counts its parent's too.
methods = [sorted(rng.sample(range(50_000, 900_000, 10), 10)) for _ in range(5000)]
packed_size(
    f"time={5000 * turn + i} series=m{i} {peaks(masses, lambda: rng.randrange(1000, 2000))}\n"
    for turn in range(20)
    for i, masses in enumerate(methods)
)
assert output_of("list", "run.pk").decode().splitlines() == [
    f"series=m{i} scans=20 peaks=200 strays=10 from={i} to={95_000 + i}" for i in range(5000)
]
kilobytes = resource.getrusage(resource.RUSAGE_CHILDREN).ru_maxrss
assert kilobytes < 200_000, f"5,000 series took {kilobytes} KB"


def made_up(*sizes):
    return subprocess.check_output([sys.executable, MAKE_RUN, *sizes], text=True).splitlines()


def steady(scans, masses, strength):
    return [peaks(masses, strength) for _ in range(scans)]


# Two runs take turns: alike, then so unlike that shared odds would hurt, then with scans so small
# that each byte of a label counts.
for first, second in [
    (made_up("1500", "60", "30"), made_up("1500", "30", "60")),
    (made_up("1500", "10", "5"), steady(1500, range(100, 40_000, 100), lambda: rng.randrange(3))),
    (steady(20_000, [195], lambda: 7), steady(20_000, [195, 196], lambda: rng.randrange(99))),
]:
    first = [f"time={60 * i} series=pos {scan}".strip() + "\n" for i, scan in enumerate(first)]
    second = [f"time={10**9 - 60 * i} series=neg {scan}\n" for i, scan in enumerate(second)]
    apart = packed_size(first) + packed_size(second)
    together = packed_size(line for pair in zip(first, second) for line in pair)
    assert together <= 1.03 * apart, f"{together} bytes together, and {apart} apart"
    assert output_of("unpack", "run.pk", "--series", "neg").decode() == "".join(second)

"""Prints a made-up run: python3 make_run.py SCANS SUBSTANCES_PER_SCAN STRAYS_PER_SCAN

Masses are in thousandths of a dalton. Each substance rises and fades, with isotopes and sometimes
a sodium adduct as companions. Its peaks flicker together, and each has noise of its own as well.
"""
import math
import random
import sys

ISOTOPE, SODIUM = 1003, 21982
FAINTEST = 60

scans, substances_per_scan, strays_per_scan = map(int, sys.argv[1:])
rng = random.Random(1)


def new_substance(scan):
    mass = rng.randrange(80_000, 1_000_000)
    carbon = mass / 1_400_000 * rng.uniform(0.7, 1.1)
    ions = [(mass, 1), (mass + ISOTOPE, carbon), (mass + 2 * ISOTOPE, carbon**2 / 2)]
    if rng.random() < 0.4:
        ions.append((mass + SODIUM, rng.uniform(0.1, 2)))
    width = rng.uniform(4, 16)
    return ions, 10 ** rng.uniform(2.7, 6.5), scan + 4 * width, width


substances = []
for scan in range(scans):
    substances = [each for each in substances if scan < each[2] + 7 * each[3]]
    while len(substances) < substances_per_scan and rng.random() < 0.9:
        substances.append(new_substance(scan))

    spray = rng.gauss(1, 0.03)
    peaks = []
    for ions, height, top, width in substances:
        away = (scan - top) / (width if scan < top else 1.6 * width)
        amount = height * math.exp(-away * away / 2) * spray * rng.gauss(1, 0.06)
        for mass, share in ions:
            strength = round(rng.gauss(amount * share, math.sqrt(amount * share + 50)))
            if strength >= FAINTEST:
                peaks.append((mass + round(rng.gauss(0, 0.3 + 8 / math.sqrt(strength))), strength))

    for _ in range(round(strays_per_scan * rng.uniform(0.8, 1.2))):
        peaks.append((rng.randrange(80_000, 1_030_000), FAINTEST + int(rng.expovariate(1 / 40))))

    print(" ".join(f"{mass}:{strength}" for mass, strength in sorted(peaks)))

#!/usr/bin/env python3
"""A million cells and 1,024 cameras give a report and a map that agree with the truth.

The national survey (national.py) has nine times as many cells.
"""
import os
import random
import sys
import time

sys.dont_write_bytecode = True
import surveys

DENSITY = 1.0
shares = [[1] * 1000] * 1000
cameras = [(22500 + 5000 * i, 22500 + 5000 * j) for i in range(32) for j in range(32)]
_, sightings = surveys.write_survey(random.Random(1), shares, 200, cameras, DENSITY, 0.02, 4000)

start = time.monotonic()
result = surveys.run(os.environ["PROGRAM"], "--map", "homes.asc")
seconds = time.monotonic() - start
assert result.returncode == 0, result.stderr
print(f"{surveys.numbers(result.stdout, 'Animals seen')[0]:.0f} animals took {seconds:.2f} s")
assert seconds < 60
assert surveys.numbers(result.stdout, "Sightings") == [sightings]

_, low, high = surveys.numbers(result.stdout, "Density, per 100 km²")
assert low < DENSITY < high

with open("homes.asc") as file:
    homes = [float(word) for word in file.read().split()[12:]]
assert len(homes) == 1_000_000
assert round(sum(homes)) == surveys.numbers(result.stdout, "Animals in the habitat")[0]

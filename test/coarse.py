#!/usr/bin/env python3
"""On a grid that's large enough for the fit's shortcut, the map still adds up to the estimate.

The grid is also read in pieces, and the map is the same on one core as on all of them.
"""
import math
import os
import random
import sys

sys.dont_write_bytecode = True
import surveys

SIDE, CELL = 600, 200
rng = random.Random(1)
shares = [[0 if math.sin(x / 40) + math.cos(y / 30) > 1 else rng.randrange(101) / 100
           for x in range(SIDE)] for y in range(SIDE)]
cameras = [(40000 + 4500 * i, 40000 + 4500 * j) for i in range(8) for j in range(8)]
surveys.write_survey(rng, shares, CELL, cameras, 4, 0.02, 4500)


def run(name):
    result = surveys.run(os.environ["PROGRAM"], "--map", name)
    assert result.returncode == 0, result.stderr
    with open(name) as file:
        return result.stdout, [float(word) for word in file.read().split()[12:]]


report, homes = run("homes.asc")
os.environ["STET_CORES"] = "1"
assert run("alone.asc") == (report, homes)

flat = [share for row in shares for share in row]
assert [cell == -9999 for cell in homes] == [share == 0 for share in flat]

# No camera sees the northwest corner, so it's at the overall density, and the map adds up to that
# density over the whole habitat. That holds only if each animal seen adds up to one home.
per_cell = next(cell / share for cell, share in zip(homes, flat) if share)
total = math.fsum(cell for cell in homes if cell != -9999)
assert math.isclose(total, per_cell * math.fsum(flat), rel_tol=1e-9)

#!/usr/bin/env python3
"""A season gives the report, the map and the exit code that cutting the files by hand does."""
import collections
import datetime
import os
import pathlib
import random
import re
import sys

sys.dont_write_bytecode = True
import surveys

EARLIEST, LATEST = "0000-01-01", "9999-12-31"
rng = random.Random(1)


def outcome(*more):
    raster = pathlib.Path("homes.asc")
    raster.unlink(missing_ok=True)
    run = surveys.run(os.environ["PROGRAM"], "--map", raster, *more)
    return run.stdout, run.stderr, run.returncode, raster.exists() and raster.read_text()


def day(low, high):
    return str(surveys.START + datetime.timedelta(rng.randint(low, high)))


codes = collections.Counter()
for _ in range(10):
    # The first two cameras face each other, and one run of days has a mistyped year.
    cameras = [(12e3 + 4e3 * i, 12e3 + 4e3 * j) for i in range(5) for j in range(5)]
    surveys.write_survey(rng, [[1] * 40] * 40, 1000, [(12e3, 12010), *cameras], 2, 0.03, 2500)
    periods = surveys.load("days.csv") + [["C5", day(380, 390), day(390, 400)]]
    sightings = surveys.load("sightings.csv")
    rng.shuffle(sightings)
    for _ in range(12):
        start = rng.randint(-5, 125)
        first = rng.choice([EARLIEST, day(start, start), day(start, start)])
        last = rng.choice([LATEST, day(start, start + 60), day(start, 400)])
        ends = ["--from", first] if first != EARLIEST else []
        ends += ["--to", last] if last != LATEST or not ends else []

        surveys.cut_by_hand(periods, sightings, EARLIEST, LATEST)
        report, *rest = outcome(*ends)
        surveys.cut_by_hand(periods, sightings, first, last)
        left_out = len(sightings) - len(surveys.load("sightings.csv"))
        line = re.search(rf"^Out-of-season sightings +{left_out}\n(?=Sightings )", report, re.M)
        assert line, (ends, report)
        assert (report.replace(line[0], ""), *rest) == outcome(), ends
        codes[rest[1]] += 1

print(f"{codes[0]} seasons had an estimate, and {codes[4]} were declined")
assert codes[0] >= 60 and codes[4] >= 10 and codes[0] + codes[4] == 120

#!/usr/bin/env python3
"""Sightings that spread very widely don't make a large survey take hundreds of times as long.

The yardstick is the same survey with its true names, in processor time on one core.
"""
import datetime
import os
import random
import sys

sys.dont_write_bytecode = True
import surveys

os.environ["STET_CORES"] = "1"
cameras = [(22500 + 5000 * i, 22500 + 5000 * j) for i in range(32) for j in range(32)]
surveys.write_survey(random.Random(1), [[1] * 520] * 520, 385, cameras, 1.0, 0.02, 4000)
rows = surveys.load("sightings.csv")


def seconds(rename, season=(), exits=(0,)):
    result, used = surveys.run_renamed(os.environ["PROGRAM"], rows, rename, *season)
    assert result.returncode in exits, result.stderr
    return used


MIX_UPS = {
    "half are named other": lambda index, name: name if index % 2 else "other",
    "a fifth are named other": lambda index, name: name if index % 5 else "other",
    "two teams share some names": lambda _, name: f"SL{int(name[2:]) % 200:02}",
    "a fifth are mistyped": lambda index, name: name if index % 5 else f"SL{index % 250 + 1:02}",
}

usual = sum(seconds(lambda _, name: name) for _ in range(10)) / 10
ratios = {label: round(seconds(rename) / usual) for label, rename in MIX_UPS.items()}
print(ratios)
assert max(ratios.values()) < 50

# With a few names for all the cats, the range is huge or endless, so it may well decline. No such
# survey is clear-cut, and the wider search takes longer.
rng, ratios = random.Random(1), {}
for names in [1, 1, 1, 1, 1, 1, 2, 2, 3, 10]:
    first, last = sorted(surveys.START + datetime.timedelta(rng.randrange(120)) for _ in range(2))
    taken = seconds(lambda _, name: f"cat {int(name[2:]) % names}",
                    season=["--from", f"{first}", "--to", f"{last}"], exits=(0, 4))
    ratios[f"{names} from {first} to {last}"] = round(taken / usual)
print(ratios)
assert max(ratios.values()) < 120

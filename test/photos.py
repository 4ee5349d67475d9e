#!/usr/bin/env python3
"""A national survey's 200,000 photos give what thinning them by hand does, in any order."""
import collections
import datetime
import filecmp
import os
import random
import subprocess
import sys
import time

sys.dont_write_bytecode = True
import national
import surveys

PHOTOS = 200_000
rng = random.Random(1)


def save(name, header, rows):
    with open(name, "w") as file:
        file.writelines(",".join(map(str, row)) + "\n" for row in [[header], *rows])


# Each camera of the national survey becomes a station, whose two cameras take turns to be off.
national.write()
save("paired.csv", "camera,station,x,y",
     [row for name, x, y in surveys.load("cameras.csv")
      for row in [(name + "b", name, int(x) + 6, int(y) + 4), (name + "a", name, x, y)]])
runs = collections.defaultdict(list)
for name, first, last in surveys.load("days.csv"):
    first, last = datetime.date.fromisoformat(first), datetime.date.fromisoformat(last)
    week = datetime.timedelta(7)
    runs[name] += [(name + "a", first, last - week), (name + "b", first + week, last)]
save("paired_days.csv", "camera,first,last", [run for own in runs.values() for run in own])

# Each sighting becomes a burst, which may run past midnight or have a pause that splits it.
bursts = [[animal, station, datetime.datetime.fromisoformat(date)
           + datetime.timedelta(seconds=rng.randrange(86400))]
          for animal, station, date in surveys.load("sightings.csv")]
photos = []
while len(photos) < PHOTOS:
    burst = rng.choice(bursts)
    animal, station, when = burst
    working = [camera for camera, first, last in runs[station] if first <= when.date() <= last]
    if working:
        name = animal if rng.random() < 0.9 else rng.choice(["", "unknown", "Unknown"])
        photos.append((name, rng.choice(working), when))
    burst[2] += datetime.timedelta(seconds=rng.choices([0, 1, 40, 1800, 1801], [9, 60, 25, 5, 1])[0])

times = collections.defaultdict(list)
for animal, camera, when in photos:
    if animal.lower() not in ("", "unknown"):
        times[animal, camera[:-1]].append(when)
by_hand = []
for (animal, station), own in sorted(times.items()):
    own.sort()
    starts = [k for k in range(len(own)) if k == 0 or (own[k] - own[k - 1]).total_seconds() > 1800]
    by_hand += [(animal, station, own[start], own[end - 1], end - start)
                for start, end in zip(starts, starts[1:] + [len(own)])]
surveys.save("sightings", ["animal,camera,date"] + [f"{a},{s},{t.date()}" for a, s, t, *_ in by_hand])
expected = surveys.run(os.environ["PROGRAM"], "--map", "by_hand.asc")
assert expected.returncode == 0, expected.stderr


def check(rows, expected, sightings, *more):
    """Returns the report from these photos, after checking it against the one by hand."""
    save("photos.csv", "animal,camera,time", rng.sample(rows, len(rows)))
    start, before = time.monotonic(), os.times()
    report = subprocess.check_output(
        [os.environ["PROGRAM"], "--cameras", "paired.csv", "--days", "paired_days.csv",
         "--habitat", "habitat.asc", "--photos", "photos.csv", "--map", "homes.asc",
         "--save-sightings", "thinned.csv", *more], encoding="utf-8")
    print(f"{len(rows)} photos took {time.monotonic() - start:.2f} s")

    # This is processor time on all cores, which a busy machine changes less.
    assert os.times().children_user - before.children_user < 5
    assert report.split("\n\n")[2:] == expected.stdout.split("\n\n")[2:]
    assert filecmp.cmp("homes.asc", "by_hand.asc", shallow=False)
    assert surveys.numbers(report, "Photos") == [len(rows)]
    assert surveys.numbers(report, "Sightings") == [len(sightings)]
    return report


check(photos + rng.sample(photos, 1000), expected, by_hand)
report = check(photos, expected, by_hand)
identified = sum(map(len, times.values()))
assert surveys.numbers(report, "Unidentified photos") == [PHOTOS - identified]
assert surveys.numbers(report, "Repeat photos") == [identified - len(by_hand)]
assert surveys.load("thinned.csv") == [list(map(str, row)) for row in by_hand]

# A season from the photos, or from the sightings, is what cutting the files by hand gives. It
# starts so early that many stations have only one camera working, or none yet.
first, last = "2026-01-06", "2026-03-20"
season = ["--from", first, "--to", last]
from_sightings = surveys.run(os.environ["PROGRAM"], "--map", "homes.asc", *season)
surveys.cut_by_hand(surveys.load("days.csv"), surveys.load("sightings.csv"), first, last)
expected = surveys.run(os.environ["PROGRAM"], "--map", "by_hand.asc")
assert from_sightings.returncode == expected.returncode == 0
assert from_sightings.stdout.split("\n\n")[2:] == expected.stdout.split("\n\n")[2:]
assert filecmp.cmp("homes.asc", "by_hand.asc", shallow=False)

kept = [row for row in by_hand if first <= str(row[2].date()) <= last]
report = check(photos, expected, kept, *season)
assert surveys.numbers(report, "Out-of-season sightings") == [len(by_hand) - len(kept)]
assert surveys.numbers(report, "Repeat photos") == [identified - len(by_hand)]
assert surveys.load("thinned.csv") == [list(map(str, row)) for row in kept]

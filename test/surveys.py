"""Makes up surveys whose true density is known, for the scripts beside it."""
import csv
import datetime
import math
import os
import subprocess

WEST, SOUTH = 612000, 4731000
START = datetime.date(2026, 1, 1)
FILES = {"cameras": "cameras.csv", "days": "days.csv", "habitat": "habitat.asc",
         "sightings": "sightings.csv"}


def poisson(rng, mean):
    count, time = 0, rng.expovariate(1)
    while time < mean:
        count, time = count + 1, time + rng.expovariate(1)
    return count


def load(path):
    """A CSV file's rows, without its header."""
    with open(path) as file:
        return list(csv.reader(file))[1:]


def save(name, lines):
    with open(FILES[name], "w") as file:
        file.writelines(line + "\n" for line in lines)


def write_survey(rng, shares, cell, cameras, density, rate, reach):
    """Writes the four input files, and returns the numbers of animals and of sightings.

    `shares` has the grid's rows from the north, and `cameras` has meters from its southwest corner.
    """
    rows, columns = len(shares), len(shares[0])
    save("habitat", [f"ncols {columns}", f"nrows {rows}", f"xllcorner {WEST}", f"yllcorner {SOUTH}",
                     f"cellsize {cell}"] + [" ".join(f"{s:g}" for s in row) for row in shares])
    save("cameras", ["camera,x,y"] + [f"C{n},{WEST + x},{SOUTH + y}"
                                      for n, (x, y) in enumerate(cameras, 1)])

    # Each camera is set up in the first ten days, and every third one is off for a month.
    periods, working = ["camera,first,last"], []
    for n in range(1, len(cameras) + 1):
        first = rng.randrange(10)
        runs = [(first, 39), (70, 119)] if n % 3 == 0 else [(first, 119)]
        runs = [[START + datetime.timedelta(day) for day in range(a, b + 1)] for a, b in runs]
        periods += [f"C{n},{run[0]},{run[-1]}" for run in runs]
        working.append(sum(runs, []))
    save("days", periods)

    animals, seen, sightings = 0, 0, []
    for _ in range(poisson(rng, density / 100 * rows * columns * cell * cell / 1e6)):
        x, y = rng.random() * columns, rng.random() * rows
        if rng.random() >= shares[rows - 1 - int(y)][int(x)]:
            continue
        animals += 1
        before = len(sightings)
        for n, (position, days) in enumerate(zip(cameras, working), 1):
            falloff = math.exp(-0.5 * (math.dist((x * cell, y * cell), position) / reach) ** 2)
            for _ in range(poisson(rng, len(days) * rate * falloff)):
                sightings.append((rng.choice(days), f"SL{seen + 1:02}", f"C{n}"))
        seen += len(sightings) > before
    save("sightings", ["animal,camera,date"] + [f"{a},{c},{d}" for d, a, c in sorted(sightings)])
    return animals, len(sightings)


def run(program, *more):
    options = [word for name, file in FILES.items() for word in (f"--{name}", file)]
    return subprocess.run([program, *options, *more], capture_output=True, encoding="utf-8")


def run_renamed(program, sightings, rename, *more):
    """Runs on the sightings under other names. Returns the result and its processor time.

    `rename` gives an animal's name from its row's index and its true name.
    """
    rows = [f"{rename(index, name)},{camera},{date}"
            for index, (name, camera, date) in enumerate(sightings)]
    save("sightings", ["animal,camera,date"] + rows)
    start = os.times()
    result = run(program, *more)
    end = os.times()
    used = end.children_user + end.children_system - start.children_user - start.children_system
    return result, used


def numbers(report, label):
    """The numbers on the report's line that starts with the label."""
    line = next(line for line in report.splitlines() if line.startswith(label))
    return [float(word) for word in line[len(label):].split() if word != "to"]


def cut_by_hand(periods, sightings, first, last):
    """Writes the days and sightings files with only what's from `first` to `last`.

    The rows are (camera, first, last) and (animal, camera, date), and every date is text.
    """
    save("days", ["camera,first,last"] + [f"{camera},{max(start, first)},{min(end, last)}"
                                          for camera, start, end in periods
                                          if start <= last and first <= end])
    save("sightings", ["animal,camera,date"] + [",".join(row) for row in sightings
                                                if first <= row[2] <= last])

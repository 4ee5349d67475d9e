"""Makes up a national survey in the current folder, as a load to time the program on."""
import math
import random
import sys

sys.dont_write_bytecode = True
import surveys

SIDE, CELL, DENSITY, RATE, REACH = 3000, 250, 1.2, 0.02, 4500


def landscape(rng):
    """Shares to two decimals, with none where smooth hills of noise are in their lowest quarter."""
    step = 60
    knots = [[rng.random() for _ in range(SIDE // step + 1)] for _ in range(SIDE // step + 1)]

    def between(ends):
        return [a + (b - a) * k / step for a, b in zip(ends, ends[1:]) for k in range(step)]

    heights = [between(row) for row in zip(*(between(column) for column in knots))]
    floor = sorted(height for row in heights[::7] for height in row[::7])[(SIDE // 7) ** 2 // 4]
    return [[0 if height < floor else math.ceil(100 - 100 * rng.random() ** 1.3) / 100
             for height in row] for row in heights]


def blocks(rng):
    """90 blocks of 10 by 5 cameras that don't overlap, with each camera up to 1.5 km off its spot."""
    corners = []
    while len(corners) < 90:
        x, y = rng.uniform(20e3, 685e3), rng.uniform(20e3, 710e3)
        if all(abs(x - a) > 50e3 or abs(y - b) > 28e3 for a, b in corners):
            corners.append((x, y))
    return [(round(x + 4500 * i + rng.uniform(-1500, 1500)),
             round(y + 4500 * j + rng.uniform(-1500, 1500)))
            for x, y in corners for i in range(10) for j in range(5)]


def write(seed=1):
    """Returns the numbers of animals and of sightings."""
    rng = random.Random(seed)
    return surveys.write_survey(rng, landscape(rng), CELL, blocks(rng), DENSITY, RATE, REACH)


if __name__ == "__main__":
    print(write())

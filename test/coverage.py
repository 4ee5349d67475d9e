#!/usr/bin/env python3
"""Over many made-up surveys, the estimates center on the truth and 95% of intervals hold it."""
import os
import random
import statistics
import sys

sys.dont_write_bytecode = True
import surveys

RUNS, DENSITY, RATE, REACH = 400, 1.5, 0.02, 4000
LABELS = ["Density, per 100 km²", "Animals in the habitat", "Detection rate, per day",
          "Detection range, km"]

# The west has no habitat, and the north has half as much as the south.
shares = [[0 if column < 15 else 0.5 if row < 30 else 1 for column in range(70)]
          for row in range(70)]
cameras = [(17500 + 5000 * i, 17500 + 5000 * j) for i in range(7) for j in range(7)]

ratios = {label: [] for label in LABELS}
held = dict.fromkeys(LABELS, 0)
for seed in range(RUNS):
    animals, sightings = surveys.write_survey(random.Random(seed), shares, 1000, cameras,
                                              DENSITY, RATE, REACH)
    result = surveys.run(os.environ["PROGRAM"])
    assert result.returncode == 0, (seed, result.stderr)
    assert surveys.numbers(result.stdout, "Sightings") == [sightings], seed
    for label, truth in zip(LABELS, [DENSITY, animals, RATE, REACH / 1000]):
        best, low, high = surveys.numbers(result.stdout, label)
        ratios[label].append(best / truth)
        held[label] += low <= truth <= high

# With 400 runs, the share that holds the truth has a standard error of 1.1%.
for label in LABELS:
    mean, share = statistics.mean(ratios[label]), held[label] / RUNS
    print(f"{label}: {mean:.3f} of the truth on average, which {share:.1%} of intervals hold")
    assert 0.96 < mean < 1.04 and 0.92 < share < 0.98

# In a reserve that the cameras nearly fill, only a few animals go unseen. A count is whole, so the
# interval may then hold it more often than it has to.
for width in [39, 43, 47]:
    inside = range(32 - width // 2, 33 + width // 2)
    reserve = [[int(column in inside and row in inside) for column in range(70)]
               for row in range(70)]
    held = 0
    for seed in range(RUNS):
        animals, _ = surveys.write_survey(random.Random(seed), reserve, 1000, cameras,
                                          DENSITY, RATE, REACH)
        _, low, high = surveys.numbers(surveys.run(os.environ["PROGRAM"]).stdout, LABELS[1])
        held += low <= animals <= high
    print(f"In a reserve {width} km wide, {held / RUNS:.1%} of intervals hold the animals")
    assert held / RUNS > 0.92

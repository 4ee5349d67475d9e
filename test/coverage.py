#!/usr/bin/env python3
"""Over many made-up surveys, the estimates center on the truth and 95% of intervals hold it."""
import os
import random
import statistics
import sys

sys.dont_write_bytecode = True
import surveys

RUNS, DENSITY, RATE, REACH = 400, 1.5, 0.02, 4000
LABELS = ["Density, per 100 km²", "Animals in the habitat", "Detection rate, per day",
          "Detection range, km"]

# The west has no habitat, and the north has half as much as the south.
shares = [[0 if column < 15 else 0.5 if row < 30 else 1 for column in range(70)]
          for row in range(70)]
cameras = [(17500 + 5000 * i, 17500 + 5000 * j) for i in range(7) for j in range(7)]

ratios = {label: [] for label in LABELS}
held = dict.fromkeys(LABELS, 0)
for seed in range(RUNS):
    animals, sightings = surveys.write_survey(random.Random(seed), shares, 1000, cameras,
                                              DENSITY, RATE, REACH)
    result = surveys.run(os.environ["PROGRAM"])
    assert result.returncode == 0, (seed, result.stderr)
    assert surveys.numbers(result.stdout, "Sightings") == [sightings], seed
    for label, truth in zip(LABELS, [DENSITY, animals, RATE, REACH / 1000]):
        best, low, high = surveys.numbers(result.stdout, label)
        ratios[label].append(best / truth)
        held[label] += low <= truth <= high

# With 400 runs, the share that holds the truth has a standard error of 1.1%.
for label in LABELS:
    mean, share = statistics.mean(ratios[label]), held[label] / RUNS
    print(f"{label}: {mean:.3f} of the truth on average, which {share:.1%} of intervals hold")
    assert 0.96 < mean < 1.04 and 0.92 < share < 0.98

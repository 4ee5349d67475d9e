#!/usr/bin/env python3
"""A slip in the national survey's names gets its report within 10 s on four cores.

That's measured in processor time, since other scripts run beside this one.
"""
import os
import sys

sys.dont_write_bytecode = True
import national
import surveys

national.write()
with open(surveys.FILES["sightings"]) as file:
    header, *rows = [line.split(",", 1) for line in file.read().splitlines()]


def run(rename, *more):
    """`rename` gives an animal's name from its row's index and its true name."""
    renamed = [f"{rename(index, name)},{rest}" for index, (name, rest) in enumerate(rows)]
    surveys.save("sightings", [",".join(header)] + renamed)
    start = os.times()
    result = surveys.run(os.environ["PROGRAM"], *more)
    end = os.times()
    used = end.children_user + end.children_system - start.children_user - start.children_system
    print(f"{used:.1f} s")
    assert used < 4 * 10
    return result


for season in [["--to", "2026-01-31"], []]:
    result = run(lambda *_: "Snow leopard", *season)
    assert result.returncode == 4 and "don't settle" in result.stderr
    assert "Caution: Snow leopard was seen at" in result.stdout

result = run(lambda index, name: "other" if index % 5 == 4 else name)
assert result.returncode == 0 and "Caution: other was seen at" in result.stdout
assert surveys.numbers(result.stdout, "Density, per 100 km²") == [0.349, 0.326, 0.373]
assert surveys.numbers(result.stdout, "Detection range, km") == [109, 107, 111]

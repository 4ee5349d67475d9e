#!/usr/bin/env python3
"""A slip in the national survey's names gets its report within 10 s on four cores.

That's measured in processor time, since other scripts run beside this one.
"""
import os
import sys

sys.dont_write_bytecode = True
import national
import surveys

national.write()
rows = surveys.load("sightings.csv")


def run(rename, *more):
    result, used = surveys.run_renamed(os.environ["PROGRAM"], rows, rename, *more)
    print(f"{used:.1f} s")
    assert used < 4 * 10
    return result


for season in [["--to", "2026-01-31"], []]:
    result = run(lambda *_: "Snow leopard", *season)
    assert result.returncode == 4 and "don't settle" in result.stderr
    assert "Caution: Snow leopard was seen at" in result.stdout

result = run(lambda index, name: "other" if index % 5 == 4 else name)
assert result.returncode == 0 and "Caution: other was seen at" in result.stdout
assert surveys.numbers(result.stdout, "Density, per 100 km²") == [0.349, 0.326, 0.373]
assert surveys.numbers(result.stdout, "Detection range, km") == [109, 107, 111]

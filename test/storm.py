#!/usr/bin/env python3
"""Plays the demo's shower through the built program, and compares its maps with the true rain."""
import math
import os
import statistics
import sys

sys.dont_write_bytecode = True
sys.path.insert(0, os.path.join(os.path.dirname(os.path.realpath(__file__)), "..", "demo"))
import storm

maps, totals = storm.play(os.environ["PROGRAM"], ".", int(os.environ["PORT"]))

true_rates, mapped_rates = [], []
for step, cells in enumerate(maps):
    for cell in cells:
        x, y = int(cell["x"]), int(cell["y"])
        if math.dist((x, y), (4000, 2000)) < 5000:
            assert cell["quality"] == "unknown", f"rain is known in the lake: {cell}"
        if cell["quality"] == "unknown":
            continue
        rate = float(cell["mm_per_hour"])
        if x > 36_000 and y < 6000:
            assert rate == 0, f"the broken link made rain: {cell}"
        if y > 29_000:
            assert cell["quality"] == "doubtful", f"the freezing north is trusted: {cell}"
        if y < 18_000:
            assert cell["quality"] == "good", f"the warm south is doubted: {cell}"
        true_rates.append(storm.true_rain(step, x, y))
        mapped_rates.append(rate)

correlation = statistics.correlation(true_rates, mapped_rates)
share = sum(mapped_rates) / sum(true_rates)
print(f"correlation {correlation:.3f}, and {share:.1%} of the true rain")
assert correlation > 0.95 and 0.9 < share < 1.1

for total, *cells in zip(totals, *maps):
    rates = [float(cell["mm_per_hour"]) for cell in cells if cell["quality"] != "unknown"]
    assert int(total["known_periods"]) == len(rates), total
    if rates:
        assert abs(float(total["mm"]) - sum(rates) / 3600) < 0.000501, total
    assert (total["quality"] == "doubtful") == any(cell["quality"] == "doubtful" for cell in cells)

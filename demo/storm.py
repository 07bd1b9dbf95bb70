#!/usr/bin/env python3
"""storm.py PROGRAM [PORT]

Sends a made-up shower across a made-up network, with each period lasting a second, and draws the
true rain beside the collector's map. There's a lake with no towers, the north is freezing, and one
link in the southeast is broken.
"""
import math
import random
import sys
import tempfile
import time

from collector import Collector, timestamp

COLUMNS, ROWS = 48, 30  # of 1 km cells
DRY_PERIODS, WET_PERIODS = 4, 5
A, B = 0.1286, 1.0214  # for 23 GHz


def make_links(rng):
    """Joins each tower to the three nearest."""
    places = [(x * 1000 + rng.randrange(2500), y * 1000 + rng.randrange(2500))
              for x in range(0, COLUMNS, 3) for y in range(0, ROWS, 3)]
    towers = [place for place in places if math.dist(place, (4000, 2000)) > 10_000]
    hops = {tuple(sorted((tower, other))) for tower in towers
            for other in sorted(towers, key=lambda other: math.dist(tower, other))[1:4]}
    return [{"name": f"link-{number}", "from": {"x": start[0], "y": start[1]},
             "to": {"x": end[0], "y": end[1]}, "a": A, "b": B}
            for number, (start, end) in enumerate(sorted(hops))]


def true_rain(step, x, y):
    """The rate in mm/h. The shower begins at step 0."""
    if step < 0:
        return 0
    distance = math.dist((x, y), (12_000 + 6000 * step, 15_000 + 1500 * step))
    return max(0, 32 * math.exp(-(distance / 6000) ** 2) - 2)


def measure(link, step, rng):
    start, end = link["from"], link["to"]
    points = [(start["x"] + (end["x"] - start["x"]) * part / 20,
               start["y"] + (end["y"] - start["y"]) * part / 20) for part in range(21)]
    km = math.dist(points[0], points[-1]) / 1000
    loss = km * sum(A * true_rain(step, x, y) ** B for x, y in points) / len(points)
    if step >= 0 and math.dist(points[10], (42_000, 4000)) < 1200:
        loss += 25
    dry_level = -40 - 20 * math.log10(km)
    return link["name"], dry_level - loss + rng.gauss(0, 0.1), 14 - points[10][1] / 2200


def play(program, folder, port):
    """Returns the map of each step of the shower, and the totals."""
    rng = random.Random(1)
    links = make_links(rng)
    network = {
        "grid": {"west": 0, "south": 0, "cell_meters": 1000, "columns": COLUMNS, "rows": ROWS},
        "links": links, "reach_meters": 3000,
        "period_seconds": 1, "grace_seconds": 5, "settle_seconds": DRY_PERIODS,
    }
    with Collector(program, network, folder, port) as collector:
        # A link's clock may run a little ahead, so all the reports can be sent at once.
        start = int(time.time()) + DRY_PERIODS
        for step in range(-DRY_PERIODS, WET_PERIODS):
            replies = collector.report(start + step, [measure(link, step, rng) for link in links])
            assert set(replies) == {"ok"}, set(replies)
        collector.wait_for_map(start + WET_PERIODS - 1)
        maps = [list(collector.ask(f"GRID {timestamp(start + step)}")) for step in range(WET_PERIODS)]
        totals = list(collector.ask(f"TOTAL {timestamp(start)} {timestamp(start + WET_PERIODS)}"))
    return maps, totals


def shade(rate):
    return ".:-+#@"[sum(rate >= limit for limit in (0.5, 2, 5, 10, 20))]


def symbol(cell):
    if cell["quality"] == "unknown":
        return " "
    rate = float(cell["mm_per_hour"])
    if cell["quality"] == "doubtful":
        return "*" if rate >= 0.5 else "'"
    return shade(rate)


def draw(step, cells):
    print(f"\n{f'true rain, period {step + 1}':{COLUMNS}} | the collector's map")
    for row in reversed(range(0, ROWS, 2)):  # A character is about twice as tall as it's wide.
        line = cells[row * COLUMNS:(row + 1) * COLUMNS]
        truth = "".join(shade(true_rain(step, int(cell["x"]), int(cell["y"]))) for cell in line)
        print(f"{truth} | {''.join(map(symbol, line))}")


if __name__ == "__main__":
    if len(sys.argv) < 2:
        sys.exit(__doc__)
    print("This takes about 15 seconds.")
    with tempfile.TemporaryDirectory() as scratch:
        shower, _ = play(sys.argv[1], scratch, int(sys.argv[2]) if len(sys.argv) > 2 else 7400)
    for number, grid in enumerate(shower):
        draw(number, grid)
    print("\nIn mm/h: . dry  : 0.5  - 2  + 5  # 10  @ 20.  Doubtful: ' dry  * wet.  Blank: unknown.")

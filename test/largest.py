#!/usr/bin/env python3
"""Runs the most links and gauges on the largest grid, with rain everywhere, a kill, and many modelers."""
import concurrent.futures
import decimal
import math
import random
import sys
import time

sys.dont_write_bytecode = True
from crowds import COLUMNS, ROWS, WHOLE_BOX, largest_collector, links, modelers, sixty_asking, timestamp

rng = random.Random(2)


def middle(link):
    return [(link["from"][axis] + link["to"][axis]) / 2 for axis in "xy"]


def is_isolated(link):
    return all(other is link or math.dist(middle(link), middle(other)) > 15_000 for other in links)


def timed(name, work):
    began = time.time()
    result = work()
    print(f"{name}: {time.time() - began:.1f} s")
    return result


def count_wet(query, column):
    rows = [row[column] for row in collector.ask(query)]
    assert len(rows) == COLUMNS * ROWS
    return sum(value != "" and float(value) > 0 for value in rows)


# Every link starts afresh in the first period. It could never be wet if it did so again.
afresh = [{**link, "afresh_at": timestamp(0)} for link in links]
# No place on the grid is out of their range.
gauges = [{"name": f"gauge-{x}-{y}", "at": {"x": 16_000 + x * 32_000, "y": 15_625 + y * 31_250}}
          for x in range(25) for y in range(40)]
dry = [(link["name"], -50, 10) for link in links]
# A map that's partly cold takes the most work, since its paths are reconciled twice.
wet = [(link["name"], -50 - rng.uniform(3, 12), 0 if middle(link)[1] > 1_100_000 else 10) for link in links]
drizzle = [(link["name"], -50.3, 10) for link in links]
tips = [(gauge["name"], 0.1) for gauge in gauges]

with largest_collector(links=afresh, gauges=gauges, period_seconds=1, grace_seconds=1, settle_seconds=1) as collector:
    # The reports are dated ahead, so that a slow machine has time to take them all.
    start = int(time.time()) + 20
    assert set(timed("dry reports", lambda: collector.report(start, dry))) == {"ok"}
    assert set(timed("wet reports", lambda: collector.report(start + 1, wet))) == {"ok"}
    assert set(timed("tips", lambda: collector.report(start + 1, tips))) == {"ok"}
    timed("restart", collector.kill_and_restart)

    time.sleep(max(0, start + 3 - time.time()))
    timed("publishing", lambda: collector.wait_for_map(start + 1))
    for link, found in zip(links, list(collector.ask("LINKS")), strict=True):
        assert found["verdict"] == "wet" or (found["verdict"] == "unwitnessed" and is_isolated(link))
    assert list(collector.ask("GAUGES")) == [{"gauge": name, "state": "raining", "mm": "0.10"} for name, _ in tips]

    span = f"{timestamp(start)} {timestamp(start + 110_000)}"
    assert timed("GRID", lambda: count_wet("GRID", "mm_per_hour")) > 850_000
    assert timed("TOTAL", lambda: count_wet(f"TOTAL {span}", "mm")) > 850_000
    assert timed("SERIES", lambda: len(list(collector.ask(f"SERIES 400000 600000 {span}")))) == 110_000

    means = timed("AREA", lambda: list(collector.ask(f"AREA {WHOLE_BOX} {span}")))
    rates = [decimal.Decimal(cell["mm_per_hour"]) for cell in collector.ask("GRID") if cell["quality"] != "unknown"]
    assert len(means) == 110_000 and means[1]["quality"] == "doubtful"
    assert (means[1]["mm_per_hour"], int(means[1]["cells"])) == (f"{sum(rates) / len(rates):.3f}", len(rates))

    # The tips still linger, and vouch for a small loss on every link that has a neighbor.
    later = int(time.time()) + 10
    assert set(timed("light reports", lambda: collector.report(later, drizzle))) == {"ok"}
    time.sleep(max(0, later + 2 - time.time()))
    timed("publishing light rain", lambda: collector.wait_for_map(later))
    for link, found in zip(links, list(collector.ask("LINKS")), strict=True):
        assert found["verdict"] == "light" or (found["verdict"] == "dry" and is_isolated(link))
    assert count_wet("GRID", "mm_per_hour") > 850_000

    # While modelers keep asking for the wettest box, all the links are heard within the default grace of 30 s.
    wettest = f"AREA {WHOLE_BOX} {timestamp(start + 1)} {timestamp(start + 2)}"
    with modelers(collector, sixty_asking([wettest])) as wait_until_begun:
        wait_until_begun()
        replies = timed("reports beside 60 boxes", lambda: collector.report(int(time.time()) + 28, dry))
        assert set(replies) == {"ok"}
    collector.kill_and_restart()

    # Modelers who ask for everything and then stop reading don't hold up the links.
    with concurrent.futures.ThreadPoolExecutor(50) as pool:
        stalled = [collector.ask(f"TOTAL {span}") for _ in range(50)]
        list(pool.map(next, stalled))
        replies = timed("reports beside 50 queries", lambda: collector.report(int(time.time()) + 50, dry))
        assert set(replies) == {"ok"}
    for reply in stalled:
        reply.close()

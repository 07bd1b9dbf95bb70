#!/usr/bin/env python3
"""Whatever a full house of modelers asks, reports are taken, maps are published and replies are whole."""
import sys
import time

sys.dont_write_bytecode = True
from crowds import GRACE, WHOLE_BOX, collector_with_maps, modelers, report_all, sixty_asking, timestamp

with collector_with_maps(3, period=1) as (collector, first):
    queries = ["LINKS", "GAUGES", "GRID", f"GRID {timestamp(0)}"] + [
        f"{query} {timestamp(first)} {timestamp(first + periods)}"
        for query in ["TOTAL", "SERIES 400000 600000", f"AREA {WHOLE_BOX}"] for periods in [12, 110_000]]

    reported = []
    for asked in [[query] for query in queries] + [queries]:
        collector.kill_and_restart()  # This frees the last crowd's places at once.

        with modelers(collector, sixty_asking(asked)):
            time.sleep(0.5)
            reported.append(int(time.time()))
            took = report_all(collector, reported[-1])
            print(f"reports beside {'them all' if asked is queries else asked[0]}: {took:.1f} s", flush=True)

            # A latecomer isn't turned away, or kept waiting for the crowd to finish.
            began = time.time()
            next(collector.ask("LINKS"))
            assert time.time() - began < 10

            if asked is queries:
                closing = next((second for second in reported if second + GRACE > time.time()), reported[-1])
                collector.wait_for_map(closing)
                assert all(link["verdict"] != "silent" for link in collector.ask("LINKS"))

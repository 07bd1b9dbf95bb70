#!/usr/bin/env python3
"""Has modelers crowd in just as a five-minute period ends, four times over, which takes 25 minutes.

Run it in an empty folder, with PROGRAM and PORT set as they are for the scripts in test/.
"""
import os
import sys
import time

sys.dont_write_bytecode = True
sys.path.insert(0, os.path.join(os.path.dirname(os.path.realpath(__file__)), "..", "test"))
from crowds import GRACE, WHOLE_BOX, collector_with_maps, modelers, report_all, sixty_asking, timestamp

PERIOD = 300

with collector_with_maps(11, PERIOD) as (collector, first):
    hour = f"{timestamp(first)} {timestamp(first + 3600)}"
    total = f"TOTAL {hour}"
    others = [f"SERIES 400000 600000 {hour}", f"AREA {WHOLE_BOX} {hour}", "LINKS", "GAUGES"]
    for name, batches, rounds in [
        ("24 totals each for 16 modelers", [[total]] * 16, 24),
        ("totals", sixty_asking([total]), None),
        ("grids", sixty_asking(["GRID"]), None),
        ("a mix", sixty_asking([total, "GRID", *others]), None),
    ]:
        end = (int(time.time() + 3) // PERIOD + 1) * PERIOD
        time.sleep(end - 2 - time.time())
        with modelers(collector, batches, rounds):
            time.sleep(1)
            print(f"reports beside {name}: {report_all(collector, end - 1):.1f} s", flush=True)
            time.sleep(max(0, end + GRACE - time.time()))
            collector.wait_for_map(end - 1)
        assert all(link["verdict"] != "silent" for link in collector.ask("LINKS"))

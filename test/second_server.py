#!/usr/bin/env python3
"""A second server on a data folder that's in use exits with 3, and the first carries on."""
import os
import subprocess
import sys
import time

sys.dont_write_bytecode = True
sys.path.insert(0, os.path.join(os.path.dirname(os.path.realpath(__file__)), "..", "demo"))
from collector import Collector

network = {
    "grid": {"west": 0, "south": 0, "cell_meters": 1000, "columns": 30, "rows": 20},
    "links": [{"name": name, "from": {"x": 8000, "y": y}, "to": {"x": 13_000, "y": y}, "a": 0.13, "b": 1}
              for name, y in zip("abcde", range(7500, 16_000, 2000))],
}
program, port = os.environ["PROGRAM"], int(os.environ["PORT"])

with Collector(program, network, ".", port) as first:
    now = int(time.time())
    assert first.report(now, [("b", -50, 8)]) == ["ok"]

    second = Collector(program, network, ".", port + 1)
    assert subprocess.run(second.command, env={**os.environ, "REPORT_SECRET": first.secret}, timeout=25).returncode == 3

    assert first.report(now, [("b", -50, 8)]) == ["repeat"]
    assert first.report(now, [("c", -50, 8)]) == ["ok"]

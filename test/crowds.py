"""The largest network, and crowds of modelers who ask about it while its links report."""
import collections
import concurrent.futures
import contextlib
import math
import multiprocessing
import os
import random
import select
import socket
import sys
import time

sys.path.insert(0, os.path.join(os.path.dirname(os.path.realpath(__file__)), "..", "demo"))
from collector import Collector, sign, timestamp

COLUMNS, ROWS = 800, 1250  # of 1 km cells
WHOLE_BOX = f"0 0 {COLUMNS * 1000} {ROWS * 1000}"
GRACE = 30
rng = random.Random(1)


def make_link(number):
    x, y = rng.randrange(20_000, 780_000), rng.randrange(20_000, 1_230_000)
    length, angle = rng.uniform(3000, 20_000), rng.uniform(0, math.tau)
    end = {"x": x + round(length * math.cos(angle)), "y": y + round(length * math.sin(angle))}
    return {"name": f"link-{number}", "from": {"x": x, "y": y}, "to": end, "a": 0.1, "b": 1}


links = [make_link(number) for number in range(20_000)]


def largest_collector(**fields):
    """A collector for those links on the largest grid. `fields` are added to its network file."""
    grid = {"west": 0, "south": 0, "cell_meters": 1000, "columns": COLUMNS, "rows": ROWS}
    return Collector(os.environ["PROGRAM"], {"grid": grid, "links": links, **fields}, ".", int(os.environ["PORT"]))


@contextlib.contextmanager
def collector_with_maps(maps, period):
    """Gives a collector that has published this many dry periods, and the start of the first."""
    def collector_with_grace(grace):
        return largest_collector(period_seconds=period, settle_seconds=period, grace_seconds=grace)

    first = (int(time.time() - GRACE) // period - maps) * period
    with collector_with_grace(3600) as collector:
        for step in range(maps):
            replies = collector.report(first + step * period, [(link["name"], -50, 8) for link in links])
            assert set(replies) == {"ok"}
    with collector_with_grace(GRACE) as collector:
        collector.wait_for_map(first + (maps - 1) * period)
        yield collector, first


def report_all(collector, seconds):
    """Every link reports within a second, and again every 5 s until it's answered. All have to be taken."""
    unanswered = {link["name"]: sign(collector.secret, link["name"], f"{link['name']} {timestamp(seconds)} -50 8")
                  for link in links}
    outcomes, began = collections.Counter(), time.time()
    with socket.socket(socket.AF_INET, socket.SOCK_DGRAM) as udp:
        def listen(until):
            while unanswered and select.select([udp], [], [], max(0, until - time.time()))[0]:
                outcome, name, _ = udp.recv(256).decode().split()
                if unanswered.pop(name, None):
                    outcomes[outcome] += 1

        udp.connect(collector.address)
        while unanswered and time.time() < began + GRACE + 10:
            sent = time.time()
            for position, link in enumerate(links):
                if link["name"] in unanswered:
                    udp.send(unanswered[link["name"]])
                listen(sent + position / len(links))
            listen(sent + 5)

    # A report gets `repeat` if its `ok` was lost.
    assert outcomes["ok"] + outcomes["repeat"] == len(links), f"{dict(outcomes)}, and {len(unanswered)} unanswered"
    return time.time() - began


def read_reply(lines):
    status = lines.readline().split()
    if status == [b"ERR", b"missing"]:
        return
    assert status[:1] == [b"OK"], status
    left = int(status[1]) + 1
    while (count := (chunk := lines.peek()).count(b"\n")) < left:
        assert chunk, "a reply was cut short"
        lines.read(len(chunk))
        left -= count
    for _ in range(left):
        lines.readline()


def be_modelers(address, batches, rounds, begun):
    def be_modeler(batch):
        with socket.create_connection(address) as connection, connection.makefile("rb", 1 << 16) as lines:
            for done in range(rounds):
                connection.sendall("".join(f"{query}\n" for query in batch).encode())
                if done == 0 and lines.peek().startswith(b"OK "):
                    begun.release()
                for _ in batch:
                    read_reply(lines)

    with concurrent.futures.ThreadPoolExecutor(len(batches)) as pool:
        for modeler in concurrent.futures.as_completed([pool.submit(be_modeler, batch) for batch in batches]):
            if modeler.exception():
                print(repr(modeler.exception()), file=sys.stderr, flush=True)
                os._exit(1)


@contextlib.contextmanager
def modelers(collector, batches, rounds=None):
    """Each modeler sends its batch of queries and reads the replies, `rounds` times or until the block ends.

    Every reply has to be whole. This gives a function that waits until each has had an `OK`.
    """
    def wait_until_begun():
        assert all(begun.acquire(timeout=120) for _ in batches), "a modeler wasn't answered"

    forking = multiprocessing.get_context("fork")
    begun = forking.Semaphore(0)
    crowd = forking.Process(target=be_modelers, args=(collector.address, batches, rounds or sys.maxsize, begun))
    crowd.start()
    try:
        yield wait_until_begun
        crowd.join(None if rounds else 0)
        assert crowd.exitcode == (0 if rounds else None), "a modeler didn't get a whole reply"
    finally:
        crowd.kill()
        crowd.join()


def sixty_asking(queries):
    """Batches of 48 for sixty modelers, who each begin at another of these queries."""
    return [[queries[(modeler + step) % len(queries)] for step in range(48)] for modeler in range(60)]

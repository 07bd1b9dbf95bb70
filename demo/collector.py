"""Starts a collector on this machine, and speaks its two protocols."""
import contextlib
import csv
import datetime
import hmac
import json
import os
import secrets
import socket
import subprocess
import time


def timestamp(seconds):
    return datetime.datetime.fromtimestamp(seconds, datetime.timezone.utc).isoformat()


def sign(secret, link, body):
    key = hmac.new(secret.encode(), link.encode(), "sha256").hexdigest()
    return f"{body} {hmac.new(key.encode(), body.encode(), 'sha256').hexdigest()}".encode()


class Collector:
    """Use it in a `with`. Reports go to UDP `port`, and queries to TCP `port`."""

    def __init__(self, program, network, folder, port):
        self.address = ("127.0.0.1", port)
        self.secret = secrets.token_hex(16)
        network_file = os.path.join(folder, "network.json")
        with open(network_file, "w") as file:
            json.dump(network, file)
        self.command = [program, "--network", network_file, "--data", os.path.join(folder, "data"),
                        "--reports", f"127.0.0.1:{port}", "--queries", f"127.0.0.1:{port}"]

    def start(self):
        self.process = subprocess.Popen(
            self.command, stdout=subprocess.PIPE, env={**os.environ, "REPORT_SECRET": self.secret})
        if not self.process.stdout.readline():
            raise RuntimeError("the collector didn't start")

    def kill_and_restart(self):
        self.process.kill()
        self.process.wait()
        self.start()

    def __enter__(self):
        self.start()
        return self

    def __exit__(self, *_):
        self.process.terminate()
        if self.process.wait() != 0:
            raise RuntimeError("the collector didn't stop cleanly")

    def report(self, seconds, readings, burst=100):
        """Sends (link, dBm, Celsius) or (gauge, mm) readings, `burst` at a time, and returns each reply's outcome."""
        datagrams = [sign(self.secret, name, " ".join([name, timestamp(seconds), *(f"{value:.1f}" for value in values)]))
                     for name, *values in readings]
        replies = []
        with socket.socket(socket.AF_INET, socket.SOCK_DGRAM) as udp:
            udp.connect(self.address)
            udp.settimeout(30)
            for first in range(0, len(datagrams), burst):
                batch = datagrams[first:first + burst]
                for datagram in batch:
                    udp.send(datagram)
                replies += [udp.recv(256).decode().split()[0] for _ in batch]
        return replies

    def ask(self, query):
        """Yields a reply's rows as dicts. Raises LookupError if the query is refused."""
        with socket.create_connection(self.address) as connection, connection.makefile() as lines:
            connection.sendall(f"{query}\n".encode())
            status = lines.readline().split()
            if status[0] != "OK":
                raise LookupError(" ".join(status))
            rows = csv.DictReader(lines)
            for _ in range(int(status[1])):
                yield next(rows)

    def wait_for_map(self, seconds, timeout=120):
        deadline = time.time() + timeout
        while time.time() < deadline:
            with contextlib.suppress(LookupError):
                return next(self.ask(f"GRID {timestamp(seconds)}"))
            time.sleep(0.1)
        raise TimeoutError(f"no map was published for {timestamp(seconds)}")

#!/usr/bin/env python3
"""Times searches of the largest upload, in which some small customers broke. It takes a few minutes.

    stet build && PROGRAM=tmp/main PORT=7000 slow/customers.py
"""
import json
import pathlib
import random
import select
import sys
import time

sys.path.append(str(pathlib.Path(__file__).parent.parent / "test"))
from cells import MAX_CELLS, make_csv, spell
from server import Client, running_server

VALUE_COUNTS = [4, 5, 3, 6, 10, 3, 20, 3, 50, 8, 200]
REQUESTS = 80


def make_customers():
    rng, cells = random.Random(1), {}
    for customer in range(MAX_CELLS):
        values = (customer, *(rng.randrange(count) for count in VALUE_COUNTS))
        failures = [sum(rng.random() < 0.01 for _ in range(REQUESTS)) for _ in range(2)]
        cells[values] = tuple((REQUESTS - count, count) for count in failures)
    return cells


def search(cells, broken, most_seconds):
    """Guesses while it searches. Returns the search's last event, and how long it took."""
    hit = {values: (it[0], (0, REQUESTS)) for values, it in cells.items() if values[0] < broken}
    client, guesser = Client(), Client()
    assert client.ask(f"u upload x\n{make_csv(cells | hit)}\n.")["event"] == "incident"
    start = time.monotonic()
    client.send("s search x")
    received = b""
    while b'"done"' not in received or not received.endswith(b"\n"):
        asked = time.monotonic()
        assert asked - start < most_seconds, f"{broken} broken customers take too long"
        assert guesser.ask(f"g guess x b={spell(0)}")["event"] == "guess"
        assert time.monotonic() - asked < 1
        if select.select([client.socket], [], [], 0.5)[0]:
            received += client.socket.recv(1 << 16)

    seconds = time.monotonic() - start
    print(f"{broken} broken: {seconds:.1f} s", flush=True)
    assert client.ask("d drop x")["event"] == "ok"
    return json.loads(received.splitlines()[-1]), seconds


with running_server():
    customers = make_customers()
    _, usual = search(customers, 0, 60)
    for broken in [10, 100, 2_000]:
        done, _ = search(customers, broken, 5 * usual)
        assert done["findings"] == 0, done
        assert done["too_small"]["troubled"] == {"successes": 0, "failures": broken * REQUESTS}, done

    # Here some of them make up groups that are named, or are too many to set aside.
    for broken in [300, 500, 10_000, 25_500, 60_000, MAX_CELLS]:
        done, _ = search(customers, broken, 5 * usual)
        failures = sum(done[share]["troubled"]["failures"] for share in ["explained", "too_small"])
        assert failures >= broken * REQUESTS, done

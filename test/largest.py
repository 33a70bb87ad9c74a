#!/usr/bin/env python3
"""Runs the largest upload through the built server, on real sockets, with searches that are long
enough to interrupt. The counts are checked against the rows that were sent."""
import contextlib
import json
import os
import random
import socket
import subprocess
import time

PORT = int(os.environ["PORT"])
MAX_CELLS = 250_000
MAX_BYTES = 64 << 20
VALUE_COUNTS = [4, 5, 3, 6, 10, 3, 20, 3, 50, 8, 2, 200]
NAMES = "abcdefghijkl"

# Each cause is some labels, and the percentage of those requests that it breaks.
CAUSES = [({0: 1, 1: 2}, 30), ({2: 0, 5: 1, 7: 1}, 20), ({3: 3}, 5)]


class Client:
    def __init__(self):
        self.socket = socket.create_connection(("127.0.0.1", PORT), timeout=120)
        self.lines = self.socket.makefile()

    def send(self, text):
        self.socket.sendall(text.encode() + b"\n")

    def next(self):
        while (event := json.loads(self.lines.readline()))["event"] == "working":
            pass
        return event

    def ask(self, text):
        self.send(text)
        return self.next()


def spell(value):
    return f"{value:08}"  # This padding brings the upload close to its limit.


def has(values, labels):
    return all(values[at] == value for at, value in labels.items())


def make_cells():
    """Maps each cell's values to its normal and troubled (successes, failures)."""
    rng, cells = random.Random(1), {}
    while len(cells) < MAX_CELLS:
        values = tuple(rng.randrange(count) for count in VALUE_COUNTS)
        usual = 1 + values[0]
        broken = usual + sum(percent for labels, percent in CAUSES if has(values, labels))
        before, during = rng.randint(1, 9), rng.randint(1, 9)
        cells[values] = (
            (before * (100 - usual), before * usual),
            (during * (100 - broken), during * broken),
        )
    return cells


def make_csv(cells):
    names = NAMES[: len(next(iter(cells)))]
    rows = [f"period,{','.join(names)},successes,failures"]
    for values, periods in cells.items():
        labels = ",".join(map(spell, values))
        for name, (successes, failures) in zip(["normal", "troubled"], periods):
            rows.append(f"{name},{labels},{successes},{failures}")
    return "\n".join(rows)


def check_counts(figures, cells):
    for at, name in enumerate(["normal", "troubled"]):
        successes = sum(periods[at][0] for periods in cells.values())
        failures = sum(periods[at][1] for periods in cells.values())
        assert figures[name] == {"successes": successes, "failures": failures}, figures


def take(cells, labels):
    return {values: cells.pop(values) for values in list(cells) if has(values, labels)}


def check_finding(event, labels, cells, still_open):
    assert event["event"] == "finding" and event["verdict"] == "worse", event
    assert event["labels"] == {NAMES[at]: spell(value) for at, value in labels.items()}, event
    check_counts(event["matched"], take(dict(cells), labels))
    check_counts(event["credited"], take(still_open, labels))


def finds_every_cause_for_a_client_that_has_stopped_sending(cells):
    client, still_open = Client(), dict(cells)
    assert client.ask("s search big depth=4")["event"] == "started"
    client.socket.shutdown(socket.SHUT_WR)
    for labels, _ in CAUSES:
        check_finding(client.next(), labels, cells, still_open)
    done = client.next()
    check_counts(done["unexplained"], still_open)
    assert done["unexplained"]["extra_failures"] == 0
    assert client.lines.readline() == ""


def answers_calls_during_a_search(cells):
    # Both replies have to arrive before the first finding, which takes hundreds of steps.
    client, still_open = Client(), dict(cells)
    assert client.ask("s search big depth=4")["event"] == "started"
    guess = client.ask(f"g guess big d={spell(3)}")
    excluded = client.ask(f"x exclude s a={spell(1)}")
    assert guess["verdict"] == "worse"
    check_counts(guess["matched"], take(dict(cells), {3: 3}))
    check_counts(excluded["removed"], take(still_open, {0: 1}))
    for labels, _ in CAUSES[1:]:
        check_finding(client.next(), labels, cells, still_open)
    check_counts(client.next()["unexplained"], still_open)


def answers_a_newcomer_during_another_newcomers_search():
    # Each connects while the core is busy, which is when a listener would keep them in line.
    searchers = []
    for _ in range(2):
        time.sleep(0.15)
        searchers.append(Client())
        assert searchers[-1].ask("s search big depth=4")["event"] == "started"
    assert Client().ask(f"g guess big d={spell(3)}")["verdict"] == "worse"
    for searcher in searchers:
        searcher.send("c cancel s")
        while (event := searcher.next())["event"] == "finding":
            pass
        assert event["event"] == "canceled", event


def thin_out(cells):
    """Leaves each cell up to two normal requests, and keeps only the first cause."""
    rng, thin = random.Random(2), {}
    for values, (_, troubled) in cells.items():
        usual, before, during = 1 + values[0], rng.randrange(3), sum(troubled) // 100
        failed = sum(rng.randrange(100) < usual for _ in range(before))
        broken = usual + (CAUSES[0][1] if has(values, CAUSES[0][0]) else 0)
        thin[values] = ((before - failed, failed), (during * (100 - broken), during * broken))
    return thin


def finds_a_cause_when_every_cell_is_thin(cells):
    thin, client = thin_out(cells), Client()
    still_open = dict(thin)
    check_counts(client.ask(f"u upload thin\n{make_csv(thin)}\n.")["total"], thin)
    assert client.ask("s search thin depth=2")["event"] == "started"
    check_finding(client.next(), CAUSES[0][0], thin, still_open)
    rest = client.next()["unexplained"]
    check_counts(rest, still_open)

    # The normal period has some 6,000 failures, so chance moves this estimate by over 1%.
    assert abs(rest["extra_failures"]) < 0.05 * rest["troubled"]["failures"], rest
    assert client.ask("d drop thin")["event"] == "ok"


def sets_aside_a_small_customer_for_each_cell():
    # Taking these one at a time would visit 6 * 10^10 cells.
    small = {(at,): ((60, 0), (0, 60)) for at in range(1, MAX_CELLS)}
    large = {(0,): ((999_000_000, 1_000_000), (999_000_000, 1_000_000))}
    client = Client()
    check_counts(client.ask(f"u upload many\n{make_csv(small | large)}\n.")["total"], small | large)
    start = time.monotonic()
    assert client.ask("s search many")["event"] == "started"
    done = client.next()
    assert done["event"] == "done" and time.monotonic() - start < 10, done
    check_counts(done["too_small"], small)
    check_counts(done["unexplained"], large)
    assert client.ask("d drop many")["event"] == "ok"


def refuses_anything_larger(csv):
    one_more_cell = f"normal,{'x,' * len(NAMES)}1,1"
    assert Client().ask(f"u upload more\n{csv}\n{one_more_cell}\n.")["code"] == "too_large"
    blank_lines = "\n" * (MAX_BYTES - len(csv))
    assert Client().ask(f"u upload more\n{csv}\n{blank_lines}.")["code"] == "too_large"


def stops_while_busy(server):
    clients = [Client() for _ in range(4)]
    for client in clients:
        client.send("\n".join(f"{call} search big depth=4" for call in range(16)))
        assert client.next()["event"] == "started"
    assert Client().ask("l list")["names"] == ["big"]
    server.terminate()
    assert server.wait(30) == 0


@contextlib.contextmanager
def running_server():
    command = [os.environ["PROGRAM"], "--listen", f"127.0.0.1:{PORT}"]
    server = subprocess.Popen(command, stdout=subprocess.PIPE)
    try:
        assert server.stdout.readline().startswith(b"listening")
        yield server
    finally:
        server.kill()


def main():
    cells = make_cells()
    csv = make_csv(cells)
    assert 0.9 * MAX_BYTES < len(csv) < MAX_BYTES, len(csv)
    with running_server() as server:
        check_counts(Client().ask(f"u upload big\n{csv}\n.")["total"], cells)
        finds_every_cause_for_a_client_that_has_stopped_sending(cells)
        answers_calls_during_a_search(cells)
        answers_a_newcomer_during_another_newcomers_search()
        finds_a_cause_when_every_cell_is_thin(cells)
        sets_aside_a_small_customer_for_each_cell()
        refuses_anything_larger(csv)
        stops_while_busy(server)


if __name__ == "__main__":
    main()

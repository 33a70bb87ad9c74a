#!/usr/bin/env python3
"""Runs the largest upload through the built server, on real sockets, with searches that are long
enough to interrupt. The counts are checked against the rows that were sent."""
import random
import socket
import time

from cells import CAUSES, MAX_CELLS, NAMES
from cells import check_counts, check_finding, has, make_cells, make_csv, spell, take
from server import Client, running_server

MAX_BYTES = 64 << 20


def finds_every_cause_for_a_client_that_has_stopped_sending(cells):
    client, still_open = Client(), dict(cells)
    assert client.ask("s search big depth=4")["event"] == "started"
    client.socket.shutdown(socket.SHUT_WR)
    for labels, _ in CAUSES:
        check_finding(client.next(), labels, cells, still_open)
    done = client.next()
    check_counts(done["unexplained"], still_open)
    assert done["unexplained"]["extra_failures"] == 0
    assert client.lines.readline() == ""


def answers_calls_during_a_search(cells):
    # Both replies have to arrive before the first finding, which takes hundreds of steps.
    client, still_open = Client(), dict(cells)
    assert client.ask("s search big depth=4")["event"] == "started"
    guess = client.ask(f"g guess big d={spell(3)}")
    excluded = client.ask(f"x exclude s a={spell(1)}")
    assert guess["verdict"] == "worse"
    check_counts(guess["matched"], take(dict(cells), {3: 3}))
    check_counts(excluded["removed"], take(still_open, {0: 1}))
    for labels, _ in CAUSES[1:]:
        check_finding(client.next(), labels, cells, still_open)
    check_counts(client.next()["unexplained"], still_open)


def answers_a_newcomer_during_another_newcomers_search():
    # Each connects while the core is busy, which is when a listener would keep them in line.
    searchers = []
    for _ in range(2):
        time.sleep(0.15)
        searchers.append(Client())
        assert searchers[-1].ask("s search big depth=4")["event"] == "started"
    assert Client().ask(f"g guess big d={spell(3)}")["verdict"] == "worse"
    for searcher in searchers:
        searcher.send("c cancel s")
        while (event := searcher.next())["event"] == "finding":
            pass
        assert event["event"] == "canceled", event


def thin_out(cells):
    """Leaves each cell up to two normal requests, and keeps only the first cause."""
    rng, thin = random.Random(2), {}
    for values, (_, troubled) in cells.items():
        usual, before, during = 1 + values[0], rng.randrange(3), sum(troubled) // 100
        failed = sum(rng.randrange(100) < usual for _ in range(before))
        broken = usual + (CAUSES[0][1] if has(values, CAUSES[0][0]) else 0)
        thin[values] = ((before - failed, failed), (during * (100 - broken), during * broken))
    return thin


def finds_a_cause_when_every_cell_is_thin(cells):
    thin, client = thin_out(cells), Client()
    still_open = dict(thin)
    check_counts(client.ask(f"u upload thin\n{make_csv(thin)}\n.")["total"], thin)
    assert client.ask("s search thin depth=2")["event"] == "started"
    check_finding(client.next(), CAUSES[0][0], thin, still_open)
    rest = client.next()["unexplained"]
    check_counts(rest, still_open)

    # The normal period has some 6,000 failures, so chance moves this estimate by over 1%.
    assert abs(rest["extra_failures"]) < 0.05 * rest["troubled"]["failures"], rest
    assert client.ask("d drop thin")["event"] == "ok"


def sets_aside_a_small_customer_for_each_cell():
    # Taking these one at a time would visit 6 * 10^10 cells.
    small = {(at,): ((60, 0), (0, 60)) for at in range(1, MAX_CELLS)}
    large = {(0,): ((999_000_000, 1_000_000), (999_000_000, 1_000_000))}
    client = Client()
    check_counts(client.ask(f"u upload many\n{make_csv(small | large)}\n.")["total"], small | large)
    start = time.monotonic()
    assert client.ask("s search many")["event"] == "started"
    done = client.next()
    assert done["event"] == "done" and time.monotonic() - start < 10, done
    check_counts(done["too_small"], small)
    check_counts(done["unexplained"], large)
    assert client.ask("d drop many")["event"] == "ok"


def refuses_anything_larger(csv):
    one_more_cell = f"normal,{'x,' * len(NAMES)}1,1"
    assert Client().ask(f"u upload more\n{csv}\n{one_more_cell}\n.")["code"] == "too_large"
    blank_lines = "\n" * (MAX_BYTES - len(csv))
    assert Client().ask(f"u upload more\n{csv}\n{blank_lines}.")["code"] == "too_large"


def stops_while_busy(server):
    clients = [Client() for _ in range(4)]
    for client in clients:
        client.send("\n".join(f"{call} search big depth=4" for call in range(16)))
        assert client.next()["event"] == "started"
    assert Client().ask("l list")["names"] == ["big"]
    server.terminate()
    assert server.wait(30) == 0


def main():
    cells = make_cells()
    csv = make_csv(cells)
    assert 0.9 * MAX_BYTES < len(csv) < MAX_BYTES, len(csv)
    with running_server() as server:
        check_counts(Client().ask(f"u upload big\n{csv}\n.")["total"], cells)
        finds_every_cause_for_a_client_that_has_stopped_sending(cells)
        answers_calls_during_a_search(cells)
        answers_a_newcomer_during_another_newcomers_search()
        finds_a_cause_when_every_cell_is_thin(cells)
        sets_aside_a_small_customer_for_each_cell()
        refuses_anything_larger(csv)
        stops_while_busy(server)


main()

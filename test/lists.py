#!/usr/bin/env python3
"""Runs the longest lists of values through the built server, and checks their parts against the rows
that were sent."""
import time

from cells import MAX_CELLS, NAMES, VALUE_COUNTS, check_counts, make_cells, make_csv, spell
from server import Client, running_server

BROKEN, FINE = ((990, 10), (700, 300)), ((990, 10), (990, 10))


def check_list(event, figures, cells):
    """Checks that an event covers just these cells, and that so do its parts."""
    lists = {NAMES[at]: sorted(set(column)) for at, column in enumerate(zip(*cells))}
    assert event["labels"] == {name: list(map(spell, values)) for name, values in lists.items()}
    check_counts(event[figures], cells)
    shares = {(name, spell(value)): {} for name, values in lists.items() for value in values}
    for values, periods in cells.items():
        for name, value in zip(NAMES, values):
            shares[name, spell(value)][values] = periods
    assert [(part["attribute"], part["value"]) for part in event["parts"]] == list(shares)
    for part, share in zip(event["parts"], shares.values()):
        check_counts(part["figures"], share)


def guesses_a_list_for_each_attribute():
    cells = make_cells()
    assert Client().ask(f"u upload big\n{make_csv(cells)}\n.")["event"] == "incident"
    counts = [max(2, count - 1) for count in VALUE_COUNTS]
    words = [f"{name}={spell(value)}" for name, count in zip(NAMES, counts) for value in range(count)]
    matched = {values: it for values, it in cells.items() if all(map(int.__lt__, values, counts))}
    check_list(Client().ask(f"g guess big {' '.join(words)}"), "matched", matched)


def lists_every_other_customer(count, values, sizes):
    cells = {(at,): FINE if at % 2 else BROKEN for at in range(count)}
    left = {values: periods for values, periods in cells.items() if periods == BROKEN}
    client = Client()
    assert client.ask(f"u upload even\n{make_csv(cells)}\n.")["event"] == "incident"
    start = time.monotonic()
    assert client.ask(f"s search even values={values}")["event"] == "started"
    findings = [client.next() for _ in sizes]
    assert client.next()["event"] == "done" and time.monotonic() - start < 10
    for event, size in zip(findings, sizes):
        listed = [(int(value),) for value in event["labels"]["a"]]
        assert len(listed) == size and event["verdict"] == "worse"
        check_list(event, "credited", {values: left.pop(values) for values in listed})
    assert not left and client.ask("d drop even")["event"] == "ok"


def answers_guesses_while_it_builds_two_long_lists():
    cells = {(a, b): BROKEN if a < 400 and b < 400 else FINE for a in range(500) for b in range(500)}
    client = Client()
    assert client.ask(f"u upload square\n{make_csv(cells)}\n.")["event"] == "incident"
    assert client.ask("s search square values=500")["event"] == "started"
    guesses = 0
    while (event := client.ask(f"g guess square a={spell(0)}"))["event"] == "guess":
        guesses += 1
        time.sleep(0.001)
    assert guesses >= 20, guesses
    check_list(event, "credited", {values: it for values, it in cells.items() if it == BROKEN})
    assert Client().ask("d drop square")["event"] == "ok"


with running_server():
    guesses_a_list_for_each_attribute()
    lists_every_other_customer(10_000, 5_000, [5_000])
    lists_every_other_customer(10_000, 3_000, [3_000, 2_000])
    lists_every_other_customer(MAX_CELLS, MAX_CELLS, [MAX_CELLS // 2])
    answers_guesses_while_it_builds_two_long_lists()

#!/usr/bin/env python3
"""Copies the largest upload on the built server, and checks the copies against the rows that were
sent."""
import os
import select

from cells import CAUSES, NAMES, check_counts, check_finding, make_cells, make_csv, spell, take
from server import Client, running_server


def answers_guesses_while_it_copies():
    copier, guesser, guesses = Client(), Client(), 0
    for name in "abcde":
        copier.send(f"c copy big no-{name} without={name}")
        while not select.select([copier.socket], [], [], 0)[0]:
            assert guesser.ask(f"g guess big d={spell(3)}")["verdict"] == "worse"
            guesses += 1
        assert copier.next()["event"] == "incident"

    # A copy that held up the core would let through at most two.
    assert guesses > 2 * 5, guesses


def refuses_a_copy_when_memory_is_short():
    client, made = Client(), 0
    while (event := client.ask(f"c copy big {made} without=k"))["event"] == "incident":
        made += 1
    assert event["code"] == "full" and 0 < made < 50, (event, made)
    for name in range(made):
        assert client.ask(f"d drop {name}")["event"] == "ok"
    assert client.ask(f"d drop {made}")["code"] == "unknown"


def finds_every_cause_in_a_copy_of_a_copy(cells):
    client, still_open = Client(), dict(cells)
    assert client.ask("d drop big")["event"] == "ok"
    check_counts(client.ask("c copy no-e fewer without=k without=l without=i")["total"], cells)
    assert client.ask("s search fewer")["event"] == "started"
    for labels, _ in CAUSES:
        check_finding(client.next(), labels, cells, still_open)
    check_counts(client.next()["unexplained"], still_open)


def leaves_out_everything(cells):
    client, options = Client(), " ".join(f"without={name}" for name in NAMES)
    check_counts(client.ask(f"c copy big bare {options}")["total"], cells)
    assert client.ask("s search bare")["event"] == "started"
    check_finding(client.next(), {}, cells, dict(cells))


def main():
    cells = make_cells()
    os.environ["STET_MEMORY"] = "2G"
    with running_server():
        assert Client().ask(f"u upload big\n{make_csv(cells)}\n.")["event"] == "incident"
        answers_guesses_while_it_copies()
        guess = Client().ask(f"g guess no-a l={spell(7)}")
        check_counts(guess["matched"], take(dict(cells), {11: 7}))
        refuses_a_copy_when_memory_is_short()
        leaves_out_everything(cells)
        finds_every_cause_in_a_copy_of_a_copy(cells)


main()

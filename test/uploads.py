#!/usr/bin/env python3
"""Runs README.md's examples on the built server, and uploads from clients that stop sending partway."""
import json
import pathlib
import re
import shutil
import socket
import subprocess

from server import PORT, Client, running_server

PROJECT = pathlib.Path(__file__).parent.parent
BLOCKS = re.findall(r"\n\n((?:    .*\n)+)", (PROJECT / "README.md").read_text())
COMMANDS = [block for block in BLOCKS if "<&3" in block]
SHOWN = [json.loads(block) for block in BLOCKS if block.startswith('    {"event"')]


def run(commands):
    command = ["bash", "-c", "".join(commands).replace("7000", str(PORT))]
    output = subprocess.run(command, stdout=subprocess.PIPE, timeout=20, check=True).stdout
    for name in Client().ask("l list")["names"]:
        assert Client().ask(f"d drop {name}")["event"] == "ok"
    return [json.loads(line) for line in output.splitlines()]


def the_examples_give_what_is_shown():
    shutil.copytree(PROJECT / "example", "example")
    events = run(COMMANDS)
    assert events[1]["verdict"] == "mix", events
    _, second, listed, *wide = [event for event in events if event["event"] == "finding"]
    del listed["matched"], listed["parts"][1:]
    assert [second, listed] == SHOWN, events
    assert [it["labels"] for it in wide] == [{"region": "ap"}, {"region": "eu"}], wide
    assert [it["credited"]["extra_failures"] for it in wide] == [580, 580], wide


def run_first_example(csv):
    pathlib.Path("example/checkout.csv").write_bytes(csv)
    return run(COMMANDS[:1])


def the_first_example_needs_no_last_line_break():
    csv = (PROJECT / "example/checkout.csv").read_bytes()
    events = run_first_example(csv)
    kinds = [event["event"] for event in events]
    assert kinds == ["incident", "guess", "started", "finding", "finding", "done"], events
    for ending in [b"\n", b"\r\n"]:
        assert run_first_example(csv.rstrip().replace(b"\n", ending)) == events


def refuses_a_cut_off_upload(csv):
    client = Client()
    client.socket.sendall(f"u upload x\n{csv}".encode())
    client.socket.shutdown(socket.SHUT_WR)
    events = [json.loads(line) for line in client.lines]
    assert [(it["event"], it["call"], it["code"]) for it in events] == [("error", "u", "bad_data")]
    assert re.search(r'line "\." .*missing', events[0]["message"]), events
    assert Client().ask("l list")["names"] == []


with running_server():
    the_examples_give_what_is_shown()
    the_first_example_needs_no_last_line_break()
    rows = "region,period,successes,failures\neu,normal,990,10\neu,troubled,700,300"
    refuses_a_cut_off_upload(f"{rows}.\n")
    for size in range(len(rows) + 3):
        refuses_a_cut_off_upload(f"{rows}\n."[:size])

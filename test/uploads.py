#!/usr/bin/env python3
"""Uploads to the built server as README.md shows, and from clients that stop sending partway."""
import json
import pathlib
import re
import socket
import subprocess

from server import PORT, Client, running_server

PROJECT = pathlib.Path(__file__).parent.parent


def run_first_example(csv):
    pathlib.Path("example").mkdir(exist_ok=True)
    pathlib.Path("example/checkout.csv").write_bytes(csv)
    commands = re.search(r"    exec 3.*?\n\n", (PROJECT / "README.md").read_text(), re.DOTALL)[0]
    command = ["bash", "-c", commands.replace("7000", str(PORT))]
    output = subprocess.run(command, stdout=subprocess.PIPE, timeout=20, check=True).stdout
    assert Client().ask("d drop checkout")["event"] == "ok"
    return [json.loads(line) for line in output.splitlines()]


def the_first_example_needs_no_last_line_break():
    csv = (PROJECT / "example/checkout.csv").read_bytes()
    events = run_first_example(csv)
    kinds = [event["event"] for event in events]
    assert kinds == ["incident", "guess", "started", "finding", "finding", "done"], events
    for ending in [b"\n", b"\r\n"]:
        assert run_first_example(csv.rstrip().replace(b"\n", ending)) == events


def refuses_a_cut_off_upload(csv):
    client = Client()
    client.socket.sendall(f"u upload x\n{csv}".encode())
    client.socket.shutdown(socket.SHUT_WR)
    events = [json.loads(line) for line in client.lines]
    assert [(it["event"], it["call"], it["code"]) for it in events] == [("error", "u", "bad_data")]
    assert re.search(r'line "\." .*missing', events[0]["message"]), events
    assert Client().ask("l list")["names"] == []


with running_server():
    the_first_example_needs_no_last_line_break()
    rows = "region,period,successes,failures\neu,normal,990,10\neu,troubled,700,300"
    refuses_a_cut_off_upload(f"{rows}.\n")
    for size in range(len(rows) + 3):
        refuses_a_cut_off_upload(f"{rows}\n."[:size])

"""Starts the built server for a script, and talks to it."""
import contextlib
import json
import os
import socket
import subprocess

PORT = int(os.environ["PORT"])


@contextlib.contextmanager
def running_server():
    command = [os.environ["PROGRAM"], "--listen", f"127.0.0.1:{PORT}"]
    server = subprocess.Popen(command, stdout=subprocess.PIPE)
    try:
        assert server.stdout.readline().startswith(b"listening")
        yield server
    finally:
        server.kill()


class Client:
    def __init__(self):
        self.socket = socket.create_connection(("127.0.0.1", PORT), timeout=120)
        self.lines = self.socket.makefile()

    def send(self, text):
        self.socket.sendall(text.encode() + b"\n")

    def next(self):
        while (event := json.loads(self.lines.readline()))["event"] == "working":
            pass
        return event

    def ask(self, text):
        self.send(text)
        return self.next()

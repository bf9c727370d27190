#!/usr/bin/env python3
"""Screens stop reading at different times, on a large menu. The cook and a good screen carry on."""
import json
import os
import socket
import subprocess

PORT = int(os.environ["PORT"])
TOKEN = os.urandom(16).hex()
MEMORY = "300M"  # It's too little to keep a board for each of the stalled screens.
LABELS = [f"label-{number}-".ljust(40, "x") for number in range(32)]


class Client:
    def __init__(self):
        self.socket = socket.create_connection(("127.0.0.1", PORT), timeout=60)
        self.lines = self.socket.makefile()

    def ask(self, request):
        """Returns the lines that come before the request's OK."""
        self.socket.sendall(f"{request}\n".encode())
        lines = []
        while (line := self.lines.readline()) != "OK\n":
            assert line and not line.startswith("ERR"), line
            lines.append(line.rstrip("\n"))
        return lines


def exercise():
    cook, screen, stalled = Client(), Client(), []
    cook.ask(f"COOK {TOKEN}")
    (available,) = screen.ask("SUB section:desserts")
    for number in range(150):
        # This asks for far more than its socket holds, and reads just the first line.
        stalled.append(Client())
        stalled[-1].socket.sendall("".join(f"SUB label:{label}\n" for label in LABELS).encode())
        assert stalled[-1].lines.readline().startswith("AVAILABLE")

        is_out = number % 2 == 0
        cook.ask("OUT lemon" if is_out else "BACK lemon")
        assert screen.ask("PING") == ["OFF section:desserts sorbet" if is_out else available]


with open("menu.json", "w") as file:
    mains = [{"name": f"main-{n}", "section": "mains", "labels": LABELS, "needs": [["rice"]]} for n in range(999)]
    sorbet = {"name": "sorbet", "section": "desserts", "needs": [["lemon"]]}
    json.dump({"labels": LABELS, "ingredients": {"rice": LABELS, "lemon": []}, "dishes": mains + [sorbet]}, file)

server = subprocess.Popen(
    [os.environ["PROGRAM"], "--listen", f"127.0.0.1:{PORT}", "--menu", "menu.json"],
    env={**os.environ, "COOKS": f"ann:{TOKEN}", "STET_MEMORY": MEMORY},
    stdout=subprocess.PIPE,
)
try:
    assert server.stdout.readline().startswith(b"listening on ")
    exercise()
    server.terminate()
    assert server.wait(30) == 0
finally:
    server.kill()

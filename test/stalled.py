#!/usr/bin/env python3
"""However clients stop reading on a large menu, the cook and a good screen carry on."""
import json
import os
import socket
import subprocess

PORT = int(os.environ["PORT"])
TOKEN = os.urandom(16).hex()
MEMORY = "300M"  # It's too little to keep a board for each of the stalled screens.
LABELS = [f"label-{number}-".ljust(40, "x") for number in range(32)]
SPICES = [f"spice-{number}-".ljust(40, "x") for number in range(99)]
HERBS = [f"herb-{number}" for number in range(8)]


class Client:
    def __init__(self):
        # With these options, the system holds little of what isn't read.
        self.socket = socket.socket()
        self.socket.setsockopt(socket.SOL_SOCKET, socket.SO_RCVBUF, 16 << 10)
        self.socket.setsockopt(socket.IPPROTO_TCP, socket.TCP_MAXSEG, 1000)
        self.socket.settimeout(60)
        self.socket.connect(("127.0.0.1", PORT))
        self.lines = self.socket.makefile()

    def ask(self, request):
        """Returns the lines that come before the request's OK."""
        self.socket.sendall(f"{request}\n".encode())
        lines = []
        while (line := self.lines.readline()) != "OK\n":
            assert line and not line.startswith("ERR"), line
            lines.append(line.rstrip("\n"))
        return lines

    def begin(self, requests):
        """Reads just the first line that comes back."""
        self.socket.sendall(requests.encode())
        assert self.lines.readline().startswith(("AVAILABLE", "ALTERED", "SHORT"))


# Each leaves a client with far more to read than its socket holds, at the latest after the next change.
WAYS_TO_STALL = {
    "in a subscription": lambda client: client.begin("SUB section:mains\n"),
    "in the notices for a change": lambda client: client.ask("SUB section:mains"),
    "in replies, with no subscription": lambda client: client.begin("SHORTAGES\n" * 1000),
}


def exercise(stall):
    cook, screen, stalled = Client(), Client(), []
    cook.ask(f"COOK {TOKEN}")
    cook.ask("OUT " + " ".join(SPICES))
    (available,) = screen.ask("SUB section:desserts")
    for number in range(200):
        stalled.append(Client())
        stall(stalled[-1])

        # The mains are never garnished the same way twice, so no two boards can share them.
        for bit, herb in enumerate(HERBS):
            if number % (1 << bit) == 0:
                cook.ask(f"{'OUT' if number >> bit & 1 else 'BACK'} {herb}")

        is_out = number % 2 == 0
        cook.ask("OUT lemon" if is_out else "BACK lemon")
        assert screen.ask("PING") == ["OFF section:desserts sorbet" if is_out else available]


def write_menu():
    garnishes = [[name] for name in ["lemon", *HERBS]]
    main = {"section": "mains", "labels": LABELS, "needs": [["rice"]], "garnishes": garnishes}
    sorbet = {"name": "sorbet", "section": "desserts", "needs": [["lemon"]]}
    menu = {
        "labels": LABELS,
        "ingredients": {name: LABELS for name in ["rice", "lemon", *SPICES, *HERBS]},
        "dishes": [{"name": f"main-{number}", **main} for number in range(999)] + [sorbet],
    }
    with open("menu.json", "w") as file:
        json.dump(menu, file)


write_menu()
for way, stall in WAYS_TO_STALL.items():
    print(f"stalling {way}", flush=True)
    server = subprocess.Popen(
        [os.environ["PROGRAM"], "--listen", f"127.0.0.1:{PORT}", "--menu", "menu.json"],
        env={**os.environ, "COOKS": f"ann:{TOKEN}", "STET_MEMORY": MEMORY},
        stdout=subprocess.PIPE,
    )
    try:
        assert server.stdout.readline().startswith(b"listening on ")
        exercise(stall)
        server.terminate()
        assert server.wait(30) == 0
    finally:
        server.kill()

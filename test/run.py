#!/usr/bin/env python3
"""Runs the built broker over real sockets, with the largest menu and 500 screens."""
import json
import os
import resource
import socket
import subprocess
import time

PORT = int(os.environ["PORT"])
TOKEN = os.urandom(16).hex()
MAX_FILES = 1024  # Even with this common limit, the screens all fit in one device's share.


def names(kind, count):
    return [f"{kind}-{number}-".ljust(40, "x") for number in range(count)]


LABELS, SECTIONS = names("label", 32), names("section", 100)
USUALS, SUBSTITUTES = names("usual", 2500), names("substitute", 2500)
SAUCES, DISHES = names("sauce", 1000), names("dish", 1000)
KEPT_LABELS = LABELS[:16]  # The substitutes break the others.


def pairs(dish):
    """The usual choice and the substitute for each part of this dish's sauce."""
    return [(USUALS[at % 2500], SUBSTITUTES[at % 2500]) for at in range(dish * 2, dish * 2 + 249)]


def write_menu():
    menu = {
        "labels": LABELS,
        "ingredients": {name: LABELS for name in USUALS} | {name: KEPT_LABELS for name in SUBSTITUTES},
        "sauces": [{"name": name, "needs": pairs(dish)} for dish, name in enumerate(SAUCES)],
        "dishes": [
            {"name": name, "section": SECTIONS[dish % 100], "labels": LABELS, "needs": [[SAUCES[dish]]]}
            for dish, name in enumerate(DISHES)
        ],
    }
    with open("menu.json", "w") as file:
        json.dump(menu, file)


def altered(topic, dish):
    swapped = ",".join(f"{usual}:{substitute}" for usual, substitute in pairs(dish))
    return f"ALTERED {topic} {DISHES[dish]} labels={','.join(KEPT_LABELS)} swapped={swapped} without="


class Client:
    def __init__(self):
        self.socket = socket.create_connection(("127.0.0.1", PORT), timeout=60)
        self.lines = self.socket.makefile()

    def ask(self, request):
        """Returns the lines that come before the request's OK."""
        self.socket.sendall(f"{request}\n".encode())
        lines = []
        while (line := self.lines.readline()) != "OK\n":
            assert line and not line.startswith("ERR"), line
            lines.append(line.rstrip("\n"))
        return lines


def exercise():
    cook = Client()
    cook.ask(f"COOK {TOKEN}")
    for at in range(0, len(USUALS), 99):  # as many as fit in a line
        cook.ask("OUT " + " ".join(USUALS[at : at + 99]))
    assert len(cook.ask("SHORTAGES")) == len(USUALS)

    kept, lost, whole_menu = f"label:{LABELS[0]}", f"label:{LABELS[-1]}", Client()
    assert whole_menu.ask(f"SUB {kept}") == [altered(kept, dish) for dish in range(1000)]
    assert whole_menu.ask(f"SUB {lost}") == [f"OFF {lost} {name}" for name in DISHES]

    screens = [(Client(), number % 100) for number in range(500)]
    for screen, section in screens:
        topic = f"section:{SECTIONS[section]}"
        assert screen.ask(f"SUB {topic}") == [altered(topic, dish) for dish in range(section, 1000, 100)]

    # Only the first dish uses this substitute, so only the first section's screens hear of it.
    began = time.monotonic()
    cook.ask(f"OUT {SUBSTITUTES[0]}")
    for screen, section in screens:
        assert screen.ask("PING") == ([f"OFF section:{SECTIONS[0]} {DISHES[0]}"] if section == 0 else [])
    print(f"every screen was up to date in {time.monotonic() - began:.2f} s")
    assert whole_menu.ask("PING") == [f"OFF {kept} {DISHES[0]}"]


write_menu()
command = [os.environ["PROGRAM"], "--listen", f"127.0.0.1:{PORT}", "--menu", "menu.json"]
server = subprocess.Popen(
    command,
    env={**os.environ, "COOKS": f"ann:{TOKEN}"},
    stdout=subprocess.PIPE,
    preexec_fn=lambda: resource.setrlimit(resource.RLIMIT_NOFILE, (MAX_FILES, MAX_FILES)),
)
try:
    assert server.stdout.readline().startswith(b"listening on ")
    exercise()
    server.terminate()
    assert server.wait(30) == 0
finally:
    server.kill()

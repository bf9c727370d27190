#!/usr/bin/env python3
"""Fills the built broker with screens. A few devices can't shut a cook out, and every screen hears."""
import json
import os
import resource
import socket
import subprocess

PORT = int(os.environ["PORT"])
TOKEN = os.urandom(16).hex()
MAX_FILES = 400  # The broker works out from this how many connections fit.
TABLET, *OTHER_DEVICES = (f"127.0.0.{number}" for number in range(1, 100))


def connect(request, device):
    """Sends the request on a new connection, and returns that connection's lines."""
    with socket.create_connection(("127.0.0.1", PORT), timeout=60, source_address=(device, 0)) as connection:
        lines = connection.makefile("rw")  # This keeps it open.
    send(lines, request)
    return lines


def send(lines, request):
    lines.write(f"{request}\n")
    lines.flush()


def subscribe(device):
    """Returns a new screen, or None if the device is refused."""
    screen = connect("SUB section:desserts", device)
    if (line := screen.readline()) == "ERR full\n":
        assert screen.readline() == ""
        return None
    assert line == "AVAILABLE section:desserts sorbet labels=\n", line
    assert screen.readline() == "OK\n"
    return screen


def take_every_place(device, screens):
    """Adds screens until the device is refused, and returns whether it got any."""
    before = len(screens)
    while screen := subscribe(device):
        screens.append(screen)
        assert len(screens) < MAX_FILES
    return len(screens) > before


def exercise():
    screens, cooks = [subscribe(TABLET)], []
    for device in OTHER_DEVICES[:3]:
        assert take_every_place(device, screens)

        # The kitchen's tablet already shows a screen, and now a cook signs in on it.
        cooks.append(connect(f"COOK {TOKEN}", TABLET))
        reply = cooks[-1].readline()
        assert reply == "OK\n", reply

    # With enough devices, the broker is full even for one that has no connection yet.
    assert not all(take_every_place(device, screens) for device in OTHER_DEVICES[3:])

    cook = cooks[0]
    send(cook, "OUT lemon")
    assert cook.readline() == "OK\n"
    for screen in screens:
        assert screen.readline() == "OFF section:desserts sorbet\n"
    print(f"the broker was full with {len(screens)} screens")


with open("menu.json", "w") as file:
    sorbet = {"name": "sorbet", "section": "desserts", "needs": [["lemon"]]}
    json.dump({"ingredients": {"lemon": []}, "dishes": [sorbet]}, file)

server = subprocess.Popen(
    [os.environ["PROGRAM"], "--listen", f"127.0.0.1:{PORT}", "--menu", "menu.json"],
    env={**os.environ, "COOKS": f"ann:{TOKEN}"},
    stdout=subprocess.PIPE,
    preexec_fn=lambda: resource.setrlimit(resource.RLIMIT_NOFILE, (MAX_FILES, MAX_FILES)),
)
try:
    assert server.stdout.readline().startswith(b"listening on ")
    exercise()
    server.terminate()
    assert server.wait(30) == 0
finally:
    server.kill()

#!/usr/bin/env python3
"""One device opens screens until it's refused. They still hear the cook, and others can still connect."""
import json
import os
import resource
import socket
import subprocess

PORT = int(os.environ["PORT"])
TOKEN = os.urandom(16).hex()
MAX_FILES = 400  # The broker works out from this how many connections fit.
GREEDY, TABLET = "127.0.0.1", "127.0.0.2"


def connect(request, device=GREEDY):
    """Sends the request on a new connection, and returns that connection's lines."""
    with socket.create_connection(("127.0.0.1", PORT), timeout=60, source_address=(device, 0)) as connection:
        lines = connection.makefile("rw")  # This keeps it open.
    send(lines, request)
    return lines


def send(lines, request):
    lines.write(f"{request}\n")
    lines.flush()


def exercise():
    cook = connect(f"COOK {TOKEN}")
    assert cook.readline() == "OK\n"

    screens = [connect("SUB section:desserts", TABLET)]
    assert screens[0].readline() == "AVAILABLE section:desserts sorbet labels=\n"
    assert screens[0].readline() == "OK\n"
    while (line := (screen := connect("SUB section:desserts")).readline()) != "ERR full\n":
        assert line == "AVAILABLE section:desserts sorbet labels=\n", line
        assert screen.readline() == "OK\n"
        screens.append(screen)
        assert len(screens) < MAX_FILES
    assert len(screens) > 1 and screen.readline() == ""

    # The kitchen's tablet already shows a screen, and now a cook signs in on it.
    reply = connect(f"COOK {TOKEN}", TABLET).readline()
    assert reply == "OK\n", reply

    send(cook, "OUT lemon")
    assert cook.readline() == "OK\n"
    for screen in screens:
        assert screen.readline() == "OFF section:desserts sorbet\n"
    print(f"the broker was full with {len(screens)} screens")


with open("menu.json", "w") as file:
    sorbet = {"name": "sorbet", "section": "desserts", "needs": [["lemon"]]}
    json.dump({"ingredients": {"lemon": []}, "dishes": [sorbet]}, file)

server = subprocess.Popen(
    [os.environ["PROGRAM"], "--listen", f"127.0.0.1:{PORT}", "--menu", "menu.json"],
    env={**os.environ, "COOKS": f"ann:{TOKEN}"},
    stdout=subprocess.PIPE,
    preexec_fn=lambda: resource.setrlimit(resource.RLIMIT_NOFILE, (MAX_FILES, MAX_FILES)),
)
try:
    assert server.stdout.readline().startswith(b"listening on ")
    exercise()
    server.terminate()
    assert server.wait(30) == 0
finally:
    server.kill()

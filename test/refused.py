#!/usr/bin/env python3
"""Marks all of the largest menu's ingredients and sauces out, or counts them, and renames every one."""
import contextlib
import json
import os
import socket
import subprocess

PORT = int(os.environ["PORT"])
TOKEN = os.urandom(16).hex()
COMMAND = [os.environ["PROGRAM"], "--listen", f"127.0.0.1:{PORT}", "--menu", "menu.json"]
ENV = {**os.environ, "COOKS": f"ann:{TOKEN}"}


def write_menu(version):
    """Returns the names, which differ only at their ends, so that they're slow to compare."""
    names = [f"{version}-{number}".rjust(40, "x") for number in range(6000)]
    menu = {
        "ingredients": {name: [] for name in names[:5000]},
        "sauces": [{"name": name, "needs": [[names[0]]]} for name in names[5000:]],
        "dishes": [],
    }
    with open("menu.json", "w") as file:
        json.dump(menu, file)
    return names


@contextlib.contextmanager
def broker():
    """Gives a function that sends a request, and returns the lines that come before its OK."""
    server = subprocess.Popen(COMMAND, env=ENV, stdout=subprocess.PIPE, stderr=subprocess.DEVNULL)
    try:
        assert server.stdout.readline().startswith(b"listening on ")
        connection = socket.create_connection(("127.0.0.1", PORT), timeout=60)
        replies = connection.makefile()

        def ask(request):
            connection.sendall(f"{request}\n".encode())
            lines = []
            while (line := replies.readline()) != "OK\n":
                assert line and not line.startswith("ERR"), line
                lines.append(line)
            return lines

        yield ask
    finally:
        server.kill()  # The refused start then has a crash to recover from as well.
        server.wait()


def check(requests, listing):
    with broker() as ask:
        ask(f"COOK {TOKEN}")
        for request in requests:
            ask(request)
        report = ask(listing)
        assert len(report) == len(names)

    write_menu("new")
    refused = subprocess.run(COMMAND, env=ENV, capture_output=True, text=True, timeout=60)
    assert (refused.returncode, refused.stdout) == (2, ""), refused.returncode
    assert set(names) <= set(refused.stderr.split())
    assert TOKEN not in refused.stderr

    write_menu("old")
    with broker() as ask:
        assert ask(listing) == report


names = write_menu("old")
lines = [" ".join(names[at : at + 99]) for at in range(0, len(names), 99)]  # as many as fit in a line
check([f"OUT {line}" for line in lines], "SHORTAGES")
check([f"COUNT {name} 9999" for name in names], "COUNTS")

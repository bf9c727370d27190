"""The largest menu, and a broker and clients for it. The scripts here and in slow/ share these."""
import collections
import concurrent.futures
import contextlib
import json
import os
import socket
import subprocess
import time

PORT = int(os.environ["PORT"])
COOK, TILL = os.urandom(16).hex(), os.urandom(16).hex()
COMMAND = [os.environ["PROGRAM"], "--listen", f"127.0.0.1:{PORT}", "--menu", "menu.json"]


def names(kind, count):
    return [f"{kind}-{number}-".ljust(40, "x") for number in range(count)]


LABELS, USUALS, SUBSTITUTES = names("label", 32), names("usual", 2500), names("substitute", 2500)
SAUCES, DISHES = names("sauce", 1000), names("dish", 1000)
KEPT_LABELS = LABELS[:16]  # The substitutes break the others.
FIRST_PARTS = [SAUCES[0]] + SUBSTITUTES[:249]  # what's on the first dish's plate in a shortage


def pairs(dish):
    """The usual choice and the substitute for each part of this dish's sauce."""
    return [(USUALS[at % 2500], SUBSTITUTES[at % 2500]) for at in range(dish * 2, dish * 2 + 249)]


def write_menu():
    menu = {
        "labels": LABELS,
        "ingredients": {name: LABELS for name in USUALS} | {name: KEPT_LABELS for name in SUBSTITUTES},
        "sauces": [{"name": name, "needs": pairs(dish)} for dish, name in enumerate(SAUCES)],
        "dishes": [
            {"name": name, "section": name, "labels": LABELS, "needs": [[SAUCES[dish]]]}
            for dish, name in enumerate(DISHES)
        ],
    }
    with open("menu.json", "w") as file:
        json.dump(menu, file)


def settings(memory=None):
    limit = {"STET_MEMORY": memory} if memory else {}
    return {**os.environ, "COOKS": f"ann:{COOK}", "TILLS": f"web:{TILL}", **limit}


@contextlib.contextmanager
def broker(memory=None):
    with open("log", "w") as log:
        server = subprocess.Popen(COMMAND, env=settings(memory), stdout=subprocess.PIPE, stderr=log)
    try:
        assert server.stdout.readline().startswith(b"listening on ")
        yield
        server.terminate()
        assert server.wait(30) == 0
    finally:
        server.kill()
        server.wait()
        with open("log") as log:
            print(*[line for line in log if not line.startswith('"')][-5:], sep="", end="")


class Client:
    def __init__(self, first_request):
        self.socket = socket.create_connection(("127.0.0.1", PORT), timeout=120)
        self.lines = self.socket.makefile()
        self.first_reply = self.ask(first_request)
        assert self.first_reply[-1] == "OK"

    def ask(self, request):
        """Returns the lines up to the request's OK or ERR."""
        self.socket.sendall(f"{request}\n".encode())
        lines = []
        while not lines or not lines[-1].startswith(("OK", "ERR")):
            lines.append(self.lines.readline().rstrip("\n"))
            assert lines[-1], "the broker closed the connection"
        return lines

    def order(self, id):
        """Orders a plate of the first dish, with as many labels as fit in the line."""
        return self.ask(f"ORDER {id} {DISHES[0]} 1 {' '.join((KEPT_LABELS * 7)[:98])}")

    def count(self, items, portions):
        for name in items:
            assert self.ask(f"COUNT {name} {portions}") == ["OK"]


def cook_with_usuals_out():
    cook = Client(f"COOK {COOK}")
    for at in range(0, len(USUALS), 99):  # as many as fit in a line
        assert cook.ask("OUT " + " ".join(USUALS[at : at + 99])) == ["OK"]
    return cook


def rush(cook, tills, seconds, most_orders):
    """The tills order, and cancel every other order, while the cook takes the second sauce off and
    puts it back. The cook must always get OK. Returns how often the tills got each ending."""
    end, taken = time.monotonic() + seconds, []

    def keep_ordering(number, till):
        endings, at = [], 0
        while time.monotonic() < end and len(taken) < most_orders:
            at += 1
            endings.append(till.order(f"rush-{number}-{at}")[-1])
            if endings[-1] == "OK":
                taken.append(at)
                if at % 2 == 0:
                    endings.append(till.ask(f"CANCEL rush-{number}-{at}")[-1])
        return endings

    with concurrent.futures.ThreadPoolExecutor(len(tills)) as pool:
        running = [pool.submit(keep_ordering, *each) for each in enumerate(tills)]
        longest = 0
        while concurrent.futures.wait(running, timeout=1).not_done:
            for verb in ["OUT", "BACK"]:
                began = time.monotonic()
                reply = cook.ask(f"{verb} {SAUCES[1]}")
                assert reply == ["OK"], reply
                longest = max(longest, time.monotonic() - began)
    endings = collections.Counter(ending for each in running for ending in each.result())
    print(f"{len(taken)} orders were taken, the tills got {dict(endings)}, and the cook waited {longest:.2f} s at most")
    return endings

#!/usr/bin/env python3
"""Screens subscribe to the whole of the largest menu while tills order without a pause."""
import concurrent.futures
import contextlib
import os
import threading
import time

from harness import TILL, Client, broker
from largest_menu import DISHES, FIRST_PARTS, LABELS, SAUCES, cook_with_usuals_out, write_menu

TOPIC = f"label:{LABELS[0]}"


@contextlib.contextmanager
def tills_running(count, step):
    """Each till calls `step` with a new id, over and over, until the block ends."""
    stop = threading.Event()

    def repeat():
        till = Client(f"TILL {TILL}")
        while not stop.is_set():
            step(till, os.urandom(8).hex())

    with concurrent.futures.ThreadPoolExecutor(count) as pool:
        running = [pool.submit(repeat) for _ in range(count)]
        try:
            yield
        finally:
            stop.set()
        for each in running:
            each.result()


def display(lines):
    """The last notice for each dish."""
    return {line.split(maxsplit=3)[2]: line for line in lines if line != "OK"}


def join_at_full_speed(cook):
    def order(till, id):
        assert till.ask(f"ORDER {id} {DISHES[0]} 1")[-1] == "OK"

    screens = []
    with tills_running(5, order):
        for _ in range(3):
            cook.count([SAUCES[0]], 9999)
            screens.append(Client(f"SUB {TOPIC}"))
            assert list(display(screens[-1].first_reply)) == DISHES

    left = cook.ask("COUNTS")[0].split()[2]
    for screen in screens:
        news = screen.ask("PING")
        assert news[-1] == "OK"
        assert display(screen.first_reply + news)[DISHES[0]].endswith(f" left={left}")


def join_slowly(cook):
    """Every order and cancel changes 250 dishes, and the cook's shortage has to get through."""

    def sell_out(till, id):
        assert till.ask(f"ORDER {id} {DISHES[0]} 1")[-1] == "OK"
        assert till.ask(f"CANCEL {id}")[-1] == "OK"

    def read_until_off(screen):
        screen.send(f"SUB {TOPIC}")
        for at, line in enumerate(screen.lines):
            if line == f"OFF {TOPIC} {DISHES[500]}\n":
                return True
            if at % 100 == 0:
                time.sleep(0.5)

    cook.count(FIRST_PARTS, 1)
    with tills_running(1, sell_out), concurrent.futures.ThreadPoolExecutor(12) as pool:
        screens, heard = [Client("PING") for _ in range(12)], []
        for screen in screens:
            heard.append(pool.submit(read_until_off, screen))
            time.sleep(0.3)
        assert cook.ask(f"OUT {SAUCES[500]}") == ["OK"]
        assert all(each.result() for each in heard)


write_menu()
for exercise in [join_at_full_speed, join_slowly]:
    with broker("600M"):
        exercise(cook_with_usuals_out())

#!/usr/bin/env python3
"""Screens subscribe to the whole of the largest menu while tills order without a pause."""
import concurrent.futures
import contextlib
import threading

from largest import DISHES, LABELS, SAUCES, TILL, Client, broker, cook_with_usuals_out, write_menu

TOPIC = f"label:{LABELS[0]}"


@contextlib.contextmanager
def tills_running(count, step):
    """Each till calls `step` with a new id, over and over, until the block ends."""
    stop = threading.Event()

    def repeat(number):
        till, at = Client(f"TILL {TILL}"), 0
        while not stop.is_set():
            at += 1
            step(till, f"{step.__name__}-{number}-{at}")

    with concurrent.futures.ThreadPoolExecutor(count) as pool:
        running = [pool.submit(repeat, number) for number in range(count)]
        try:
            yield
        finally:
            stop.set()
        for each in running:
            each.result()


def display(lines):
    """The last notice for each dish."""
    return {line.split(maxsplit=3)[2]: line for line in lines if line != "OK"}


def join_at_full_speed(cook):
    def order(till, id):
        assert till.ask(f"ORDER {id} {DISHES[0]} 1")[-1] == "OK"

    screens = []
    with tills_running(5, order):
        for _ in range(3):
            cook.count([SAUCES[0]], 9999)
            screens.append(Client(f"SUB {TOPIC}"))
            assert list(display(screens[-1].first_reply)) == DISHES

    left = cook.ask("COUNTS")[0].split()[2]
    for screen in screens:
        news = screen.ask("PING")
        assert news[-1] == "OK"
        assert display(screen.first_reply + news)[DISHES[0]].endswith(f" left={left}")


write_menu()
with broker("600M"):
    join_at_full_speed(cook_with_usuals_out())

#!/usr/bin/env python3
"""Marks all of the largest menu's ingredients and sauces out, or counts them, and renames every one."""
from harness import COOK, TILL, Client, broker, refused_start, save_menu


def write_menu(version):
    """Returns the names, which differ only at their ends, so that they're slow to compare."""
    names = [f"{version}-{number}".rjust(40, "x") for number in range(6000)]
    menu = {
        "ingredients": {name: [] for name in names[:5000]},
        "sauces": [{"name": name, "needs": [[names[0]]]} for name in names[5000:]],
        "dishes": [],
    }
    save_menu(menu)
    return names


def check(publish, listing):
    with broker(ends_in_crash=True):  # The refused start then has a crash to recover from as well.
        cook = Client(f"COOK {COOK}")
        publish(cook)
        report = cook.ask(listing)
        assert report[len(names) :] == ["OK"]

    write_menu("new")
    error = "\n".join(refused_start())
    assert set(names) <= set(error.split())
    assert COOK not in error and TILL not in error

    write_menu("old")
    with broker(ends_in_crash=True):
        assert Client().ask(listing) == report


names = write_menu("old")
check(lambda cook: cook.publish("OUT", names), "SHORTAGES")
check(lambda cook: cook.count(names, 9999), "COUNTS")

#!/usr/bin/env python3
"""With any memory that the broker starts in, it serves the most that a kitchen can ask of it,
however many tills have raced to fill that memory, and it starts again."""
import concurrent.futures

from harness import COOK, TILL, Client, broker, logged, process
from largest_menu import DISHES, LABELS, SAUCES, SUBSTITUTES, USUALS
from largest_menu import cook_with_usuals_out, longest_order, write_menu

TOPIC = f"label:{LABELS[0]}"


def starts(megabytes):
    with process(f"{megabytes}M") as server:
        if server.stdout.readline():
            server.terminate()
            server.wait()
            return True
        assert server.wait() == 2
        assert "STET_MEMORY" in logged()[-1]
        return False


def least_memory():
    too_little, enough = 16, 400
    assert not starts(too_little) and starts(enough)
    while enough - too_little > 1:
        middle = (too_little + enough) // 2
        too_little, enough = (too_little, middle) if starts(middle) else (middle, enough)
    print(f"it starts with {enough} MB")
    return enough


def stampede():
    """600 tills order until each is refused, and stay connected."""

    def order_until_refused(number, till):
        at = 0
        while (ending := till.ask(longest_order(f"a{number}-{at}"))[-1]) == "OK":
            at += 1
        assert ending == "ERR down"
        return at

    tills = [Client(f"TILL {TILL}") for _ in range(600)]
    with concurrent.futures.ThreadPoolExecutor(len(tills)) as pool:
        assert sum(pool.map(order_until_refused, range(len(tills)), tills)) > 0
    return tills


def change_every_dish(usuals, times):
    """Before each change, one more screen stalls on the whole menu. Another keeps reading."""
    cook, screen, stalled = Client(f"COOK {COOK}"), Client(f"SUB {TOPIC}"), []
    for at in range(times):
        stalled.append(Client("PING"))
        stalled[-1].send(f"SUB {TOPIC}")
        assert stalled[-1].lines.readline()
        cook.publish("BACK", usuals[at::100])
        assert len(screen.ask("PING")) == len(DISHES) + 1


write_menu()
least = least_memory()
with broker(f"{least + 60}M"):
    cook = cook_with_usuals_out()
    tills = stampede()
    cook.count(SUBSTITUTES + SAUCES, 9999)
    change_every_dish(USUALS, times=6)
assert starts(least + 60)

with broker(f"{least_memory()}M"):
    change_every_dish(USUALS[6:], times=6)

#!/usr/bin/env python3
"""200 tills race for the last portions of the largest menu, while a cook publishes, and cancel."""
import concurrent.futures
import time

from harness import COOK, TILL, Client, broker
from largest_menu import DISHES, FIRST_PARTS, KEPT_LABELS, SAUCES, SUBSTITUTES
from largest_menu import cook_with_usuals_out, longest_order, pairs, write_menu

TILL_COUNT, ORDERS_EACH, PORTIONS = 200, 3, 400


def order_all(number, till):
    ids = [f"a{number}-{at}" for at in range(ORDERS_EACH)]
    return [(id, till.ask(longest_order(id))) for id in ids]


def cancel_all(number, till):
    """Two tills send each of these cancels, and so only half of the tills' orders are cancelled."""
    return [till.ask(f"CANCEL a{number // 2}-{at}") for at in range(ORDERS_EACH)]


def race_cancels(tills, taken_ids):
    began = time.monotonic()
    with concurrent.futures.ThreadPoolExecutor(TILL_COUNT) as pool:
        replies = [reply for own in pool.map(cancel_all, range(TILL_COUNT), tills) for reply in own]
    print(f"{len(replies)} cancels took {time.monotonic() - began:.2f} s")

    ids = [f"a{number // 2}-{at}" for number in range(TILL_COUNT) for at in range(ORDERS_EACH)]
    for id, reply in zip(ids, replies):
        assert reply[-1] == ("OK" if id in taken_ids else f"ERR missing {id}")
    rises = [reply[0] for reply in replies if len(reply) > 1]
    cancelled = len(taken_ids & set(ids))
    assert cancelled > 0
    assert sorted(rises) == sorted(f"LEFT {SAUCES[0]} {at + 1}" for at in range(cancelled))


def cancel_largest_order(cook, till):
    """It has 99 plates, and takes the last of all of its dish's 250 parts."""
    counters = [Client(f"COOK {COOK}") for _ in FIRST_PARTS]  # Counts that arrive together share a board.
    for counter, name in zip(counters, FIRST_PARTS):
        counter.send(f"COUNT {name} 99")
    assert all(counter.lines.readline() == "OK\n" for counter in counters)

    id, left = "x" * 40, [f"LEFT {name} 99" for name in sorted(FIRST_PARTS)] + ["OK"]
    assert till.ask(f"ORDER {id} {DISHES[0]} 99")[-1] == "OK"
    assert cook.ask("COUNTS") == ["OK"]
    assert till.ask(f"CANCEL {id}") == left
    assert cook.ask("COUNTS") == left


def exercise():
    cook = cook_with_usuals_out()
    counts = {name: 9999 for name in SUBSTITUTES[:249:10]} | {SAUCES[0]: PORTIONS}
    for name, portions in counts.items():
        assert cook.ask(f"COUNT {name} {portions}") == ["OK"]

    screen = Client(f"SUB section:{DISHES[0]}")
    tills = [Client(f"TILL {TILL}") for _ in range(TILL_COUNT)]
    with concurrent.futures.ThreadPoolExecutor(TILL_COUNT + 1) as pool:
        off = f"OFF section:{DISHES[0]} {DISHES[0]}\n"
        has_heard = pool.submit(lambda: off in screen.lines)  # This reads on until that line.
        began = time.monotonic()
        rush = pool.map(order_all, range(TILL_COUNT), tills)
        assert cook.ask(f"OUT {SAUCES[1]}") == ["OK"]
        replies = list(rush)
        assert has_heard.result()
        print(f"{TILL_COUNT * ORDERS_EACH} orders took {time.monotonic() - began:.2f} s")
        assert list(pool.map(order_all, range(TILL_COUNT), tills)) == replies

    swapped = ",".join(f"{usual}:{substitute}" for usual, substitute in pairs(0))
    way = f"labels={','.join(KEPT_LABELS)} swapped={swapped} without="
    answered = [(id, reply) for own in replies for id, reply in own if reply != ["ERR off"]]
    assert len(answered) == PORTIONS
    assert all(reply == [f"TAKEN {id} {way}", "OK"] for id, reply in answered)
    left = [f"LEFT {name} {9999 - PORTIONS}" for name in sorted(counts) if name != SAUCES[0]]
    assert cook.ask("COUNTS") == left + ["OK"]
    race_cancels(tills, {id for id, _ in answered})
    cancel_largest_order(cook, tills[0])


write_menu()
with broker():
    exercise()

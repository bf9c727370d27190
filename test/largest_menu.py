"""The largest menu, and the load that's put on it. The scripts here and in slow/ share these."""
import collections
import concurrent.futures
import time

from harness import COOK, Client, names, save_menu

LABELS, USUALS, SUBSTITUTES = names("label", 32), names("usual", 2500), names("substitute", 2500)
SAUCES, DISHES = names("sauce", 1000), names("dish", 1000)
KEPT_LABELS = LABELS[:16]  # The substitutes break the others.
FIRST_PARTS = [SAUCES[0]] + SUBSTITUTES[:249]  # what's on the first dish's plate in a shortage


def pairs(dish):
    """The usual choice and the substitute for each part of this dish's sauce."""
    return [(USUALS[at % 2500], SUBSTITUTES[at % 2500]) for at in range(dish * 2, dish * 2 + 249)]


def write_menu(sections=DISHES):
    """The dishes are dealt out among the sections, so by default each has its own."""
    menu = {
        "labels": LABELS,
        "ingredients": {name: LABELS for name in USUALS} | {name: KEPT_LABELS for name in SUBSTITUTES},
        "sauces": [{"name": name, "needs": pairs(dish)} for dish, name in enumerate(SAUCES)],
        "dishes": [
            {"name": name, "section": sections[dish % len(sections)], "labels": LABELS, "needs": [[SAUCES[dish]]]}
            for dish, name in enumerate(DISHES)
        ],
    }
    save_menu(menu)


def cook_with_usuals_out():
    cook = Client(f"COOK {COOK}")
    cook.publish("OUT", USUALS)
    return cook


def longest_order(id):
    """It's for a plate of the first dish, with as many labels as fit in the line."""
    return f"ORDER {id} {DISHES[0]} 1 {' '.join((KEPT_LABELS * 7)[:98])}"


def rush(cook, tills, seconds, most_orders):
    """The tills order, and cancel every other order, while the cook takes the second sauce off and
    puts it back. The cook must always get OK. Returns how often the tills got each ending."""
    end, taken = time.monotonic() + seconds, []

    def keep_ordering(number, till):
        endings, at = [], 0
        while time.monotonic() < end and len(taken) < most_orders:
            at += 1
            endings.append(till.ask(longest_order(f"rush-{number}-{at}"))[-1])
            if endings[-1] == "OK":
                taken.append(at)
                if at % 2 == 0:
                    endings.append(till.ask(f"CANCEL rush-{number}-{at}")[-1])
        return endings

    with concurrent.futures.ThreadPoolExecutor(len(tills)) as pool:
        running = [pool.submit(keep_ordering, *each) for each in enumerate(tills)]
        longest = 0
        while concurrent.futures.wait(running, timeout=1).not_done:
            for verb in ["OUT", "BACK"]:
                began = time.monotonic()
                reply = cook.ask(f"{verb} {SAUCES[1]}")
                assert reply == ["OK"], reply
                longest = max(longest, time.monotonic() - began)
    endings = collections.Counter(ending for each in running for ending in each.result())
    print(f"{len(taken)} orders were taken, the tills got {dict(endings)}, and the cook waited {longest:.2f} s at most")
    return endings

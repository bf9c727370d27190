#!/usr/bin/env python3
"""500 screens follow the largest menu, and each hears of just its own dishes."""
import time

from harness import Client, broker, names
from largest_menu import DISHES, KEPT_LABELS, LABELS, SUBSTITUTES, USUALS, cook_with_usuals_out, pairs, write_menu

MAX_FILES = 1024  # Even with this common limit, the screens all fit in one device's share.
SECTIONS = names("section", 100)


def altered(topic, dish):
    swapped = ",".join(f"{usual}:{substitute}" for usual, substitute in pairs(dish))
    return f"ALTERED {topic} {DISHES[dish]} labels={','.join(KEPT_LABELS)} swapped={swapped} without="


def exercise():
    cook = cook_with_usuals_out()
    assert cook.ask("SHORTAGES")[len(USUALS) :] == ["OK"]

    kept, lost, whole_menu = f"label:{LABELS[0]}", f"label:{LABELS[-1]}", Client()
    assert whole_menu.ask(f"SUB {kept}") == [altered(kept, dish) for dish in range(1000)] + ["OK"]
    assert whole_menu.ask(f"SUB {lost}") == [f"OFF {lost} {name}" for name in DISHES] + ["OK"]

    screens = [(Client(), number % 100) for number in range(500)]
    for screen, section in screens:
        topic = f"section:{SECTIONS[section]}"
        assert screen.ask(f"SUB {topic}") == [altered(topic, dish) for dish in range(section, 1000, 100)] + ["OK"]

    # Only the first dish uses this substitute, so only the first section's screens hear of it.
    began = time.monotonic()
    cook.publish("OUT", [SUBSTITUTES[0]])
    for screen, section in screens:
        news = [f"OFF section:{SECTIONS[0]} {DISHES[0]}"] if section == 0 else []
        assert screen.ask("PING") == news + ["OK"]
    print(f"every screen was up to date in {time.monotonic() - began:.2f} s")
    assert whole_menu.ask("PING") == [f"OFF {kept} {DISHES[0]}", "OK"]


write_menu(SECTIONS)
with broker(max_files=MAX_FILES):
    exercise()

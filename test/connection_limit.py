#!/usr/bin/env python3
"""Fills the built broker with screens. A few devices can't shut a cook out, and every screen hears."""
from harness import COOK, Client, broker, save_menu

MAX_FILES = 400  # The broker works out from this how many connections fit.
TABLET, *OTHER_DEVICES = (f"127.0.0.{number}" for number in range(1, 100))


def subscribe(device):
    """Returns a new screen, or None if the device is refused."""
    screen = Client(device=device)
    if (reply := screen.ask("SUB section:desserts")) == ["ERR full"]:
        assert screen.lines.readline() == ""
        return None
    assert reply == ["AVAILABLE section:desserts sorbet labels=", "OK"], reply
    return screen


def take_every_place(device, screens):
    """Adds screens until the device is refused, and returns whether it got any."""
    before = len(screens)
    while screen := subscribe(device):
        screens.append(screen)
        assert len(screens) < MAX_FILES
    return len(screens) > before


def exercise():
    screens, cooks = [subscribe(TABLET)], []
    for device in OTHER_DEVICES[:3]:
        assert take_every_place(device, screens)

        # The kitchen's tablet already shows a screen, and now a cook signs in on it.
        cooks.append(Client(f"COOK {COOK}", device=TABLET))
        assert cooks[-1].first_reply == ["OK"]

    # With enough devices, the broker is full even for one that has no connection yet.
    assert not all(take_every_place(device, screens) for device in OTHER_DEVICES[3:])

    cooks[0].publish("OUT", ["lemon"])
    for screen in screens:
        assert screen.lines.readline() == "OFF section:desserts sorbet\n"
    print(f"the broker was full with {len(screens)} screens")


sorbet = {"name": "sorbet", "section": "desserts", "needs": [["lemon"]]}
save_menu({"ingredients": {"lemon": []}, "dishes": [sorbet]})
with broker(max_files=MAX_FILES):
    exercise()

#!/usr/bin/env python3
"""However clients stop reading on a large menu, the cook and a good screen carry on."""
from harness import COOK, Client, broker, names, save_menu

MEMORY = "300M"  # It's too little to keep a board for each of the stalled screens.
LABELS, SPICES = names("label", 32), names("spice", 99)
HERBS = [f"herb-{number}" for number in range(8)]


def begin(client, requests):
    """Reads just the first line that comes back."""
    client.send("\n".join(requests))
    assert client.lines.readline().startswith(("AVAILABLE", "ALTERED", "SHORT"))


def subscribe(client):
    assert client.ask("SUB section:mains")[-1] == "OK"


# Each leaves a client with far more to read than its socket holds, at the latest after the next change.
WAYS_TO_STALL = {
    "in a subscription": lambda client: begin(client, ["SUB section:mains"]),
    "in the notices for a change": subscribe,
    "in replies, with no subscription": lambda client: begin(client, ["SHORTAGES"] * 1000),
}


def exercise(stall):
    cook, stalled = Client(f"COOK {COOK}", has_small_buffers=True), []
    cook.publish("OUT", SPICES)
    screen = Client("SUB section:desserts", has_small_buffers=True)
    available, _ = screen.first_reply
    for number in range(200):
        stalled.append(Client(has_small_buffers=True))
        stall(stalled[-1])

        # The mains are never garnished the same way twice, so no two boards can share them.
        for bit, herb in enumerate(HERBS):
            if number % (1 << bit) == 0:
                cook.publish("OUT" if number >> bit & 1 else "BACK", [herb])

        is_out = number % 2 == 0
        cook.publish("OUT" if is_out else "BACK", ["lemon"])
        assert screen.ask("PING") == ["OFF section:desserts sorbet" if is_out else available, "OK"]


def write_menu():
    garnishes = [[name] for name in ["lemon", *HERBS]]
    main = {"section": "mains", "labels": LABELS, "needs": [["rice"]], "garnishes": garnishes}
    sorbet = {"name": "sorbet", "section": "desserts", "needs": [["lemon"]]}
    menu = {
        "labels": LABELS,
        "ingredients": {name: LABELS for name in ["rice", "lemon", *SPICES, *HERBS]},
        "dishes": [{"name": f"main-{number}", **main} for number in range(999)] + [sorbet],
    }
    save_menu(menu)


write_menu()
for way, stall in WAYS_TO_STALL.items():
    print(f"stalling {way}", flush=True)
    with broker(MEMORY):
        exercise(stall)

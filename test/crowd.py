#!/usr/bin/env python3
"""Whoever is connected during a rush on the largest menu, a small memory serves them all."""
from harness import COOK, TILL, Client, broker
from largest_menu import DISHES, FIRST_PARTS, cook_with_usuals_out, longest_order, rush, write_menu

write_menu()
with broker("300M"):
    cook, till = cook_with_usuals_out(), Client(f"TILL {TILL}")
    cook.count(FIRST_PARTS[::10], 9999)

    # Each of these arrives after a different order, and then says nothing.
    bystanders = []
    for at, request in enumerate([f"COOK {COOK}", f"TILL {TILL}", f"SUB section:{DISHES[500]}"] * 20):
        assert till.ask(longest_order(f"a{at}"))[-1] == "OK"
        bystanders.append(Client(request))

    tills = [Client(f"TILL {TILL}") for _ in range(300)]
    for each in tills[::3]:
        assert each.ask(f"SUB section:{DISHES[500]}")[-1] == "OK"
    assert set(rush(cook, tills, seconds=10, most_orders=1500)) == {"OK"}
    assert all(client.ask("PING")[-1] == "OK" for client in bystanders)

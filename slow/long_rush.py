#!/usr/bin/env python3
"""200 tills order and cancel on the largest menu, after 10,000 of the longest orders.

It takes a few minutes. Run it in an empty folder, with PROGRAM and PORT set as for test/'s scripts.
"""
import os
import shutil
import sys

sys.path.insert(0, os.path.join(os.path.dirname(__file__), "..", "test"))
from harness import TILL, Client, broker
from largest_menu import FIRST_PARTS, cook_with_usuals_out, longest_order, rush, write_menu

write_menu()
for memory, allowed in [("600M", {"OK"}), ("500M", {"OK", "ERR down"})]:
    with broker(memory):
        cook, tills = cook_with_usuals_out(), [Client(f"TILL {TILL}") for _ in range(200)]
        assert {tills[0].ask(longest_order(f"a{at}"))[-1] for at in range(10_000)} <= allowed
        cook.count(FIRST_PARTS, 9999)
        assert set(rush(cook, tills, seconds=100, most_orders=9000)) <= allowed
    shutil.rmtree("data")

#!/usr/bin/env python3
"""Orders fill the memory on the largest menu. The kitchen carries on, and so does a restart."""
from harness import COOK, TILL, Client, broker, refused_start
from largest_menu import DISHES, SAUCES, cook_with_usuals_out, longest_order, write_menu

TOPIC = f"section:{DISHES[2]}"
OFF = f"OFF {TOPIC} {DISHES[2]}"


def fill_memory():
    cook, screen, till = cook_with_usuals_out(), Client(f"SUB {TOPIC}"), Client(f"TILL {TILL}")
    endings = [till.ask(longest_order(f"a{at}"))[-1] for at in range(10_000)]
    print(f"{endings.count('OK')} orders were taken")
    assert set(endings) == {"OK", "ERR down"} and endings.count("OK") > 5_000
    assert cook.ask(f"OUT {SAUCES[2]}") == ["OK"]
    assert screen.lines.readline() == f"{OFF}\n"


def serve_kitchen():
    """Ends the third sauce's shortage, and begins it again."""
    Client("PING")
    cook, screen = Client(f"COOK {COOK}"), Client(f"SUB {TOPIC}")
    assert any(SAUCES[2] in line for line in cook.ask("SHORTAGES"))
    assert cook.ask(f"BACK {SAUCES[2]}") == ["OK"]
    assert screen.ask("PING")[0].startswith("ALTERED")
    assert cook.ask(f"OUT {SAUCES[2]}") == ["OK"]
    assert screen.ask("PING") == [OFF, "OK"]


write_menu()
with broker("400M"):
    fill_memory()
assert "STET_MEMORY" in refused_start("200M")[-1]
with broker("400M"):
    serve_kitchen()

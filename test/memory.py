#!/usr/bin/env python3
"""Orders fill the memory on the largest menu. The kitchen carries on, and so does a restart."""
import subprocess

from largest import COMMAND, COOK, DISHES, SAUCES, TILL
from largest import Client, broker, cook_with_usuals_out, settings, write_menu

TOPIC = f"section:{DISHES[2]}"
OFF = f"OFF {TOPIC} {DISHES[2]}"


def fill_memory():
    cook, screen, till = cook_with_usuals_out(), Client(f"SUB {TOPIC}"), Client(f"TILL {TILL}")
    endings = [till.order(f"a{at}")[-1] for at in range(10_000)]
    print(f"{endings.count('OK')} orders were taken")
    assert set(endings) == {"OK", "ERR down"} and endings.count("OK") > 5_000
    assert cook.ask(f"OUT {SAUCES[2]}") == ["OK"]
    assert screen.lines.readline() == f"{OFF}\n"


def serve_kitchen():
    """Ends the third sauce's shortage, and begins it again."""
    Client("PING")
    cook, screen = Client(f"COOK {COOK}"), Client(f"SUB {TOPIC}")
    assert any(SAUCES[2] in line for line in cook.ask("SHORTAGES"))
    assert cook.ask(f"BACK {SAUCES[2]}") == ["OK"]
    assert screen.ask("PING")[0].startswith("ALTERED")
    assert cook.ask(f"OUT {SAUCES[2]}") == ["OK"]
    assert screen.ask("PING") == [OFF, "OK"]


def expect_refusal(memory):
    start = subprocess.run(COMMAND, env=settings(memory), capture_output=True, text=True, timeout=30)
    assert (start.returncode, start.stdout) == (2, ""), start.returncode
    assert "STET_MEMORY" in start.stderr.splitlines()[-1]


write_menu()
with broker("400M"):
    fill_memory()
expect_refusal("200M")
with broker("400M"):
    serve_kitchen()

#!/usr/bin/env python3
"""Runs the built broker over real sockets."""
import json
import os
import socket
import subprocess

PORT = int(os.environ["PORT"])

with open("menu.json", "w") as file:
    json.dump({"ingredients": {"basil": []}, "dishes": []}, file)

command = [os.environ["PROGRAM"], "--listen", f"127.0.0.1:{PORT}", "--menu", "menu.json"]
server = subprocess.Popen(command, stdout=subprocess.PIPE)
try:
    assert server.stdout.readline().startswith(b"listening on ")
    cook = socket.create_connection(("127.0.0.1", PORT), timeout=30)
    cook.sendall(b"OUT basil\n")
    assert cook.makefile().readline() == "OK\n"
    server.terminate()
    assert server.wait(30) == 0
finally:
    server.kill()

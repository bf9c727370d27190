#!/usr/bin/env python3
"""Runs the built broker over real sockets."""
import json
import os
import socket
import subprocess

PORT = int(os.environ["PORT"])
TOKEN = os.urandom(16).hex()

with open("menu.json", "w") as file:
    json.dump({"ingredients": {"basil": []}, "dishes": []}, file)

command = [os.environ["PROGRAM"], "--listen", f"127.0.0.1:{PORT}", "--menu", "menu.json"]
server = subprocess.Popen(command, env={**os.environ, "COOKS": f"ann:{TOKEN}"}, stdout=subprocess.PIPE)
try:
    assert server.stdout.readline().startswith(b"listening on ")
    cook = socket.create_connection(("127.0.0.1", PORT), timeout=30)
    cook.sendall(f"COOK {TOKEN}\nOUT basil\n".encode())
    assert cook.makefile().read(6) == "OK\nOK\n"
    server.terminate()
    assert server.wait(30) == 0
finally:
    server.kill()

"""Starts the built broker, and talks to it. The scripts here and in slow/ share this."""
import contextlib
import json
import os
import resource
import socket
import subprocess

PORT = int(os.environ["PORT"])
COOK, TILL = os.urandom(16).hex(), os.urandom(16).hex()


def names(kind, count):
    """Each is as long as a name can be."""
    return [f"{kind}-{number}-".ljust(40, "x") for number in range(count)]


def save_menu(menu):
    with open("menu.json", "w") as file:
        json.dump(menu, file)


@contextlib.contextmanager
def process(memory=None, max_files=None):
    """Starts the broker, and kills it if it's still running when the block ends."""
    command = [os.environ["PROGRAM"], "--listen", f"127.0.0.1:{PORT}", "--menu", "menu.json"]
    settings = {**os.environ, "COOKS": f"ann:{COOK}", "TILLS": f"web:{TILL}"}
    if memory:
        settings["STET_MEMORY"] = memory

    def limit_files():
        if max_files:
            resource.setrlimit(resource.RLIMIT_NOFILE, (max_files, max_files))

    with open("log", "w") as log:
        server = subprocess.Popen(command, env=settings, stdout=subprocess.PIPE, stderr=log, preexec_fn=limit_files)
    try:
        yield server
    finally:
        server.kill()
        server.wait()


def logged():
    """The lines that the latest broker wrote to standard error."""
    with open("log") as log:
        return log.read().splitlines()


@contextlib.contextmanager
def broker(memory=None, max_files=None, ends_in_crash=False):
    """Serves for the length of the block, and is then expected to stop cleanly."""
    with process(memory, max_files) as server:
        try:
            assert server.stdout.readline().startswith(b"listening on ")
            yield
            if not ends_in_crash:
                server.terminate()
                assert server.wait(30) == 0
        finally:
            print(*[line for line in logged() if not line.startswith('"')][-5:], sep="\n")


def refused_start(memory=None):
    """Expects the broker to exit with 2 before it listens. Returns the lines of its error."""
    with process(memory) as server:
        output, _ = server.communicate(timeout=30)
        assert (server.returncode, output) == (2, b""), server.returncode
    return logged()


class Client:
    def __init__(self, first_request=None, device=None, has_small_buffers=False):
        self.socket = socket.socket()
        if has_small_buffers:  # The system then holds little of what isn't read.
            self.socket.setsockopt(socket.SOL_SOCKET, socket.SO_RCVBUF, 16 << 10)
            self.socket.setsockopt(socket.IPPROTO_TCP, socket.TCP_MAXSEG, 1000)
        self.socket.settimeout(60)
        if device:
            self.socket.bind((device, 0))
        self.socket.connect(("127.0.0.1", PORT))
        self.lines = self.socket.makefile()
        if first_request:
            self.first_reply = self.ask(first_request)
            assert self.first_reply[-1] == "OK", self.first_reply[-1]

    def send(self, request):
        self.socket.sendall(f"{request}\n".encode())

    def ask(self, request):
        """Returns the lines that come back, ending with the request's OK or ERR."""
        self.send(request)
        lines = []
        while not lines or not (lines[-1] == "OK" or lines[-1].startswith("ERR ")):
            line = self.lines.readline()
            assert line.endswith("\n"), "the broker closed the connection"
            lines.append(line[:-1])
        return lines

    def publish(self, verb, items):
        """Sends OUT or BACK for all of the items."""
        for at in range(0, len(items), 99):  # as many as fit in a line
            assert self.ask(f"{verb} {' '.join(items[at : at + 99])}") == ["OK"]

    def count(self, items, portions):
        for name in items:
            assert self.ask(f"COUNT {name} {portions}") == ["OK"]

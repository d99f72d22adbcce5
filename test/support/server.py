"""Starts the built server, and calls it.

The test runner sets PROGRAM and PORT. By hand, a script runs what `stet build` wrote, on a free port.
"""
import json
import os
import socket
import subprocess
import sys
import tempfile
from contextlib import contextmanager
from fractions import Fraction
from pathlib import Path


def free_port():
    with socket.create_server(("127.0.0.1", 0)) as listener:
        return listener.getsockname()[1]


PROGRAM = os.environ.get("PROGRAM") or Path(__file__).resolve().parents[2] / "tmp" / "main"
PORT = int(os.environ.get("PORT") or free_port())
SCRATCH = tempfile.TemporaryDirectory()


@contextmanager
def server(folder, tanks=None):
    """Runs a server, sets these tanks, and kills it at the end. Its log is shown if anything fails.

    A later server with the same `folder` finds its data, until the script ends.
    """
    command = [PROGRAM, "--listen", f"127.0.0.1:{PORT}", "--data", Path(SCRATCH.name, folder)]
    log = Path(SCRATCH.name, "log")
    with log.open("w") as stderr:
        process = subprocess.Popen(command, stdout=subprocess.PIPE, stderr=stderr)
    try:
        assert process.stdout.readline().startswith(b"listening")
        if tanks:
            Client().set_tanks(tanks)
        yield process
    except Exception:
        sys.stderr.write(log.read_text())
        raise
    finally:
        process.kill()
        process.wait()


class Client:
    def __init__(self):
        self.socket = socket.create_connection(("127.0.0.1", PORT), timeout=120)
        self.socket.setsockopt(socket.IPPROTO_TCP, socket.TCP_NODELAY, 1)
        self.lines = self.socket.makefile()

    def close(self):
        self.lines.close()
        self.socket.close()

    def send(self, **message):
        self.send_in_one_write(message)

    def send_in_one_write(self, *messages):
        lines = [json.dumps({"jsonrpc": "2.0", **message}, default=float) + "\n" for message in messages]
        self.socket.sendall("".join(lines).encode())

    def receive(self):
        return json.loads(self.lines.readline(), parse_float=Fraction)

    def call(self, method, **params):
        self.send(id=0, method=method, params=params)
        return self.receive()["result"]

    def set_tanks(self, tanks):
        for name, tank in tanks.items():
            self.call("set_tank", tank=name, **tank)

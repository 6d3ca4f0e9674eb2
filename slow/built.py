"""Starts the built server for the scripts in this folder, and talks to it on a real socket."""
import os
import pathlib
import re
import socket
import subprocess
import sys
import time

README = pathlib.Path(__file__).parent.parent / "README.md"
(MEMORY,) = set(re.findall(r"STET_MEMORY=(\w+)", README.read_text()))  # It has to give just one.

# The server can log any of these and still exit with 0.
TROUBLE = ["couldn't save a last", "too large to be saved", "compaction failed", "task stopped"]


class Client:
    def __init__(self, port, timeout=60):
        self.socket = socket.create_connection(("127.0.0.1", port), timeout=timeout)
        self.lines = self.socket.makefile("r")

    def send(self, request):
        self.socket.sendall(f"{request}\n".encode())

    def expect(self, reply):
        line = self.lines.readline()
        assert f"{line.strip()} ".startswith(f"{reply} "), f"expected {reply}, but got {line}"

    def ask(self, request, reply, rows=()):
        began = time.monotonic()
        self.send(request)
        for line in [reply, *rows]:
            self.expect(line)
        print(f"{time.monotonic() - began:7.2f} s  {request.split()[0]}: {reply}")

    def send_all(self, requests):
        """Sends requests that all have to be accepted, 500 at a time. Returns the time it took."""
        began = time.monotonic()
        for at in range(0, len(requests), 500):
            batch = requests[at:at + 500]
            self.socket.sendall("".join(f"{request}\n" for request in batch).encode())
            for _ in batch:
                self.expect("OK")
        seconds = time.monotonic() - began
        print(f"{seconds:7.2f} s  {len(requests)} of {requests[0].split()[0]}")
        return seconds


class Server(Client):
    """A running server, and a first connection to it. It's killed unless it has been stopped."""

    def __init__(self, folder):
        with socket.create_server(("127.0.0.1", 0)) as probe:
            self.port = probe.getsockname()[1]
        began = time.monotonic()
        command = [sys.argv[1], "--listen", f"127.0.0.1:{self.port}", "--data", folder]
        self.log = pathlib.Path(f"{folder}.log")
        env = {**os.environ, "STET_MEMORY": MEMORY}
        with self.log.open("w") as log:
            self.process = subprocess.Popen(command, stdout=subprocess.PIPE, stderr=log, env=env)
        assert self.process.stdout.readline(), f"the server didn't start: {self.log.read_text()}"
        print(f"{time.monotonic() - began:7.2f} s  starting in {MEMORY}")
        super().__init__(self.port)

    def stop(self):
        self.process.terminate()
        self.process.wait(60)

    def __enter__(self):
        return self

    def __exit__(self, *_):
        code = self.process.poll()
        self.process.kill()
        self.process.wait()
        log = self.log.read_text()
        assert code in (None, 0), f"the server exited with {code}:\n{log}"
        assert not any(words in log for words in TROUBLE), f"the server logged trouble:\n{log}"

"""Starts the built server for the scripts in this folder, and talks to it on a real socket."""
import socket
import subprocess
import sys
import time


class Client:
    def __init__(self, port):
        self.socket = socket.create_connection(("127.0.0.1", port), timeout=60)
        self.lines = self.socket.makefile("r")

    def expect(self, reply):
        line = self.lines.readline()
        assert f"{line.strip()} ".startswith(f"{reply} "), f"expected {reply}, but got {line}"

    def ask(self, request, reply, rows=()):
        began = time.monotonic()
        self.socket.sendall(f"{request}\n".encode())
        for line in [reply, *rows]:
            self.expect(line)
        print(f"{time.monotonic() - began:7.2f} s  {request.split()[0]}: {reply}")

    def send_all(self, requests):
        """Sends requests that all have to be accepted, 500 at a time. Returns the time it took."""
        began = time.monotonic()
        for at in range(0, len(requests), 500):
            batch = requests[at:at + 500]
            self.socket.sendall("".join(f"{request}\n" for request in batch).encode())
            for _ in batch:
                self.expect("OK")
        seconds = time.monotonic() - began
        print(f"{seconds:7.2f} s  {len(requests)} of {requests[0].split()[0]}")
        return seconds


class Server(Client):
    """A running server, and a first connection to it."""

    def __init__(self, folder):
        with socket.create_server(("127.0.0.1", 0)) as probe:
            self.port = probe.getsockname()[1]
        began = time.monotonic()
        command = [sys.argv[1], "--listen", f"127.0.0.1:{self.port}", "--data", folder]
        self.process = subprocess.Popen(command, stdout=subprocess.PIPE)
        assert self.process.stdout.readline(), "the server didn't start"
        print(f"{time.monotonic() - began:7.2f} s  starting")
        super().__init__(self.port)

    def __enter__(self):
        return self

    def __exit__(self, *_):
        self.process.kill()
        self.process.wait()

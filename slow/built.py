"""Starts the built server for the scripts in this folder, and talks to it on a real socket."""
import socket
import subprocess
import sys
import time


class Server:
    def __init__(self, folder):
        with socket.create_server(("127.0.0.1", 0)) as probe:
            port = probe.getsockname()[1]
        began = time.monotonic()
        command = [sys.argv[1], "--listen", f"127.0.0.1:{port}", "--data", folder]
        self.process = subprocess.Popen(command, stdout=subprocess.PIPE)
        assert self.process.stdout.readline(), "the server didn't start"
        print(f"{time.monotonic() - began:7.2f} s  starting")
        self.socket = socket.create_connection(("127.0.0.1", port), timeout=60)
        self.lines = self.socket.makefile("r")

    def __enter__(self):
        return self

    def __exit__(self, *_):
        self.process.kill()
        self.process.wait()

    def expect(self, reply):
        line = self.lines.readline()
        assert f"{line.strip()} ".startswith(f"{reply} "), f"expected {reply}, but got {line}"

    def ask(self, request, reply, rows=()):
        began = time.monotonic()
        self.socket.sendall(f"{request}\n".encode())
        for line in [reply, *rows]:
            self.expect(line)
        print(f"{time.monotonic() - began:7.2f} s  {request.split()[0]}: {reply}")

#!/usr/bin/env python3
"""Checks that a technician whose computer dies can sign in again within about three minutes.

    stet build && slow/dead_technicians.py tmp/main

It's the kernel that gives up on a dead peer, and Stet's simulated network doesn't follow a socket's
settings for that. So this takes real time, about four minutes, and only runs on Linux.
"""
import ctypes
import socket
import struct
import subprocess
import sys
import tempfile
import time

LIMIT = 210  # NOTES.md's "about three minutes", in seconds
SO_ATTACH_FILTER = 26


class Client:
    def __init__(self, port):
        self.socket = socket.create_connection(("127.0.0.1", port), timeout=10)

    def send(self, request):
        self.socket.sendall(f"{request}\n".encode())

    def receive(self):
        with self.socket.makefile("rb", buffering=0) as lines:
            return lines.readline().decode().strip()

    def ask(self, request):
        self.send(request)
        return self.receive()

    def unplug(self):
        """Drops every packet that arrives for this socket, so that nothing is acknowledged."""
        drop_all = ctypes.create_string_buffer(struct.pack("HBBI", 6, 0, 0, 0))
        program = struct.pack("HP", 1, ctypes.addressof(drop_all))
        self.socket.setsockopt(socket.SOL_SOCKET, SO_ATTACH_FILTER, program)


failures = []


def check(what, reply, start):
    if not reply.startswith(start):
        failures.append(f"{what}: expected {start!r}, but got {reply!r}")


def sign_in(port, name):
    client = Client(port)
    check(name, client.ask(f"HELLO {name}"), "OK idle")
    return client


def add_work(port, name):
    desk = Client(port)
    check("desk", desk.ask(f"STANDARD {name}-ref"), "OK")
    check("desk", desk.ask(f"INSTRUMENT {name} {name}-ref 2027-01-07"), "OK")


def play(port):
    ann = sign_in(port, "ann")
    ann.send("NEXT")
    time.sleep(1)
    ann.unplug()
    add_work(port, "meter")
    time.sleep(LIMIT)
    check("ann", Client(port).ask("HELLO ann"), "OK working meter")


def main():
    [program] = sys.argv[1:]
    with tempfile.TemporaryDirectory() as folder:
        command = [program, "--listen", "127.0.0.1:0", "--data", folder]
        with subprocess.Popen(command, stdout=subprocess.PIPE, text=True) as server:
            try:
                play(int(server.stdout.readline().rsplit(":", 1)[1]))
            finally:
                server.terminate()

    sys.exit("\n".join(failures) or 0)


main()

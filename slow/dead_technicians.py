#!/usr/bin/env python3
"""Checks that a technician whose computer dies can sign in again within about three minutes,
whatever they were doing, and that one who is only silent or briefly cut off stays connected.

    stet build && slow/dead_technicians.py tmp/main

It's the kernel that gives up on a dead peer, and Stet's simulated network doesn't follow a socket's
settings for that. So this takes real time, about four minutes, and only runs on Linux.
"""
import ctypes
import socket
import struct
import tempfile
import time

from built import Client, Server

LIMIT = 210  # NOTES.md's "about three minutes", in seconds
OUTAGE = 60  # A silent connection has to survive a break of this many seconds.
REPLY_TIME = 10  # A reply that's due has to come within this many seconds.
SO_ATTACH_FILTER = 26
SO_DETACH_FILTER = 27


def unplug(client):
    """Drops every packet that arrives for this client, so that nothing is acknowledged."""
    drop_all = ctypes.create_string_buffer(struct.pack("HBBI", 6, 0, 0, 0))
    program = struct.pack("HP", 1, ctypes.addressof(drop_all))
    client.socket.setsockopt(socket.SOL_SOCKET, SO_ATTACH_FILTER, program)


def plug_in(client):
    client.socket.setsockopt(socket.SOL_SOCKET, SO_DETACH_FILTER, 0)


def sign_in(port, name, bench="OK idle"):
    client = Client(port, REPLY_TIME)
    client.ask(f"HELLO {name}", bench)
    return client


def add_work(port, name):
    desk = Client(port, REPLY_TIME)
    desk.ask(f"STANDARD {name}-ref", "OK")
    desk.ask(f"INSTRUMENT {name} {name}-ref 2027-01-07", "OK")


def wait_in_line(port, name):
    client = sign_in(port, name)
    client.send("NEXT")
    time.sleep(0.2)
    return client


def start_work(port, name):
    add_work(port, f"{name}-job")
    client = sign_in(port, name)
    client.ask("NEXT", f"OK working {name}-job")
    return client


def play(port):
    # Those who die are in each state that a technician can be in, with and without a reply due.
    dead = {name: sign_in(port, name) for name in ["idle", "listing"]}
    dead |= {name: start_work(port, name) for name in ["working", "reporting"]}
    quiet, shaky = start_work(port, "quiet"), start_work(port, "shaky")
    dead |= {name: wait_in_line(port, name) for name in ["served-at-once", "served-late"]}
    patient = wait_in_line(port, "patient")
    dead["unserved"] = wait_in_line(port, "unserved")

    for client in [*dead.values(), shaky]:
        unplug(client)

    died = time.monotonic()

    def wait_until(seconds):
        time.sleep(died + seconds - time.monotonic())

    dead["listing"].send("STANDARDS")
    dead["reporting"].send("DONE reporting-job")
    add_work(port, "meter")

    wait_until(OUTAGE)
    plug_in(shaky)

    # A reply starts the kernel's count again, so a late one is the worst case.
    wait_until(80)
    add_work(port, "probe")

    wait_until(LIMIT)
    for name, bench in {
        "idle": "OK idle",
        "listing": "OK idle",
        "working": "OK working working-job",
        "reporting": "OK holding reporting-job-ref",
        "served-at-once": "OK working meter",
        "served-late": "OK working probe",
        "unserved": "OK idle",
    }.items():
        sign_in(port, name, bench)

    # Those who are alive have kept their connections, and their place in line.
    quiet.ask("DONE quiet-job", "OK holding")
    shaky.ask("DONE shaky-job", "OK holding")
    add_work(port, "scale")
    patient.expect("OK working scale")


with tempfile.TemporaryDirectory() as parent:
    with Server(f"{parent}/data") as server:
        play(server.port)

print("passed")

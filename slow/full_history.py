#!/usr/bin/env python3
"""Fills the history of jobs with the longest names, and calls back as many as the lab can hold,
through a kill and a clean stop. It fails if the server crashes, or can't save a snapshot, in the
memory that README.md gives. It prints how long each part takes.

    stet build && slow/full_history.py tmp/main

Each job takes four saved commands, so this runs for a few minutes.
"""
import tempfile
import time

from built import Server

MAX_JOBS = 200_000
MAX_INSTRUMENTS = 100_000
BATCH = 50  # jobs that are sent before their replies are read
VOLT, OHM, ANN = (letter * 64 for letter in "voa")
DATES = "2000-01-01 2027-01-15"


def name(number):
    return f"i{number:063}"


def do_jobs(server, numbers, standard):
    began = time.monotonic()
    for at in range(0, len(numbers), BATCH):
        batch = [name(number) for number in numbers[at:at + BATCH]]
        job = f"INSTRUMENT {{0}} {standard} 2027-01-07\nNEXT\nDONE {{0}}\nRETURN {standard}\n"
        server.socket.sendall("".join(map(job.format, batch)).encode())
        for instrument in batch:
            for reply in ["OK", f"OK working {instrument}", "OK holding", "OK idle"]:
                server.expect(reply)
    print(f"{time.monotonic() - began:7.2f} s  {len(numbers)} jobs")


with tempfile.TemporaryDirectory() as parent:
    folder = f"{parent}/data"
    dropped = 1_000
    first_on_ohm = MAX_JOBS + dropped - MAX_INSTRUMENTS
    with Server(folder) as server:
        server.ask(f"STANDARD {VOLT}", "OK")
        server.ask(f"STANDARD {OHM}", "OK")
        server.ask(f"HELLO {ANN}", "OK idle")
        do_jobs(server, range(first_on_ohm), VOLT)
        do_jobs(server, range(first_on_ohm, MAX_JOBS), OHM)
        server.ask(f"REDO {VOLT} {DATES}", "ERR full")
        do_jobs(server, range(MAX_JOBS, MAX_JOBS + dropped), OHM)
        server.ask(f"REDO {VOLT} {DATES}", "ERR too_old")
        server.ask(f"TRACE {VOLT} 99999", "OK 1 of 100000", [f"{name(dropped)} {ANN}"])
        server.ask(f"REDO {OHM} {DATES}", "OK 100000")

    with Server(folder) as server:  # The last one was killed.
        oldest_first = [name(first_on_ohm + i) for i in range(1_000)]
        server.ask("QUEUE", "OK 1000 of 100000", oldest_first)
        server.ask(f"REDO {OHM} {DATES}", "OK 100000")
        server.stop()

    with Server(folder) as server:
        server.ask("CERTIFICATES", "OK 2 of 2", [f"{VOLT} fit", f"{OHM} suspended"])
        server.ask(f"TRACE {OHM} 99000", "OK 1000 of 100000", reversed(oldest_first))
        server.ask(f"REDO {VOLT} {DATES}", "ERR too_old")

print("passed")

#!/usr/bin/env python3
"""Takes the lab to all three of its limits at once, with the longest names, and calls back as many
jobs as it can hold, through a kill and clean stops. It fails if the server crashes, or can't save a
snapshot, in the memory that README.md gives. It prints how long each part takes.

    stet build && slow/full_history.py tmp/main

Each job takes four saved commands, so this runs for several minutes.
"""
import tempfile
import time

from built import Client, Server

BATCH = 50  # jobs that are sent before their replies are read
VOLT, OHM, ANN = (letter * 64 for letter in "voa")
STANDARDS = [f"s{number:063}" for number in range(9_998)] + [VOLT, OHM]
DATES = "2000-01-01 2027-01-15"


def name(number):
    return f"i{number:063}"


def do_jobs(server, numbers, standard):
    began = time.monotonic()
    for at in range(0, len(numbers), BATCH):
        batch = [name(number) for number in numbers[at:at + BATCH]]
        job = f"INSTRUMENT {{0}} {standard} 2027-01-07\nNEXT\nDONE {{0}}\nRETURN {standard}\n"
        server.socket.sendall("".join(map(job.format, batch)).encode())
        for instrument in batch:
            for reply in ["OK", f"OK working {instrument}", "OK holding", "OK idle"]:
                server.expect(reply)
    print(f"{time.monotonic() - began:7.2f} s  {len(numbers)} jobs")


def add_instruments(server, numbers):
    server.send_all([
        f"INSTRUMENT {name(number)} {STANDARDS[number % len(STANDARDS)]} 2027-01-07"
        for number in numbers
    ])


def withdraw(server, numbers):
    server.send_all([f"WITHDRAW {name(number)}" for number in numbers])


def take_every_standard_out(server):
    for number in range(len(STANDARDS)):
        technician = Client(server.port)
        technician.socket.sendall(f"HELLO t{number:063}\nNEXT\n".encode())
        technician.expect("OK idle")
        technician.expect("OK working")


with tempfile.TemporaryDirectory() as parent:
    folder = f"{parent}/data"
    dropped, on_volt, on_ohm, queued = (range(n, n + 100_000) for n in range(0, 400_000, 100_000))
    with Server(folder) as server:
        server.send_all([f"STANDARD {standard}" for standard in STANDARDS])
        server.send_all([f"CERTIFY {standard} 9999-12-31" for standard in STANDARDS])
        server.ask(f"HELLO {ANN}", "OK idle")
        do_jobs(server, dropped, VOLT)
        do_jobs(server, on_volt, VOLT)
        server.ask(f"REDO {VOLT} {DATES}", "ERR full")
        do_jobs(server, on_ohm, OHM)
        server.ask(f"REDO {VOLT} {DATES}", "ERR too_old")
        server.ask(f"TRACE {VOLT} 99999", "OK 1 of 100000", [f"{name(on_volt[0])} {ANN}"])
        add_instruments(server, queued)
        server.stop()

    with Server(folder) as server:
        server.ask("QUEUE", "OK 1000 of 100000", map(name, queued[:1_000]))
        withdraw(server, queued)
        server.ask(f"REDO {OHM} {DATES}", "OK 100000")

    with Server(folder) as server:  # The last one was killed.
        oldest_first = [name(number) for number in on_ohm[:1_000]]
        server.ask("QUEUE", "OK 1000 of 100000", oldest_first)
        server.ask(f"REDO {OHM} {DATES}", "OK 100000")
        server.stop()

    with Server(folder) as server:
        server.ask("CERTIFICATES 9998", "OK 2 of 10000", [f"{VOLT} fit", f"{OHM} suspended"])
        server.ask(f"TRACE {OHM} 99000", "OK 1000 of 100000", reversed(oldest_first))
        server.ask(f"REDO {VOLT} {DATES}", "ERR too_old")

        # Withdrawals of remembered jobs, benches and suspensions are saved too, so have them all.
        withdraw(server, on_ohm)
        add_instruments(server, on_volt)
        withdraw(server, on_volt)
        add_instruments(server, queued)
        server.ask(f"CERTIFY {OHM} 9999-12-31", "OK")
        take_every_standard_out(server)
        server.send_all([f"SUSPEND {standard}" for standard in STANDARDS])
        server.stop()

    with Server(folder) as server:
        server.ask("QUEUE 90000", "OK 0 of 90000")
        server.stop()

print("passed")

#!/usr/bin/env python3
"""Adds and withdraws as many instruments as the lab can hold, on one connection, while their
standards are lapsed. Each has to take less than twice as long as adding them while they're fit.

    stet build && slow/lapsed_import.py tmp/main

Each line waits for its own sync, so this runs for a minute or so, and longer on a slow disk.
"""
import select
import tempfile

from built import Client, Server

STANDARDS = [f"ref-standard-{number}" for number in range(200)]
INSTRUMENTS = [f"dmm-{number}" for number in range(99_999)]


def fill(desk, last_day):
    """Returns how long it took to add the instruments."""
    desk.send_all(["STANDARD volt", "STANDARD ohm", "SUSPEND ohm"])
    desk.ask("INSTRUMENT first volt 2027-01-01", "OK")
    Client(desk.port).send_all(["HELLO ann", "NEXT"])
    desk.send_all([f"STANDARD {standard}" for standard in STANDARDS])
    desk.send_all([f"CERTIFY {standard} {last_day}" for standard in STANDARDS])
    return desk.send_all([
        f"INSTRUMENT {instrument} {STANDARDS[at % len(STANDARDS)]} 2027-02-01"
        for at, instrument in enumerate(INSTRUMENTS)
    ])


with tempfile.TemporaryDirectory() as parent:
    with Server(f"{parent}/fit") as desk:
        limit = 2 * fill(desk, "9999-12-31")

    with Server(f"{parent}/lapsed") as desk:
        assert fill(desk, "2026-12-31") < limit, "adding was slow"

        bob = Client(desk.port)
        bob.ask("HELLO bob\nNEXT", "OK idle")
        assert not select.select([bob.socket], [], [], 1)[0], "Bob was sent something"
        desk.ask("WAITING", "OK 1")
        desk.ask("CERTIFY ref-standard-0 9999-12-31", "OK")
        bob.expect("OK working dmm-0 ref-standard-0 2027-02-01")

        withdrawals = [f"WITHDRAW {instrument}" for instrument in INSTRUMENTS[1:]]
        assert desk.send_all(withdrawals) < limit, "withdrawing was slow"

print("passed")

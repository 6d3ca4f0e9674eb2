# Calibration Bench Dispatcher
A TCP server that hands a calibration lab's instruments to its bench technicians. Technicians wait first come, first served. Each gets the instrument with the earliest recall deadline whose reference standard is free, and that standard is theirs until they return it.

## Running it
    stet release
    out/main --listen 127.0.0.1:7000 --data data

The lab's records are kept in the `--data` folder. Days are counted in the machine's time zone, or the one in `TZ`. There are no passwords and no encryption, so listen only where everyone is trusted. Stop it with SIGTERM before you upgrade, since a new build won't start on the log that a killed one left.

## The protocol
A request is one line of words, so `nc 127.0.0.1 7000` will do as a client. On 2027-01-07:

    STANDARD volt-ref                       OK
    INSTRUMENT dmm-7 volt-ref 2027-01-05    OK
    HELLO ann                               OK idle
    NEXT                                    OK working dmm-7 volt-ref 2027-01-05 -2
    DONE dmm-7                              OK holding volt-ref
    RETURN volt-ref                         OK idle

| The front desk sends | To |
|-|-|
| `STANDARD name` | Add a standard, up to 10,000 |
| `INSTRUMENT name standard yyyy-mm-dd` | Add an instrument, up to 100,000 unfinished ones |
| `QUEUE [skip]` | List the instruments that aren't on a bench, most urgent first, as `name standard deadline days` |
| `STANDARDS [skip]` | List the standards, as `name free` or `name out technician [instrument]` |
| `WAITING` | Count the technicians in line, as `OK n` |

A listing is `OK n of total` and then n lines, 1,000 at most. A name is 1 to 64 characters of printable ASCII, with no spaces.

| A technician sends | To |
|-|-|
| `HELLO name` | Sign in, on one connection at a time |
| `NEXT` | Wait for an instrument, however long it takes. Hang up to leave the line |
| `DONE instrument` | Report it finished |
| `PUTBACK instrument` | Send it back to the queue unfinished |
| `RETURN standard` | Free the standard, after `DONE` or `PUTBACK` |

Each of those is answered with the technician's bench: `OK idle`, `OK working instrument standard deadline days` or `OK holding standard`. Hanging up releases neither the instrument nor the standard.

A refusal is `ERR reason`, and changes nothing. src/refusal.stet explains the reasons, apart from these:
- `try_later`: the disk is full or failing, or the server is out of room. Nothing has changed.
- `unsure`: the change may or may not have been saved, and the connection is closed. Check with `HELLO` or a listing, as you would after getting no reply.
- `stopping`: the server is shutting down.

## What's proved
These are about the lab's records, in src/lab.stet and src/calendar.stet.
- No instrument is on two benches, and one that's on a bench has its own standard there with it.
- An instrument is handed out only if its standard is free, and that standard is then reserved until the same technician returns it.
- No instrument with an earlier deadline and a free standard is passed over, and an idle technician who asks gets nothing only if every instrument's standard is out.
- An instrument stays on record until the technician who has it reports it done, and a refused command changes nothing.
- The count of days is the difference between two calendar dates, and is negative exactly when the deadline is the earlier one.

## What's only tested
- That technicians are served in the order that they began waiting, and are woken when there's work. It's proved only that a waiting technician is given an instrument after a check that they're first in line.
- That confirmed changes survive hang-ups, crashes, power failures and a bad disk.
- Parsing, the replies and listings, which additions the desk may make, that each request reaches the right rule, the order of equal deadlines, and today's date in the lab's time zone.
- The largest lab, which test/run.stet puts through the built server.

# Calibration Bench Dispatcher
A TCP server that hands a calibration lab's instruments to its bench technicians. Technicians wait first come, first served. Each gets the instrument with the earliest recall deadline whose reference standard is free and fit, and that standard is theirs until they return it.

## Running it
    stet release
    STET_MEMORY=2G out/main --listen 127.0.0.1:7000 --data data

The lab's records are kept in the `--data` folder. Days are counted in the machine's time zone, or the one in `TZ`. There are no passwords and no encryption, so listen only where everyone is trusted. Stop it with SIGTERM before you upgrade, since a new build won't start on the log that a killed one left. If it was killed, start the old build and stop it properly, or start the new one once with `DATA_NEW_RULES=1`, which runs that log by the new build's rules. Records from before `CERTIFY` existed open with every standard fit and undated, and no jobs. A `REDO` from before `ERR start_over` existed makes nobody start over. An older build may not be able to read the records afterwards, so copy the folder first if you may want to go back.

### Memory
**Give it 2 GB.** That's ample for 10,000 standards, 100,000 instruments and 200,000 remembered jobs at once, all with the longest names. Most of it is only needed while a snapshot of the records is saved, so don't go by what the server uses at other times. `STET_MEMORY` sets its limit, which is otherwise the container's or the machine's, and that much has to be really there.

With less, a large lab may answer `ERR try_later`, drop connections, or crash with exit code 101 while it's serving, starting or stopping. Or it may stop with exit code 0 but log `couldn't save a last snapshot`, and a new build then won't start. No confirmed change is lost. To recover, start the same build on the same folder with 2 GB. Before you upgrade, stop that with SIGTERM, and check that it doesn't log the same again.

## The protocol
A request is one line of words, so `nc 127.0.0.1 7000` will do as a client. A line with no words is ignored, and any other line that isn't a request closes the connection. **Every line needs its newline, even a file's last.** One without it is never carried out, and if it has any words, it gets `ERR bad_command` when the client closes its sending side, or after a minute. The connection then closes. On 2027-01-07:

    STANDARD volt-ref                       OK
    INSTRUMENT dmm-7 volt-ref 2027-01-05    OK
    HELLO ann                               OK idle
    NEXT                                    OK working dmm-7 volt-ref 2027-01-05 -2
    DONE dmm-7                              OK holding volt-ref
    RETURN volt-ref                         OK idle

| The front desk sends | To |
|-|-|
| `STANDARD name` | Add a standard, up to 10,000 |
| `INSTRUMENT name standard yyyy-mm-dd` | Add an instrument, up to 100,000 that aren't finished or withdrawn |
| `WITHDRAW instrument` | Take an instrument off the records, unless it's on a bench. To correct a deadline, withdraw it and add it again |
| `CERTIFY standard yyyy-mm-dd` | Make a standard fit through that day, which may be past. It replaces the old date, and ends a suspension |
| `SUSPEND standard` | Take a standard out of service until the next `CERTIFY` |
| `REDO standard since deadline` | Suspend a standard, and call back the work done on it on or after the date `since`. The answer is `OK n`, for all that it called back, changed or not |
| `QUEUE [skip]` | List the instruments that aren't on a bench, most urgent first, as `name standard deadline days` |
| `STANDARDS [skip]` | List the standards, as `name free` or `name out technician [instrument]` |
| `CERTIFICATES [skip]` | List the standards, earliest date first, as `name state date days`. The state is `suspended`, or else `lapsed` or `fit`. Those with no date come last, and show `- -` |
| `TRACE standard [skip]` | List the remembered jobs on a standard, newest first, as `instrument technician date` |
| `WAITING` | Count the technicians in line, as `OK n` |

A listing is `OK n of total` and then n lines, 1,000 at most. Paging can skip a row when the queue changes between pages. A name is 1 to 64 characters of printable ASCII, with no spaces.

| A technician sends | To |
|-|-|
| `HELLO name` | Sign in, on one connection at a time |
| `NEXT` | Wait for an instrument, however long it takes. Hang up to leave the line |
| `DONE instrument` | Report it finished |
| `PUTBACK instrument` | Send it back to the queue unfinished |
| `MORE standard` | Keep the standard, after `DONE` or `PUTBACK`, and take the next instrument that needs it |
| `RETURN standard` | Free the standard, after `DONE` or `PUTBACK` |

Each of those is answered with the technician's bench: `OK idle`, `OK working instrument standard deadline days` or `OK holding standard`. A hang-up can go unnoticed behind a flood of input (over 64 KB) sent during a wait, and that technician may then still be given an instrument.

Hanging up releases neither the instrument nor the standard. To clear the bench of a technician who has gone, the desk signs in under their name, on a new connection. `STANDARDS` shows who has what. If the answer is `ERR name_in_use`, their own connection is still open, and has to be closed first.

    HELLO ann                               OK working dmm-7 volt-ref 2027-01-05 -2
    PUTBACK dmm-7                           OK holding volt-ref
    RETURN volt-ref                         OK idle

Then hang up, so that they can sign in again. If the instrument is missing or broken, send `WITHDRAW` before `RETURN`, or it may go straight out to someone else.

A refusal is `ERR reason`, and changes nothing. src/refusal.stet explains the reasons, apart from these:
- `try_later`: the disk is full or failing, or the server is out of room. Nothing has changed.
- `unsure`: the change may or may not have been saved, and the connection is closed. Check with `HELLO` or a listing, as you would after getting no reply.
- `stopping`: the server is shutting down.

### Keeping a standard for a batch
`MORE` gives the first instrument in `QUEUE` that needs the technician's standard, which may be one that they've just put back. From then on it's like one from `NEXT`.

    NEXT                                    OK working dmm-7 volt-ref 2027-01-05 -2
    DONE dmm-7                              OK holding volt-ref
    MORE volt-ref                           OK working dmm-8 volt-ref 2027-01-09 2
    DONE dmm-8                              OK holding volt-ref
    MORE volt-ref                           OK holding volt-ref
    RETURN volt-ref                         OK idle

It's refused as `RETURN` is, and it never waits. It gives nothing, and answers `OK holding standard`, when:
- No instrument in the queue needs that standard.
- The standard is lapsed or suspended.
- Another technician is waiting in line, since they're served first.
- An instrument with an earlier deadline can be done, because its own standard is free and fit. One with the same deadline doesn't count.

The technician still has the standard then, and can ask again later. But anyone who is waiting for it goes on waiting until it's returned, so `RETURN` and `NEXT` are usually the way on.

### When a standard can't be trusted
A standard lapses the day after its date, and one with no date never does. While it's lapsed or suspended, its instruments stay in the queue but are passed over, and `DONE` gets `ERR unfit`. The technician can put the instrument back and return the standard, or keep both until the next `CERTIFY`.

The lab remembers each instrument's latest job: its standard, its technician and the day of its `DONE`. `REDO` goes by those jobs, and skips an instrument that was withdrawn and not added again.
- One that isn't on record is added with that standard and deadline, oldest job first. If that would pass the limit of 100,000, the answer is `ERR full`.
- One that's on record, even on a bench, takes the deadline if it's earlier than its own, and is otherwise left as it is.

Work that's on a bench with that standard when a `REDO` is accepted has to start over, whatever `since` is. It stays on the bench, and isn't counted unless its last job is called back too. Its `DONE` gets `ERR start_over`, even after a `CERTIFY`, until it has been put back and handed out again. A lapse, a `SUSPEND` or a refused `REDO` makes nobody start over.

A `since` that's after today gets `ERR in_future`, as it does when it has been swapped with a deadline that's still to come. **Other swaps aren't noticed:** if the deadline is today or earlier, the swapped request is accepted, and may call back too little.

**Only the newest 200,000 jobs are remembered.** If one on that standard from `since` or later was dropped to make room, `REDO` gets `ERR too_old`, and `TRACE` no longer shows it. A refused `REDO` doesn't suspend, so send `SUSPEND` too. Work from before the server had `TRACE` was never remembered, and no error says so.

Take care with these:
- **Repeating a `REDO` calls back work that has been redone since,** and suspends the standard again.
- **Repeating an old `CERTIFY` ends a suspension,** so sending yesterday's list of certificates again puts a bad standard back in service.
- **`REDO` goes by each job's recorded date, even if the clock was wrong.** If it may have been behind, give an earlier `since`.

## What's proved
The proofs begin once a request is parsed, and trust Stet's libraries, such as server/state_machine, which does the saving. Reading today's date is only tested, and so is passing each saved change and its date to the lab's rules.

**Handing out** (src/lab.stet, src/calendar.stet and `apply` in src/records.stet)
- No instrument is on two benches. One that's on a bench has its own standard there with it, and stays until that technician reports it done or puts it back.
- An instrument is handed out only if its standard is free, or for `MORE` is already that technician's. The standard stays theirs until they return it.
- No instrument is handed out, or accepted as done, while its standard is suspended or lapsed. Only `CERTIFY` changes a standard's date or ends its suspension.
- No instrument whose standard is free and fit is passed over for one with a later deadline. Among equal deadlines, `NEXT` gives the one that was added first.
- When a technician's turn comes, they get nothing only if every instrument's standard is out or unfit.
- `MORE` gives only the first instrument that needs the technician's standard, and gives nothing exactly in the four cases under "Keeping a standard for a batch". Either way, they keep the standard.
- The count of days is the difference between two calendar dates. It's negative exactly when the instrument is overdue, and is lower for an earlier deadline.

**The records** (the same files, and src/history.stet)
- The desk may add any new name within the limits, as long as an instrument's standard is on record.
- A standard stays on record for good. An instrument stays until its technician reports it done, or the desk withdraws it.
- An instrument can be withdrawn exactly when it's on record and not on a bench. That changes no bench, standard or other instrument. It then isn't handed out, even after a `REDO`, unless the desk adds it again.
- An accepted `DONE` is remembered as the newest job, in place of that instrument's last one. Any other job is forgotten only if it's the oldest of 200,000, and a `REDO` that would have needed it is then refused.
- A `REDO` is refused only for a `since` that's after today, an unknown standard, a forgotten job or lack of room. Otherwise it suspends the standard, calls back exactly the instruments that it should, and counts them correctly.
- Work that's on a bench at a `REDO` of its standard is never accepted as done. It stays there until it's put back, and nothing else makes anyone start over. This leaves out a `REDO` that was saved before `ERR start_over` existed.
- Each instrument that's called back is on record and due by the deadline. If it was on record already, only its deadline can change, to an earlier one. The rest rank as newly added, oldest job first.
- Every other change is accepted exactly when the lab's rules allow it. A change that they refuse leaves the records as they were. What one technician does never touches another's bench.
- The queue is sorted by deadline, and has only instruments that aren't on a bench. If it fits on one page, none is missing. That `QUEUE` shows it this way is only tested.

**The line** (src/line.stet and src/floor.stet)
- A technician joins at the back, and nobody gets ahead of them for as long as they wait.
- An instrument only goes to the technician who is first in line, or to a `MORE` that found the line empty. `MORE` takes no place in line.
- A name that's signed in can't be signed in again. Once a `HELLO` is accepted, the name stays signed in through every request on that connection, accepted or refused, and between them.

**A request** (src/talk.stet)
- The change that a request asks for is made with the names and dates that it gave. That it changes nothing else, and that a listing changes nothing at all, is only tested.
- A connection only acts as the technician who signed in on it.
- `DONE`, `MORE` and `REDO` go by the date when the server handles them. `NEXT` goes by the date when the technician's turn comes, however long they waited.
- A change is only answered with `OK` once it's saved. A technician is then told the bench that was saved, with the instrument's own name, standard and deadline.

## What's checked at run time
- A saved lab is checked as it's loaded: no instrument is on two benches or without its standard, and the standard of every instrument and bench is on record. Its jobs have to agree with their index.
- Each name is checked as it's read.

## What's only tested
- That a technician joins the line as soon as `NEXT` is read, is woken when it's their turn and there's work, even by `CERTIFY` or a clock that's set back, and leaves it on hanging up.
- That a technician who misses out to a withdrawal or a suspension goes on waiting, in the same place.
- That a name is free again once its connection ends.
- That confirmed changes, including withdrawals, suspensions, jobs, who has to start over and what `MORE` gave, survive hang-ups, crashes, power failures and a bad disk, and that none of those leaves half of a `REDO`.
- That a snapshot and a log from before `CERTIFY`, `MORE` or `ERR start_over` existed still open.
- That every request gets a reply, that an `ERR` gives the right reason, and that nothing has changed unless it's `ERR unsure`.
- What the desk is shown: the rows, order and total of each listing, its pages, and the count of those waiting.
- Parsing, ignoring lines with no words, refusing a line with no newline, and today's date in the lab's time zone.
- The parts together: src/talk.tests compares the server's replies with a plain model's, through hang-ups, restarts and changes of date.
- The largest lab, which test/run.stet puts through the built server.
- That adding and withdrawing take about as long whether the standards are fit, lapsed, suspended or out. test/pace.stet times samples, and for a whole import, run `stet build && slow/lapsed_import.py tmp/main`.
- That a lab at all of its limits keeps serving, and stops cleanly, in 2 GB. This takes several minutes, so run it by hand: `stet build && slow/full_history.py tmp/main`.
- That a technician whose computer has died can sign in again. This takes four minutes, so run it by hand: `stet build && slow/dead_technicians.py tmp/main`.

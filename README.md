# Calibration Bench Dispatcher
This is a TCP server that shares out a calibration lab's work. The front desk adds the instruments that are due for checking. Each has a recall deadline, and needs one of the lab's reference standards, which can only be on one bench at a time.

Technicians wait first come, first served. Each is given the instrument with the earliest deadline whose standard is free and fit to use, and that standard is theirs until they return it. The server keeps its records on disk, so a restart loses nothing that it has confirmed.

## A first run
Build the server and start it, from this folder. It keeps the lab's records in the `--data` folder, which it creates.

    stet release
    STET_MEMORY=2G out/main --listen 127.0.0.1:7000 --data data

Once it prints `listening on 127.0.0.1:7000`, paste this into bash in a second terminal. It adds a standard and an instrument, as the front desk would. Then it signs in as Ann, asks for work, reports it done and returns the standard.

    exec 3<>/dev/tcp/127.0.0.1/7000
    cat >&3 <<END
    STANDARD volt-ref
    INSTRUMENT dmm-7 volt-ref 2027-01-05
    HELLO ann
    NEXT
    DONE dmm-7
    RETURN volt-ref
    END
    head -n 6 <&3
    exec 3>&-

It prints one reply for each request:

    OK
    OK
    OK idle
    OK working dmm-7 volt-ref 2027-01-05 -2
    OK holding volt-ref
    OK idle

Only the `-2` depends on the date. It's the number of days from today until the deadline, and is negative for an overdue instrument. So it's -2 on 2027-01-07, and one lower on each day after that. If you run the example again, the first reply is `ERR exists`, since the standard is still on record.

To type requests by hand, use any client that sends lines, such as `nc 127.0.0.1 7000`. To stop the server, send it SIGTERM, as `kill` does.

**There are no passwords and no encryption,** so listen only where everyone is trusted. Before you run it for a real lab, read "Looking after the server" below.

## Requests
A request is one line of words, and its reply begins with `OK` or `ERR`. A name is 1 to 64 characters of printable ASCII, with no spaces. A date is written as `2027-01-31`, and days are counted in the machine's time zone, or the one in `TZ`.

A line with no words is ignored, and any other line that isn't a request closes the connection. **Every line needs its newline, even a file's last.** One without it is never carried out, and if it has any words, it gets `ERR bad_command` when the client closes its sending side, or after a minute. The connection then closes.

### The front desk
The desk doesn't sign in.

| The front desk sends | To |
|-|-|
| `STANDARD name` | Add a standard, up to 10,000 |
| `INSTRUMENT name standard yyyy-mm-dd` | Add an instrument, up to 100,000 that aren't finished or withdrawn |
| `WITHDRAW instrument` | Take an instrument off the records, unless it's on a bench. To correct a deadline, withdraw it and add it again |
| `CERTIFY standard yyyy-mm-dd` | Make a standard fit through that day, which may be past. It replaces the old date, and ends a suspension |
| `SUSPEND standard` | Take a standard out of service until the next `CERTIFY` |
| `REDO standard since deadline` | Suspend a standard, and call back the work done on it on or after the date `since`. The answer is `OK n`, for all that it called back, changed or not |
| `QUEUE [skip]` | List the instruments that aren't on a bench, most urgent first, as `name standard deadline days` |
| `STANDARDS [skip]` | List the standards, as `name free` or `name out technician [instrument]` |
| `CERTIFICATES [skip]` | List the standards, earliest date first, as `name state date days`. The state is `suspended`, or else `lapsed` or `fit`. Those with no date come last, and show `- -` |
| `TRACE standard [skip]` | List the remembered jobs on a standard, newest first, as `instrument technician date` |
| `WAITING` | Count the technicians in line, as `OK n` |

A listing is `OK n of total` and then n lines, 1,000 at most. To see a later page, give the number of rows to `skip`. Paging can skip a row when the queue changes between pages.

### Technicians
A technician signs in first. They have to return their standard before they wait again, and then join the back of the line.

| A technician sends | To |
|-|-|
| `HELLO name` | Sign in, on one connection at a time |
| `NEXT` | Wait for an instrument, however long it takes. Hang up to leave the line |
| `DONE instrument` | Report it finished |
| `PUTBACK instrument` | Send it back to the queue unfinished |
| `MORE standard` | Keep the standard, after `DONE` or `PUTBACK`, and take the next instrument that needs it |
| `RETURN standard` | Free the standard, after `DONE` or `PUTBACK` |

Each of those is answered with the technician's bench: `OK idle`, `OK working instrument standard deadline days` or `OK holding standard`. A hang-up can go unnoticed behind a flood of input (over 64 KB) sent during a wait, and that technician may then still be given an instrument.

### Clearing someone's bench
Hanging up releases neither the instrument nor the standard. `STANDARDS` shows who has what. To clear the bench of a technician who has gone, the desk opens a new connection and does this:
1. Send `HELLO` with their name. If the answer is `ERR name_in_use`, their own connection is still open, and has to be closed first.
2. Send `PUTBACK` with their instrument, if they have one. If it's missing or broken, `WITHDRAW` it now, or it may go straight out to someone else.
3. Send `RETURN` with their standard.
4. Hang up, so that they can sign in again.

### Keeping a standard for a batch
After `DONE` or `PUTBACK`, a technician can send `MORE` in place of `RETURN`. It gives the first instrument in `QUEUE` that needs their standard, which may be one that they've just put back. From then on it's like one from `NEXT`.

It's refused as `RETURN` is, and it never waits. It gives nothing, and answers `OK holding standard`, when:
- No instrument in the queue needs that standard.
- The standard is lapsed or suspended.
- Another technician is waiting in line, since they're served first.
- An instrument with an earlier deadline can be done, because its own standard is free and fit. One with the same deadline doesn't count.

The technician still has the standard then, and can ask again later. But anyone who is waiting for it goes on waiting until it's returned, so `RETURN` and `NEXT` are usually the way on.

### When a standard can't be trusted
A standard lapses the day after its date, and one with no date never does. While it's lapsed or suspended, its instruments stay in the queue but are passed over, and `DONE` gets `ERR unfit`. The technician can put the instrument back and return the standard, or keep both until the next `CERTIFY`.

The lab remembers each instrument's latest job: its standard, its technician and the day of its `DONE`. `REDO` goes by those jobs, and skips an instrument that was withdrawn and not added again.
- One that isn't on record is added with that standard and deadline, oldest job first. If that would pass the limit of 100,000, the answer is `ERR full`.
- One that's on record, even on a bench, takes the deadline if it's earlier than its own, and is otherwise left as it is.

Work that's on a bench with that standard when a `REDO` is accepted has to start over, whatever `since` is. It stays on the bench, and isn't counted unless its last job is called back too. Its `DONE` gets `ERR start_over`, even after a `CERTIFY`, until it has been put back and handed out again. A lapse, a `SUSPEND` or a refused `REDO` makes nobody start over.

A `since` that's after today gets `ERR in_future`, as it does when it has been swapped with a deadline that's still to come. **Other swaps aren't noticed:** if the deadline is today or earlier, the swapped request is accepted, and may call back too little.

**Only the newest 200,000 jobs are remembered.** If one on that standard from `since` or later was dropped to make room, `REDO` gets `ERR too_old`, and `TRACE` no longer shows it. A refused `REDO` doesn't suspend, so send `SUSPEND` too. Work from before the server had `TRACE` was never remembered, and no error says so.

Take care with these:
- **Repeating a `REDO` calls back work that has been redone since,** and suspends the standard again.
- **Repeating an old `CERTIFY` ends a suspension,** so sending yesterday's list of certificates again puts a bad standard back in service.
- **`REDO` goes by each job's recorded date, even if the clock was wrong.** If it may have been behind, give an earlier `since`.

## Errors
An error is `ERR` and one of these reasons. Nothing has changed, unless the reason is `unsure`.

| Reason | What it means |
|-|-|
| `bad_command` | The line isn't a request, is longer than 1,024 bytes, or has no newline. The server closes the connection. |
| `bad_name` | A name is longer than 64 characters, or isn't printable ASCII. |
| `bad_date` | A date isn't a calendar date in the form `2027-01-31`. |
| `bad_number` | A listing's `skip` isn't a whole number from 0 up, or is far too large. |
| `exists` | The lab already has a standard, or an unfinished instrument, by that name. |
| `full` | The lab would have more than 10,000 standards or 100,000 instruments. |
| `no_standard` | The lab has no standard by that name. |
| `no_instrument` | The lab has no unfinished instrument by that name to withdraw. |
| `on_bench` | The instrument is on a bench, and has to be put back before it's withdrawn. |
| `in_future` | A `REDO`'s `since` is after today, so its two dates may be swapped. |
| `too_old` | A job that the `REDO` might have to call back has been dropped to make room. |
| `no_hello` | Only a technician can send that, so send `HELLO` first. |
| `signed_in` | This connection has already signed in. |
| `name_in_use` | That technician is signed in on another connection. |
| `busy` | The technician can't wait with `NEXT` while they have an instrument or a standard. |
| `not_yours` | The technician doesn't have that instrument or standard. |
| `unfinished` | The standard's instrument is still on the bench, so send `DONE` or `PUTBACK` first. |
| `start_over` | The work began before a `REDO` of its standard, so it has to be put back. |
| `unfit` | The instrument's standard is lapsed or suspended, so the work can't be accepted now. |
| `try_later` | The disk is full or failing, or the server is out of room. Send the request again later. |
| `unsure` | The change may or may not have been saved, and the connection is closed. Check with `HELLO` or a listing, as you would after getting no reply. |
| `stopping` | The server is shutting down. |

## Looking after the server
### Memory
**Give it 2 GB.** That's ample for 10,000 standards, 100,000 instruments and 200,000 remembered jobs at once, all with the longest names. Most of it is only needed while a snapshot of the records is saved, so don't go by what the server uses at other times. `STET_MEMORY` sets its limit, which is otherwise the container's or the machine's, and that much has to be really there.

With less, a large lab may answer `ERR try_later`, drop connections, or crash with exit code 101 while it's serving, starting or stopping. Or it may stop with exit code 0 but log `couldn't save a last snapshot`, and a new build then won't start. No confirmed change is lost. To recover, start the same build on the same folder with 2 GB. Before you upgrade, stop that with SIGTERM, and check that it doesn't log the same again.

### Upgrading
1. Stop the server with SIGTERM, since a new build won't start on the log that a killed one left. If it was killed, start the old build and stop it properly, or start the new one once with `DATA_NEW_RULES=1`, which runs that log by the new build's rules.
2. Copy the data folder if you may want to go back, since an older build may not be able to read the records afterwards.
3. Start the new build on the same folder.

Records from before `CERTIFY` existed open with every standard fit and undated, and no jobs. A `REDO` from before `ERR start_over` existed makes nobody start over.

## What's proved
Stet's compiler proves these rules for every input, when you run `stet prove`. The proofs begin once a request is parsed, and trust Stet's libraries, such as server/state_machine, which does the saving. Reading today's date is only tested, and so is passing each saved change and its date to the lab's rules.

**Handing out** (src/lab.stet, src/lab/, src/calendar.stet and `apply` in src/records.stet)
- No instrument is on two benches. One that's on a bench has its own standard there with it, and stays until that technician reports it done or puts it back.
- An instrument is handed out only if its standard is free, or for `MORE` is already that technician's. The standard stays theirs until they return it.
- No instrument is handed out, or accepted as done, while its standard is suspended or lapsed. Only `CERTIFY` changes a standard's date or ends its suspension.
- No instrument whose standard is free and fit is passed over for one with a later deadline. Among equal deadlines, `NEXT` gives the one that was added first.
- When a technician's turn comes, they get nothing only if every instrument's standard is out or unfit.
- `MORE` gives only the first instrument that needs the technician's standard, and gives nothing exactly in the four cases under "Keeping a standard for a batch". Either way, they keep the standard.
- The count of days is the difference between two calendar dates. It's negative exactly when the instrument is overdue, and is lower for an earlier deadline.

**The records** (the same files, and src/history.stet)
- The desk may add any new name within the limits, as long as an instrument's standard is on record.
- A standard stays on record for good. An instrument stays until its technician reports it done, or the desk withdraws it.
- An instrument can be withdrawn exactly when it's on record and not on a bench. That changes no bench, standard or other instrument. It then isn't handed out, even after a `REDO`, unless the desk adds it again.
- An accepted `DONE` is remembered as the newest job, in place of that instrument's last one. Any other job is forgotten only if it's the oldest of 200,000, and a `REDO` that would have needed it is then refused.
- A `REDO` is refused only for a `since` that's after today, an unknown standard, a forgotten job or lack of room. Otherwise it suspends the standard, calls back exactly the instruments that it should, and counts them correctly.
- Work that's on a bench at a `REDO` of its standard is never accepted as done. It stays there until it's put back, and nothing else makes anyone start over. This leaves out a `REDO` that was saved before `ERR start_over` existed.
- Each instrument that's called back is on record and due by the deadline. If it was on record already, only its deadline can change, to an earlier one. The rest rank as newly added, oldest job first.
- Every other change is accepted exactly when the lab's rules allow it. A change that they refuse leaves the records as they were. What one technician does never touches another's bench.
- The queue is sorted by deadline, and has only instruments that aren't on a bench. If it fits on one page, none is missing. That `QUEUE` shows it this way is only tested.

**The line** (src/line.stet and src/floor.stet)
- A technician joins at the back, and nobody gets ahead of them for as long as they wait.
- An instrument only goes to the technician who is first in line, or to a `MORE` that found the line empty. `MORE` takes no place in line.
- A name that's signed in can't be signed in again. Once a `HELLO` is accepted, the name stays signed in through every request on that connection, accepted or refused, and between them.

**A request** (src/requests.stet and src/talk.stet)
- The change that a request asks for is made with the names and dates that it gave. That it changes nothing else, and that a listing changes nothing at all, is only tested.
- A connection only acts as the technician who signed in on it.
- `DONE`, `MORE` and `REDO` go by the date when the server handles them. `NEXT` goes by the date when the technician's turn comes, however long they waited.
- A change is only answered with `OK` once it's saved. A technician is then told the bench that was saved, with the instrument's own name, standard and deadline.

## What's checked at run time
- A saved lab is checked as it's loaded: no instrument is on two benches or without its standard, and the standard of every instrument and bench is on record. Its jobs have to agree with their index.
- Each name is checked as it's read.

## What's only tested
These aren't proved. `stet test --scripts` tests them, apart from the slow checks that say to run them by hand.
- That a technician joins the line as soon as `NEXT` is read, is woken when it's their turn and there's work, even by `CERTIFY` or a clock that's set back, and leaves it on hanging up.
- That a technician who misses out to a withdrawal or a suspension goes on waiting, in the same place.
- That a name is free again once its connection ends.
- That confirmed changes, including withdrawals, suspensions, jobs, who has to start over and what `MORE` gave, survive hang-ups, crashes, power failures and a bad disk, and that none of those leaves half of a `REDO`.
- That a snapshot and a log from before `CERTIFY`, `MORE` or `ERR start_over` existed still open.
- That every request gets a reply, that an `ERR` gives the right reason, and that nothing has changed unless it's `ERR unsure`.
- That the desk is shown the right rows, order, total and pages in each listing, and the right count of those waiting.
- That requests are parsed correctly, that a line with no words is ignored and one with no newline is refused, and that today's date is the one in the lab's time zone.
- That the parts work together. src/main.tests compares the server's replies with a plain model's, through hang-ups, restarts and changes of date.
- That the largest lab works. test/run.stet puts it through the built server.
- That adding and withdrawing take about as long whether the standards are fit, lapsed, suspended or out. test/pace.stet times samples, and for a whole import, run `stet build && slow/lapsed_import.py tmp/main`.
- That a lab at all of its limits keeps serving, and stops cleanly, in 2 GB. This takes several minutes, so run it by hand: `stet build && slow/full_history.py tmp/main`.
- That a technician whose computer has died can sign in again. This takes four minutes, so run it by hand: `stet build && slow/dead_technicians.py tmp/main`.

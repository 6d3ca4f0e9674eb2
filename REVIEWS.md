# Reviews

## 2027-01-07: an independent review
I ran the built server on real sockets, and tried:
- Odd names, dates, page numbers and time zones, long and unfinished lines, and a browser's request.
- Waits of over two minutes with stray input, and technicians whose computers die without hanging up.
- Twelve technicians and the desk at once, with hang-ups and 27 kills and stops. Of 21,392 confirmed instruments, none was lost or given to two people.
- A stop in the middle of an import, a disk that refuses writes, a second server on the same folder, and data files that were cut short, altered or missing.
- 10,000 technicians in line, who were all served in order, and 100,000 instruments from one connection.

### Bugs
1. **A technician whose computer dies in line is locked out for a quarter of an hour, if they're then given an instrument.** (Fixed.)
   - Input: Ann sends `HELLO ann` and `NEXT`, and then her computer drops off the network without closing the connection. Twenty seconds later the desk adds an instrument, which is assigned to her. She sends `HELLO ann` from another computer.
   - Right answer: `OK working …` within about three minutes, since NOTES.md says that a dead connection is dropped by then. Only she can finish the work or put it back, so everyone who needs that standard is waiting too.
   - What happened: she was still told `ERR name_in_use` after 14 minutes, when I stopped. Two others who died at the same moment, and were sent nothing, could sign in after 195 seconds.

### What's called proved
Four slips that I planted left every claim true: swapping `ERR unsure` with `ERR try_later`, signing a name out while it's connected, leaving urgent instruments off the first page of a long queue, and showing the wrong page. README.md now says that those jobs are only tested.

### For the owner to decide
I tried each of these. They follow NOTES.md or README.md, but could hurt a user. (All are now settled: the desk has `WITHDRAW`, and the rest stay as built.)
- **An instrument that can't be done blocks its standard.** If it's missing or broken, `PUTBACK` returns it to the same rank, so it's handed out again ahead of all that need that standard and are due later. The only way past it is a false `DONE`. The same goes for correcting a mistyped deadline. The desk could be given a way to withdraw an instrument.
- **A technician who goes home keeps their standard for good.** That includes one whose computer died in line just before their turn, and who never saw the instrument. Someone has to sign in under their name to release it. The desk could be given a way to clear a bench.
- **A stranger can act as anyone who isn't connected.** I returned Ann's standard from another connection. Nothing removes a standard, so a stranger could also use up all 10,000 for good. Passwords would stop both.
- **A technician has to return a standard between two jobs that need it,** and goes to the back of the line. The alternative is to let them wait while they hold it.
- **A repeated `INSTRUMENT` is accepted once the first is finished,** so sending yesterday's list again has the work done twice. The server could remember each instrument's last finished deadline.
- **Paging can skip a row.** If an instrument is handed out between `QUEUE` and `QUEUE 1000`, one that's still queued is on neither page. The total changes, which is the only hint.
- **A client that closes its sending side after `NEXT` gets nothing,** even if there's work, so `printf 'HELLO ann\nNEXT\n' | nc -N …` doesn't work. Serving it would mean handing instruments to people who have hung up.

### Seen, and not counted as bugs
- Each change costs a pass over the queue while no instrument can be done. Importing 100,000 then took 42 to 77 seconds, depending on the names' length, against 11 with a standard free.
- A waiter who sends 800 KB more after `NEXT` and then hangs up isn't noticed, and is given an instrument. With 160 KB it's noticed. This is a documented limit of server/waiters.
- A technician who leaves a line unfinished for a minute is disconnected. It's deliberate, and is now in NOTES.md.

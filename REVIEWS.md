# Reviews

## 2027-01-07: an independent review
I ran the built server on real sockets, and tried:
- Odd names, dates, page numbers and time zones, long and unfinished lines, and a browser's request.
- Waits of over two minutes with stray input, and technicians whose computers die without hanging up.
- Twelve technicians and the desk at once, with hang-ups and 27 kills and stops. Of 21,392 confirmed instruments, none was lost or given to two people.
- A stop in the middle of an import, a disk that refuses writes, a second server on the same folder, and data files that were cut short, altered or missing.
- 10,000 technicians in line, who were all served in order, and 100,000 instruments from one connection.

### Bugs
1. **A technician whose computer dies in line is locked out for a quarter of an hour, if they're then given an instrument.** (Fixed.)
   - Input: Ann sends `HELLO ann` and `NEXT`, and then her computer drops off the network without closing the connection. Twenty seconds later the desk adds an instrument, which is assigned to her. She sends `HELLO ann` from another computer.
   - Right answer: `OK working …` within about three minutes, since NOTES.md says that a dead connection is dropped by then. Only she can finish the work or put it back, so everyone who needs that standard is waiting too.
   - What happened: she was still told `ERR name_in_use` after 14 minutes, when I stopped. Two others who died at the same moment, and were sent nothing, could sign in after 195 seconds.

### What's called proved
Four slips that I planted left every claim true: swapping `ERR unsure` with `ERR try_later`, signing a name out while it's connected, leaving urgent instruments off the first page of a long queue, and showing the wrong page. README.md now says that those jobs are only tested.

### For the owner to decide
I tried each of these. They follow NOTES.md or README.md, but could hurt a user. (All are now settled: the desk has `WITHDRAW`, and the rest stay as built.)
- **An instrument that can't be done blocks its standard.** If it's missing or broken, `PUTBACK` returns it to the same rank, so it's handed out again ahead of all that need that standard and are due later. The only way past it is a false `DONE`. The same goes for correcting a mistyped deadline. The desk could be given a way to withdraw an instrument.
- **A technician who goes home keeps their standard for good.** That includes one whose computer died in line just before their turn, and who never saw the instrument. Someone has to sign in under their name to release it. The desk could be given a way to clear a bench.
- **A stranger can act as anyone who isn't connected.** I returned Ann's standard from another connection. Nothing removes a standard, so a stranger could also use up all 10,000 for good. Passwords would stop both.
- **A technician has to return a standard between two jobs that need it,** and goes to the back of the line. The alternative is to let them wait while they hold it.
- **A repeated `INSTRUMENT` is accepted once the first is finished,** so sending yesterday's list again has the work done twice. The server could remember each instrument's last finished deadline.
- **Paging can skip a row.** If an instrument is handed out between `QUEUE` and `QUEUE 1000`, one that's still queued is on neither page. The total changes, which is the only hint.
- **A client that closes its sending side after `NEXT` gets nothing,** even if there's work, so `printf 'HELLO ann\nNEXT\n' | nc -N …` doesn't work. Serving it would mean handing instruments to people who have hung up.

### Seen, and not counted as bugs
- Each change costs a pass over the queue while no instrument can be done. Importing 100,000 then took 42 to 77 seconds, depending on the names' length, against 11 with a standard free.
- A waiter who sends 800 KB more after `NEXT` and then hangs up isn't noticed, and is given an instrument. With 160 KB it's noticed. This is a documented limit of server/waiters.
- A technician who leaves a line unfinished for a minute is disconnected. It's deliberate, and is now in NOTES.md.

## 2027-01-07: a second review, after `WITHDRAW`, certificates, `REDO` and `MORE`
I ran the built server on real sockets, and tried:
- 120,000 random steps against my own model of the tickets and NOTES.md, with hang-ups, changes of date and 1,189 kills and stops. Every reply matched.
- Four technicians using `MORE` and two desks at once, through 40 kills and stops. Of 38,419 confirmed instruments, none was lost, given to two people, or given out after its withdrawal.
- Odd names, dates and page numbers, lines at the size limit or cut short, `TRACE` as a first line that looks like HTTP, and a standard that lapses at a real midnight.
- A disk that refuses writes, a 64 MB memory limit, a second server on the same folder, and data files that were cut short, altered or missing.
- Upgrades from the two builds before this one, after a stop and after a kill, and going back.
- 100,000 instruments with 10,000 benches in use, and both scripts in slow/, which pass.

### Bugs
I found no wrong answer, and one case that's too slow.

1. **A large import takes minutes while its standards are lapsed.** (Fixed.)
   - Input: the desk adds 200 standards, `ref-standard-0` to `ref-standard-199`, and certifies each through 2026-12-31. One other standard is suspended, and one is out on a bench. On one connection, 500 lines at a time, the desk then adds 99,999 instruments, as `INSTRUMENT dmm-N ref-standard-K 2027-02-01` with K at random.
   - Right answer: every `OK` within seconds. The same import takes 11 seconds when the certificates run through 2027-12-31, and an unfit standard's instruments "can still be added".
   - What happened: it took 164 seconds, or 181 with standards' names of 64 characters. Afterwards any other change took 3 ms, against 0.1. In a lab with just one standard, which was lapsed, adding 100,000 took 71 seconds and withdrawing them took 67, against about 10 each with a fit one. The first review saw a milder form of this, with the standard out on a bench.

### What's called proved
Three slips that I planted in a copy left every claim true: applying each saved change with no date, leaving the most urgent instrument out of `QUEUE`'s reply, and having `TRACE` suspend its standard. The tests catch each one. README.md now says that those jobs are only tested.

### For the owner to decide
I tried each of these. They follow the tickets, NOTES.md or README.md, but could hurt a user. (All are now settled: work on the bench at a `REDO` has to start over, and the rest stay as built.)
- **One technician in line stops every batch.** Ann held `volt` with two more instruments queued for it, and Bob was waiting. Her `MORE` gave nothing, and when she returned `volt`, Bob had to set it up again. One earlier deadline on a free standard stops a batch too. Both are open questions in NOTES.md.
- **Work done on a bad standard can count, if it's still on the bench.** Bob had `b` when the desk sent `REDO volt`, and his `DONE` got `ERR unfit`. After `CERTIFY`, the same `DONE` was accepted at once, and `b` wasn't called back. He could be made to put it back first.
- **A repeated `REDO` calls back good work.** If it's sent again after the standard is certified, it suspends it again, and calls back what has been redone since. It could take an end date.
- **After an upgrade, `TRACE` and `REDO` silently miss work from before the server had `TRACE`.** `TRACE volt` said `OK 0 of 0` for a standard that had been used that day. A `since` from before the upgrade could be refused as `too_old`.

### Seen, and not counted as bugs
These come from the server library.
- If the server is killed just after a start with `DATA_NEW_RULES=1`, it needs that setting once more. A second later it doesn't. Nothing is lost.
- If the data folder is moved away and replaced by a copy while the server runs, it goes on saving to the one that was moved, with no warning. After a restart, the changes since the copy are missing.
- With 64 MB of memory and 100,000 long names, it can't save a snapshot, and says so in its log. It still serves, and restarts with everything.

## 2027-01-07: a third review, of what the second didn't try
The code is the same as at the second review, so its slow import is still open. I ran the release build on real sockets, and tried:
- Five technicians and two desks at once, through 576 spells of failing or slow syncs, writes and reads, many ending in a kill or a stop. Of 221,988 confirmed instruments, none was lost or done twice, and no `ERR try_later` changed anything.
- Eleven minutes of silence from desks, waiters and technicians at work, a server frozen for two minutes, and 4,000 hang-ups that were each followed at once by `HELLO`.
- Floods of blank lines and listings beside a working technician, every connection slot in use, and imports that are piped in, have a bad line, or meet a slow disk.
- Data folders behind links or inside each other, each data file removed, replaced or emptied while in use, and a copy taken across a snapshot.
- Mistyped and unusual time zones, the years 0000 and 9999, and names that look like URLs.
- A full history, a full queue and 10,000 standards together, and memory limits from 64 MB to 2 GB.

### Bugs
I found no wrong answer and no lost data, and one crash.

1. **With a full history, the server crashes in the 500 MB that README.md says it needs.** (Fixed: README.md now gives 2 GB.)
   - Input: start it with `STET_MEMORY=500M`. One technician does 200,000 jobs on one standard, as `INSTRUMENT`, `NEXT`, `DONE` and `RETURN`, with every name 64 characters long and each instrument's different. The queue is then empty. Send SIGTERM, or go on doing jobs.
   - Right answer: it goes on serving, and SIGTERM stops it cleanly, so that it can be upgraded. README.md says that a full history "needs about 500 MB of memory with the longest names".
   - What happened: SIGTERM ended it with exit code 101 and `task stopped: Memory`. When I went on doing jobs instead, from a cleanly saved full history, it died the same way after a minute and 71,212 jobs, and cut off its callers with no reply. The next two starts each died within two seconds. The third stayed up, and a new build refused to start on that folder. Every confirmed job was still there.
   - Other limits: SIGTERM crashed it at each limit that I tried from 450 to 550 MB, and not at 600. With 100,000 instruments queued as well, it crashed at 600 and 650 MB, and not at 700. Starting with 700 MB brought the crashed folder back to normal.
   - With that full queue, 500 MB doesn't crash it, but isn't enough either. SIGTERM exits with 0 but logs `couldn't save a last snapshot`, and a new build then exits with 2, though it was stopped as README.md says. slow/full_history.py logs the same under `STET_MEMORY=500M`, and still prints `passed`.

### For the owner to decide
I tried each of these. They follow the tickets, NOTES.md or README.md, but could hurt a user. (All are now settled: a `since` in the future and a line with no newline are refused, and the rest stay as built.)
- **Withdrawing next year's recall hides this year's bad work.** `a` was done on `volt`, added again for 2028, and withdrawn. `REDO volt` said `OK 0`, and when `a` was added once more, it was due in 2028 like any other. `REDO` could say how many it skipped.
- **A `REDO` with its two dates swapped can look like good news.** `REDO volt 2027-01-15 2027-01-01` said `OK 0`, though `volt` had been used that day. A `since` that's in the future could be refused.
- **Sending an old `CERTIFY` again ends a suspension.** After `REDO volt`, I repeated the `CERTIFY` from before it, and the work that was called back went straight out on the same standard. Sending yesterday's list of certificates again would do that. Ending a suspension could be a request of its own.
- **`REDO` misses work that was done while the date was set back.** `a` was done on the 8th, and then `b` with the date back on the 7th. A `REDO` from the 8th called back only `a`. It could take every job after the first that it calls back.
- **A file's last line is dropped if it has no newline.** I piped in 60,000 instruments, and got 59,999 `OK`s and no error. That line could get an `ERR`.

### Seen, and not counted as bugs
- Each line of an import waits for its own sync. With 5 ms added to each sync, 2,000 instruments took 12 seconds, so 100,000 would take about ten minutes on such a disk.
- With a hard limit of 1,024 open files, 704 waiting technicians took every slot, and the desk got `ERR try_later` until one hung up. That's the server library's way of holding off callers.
- With 64 MB and long names, 80,000 remembered jobs fill the memory. `INSTRUMENT` and `REDO` then get `ERR try_later` even with an empty queue, and after a restart.
